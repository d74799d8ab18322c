// Finding a match by what was said in it.
import calls { Edit }
import test_tabs { css }
import extra/data_table { Query }
import server/scenarios { TestClient, kill, start, wait }
import ../share/game { played }
import ./account { joined, signed_in }
import ./book
import ./cafe { ann_and_bo, count_found, start_match }
import ./main { play }
import ./people { invited }
import ./rulings

with scenarios

// Five matches to 7, called A to E, of which A changed longest ago. The owner isn't playing.
data Quarrels {
  owner: TestClient,
  ann: TestClient,
  bo: TestClient,
  cy: TestClient,
  ids: List<Text>,
}

fn quarrels() -> Quarrels {
  (ann, bo, cy, eve) = (joined("Ann"), joined("Bo"), joined("Cy"), joined("Eve"))
  owner = signed_in("owner")

  a = start_match(ann, bo, 7)
  a.quarrel(played("", :white), reason: "The die was cocked.")
  owner.send(Server.rulings.throw_out(a.seen(), "Cocked dice are rolled again."))

  b = start_match(ann, cy, 7)
  b.quarrel(played("", :white, :gammon), reason: "No gammon, I had a checker off.")
  b.replace(ann, 1, played("", :white))
  b.confirm(cy, 1)

  c = start_match(cy, eve, 7)
  c.quarrel(played("", :white), reason: "Your die landed cocked.")

  d = start_match(bo, eve, 7)
  owner.send(Server.rulings.call_off(d.seen(), "Started by mistake at the café."))

  e = start_match(ann, eve, 7)
  e.play([played("", :white, :gammon)])
  Quarrels { owner, ann, bo, cy, ids: [a.id, b.id, c.id, d.id, e.id] }
}

// The letter of each match that's found, and any reason that it shows. They all fit on one page, so
// the count has to agree.
fn Quarrels.find(self, client: TestClient, search: Str, filter: Str = "") -> List<Text> {
  found = client.send(Server.book.page(Query { search, filter }))
  expect found.total == found.rows.size
  found.rows.map(row => {
    letter =
      ["A", "B", "C", "D", "E"][@ids.find(row.card.version.id) else panic("it's one of those")]
    if row.reason is some(said) { "{letter} {said.name}: {said.text}" } else { "{letter}" }
  })
}

const a_disputed: Text = "A Bo: The die was cocked."
const a_thrown_out: Text = "A Owner: Cocked dice are rolled again."
const b_disputed: Text = "B Cy: No gammon, I had a checker off."
const c_disputed: Text = "C Eve: Your die landed cocked."
const d_called_off: Text = "D Owner: Started by mistake at the café."

test "a word in a reason finds its match once, in any capitals, and after a restart" {
  play(() => {
    book = quarrels()
    cocked: List<Text> = [c_disputed, a_thrown_out]
    expect book.find(book.owner, "cocked") == cocked and book.find(book.owner, "COCK") == cocked
    kill()
    start([])
    expect book.find(book.owner, "COCK") == cocked
    expect book.find(book.owner, "cocked", filter: "stage:disputed") == cocked[..1]
  })
}

test "every word has to be in the one match, but they needn't be in the same place" {
  play(() => {
    book = quarrels()
    for search in ["cocked bo", "bo cocked", "was rolled", "rolled was"] {
      expect book.find(book.owner, search) == [a_thrown_out]
    }

    expect book.find(book.owner, "was") == [a_disputed]
    expect book.find(book.owner, "cocked checker").is_empty()
  })
}

test "only what was typed is searched, and accents are ignored" {
  play(() => {
    book = quarrels()
    expect book.find(book.owner, "gammon") == [b_disputed]
    for search in ["cafe", "CAFÉ", "cafe\u{301}", "místake"] {
      expect book.find(book.owner, search) == [d_called_off]
    }

    // Nor is the name of an owner who ruled, and no word runs from one reason into the next.
    for search in ["confirmed", "wins", "owner", "again.the", "cocked.cocked"] {
      expect book.find(book.owner, search).is_empty()
    }
  })
}

test "a player finds their own match by anyone's reason" {
  play(() => {
    book = quarrels()
    expect book.find(book.cy, "checker") == [b_disputed]
    expect book.find(book.ann, "rolled") == [a_thrown_out]
  })
}

test "names and an empty search find what they always did, and show no reason" {
  play(() => {
    book = quarrels()
    expect book.find(book.owner, "ann") == ["E", "B", "A"]
    expect book.find(book.owner, "") == ["E", "D", "C", "B", "A"]
  })
}

test "a row shows a reason that holds a player's name, and what its giver is called now" {
  play(() => {
    book = quarrels()
    expect book.find(book.owner, "ann bo") == ["A"]
    _ = book.bo.send(Server.account.rename(Edit.of("Bo", "Was")))
    expect book.find(book.owner, "was") == ["D", "A Was: The die was cocked."]
  })
}

test "a search with no letter in it shows no reason" {
  play(() => {
    book = quarrels()
    for search in [" ", "\u{301}"] {
      expect book.find(book.owner, search) == ["E", "D", "C", "B", "A"]
    }
  })
}

test "each kind of reason is found, whatever has become of its game or its match" {
  play(() => {
    (board, owner) = (ann_and_bo(3), signed_in("owner"))
    board.quarrel(played("", :white), reason: "Apple")
    board.withdraw(board.white, 1)
    board.quarrel(played("", :white), reason: "Cherry")
    owner.send(Server.rulings.correct(board.seen(), played("", :black), "Damson"))
    owner.send(Server.rulings.take_back(board.seen(), "Fig"))
    board.play([played("w", :white, :gammon)])
    expect board.card().stage is :finished
      and count_found(board.white, "apple cherry damson fig") == 1

    owner.send(Server.rulings.call_off(board.seen(), "Grape"))
    expect count_found(board.black, "apple cherry damson fig grape") == 1
  })
}

// ## Who may search what

test "a regular or staff searches only the reasons in their own matches, and everyone's names" {
  play(() => {
    (book, (di, _)) = (quarrels(), invited("Di", :staff))
    expect book.find(book.ann, "cocked") == [a_thrown_out]
    expect book.find(book.cy, "cocked") == [c_disputed]
    expect book.find(di, "cocked").is_empty() and book.find(book.cy, "cocked bo").is_empty()
    expect book.find(di, "ann") == ["E", "B", "A"]

    // Both of A's reasons hold an "a", and so does Ann's name.
    expect book.find(book.cy, "a bo") == ["A"]
    expect book.find(book.ann, "a bo") == [a_thrown_out]
  })
}

test "whoever stops being an owner can no longer find even the reasons that they gave" {
  play(() => {
    (board, (cy, cy_id)) = (ann_and_bo(), invited("Cy", :owner))
    cy.send(Server.rulings.call_off(board.seen(), "Loaded dice."))
    expect count_found(cy, "loaded") == 1
    signed_in("owner").send(Server.people.set_role(cy_id, :staff))
    expect count_found(cy, "loaded") == 0
  })
}

// ## The page

test "a row shows why its match turned up, and no other row shows a reason" with test_tabs {
  play(() => {
    tab = quarrels().owner.open_tab("/matches")
    expect tab.count(css(".row-link")) == 5 and tab.count(css("td q")) == 0

    tab.type(css("input[type=search]"), "cocked")
    wait(2s)
    expect tab.texts(css(".row-link, .found-reason")) == [
      "Cy v Eve",
      "Eve: Your die landed cocked.",
      "Ann v Bo",
      "Owner: Cocked dice are rolled again.",
    ]

    tab.type(css("input[type=search]"), "ann")
    wait(2s)
    expect tab.texts(css("td:first-child")) == ["Ann v Eve", "Ann v Cy", "Ann v Bo"]
    tab.visit("/matches?search=cocked&filter=stage:disputed")
    expect tab.texts(css(".row-link, td q")) == ["Cy v Eve", "Your die landed cocked."]
  })
}

test "long reasons come in pages, and are shown whole with no scrolling sideways" with test_tabs {
  play(() => {
    book = quarrels()
    reasons: [Text] = ["Cocked{"W".repeat(494)}", "Cocked{" again, truly".repeat(38)}"]
    for i in 0..30 {
      expect reasons[i % 2].char_count() == 500
      start_match(book.ann, book.bo, 7).quarrel(played("", :white), reason: reasons[i % 2])
    }

    pages = [1, 2].map(page => book.owner.send(Server.book.page(Query {
      search: "cocked",
      page,
      page_size: 25,
    })))

    ids = pages.flat_map(it => it.rows.map(row => row.card.version.id))
    expect pages.map(it => (it.total, it.rows.size)) == [(32, 25), (32, 7)]
    expect Set.of(ids).size == 32 and ids[30..] == [book.ids[2], book.ids[0]]

    tab = book.owner.open_tab("/matches?search=cocked&page=2")
    expect tab.texts(css("td q"))
      == [0, 1, 0, 1, 0].map(i => reasons[i])
        + ["Your die landed cocked.", "Cocked dice are rolled again."]
    for width in [320, 390, 844, 1280] {
      tab.resize(width, 800)
      expect not tab.overflows_horizontally(css("html"))
      expect tab.bounding_boxes(css("td, td q")).all(box => box.x + box.width <= F64(width))
      expect not tab.overflows_horizontally(css("tbody tr:first-child td:first-child"))
    }

    // The longest name doesn't widen the row either.
    _ = book.bo.send(Server.account.rename(Edit.of("Bo", "W".repeat(40))))
    tab.resize(320, 800)
    tab.reload()
    expect not tab.overflows_horizontally(css("html"))
    expect tab.bounding_boxes(css("td, td q")).all(box => box.x + box.width <= 320.0)
  })
}
