// Finding a match by what was said in it.
import extra/data_table { Query }
import server/scenarios { TestClient, kill, start, wait }
import ../share/game { played }
import ./account { joined, signed_in }
import ./book
import ./cafe { Board, ann_and_bo, start_match }
import ./games
import ./main { play }
import ./old_match_row { play_on_old_book }
import ./people { invited }
import ./rulings

with scenarios

// Five matches to 7, called A to E, of which A changed longest ago. The owner isn't playing.
data Quarrels {
  owner: TestClient,
  ann: TestClient,
  bo: TestClient,
  cy: TestClient,
  ids: List<Text>,
}

fn quarrels() -> Quarrels {
  (ann, bo, cy, eve) = (joined("Ann"), joined("Bo"), joined("Cy"), joined("Eve"))
  owner = signed_in("owner")

  a = start_match(ann, bo, 7)
  a.quarrel(played("", :white), reason: "The die was cocked.")
  owner.send(Server.rulings.throw_out(a.seen(), "Cocked dice are rolled again."))

  b = start_match(ann, cy, 7)
  b.quarrel(played("", :white, :gammon), reason: "No gammon, I had a checker off.")
  ann.send(Server.games.replace(b.seen(), 1, played("", :white)))
  cy.send(Server.games.confirm(b.seen(), 1))

  c = start_match(cy, eve, 7)
  c.quarrel(played("", :white), reason: "Your die landed cocked.")

  d = start_match(bo, eve, 7)
  owner.send(Server.rulings.call_off(d.seen(), "Started by mistake at the café."))

  e = start_match(ann, eve, 7)
  e.play([played("", :white, :gammon)])
  Quarrels { owner, ann, bo, cy, ids: [a.id, b.id, c.id, d.id, e.id] }
}

// The letter of each match that's found. They all fit on one page, so the count has to agree.
fn Quarrels.find(self, client: TestClient, search: Str, filter: Str = "") -> List<Text> {
  found = client.send(Server.book.page(Query { search, filter }))
  expect found.total == found.rows.size
  found.rows.map(row => {
    Text(["A", "B", "C", "D", "E"][@ids.find(row.version.id) else panic("it's one of the five")])
  })
}

pub fn count_found(client: TestClient, search: Str) -> Int {
  client.send(Server.book.page(Query { search })).total
}

test "a word in a reason finds its match once, in any capitals, and after a restart" {
  play(() => {
    book = quarrels()
    cocked: List<Text> = ["C", "A"]
    expect book.find(book.owner, "cocked") == cocked and book.find(book.owner, "COCK") == cocked
    kill()
    start([])
    expect book.find(book.owner, "COCK") == cocked
    expect book.find(book.owner, "cocked", filter: "stage:disputed") == cocked[..1]
  })
}

test "every word has to be in the one match, but they needn't be in the same place" {
  play(() => {
    book = quarrels()
    for search in ["cocked bo", "bo cocked", "was rolled", "was"] {
      expect book.find(book.owner, search) == ["A"]
    }

    expect book.find(book.owner, "cocked checker").is_empty()
  })
}

test "only what was typed is searched, and accents are ignored" {
  play(() => {
    book = quarrels()
    expect book.find(book.owner, "gammon") == ["B"]
    for search in ["cafe", "CAFÉ", "cafe\u{301}", "místake"] {
      expect book.find(book.owner, search) == ["D"]
    }

    // Nor is the name of an owner who ruled, and no word runs from one reason into the next.
    for search in ["confirmed", "wins", "owner", "again.the", "cocked.cocked"] {
      expect book.find(book.owner, search).is_empty()
    }
  })
}

test "a player finds their own match by anyone's reason" {
  play(() => {
    book = quarrels()
    expect book.find(book.cy, "checker") == ["B"]
    expect book.find(book.ann, "rolled") == ["A"]
  })
}

test "names and an empty search find what they always did" {
  play(() => {
    book = quarrels()
    expect book.find(book.owner, "ann") == ["E", "B", "A"]
    expect book.find(book.owner, "") == ["E", "D", "C", "B", "A"]
  })
}

test "each kind of reason is found, whatever has become of its game or its match" {
  play(() => {
    (board, owner) = (ann_and_bo(3), signed_in("owner"))
    board.quarrel(played("", :white), reason: "Apple")
    board.white.send(Server.games.withdraw(board.seen(), 1))
    board.quarrel(played("", :white), reason: "Cherry")
    owner.send(Server.rulings.correct(board.seen(), played("", :black), "Damson"))
    owner.send(Server.rulings.take_back(board.seen(), "Fig"))
    board.play([played("w", :white, :gammon)])
    expect board.card().stage is :finished
      and count_found(board.white, "apple cherry damson fig") == 1

    owner.send(Server.rulings.call_off(board.seen(), "Grape"))
    expect count_found(board.black, "apple cherry damson fig grape") == 1
  })
}

test "a reason that was already in an old book is found" {
  play_on_old_book(board => {
    found = board.white.send(Server.book.page(Query { search: "never accepted" }))
    expect found.rows.map(row => row.version.id) == [board.id]
  })
}

// ## Who may search what

test "a regular or staff searches only the reasons in their own matches, and everyone's names" {
  play(() => {
    (book, (di, _)) = (quarrels(), invited("Di", :staff))
    expect book.find(book.ann, "cocked") == ["A"]
    expect book.find(book.cy, "cocked") == ["C"]
    expect book.find(di, "cocked").is_empty() and book.find(book.cy, "cocked bo").is_empty()
    expect book.find(di, "ann") == ["E", "B", "A"]

    // Both of A's reasons hold an "a", and so does Ann's name.
    expect book.find(book.cy, "a bo") == ["A"]
  })
}

test "whoever stops being an owner can no longer find even the reasons that they gave" {
  play(() => {
    (board, (cy, cy_id)) = (ann_and_bo(), invited("Cy", :owner))
    cy.send(Server.rulings.call_off(board.seen(), "Loaded dice."))
    expect count_found(cy, "loaded") == 1
    signed_in("owner").send(Server.people.set_role(cy_id, :staff))
    expect count_found(cy, "loaded") == 0
  })
}
