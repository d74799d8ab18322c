import calls { Edit }
import random
import test_tabs { BrowserTab, css }
import extra/data_table { Query }
import server/scenarios { wait }
import ../share/game { played }
import ./account { joined, signed_in }
import ./cafe { an_evening, ann_and_bo, start_match }
import ./main { play }
import ./match_row { Stage }
import ./rulings

with scenarios

test "the book lists every match, and finds them by name and by state" with test_tabs {
  play(() => {
    tab = an_evening().open_tab("/matches")
    expect tab.texts(css("td:nth-child(-n + 5)")).chunks(5).map(row => row.join("|")) == [
      "Di v Ann|4–0|3||Called off",
      "Cy v Ann|2–0|7||To confirm",
      "Bo v Cy|0–2|2|Cy|Finished",
      "Ann v Bo|0–4|3|Bo|Finished",
      "Cy v Ann|0–4|3|Ann|Finished",
      "Ann v Bo|4–1|3|Ann|Finished",
    ]

    tab.type(css("input[type=search]"), "ann CY")
    wait(2s)
    expect tab.texts(css("td:nth-child(2)")) == ["2–0", "0–4"]
    tab.visit("/matches?search=cy&filter=stage:finished")
    expect tab.texts(css(".row-link")) == ["Bo v Cy", "Cy v Ann"]
    tab.click("Bo v Cy")
    expect tab.is_visible("Cy wins the match")
  })
}

test "the second page starts where the first ends, and a match moves up when it's played" {
  play(() => {
    (ann, bo) = (joined("Ann"), joined("Bo"))
    boards = List.filled_by(5, i => start_match(ann, bo, i + 1))
    wait(1m)
    boards[1].enter(played("", :white))
    pages = [1, 2].map(page => ann.send(Server.book.page(Query { page, page_size: 3 })))
    expect pages.map(it => it.rows.map(row => Int(row.card.sheet.length))) == [[2, 5, 4], [3, 1]]
    expect pages[1].total == 5
  })
}

test "a filter with thousands of states is refused, before any work is done on it" {
  play(() => {
    filter = List.filled_by(10_000, i => "stage:{i}").join(",")
    expect joined("Ann").send(Server.book.page(Query { filter })) fails e
      and e.message == "That search is too long."
  })
}

test "the longest search that anyone needs is answered, and a longer one says why not"
    with test_tabs {
  play(() => {
    (ann, bo, first, second) = (joined("Ann"), joined("Bo"), "𠮷".repeat(40), "🎲".repeat(40))
    _ = ann.send(Server.account.rename(Edit.of("Ann", first)))
    _ = bo.send(Server.account.rename(Edit.of("Bo", second)))
    _ = start_match(ann, bo, 5)
    filter = Stage.all.map(it => "stage:{it.name}").join(",")
    expect ann.send(Server.book.page(Query { search: "{first} {second}", filter })).total == 1
    expect ann.open_tab("/matches?search={"a".repeat(501)}").is_visible("That search is too long.")
  })
}

// ## One player's matches

const find_the_rest = "Find the rest in the match book"

fn pairings(tab: BrowserTab) -> List<Text> { tab.texts(css(".row-link")) }

test "the link on a player's screen lists just their matches" with test_tabs {
  is_owner = each(true, false)
  play(() => {
    (ann, bo, cy) = (joined("Ann"), joined("Bo"), joined("Cy"))
    for i in 0..30 {
      board = if i % 2 == 0 { start_match(ann, bo, 7) } else { start_match(bo, ann, 7) }
      if i < 4 { board.play([played("wb", :white, :gammon)]) }
    }

    _ = start_match(joined("Joanna"), cy, 7)
    start_match(cy, joined("Eve"), 7).quarrel(played("", :white), reason: "That cannot be right.")

    reader = if is_owner { signed_in("owner") } else { cy }
    tab = reader.open_tab("/players/{ann.send(Server.account.my_id())}")
    tab.click(find_the_rest)
    newest_first = List.filled_by(30, i => Text(if i % 2 == 0 { "Bo v Ann" } else { "Ann v Bo" }))
    expect pairings(tab) == newest_first[..25]
    expect tab.has_text(css("main"), "Ann's matches") and tab.has_text(css("main"), "of 30")
    tab.click("Next page")
    expect pairings(tab) == newest_first[25..]
    tab.reload()
    expect pairings(tab) == newest_first[25..] and tab.has_text(css("main"), "Ann's matches")

    tab.click("Filter by State")
    tab.click("Finished")
    tab.press("escape")
    expect pairings(tab).size == 4

    tab.click("Show everyone's matches")
    expect tab.has_text(css("main"), "of 32") and not tab.has_text(css("main"), "Ann's matches")
    tab.type(css("input[type=search]"), "ann")
    wait(2s)
    expect tab.has_text(css("main"), "of 32")
  })
}

test "a search works within a player's list, and Reset keeps the list" with test_tabs {
  play(() => {
    (ann, bo, cy) = (joined("Ann"), joined("Bo"), joined("Cy"))
    _ = (start_match(ann, bo, 7), start_match(cy, ann, 7), start_match(bo, cy, 7))
    tab = cy.open_tab("/players/{ann.send(Server.account.my_id())}")
    tab.click(find_the_rest)
    tab.type(css("input[type=search]"), "bo")
    wait(2s)
    expect pairings(tab) == ["Ann v Bo"]
    tab.click("Reset")
    wait(2s)
    expect pairings(tab) == ["Cy v Ann", "Ann v Bo"] and tab.is_visible("Ann's matches")
  })
}

test "a list says so if its player has no match, or doesn't exist" with test_tabs {
  play(() => {
    (board, cy) = (ann_and_bo(), joined("Cy"))
    tab = board.white.open_tab("/matches?player={cy.send(Server.account.my_id())}")
    expect tab.is_visible("Cy's matches") and tab.is_visible("They have no match yet.")
    tab.visit("/matches?player=nobody")
    expect tab.is_visible("There's no such player.")
  })
}

// A match to `length`, which no other match has. `players` are in order of joining.
data Played { length: Int, players: [Int; 2], stage: Stage, has_reason: Bool }

// The length of each match on every page of a list, three to a page.
fn lengths_listed(tab: BrowserTab, address: Str) -> List<Text> {
  tab.visit("{address}&page_size=3")
  var found = tab.texts(css("td:nth-child(3)"))
  while tab.is_visible("Next page") and not tab.is_disabled("Next page") {
    tab.click("Next page")
    found += tab.texts(css("td:nth-child(3)"))
  }

  found
}

test "a player's list has every match of theirs, once, and nobody else's" with test_tabs {
  var dice = random.new(each(0..4))
  play(() => {
    // Each name is part of another, or of the reason.
    (owner, people) = (signed_in("owner"), ["Ann", "Joanna", "Jo", "Not"].map(name => joined(name)))
    var newest_first = List<Played>()
    for length in 2..=16 {
      white = length % 4
      black = (white + 1 + dice.below(3)) % 4
      board = start_match(people[white], people[black], length)
      stage = if length < 6 { :playing } else { Stage.all[dice.below(Stage.all.size)] }
      match stage {
        :playing => {}
        :waiting => board.enter(played("", :white))
        :disputed => board.quarrel(played("", :white), reason: "That cannot be right.")
        :finished => board.play([played("wbw", :white, :gammon)])
        :called_off => owner.send(Server.rulings.call_off(board.seen(), "That cannot be right."))
      }

      has_reason = stage is :disputed | :called_off
      newest_first.insert(0, Played { length, players: [white, black], stage, has_reason })
    }

    for player, person in people {
      reader = dice.below(5)  // The last is the owner.
      tab = (people.get(reader) else owner).open_tab(
        "/players/{person.send(Server.account.my_id())}"
      )
      tab.click(find_the_rest)
      (address, theirs) = (tab.address(), newest_first.filter(it => it.players.has(player)))
      expect lengths_listed(tab, address) == theirs.map(it => "{it.length}")

      stage = Stage.all[dice.below(Stage.all.size)]
      expect lengths_listed(tab, "{address}&filter=stage:{stage.name}")
        == theirs.filter(it => it.stage == stage).map(it => "{it.length}")
      expect lengths_listed(tab, "{address}&search=right")
        == theirs
          .filter(it => it.has_reason and (reader == 4 or it.players.has(reader)))
          .map(it => "{it.length}")
      tab.close()
    }
  })
}
