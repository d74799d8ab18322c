import calls { Edit }
import test_tabs { css }
import server/scenarios { anonymous, wait }
import ./account { joined, signed_in }
import ../share/game { played }
import ./cafe { an_evening, ann_and_bo, start_match }
import ./main { play }
import ./people { id_of, invited }
import ./rulings

with scenarios

test "a regular starts a match, which both players then have" with test_tabs {
  play(() => {
    (ann, bo, cy) = (joined("Ann"), joined("Bo"), joined("Cy"))
    tab = ann.open_tab("/")
    tab.click("New match")
    tab.type("Opponent", "Bo")
    tab.type("Points to win", "26")
    tab.click("Start the match")
    expect tab.is_visible("Play to between 1 and 25 points.")
    tab.type("Points to win", "7")
    tab.click("Start the match")
    expect tab.title() == "Ann v Bo" and tab.is_visible("Match to 7 points")
    expect bo.send(Server.matches.mine()).size == 1
    expect cy.send(Server.matches.mine()).is_empty()
  })
}

test "an opponent has to be someone else who plays here" {
  play(() => {
    (owner, (ann, ann_id), (_, bo_id)) = (signed_in("owner"), invited("ann"), invited("bo"))
    owner.send(Server.people.set_disabled(bo_id, true))
    _ = owner.send(Server.people.invite("cy", "cy@example.com", :regular))
    expect ann.send(Server.matches.opponents()).map(it => it.id) == [id_of(owner, "owner")]

    (id, reason) = each(
      (ann_id, "You can't play against yourself."),
      (bo_id, "They no longer play here."),
      (id_of(owner, "cy"), "They haven't accepted their invitation yet."),
      (Text("nobody"), "Choose one of the regulars."),
    )
    expect ann.send(Server.matches.start(id, 5)) fails e and e.message == reason
    expect anonymous().send(Server.matches.start(ann_id, 5)) fails e and e.kind is :signed_out
  })
}

test "a match's screen has the score, and how each game came to it" with test_tabs {
  play(() => {
    board = ann_and_bo(7)
    tab = joined("Cy").open_tab(board.address())
    expect tab.is_visible("No games count yet.")

    board.play([played("wb", :black, :refused), played("", :white), played("w", :black, :gammon)])
    tab.reload()
    expect tab.texts(css(".bar p")) == ["Game 4 is the Crawford game: no doubling"]

    board.enter(played("", :white, :gammon))
    tab.reload()
    expect tab.texts(css(".score")) == ["1", "6"]
    expect tab.texts(css(".who small")) == ["needs 6 more", "needs 1 more"]
    expect (
      tab.count(css(".point")),
      tab.count(css(".point .white")),
      tab.count(css(".point .black")),
    ) == (14, 1, 6)
    expect tab.texts(css(".bar p")) == ["Game 5", "Unconfirmed: Ann 3, Bo 6"]

    board.confirm(board.black, board.first())
    board.play([played("w", :black)])
    tab.reload()
    expect tab.is_visible("Bo wins the match") and tab.texts(css(".score")) == ["3", "8"]
    expect tab.texts(css("td:last-child")) == ["0–2", "1–2", "1–6", "3–6", "3–8"]
    expect tab.texts(css("td .result strong")) == [
      "Bo wins 2 points on a refused double",
      "Ann wins 1 point",
      "Bo wins 4 points with a gammon",
      "Ann wins 2 points with a gammon",
      "Bo wins 2 points",
    ]
    expect tab.texts(css("td .result small")) == [
      "Ann doubled to 2, and Bo accepted. Bo redoubled to 4, and Ann refused.",
      "No doubles.",
      "Ann doubled to 2, and Bo accepted.",
      "Crawford game, so no doubling.",
      "Ann doubled to 2, and Bo accepted.",
    ]
  })
}

test "the first screen has the user's own matches, the latest results and the leaders"
    with test_tabs {
  play(() => {
    tab = an_evening().open_tab("/")
    expect tab.texts(css(`[aria-label="Games to confirm"] h3`)) == ["Cy v Ann"]
    expect tab.is_visible("That would win Cy the match, 10–0.")
      and not tab.is_visible("Your matches")
    expect tab.texts(css(`[aria-label="Latest results"] :is(.name, strong)`)).join(" ")
      == "Bo 0 Cy 2 Ann 0 Bo 4 Cy 0 Ann 4 Ann 4 Bo 1"
    expect tab.texts(css(".lost .name")) == ["Bo", "Ann", "Cy", "Bo"]
    expect tab.texts(css(".leaders :is(.place, .player > :last-child, .end)")).join(" ")
      == "1 Ann 2 wins 2 Cy 1 win 2 Bo 1 win"

    tab.click("Confirm")
    expect tab.texts(css(`[aria-label="Latest results"] li:first-child strong`)) == ["10", "0"]
    expect tab.has_text(css(".empty"), "You have no match going.")
  })
}

test "a match that's going says where it stands, and the last to change comes first"
    with test_tabs {
  play(() => {
    (ann, bo) = (joined("Ann"), joined("Bo"))
    boards = List.filled_by(4, _ => start_match(ann, bo, 3))
    boards[2].play([played("w", :black)])
    wait(1m)
    boards[0].enter(played("", :white))
    wait(1m)
    boards[1].quarrel(played("", :white))
    expect ann.open_tab("/").texts(css(".badge"))
      == ["Disputed", "To confirm", "Crawford game", "Playing"]
  })
}

test "both players ask for a rematch, and get the same one" with test_tabs {
  play(() => {
    board = ann_and_bo(2)
    expect not board.black.open_tab(board.address()).is_visible("Rematch")
    board.play([played("w", :white)])
    expect not joined("Cy").open_tab(board.address()).is_visible("Rematch")
    tab = board.black.open_tab(board.address())
    tab.click("Rematch")
    expect tab.title() == "Bo v Ann" and tab.is_visible("Match to 2 points")
    expect tab.texts(css(".score")) == ["0", "0"]

    other = board.white.open_tab(board.address())
    other.click("Rematch")
    expect other.address() == tab.address()
  })
}

test "a rematch is refused while the opponent is disabled" with test_tabs {
  play(() => {
    (board, owner) = (ann_and_bo(1), signed_in("owner"))
    board.play([played("", :white)])
    bo_id = board.card().black.id
    owner.send(Server.people.set_disabled(bo_id, true))
    tab = board.white.open_tab(board.address())
    tab.click("Rematch")
    expect tab.has_text(css("[role=alert]"), "They no longer play here.")
    expect board.white.send(Server.matches.mine()).is_empty()

    owner.send(Server.people.set_disabled(bo_id, false))
    tab.click("Rematch")
    expect tab.address() != board.address()
    expect tab.title() == "Ann v Bo" and tab.is_visible("Match to 1 point")
  })
}

test "the latest results are the last six matches to finish" with test_tabs {
  play(() => {
    (ann, bo) = (joined("Ann"), joined("Bo"))
    for length in 2..=8 {
      start_match(ann, bo, length).play([played("wb", :white, :gammon)])
    }

    shown = ann.open_tab("/").texts(css(".tile small"))
    expect shown.map(text => Text(text[..4])) == ["To 8", "To 7", "To 6", "To 5", "To 4", "To 3"]
  })
}

test "the longest names and the longest match fit on a phone" with test_tabs {
  play(() => {
    (ann, bo) = (joined("Ann"), joined("Bo"))
    _ = ann.send(Server.account.rename(Edit.of("Ann", "A".repeat(40))))
    _ = bo.send(Server.account.rename(Edit.of("Bo", "Bo ".repeat(13))))
    board = start_match(ann, bo, 25)
    board.play([played("wb", :black, :refused)])
    board.enter_all(List.filled(10, played("b", :black, :refused)))
    board.dispute(bo, 9, reason: "No".repeat(250))
    start_match(bo, ann, 3).play([played("w", :black, :gammon)])
    start_match(bo, ann, 3).enter(played("w", :white))

    tab = ann.open_tab("/")
    tab.resize(360, 740)
    id = board.card().white.id
    (profile, list) = ("/players/{id}", "/matches?player={id}")
    for address in [board.address(), profile, list, "/", "/matches", "/ranking", "/doubles"] {
      tab.visit(address)
      expect not tab.overflows_horizontally(css("html"))
    }

    // Nothing that has to be checked or entered again is cut short.
    board.withdraw(ann, 2)
    tab.visit(board.address())
    tab.click("History")
    for text in [".game:first-child .result small", ".history li:first-child small:first-of-type"] {
      expect not tab.overflows_horizontally(css(text))
    }
  })
}

test "someone whose phone put a space after their name can be picked" with test_tabs {
  play(() => {
    (tab, bo) = (joined("Ann").open_tab("/"), joined("Bo"))
    _ = bo.send(Server.account.rename(Edit.of("Bo", "Bo K ")))
    tab.click("New match")
    tab.type("Opponent", "b")
    tab.click(css("[role=option]"))
    tab.click("Start the match")
    expect tab.is_visible("Match to 5 points")
  })
}

test "a stranger can't bury someone's first screen in matches" {
  play(() => {
    (ann, bo) = (joined("Ann"), joined("Bo"))
    bo_id = bo.send(Server.account.my_id())
    for _ in 0..100 { _ = ann.send(Server.matches.start(bo_id, 5)) }
    expect ann.send(Server.matches.start(bo_id, 5)) fails e and e.kind is :invalid
    expect bo.send(Server.matches.mine()).size == 100
  })
}

test "only the matches that someone has started and not finished count toward their limit" {
  play(() => {
    (first, cy, owner) = (ann_and_bo(1), joined("Cy"), signed_in("owner"))
    (ann, bo) = (copy first.white, copy first.black)
    first.play([played("", :white)])
    boards = List.filled_by(100, _ => start_match(ann, cy, 1))
    expect ann.send(Server.matches.rematch(first.seen())) fails e
      and e.message == "You've started 100 matches that aren't over. Finish one, or call one off."

    // Neither player is kept from the other matches.
    _ = (start_match(cy, bo, 1), start_match(cy, ann, 1))
    boards[0].play([played("", :white)])
    cy.send(Server.matches.cancel(boards[1].seen()))
    _ = (ann.send(Server.matches.rematch(first.seen())), start_match(ann, bo, 1))
    expect start_match(ann, bo, 1) fails _

    owner.send(Server.rulings.take_back(boards[0].seen(), "It was a mistake."))
    boards[0].play([played("", :black)])
  })
}

// ## Finding an opponent

test "a space round a name, or a second one in it, doesn't hide an opponent" with test_tabs {
  (typed, name) = each(("Bo ", "Bo"), (" Bo", "Bo"), ("Bo", "Bo"), ("Cy Lee", "Cy Lee"))
  play(() => {
    (tab, _, cy) = (joined("Ann").open_tab("/"), joined("Bo"), joined("Cy"))
    _ = cy.send(Server.account.rename(Edit.of("Cy", "Cy  Lee")))
    tab.click("New match")
    tab.type("Opponent", "Zed ")
    expect tab.is_visible("No regular has that name.")
    tab.type("Opponent", typed)
    expect tab.texts(css("[role=option]")) == [name]
    tab.click(css("[role=option]"))
    tab.click("Start the match")
    expect tab.texts(css("h1")) == ["Ann v {name}"]
  })
}

// The last has no-break spaces, which look the same.
const spacings: [Str] = [
  "Cy Lee",
  " Cy Lee",
  "Cy Lee  ",
  "Cy   Lee",
  "cy  lee ",
  "\u{a0}Cy\u{a0}Lee\u{a0}",
]

test "however a name was spaced when it was saved or typed, the same people are offered and chosen"
    with test_tabs {
  (saved, is_clicked) = (each(spacings), each(true, false))
  play(() => {
    (ann, cy, other) = (joined("Ann"), joined("Cy"), joined("Di"))
    _ = cy.send(Server.account.rename(Edit.of("Cy", Text(saved))))
    _ = other.send(Server.account.rename(Edit.of("Di", "Lucy Leeds")))
    _ = joined("CyLee")
    tab = ann.open_tab("/")
    for i, typed in spacings {
      tab.click("New match")
      tab.type("Opponent", "  ")
      expect tab.count(css("[role=option]")) == 4
      tab.type("Opponent", typed)
      expect tab.count(css("[role=option]")) == 2

      // Typing someone's whole name chooses them too.
      if is_clicked { tab.click(css("[role=option]:first-of-type")) }
      tab.type("Points to win", "7")
      tab.click("Start the match")
      expect cy.send(Server.matches.mine()).size == i + 1
      tab.back()
    }
  })
}
