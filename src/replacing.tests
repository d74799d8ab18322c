// A player replaces or withdraws a waiting game that they entered.
import test_tabs { css }
import server/scenarios { becomes_true, wait }
import ../share/game { played }
import ./account { joined, signed_in }
import ./cafe {
  ann_and_bo, count_found, five_games, five_waiting, last_line, prospects_shown, start_match,
}
import ./games
import ./history
import ./main { play }

with scenarios

// ## Replacing

test "a game that's replaced waits afresh, and isn't confirmed from an earlier look" {
  play(() => {
    board = five_waiting()
    board.dispute(board.black, 3)
    as_bo_saw_it = board.seen()
    board.replace(board.white, 3, played("", :white))
    expect board.card().stage is :waiting and board.card().waiting.all(it => it.reason is none)
    expect board.prospects() == [(2, 0), (2, 1), (3, 1), (3, 2), (5, 2)]
    expect board.black.send(Server.games.confirm(as_bo_saw_it, 2)) fails e
      and e.code == "changed_elsewhere"
    board.confirm(board.black, 5)
    expect board.score() == (5, 2) and board.card().sheet.winner() == :white
  })
}

test "a replacement is refused for the first game that it would make impossible" {
  (number, game, named, why) = each(
    (1, played("w", :white, :gammon), 2, "be a doubled Crawford game"),
    (4, played("b", :black), 4, "be a doubled Crawford game"),
    (3, played("w", :white, :gammon), 4, "follow the end of the match"),
  )
  play(() => {
    board = five_waiting()
    if number > 1 { board.confirm(board.black, 1) }
    before = board.card()
    expect board.replace(board.white, number, game) fails e
      and e.message == "That would make game {named} impossible, since it would {why}."
    expect board.card() == before
  })
}

test "a disputed game can't be replaced with the same result, though an undisputed one can"
    with test_tabs {
  play(() => {
    board = start_match(joined("Ann"), joined("Bo"), 7)
    board.quarrel(played("", :white, :gammon), reason: "I had a checker off.")
    (ann, desk) = (board.white.open_tab(board.address()), signed_in("owner").open_tab("/disputes"))
    (card, lines) = (board.card(), board.white.send(Server.history.of_match(board.id)))
    ann.click("Replace game 1")
    ann.click("Replace the game")
    expect ann.has_text(css("dialog"), "This is the result that's disputed.")
    wait(3s)
    expect desk.texts(css(".count, q")) == ["1 to settle", "I had a checker off."]
    expect board.card() == card and board.white.send(Server.history.of_match(board.id)) == lines

    ann.click(css("dialog input"))  // It wasn't a gammon.
    ann.click("Replace the game")
    expect board.waiting() == [played("", :white)] and board.card().stage is :waiting

    ann.click("Replace game 1")
    ann.click("Replace the game")
    expect ann.count(css("dialog")) == 0
    expect board.white.send(Server.history.of_match(board.id)).size == lines.size + 2
  })
}

test "a player replaces a disputed game, and the opponent is asked to look again" with test_tabs {
  play(() => {
    board = five_waiting()
    board.dispute(board.black, 3, reason: "I had a checker off.")
    (ann, bo) = (board.white.open_tab(board.address()), board.black.open_tab(board.address()))
    ann.click("Replace game 3")
    expect ann.is_visible("Ann wins 2 points with a gammon. That would make it 4–1 to Ann.")
    ann.click("Gammon, worth twice as much")
    ann.click("Replace the game")
    expect ann.count(css("dialog, .game .alert")) == 0
    expect becomes_true(
      15s,
      () => prospects_shown(bo) == "1 at 2–0 2 at 2–1 3 at 3–1 4 at 3–2 5 at 5–2",
    )

    bo.click("Confirm")
    expect board.score() == (0, 0) and bo.has_text(css("body"), "changed")
    bo.click("Confirm")
    expect bo.is_visible("Ann wins the match") and board.score() == (5, 2)
    bo.click("History")
    expect bo.texts(css(".history li span"))[1]
      == "Ann replaced game 3: Ann wins 1 point. No doubles."
  })
}

test "a replacement's dialog follows the Crawford rule where its game stands, and says what's refused"
    with test_tabs {
  play(() => {
    board = five_waiting()
    ann = board.white.open_tab(board.address())
    ann.click("Replace game 4")
    expect ann.has_text(css("dialog"), "Nobody may double")
      and not ann.is_visible("Bo doubles to 2")
    ann.click("Cancel")

    ann.click("Replace game 1")
    ann.click("Gammon, worth twice as much")
    ann.click("Replace the game")
    expect ann.has_text(css("dialog"), "That would make game 2 impossible")
    expect board.waiting() == five_games()
  })
}

test "a double can be undone in a replacement that has become the Crawford game" with test_tabs {
  play(() => {
    board = ann_and_bo(3)
    board.black.send(Server.games.enter(board.seen(), played("", :black)))
    board.enter(played("", :white))
    ann = board.white.open_tab(board.address())
    ann.click("Replace game 2")
    for label in ["Ann doubles to 2", "Bo accepts"] { ann.click(css("dialog button", text: label)) }
    board.replace(board.black, 1, played("", :black, :gammon))
    expect becomes_true(15s, () => ann.has_text(css("dialog"), "Nobody may double"))
    for label in ["Undo", "Bo won"] { ann.click(css("dialog button", text: label)) }
    ann.click("Replace the game")
    expect board.waiting() == [played("", :black, :gammon), played("", :black)]
  })
}

// ## Withdrawing

test "a game can be withdrawn unless that makes a later one impossible" {
  play(() => {
    board = five_waiting()
    before = board.card()
    expect board.withdraw(board.white, 4) fails e
      and e.message
        == "That would make game 5 impossible, since it would be a doubled Crawford game."
    expect board.card() == before

    board.withdraw(board.white, 2)
    expect board.prospects() == [(2, 0), (4, 0), (4, 1), (6, 1)]
    expect board.card().waiting.map(it => it.number) == [1, 2, 3, 4]
  })
}

test "withdrawing a game from the middle asks first, and says if it can't be done" with test_tabs {
  play(() => {
    board = five_waiting()
    ann = board.white.open_tab(board.address())
    ann.click("Withdraw game 2")
    ann.click("Cancel")
    ann.click("Withdraw game 4")
    ann.click("Withdraw it")
    expect ann.has_text(css("body"), "That would make game 5 impossible")
    expect board.waiting() == five_games()

    ann.click("Withdraw game 2")
    ann.click("Withdraw it")
    expect prospects_shown(ann) == "1 at 2–0 2 at 4–0 3 at 4–1 4 at 6–1"
    expect last_line(ann) == [
      "Ann withdrew game 2.",
      "It was: Bo wins 1 point on a refused double. Bo doubled to 2, and Ann refused.",
      "Games 3 to 5 became games 2 to 4.",
    ]
  })
}

test "a game isn't withdrawn by a number that has gone to another while the question was open"
    with test_tabs {
  play(() => {
    board = ann_and_bo(11)
    board.enter_all([played("", :white), played("", :black), played("w", :white)])
    ann = board.white.open_tab(board.address())
    ann.click("Withdraw game 2")
    board.withdraw(board.white, 1)
    wait(3s)
    if ann.is_visible("Withdraw it") { ann.click("Withdraw it") }
    expect board.waiting() == [played("", :black), played("w", :white)]
  })
}

test "a disputed game that's withdrawn and entered again waits afresh, and its reason is kept"
    with test_tabs {
  play(() => {
    (board, owner, gammon) = (ann_and_bo(7), signed_in("owner"), played("", :white, :gammon))
    board.quarrel(gammon, reason: "I had a checker off.")
    board.withdraw(board.white, 1)
    board.enter(gammon)

    tab = owner.open_tab("/disputes")
    expect tab.is_visible("Not answered yet") and tab.count(css(".count, q")) == 0
    expect tab.texts(css(`[aria-label="Unanswered games"] h3`)) == ["Ann v Bo"]
    tab.click("Ann v Bo")
    tab.click("History")
    expect tab.texts(css(".history q")) == ["I had a checker off."]
    expect count_found(owner, "checker") == 1
  })
}
