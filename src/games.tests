// Entering games and confirming them.
import test_server { NetworkMode }
import test_tabs { css, open_tab }
import server/scenarios { becomes_true, kill, start, wait }
import ../share/game { played }
import ./account { join_by_form, joined, signed_in }
import ./cafe { ann_and_bo, badge, five_games, five_waiting, prospects_shown, start_match }
import ./main { play }
import ./matches
import ./people { invited }
import ./ranking

with scenarios

test "a game counts once the opponent or the owner confirms it, and not before" {
  play(() => {
    board = ann_and_bo()
    board.enter(played("b", :white, :gammon))
    expect board.score() == (0, 0)

    confirmer = if each(true, false) { copy board.black } else { signed_in("owner") }
    board.confirm(confirmer, board.first())
    expect board.score() == (4, 0) and board.card().waiting.is_empty()
  })
}

test "nobody else can confirm a game, or enter one" {
  play(() => {
    board = ann_and_bo()
    outsider = if each(true, false) { joined("Cy") } else { invited("Cy", :staff).0 }
    entering = Server.games.enter(board.seen(), played("", :white))
    expect outsider.send(entering) fails e and e.message == "You aren't playing in this match."
    expect signed_in("owner").send(entering) fails e
      and e.message == "Only the two players can do that."

    board.white.send(entering)
    confirming = Server.games.confirm(board.seen(), board.first())
    expect outsider.send(confirming) fails e and e.kind is :forbidden
    expect board.white.send(confirming) fails e
      and e.message == "You can't confirm a game that you entered."
  })
}

test "an owner can't confirm their own entry" {
  play(() => {
    board = start_match(signed_in("owner"), joined("Bo"), 5)
    board.enter(played("", :white))
    expect board.confirm(board.white, board.first()) fails e and e.kind is :forbidden
  })
}

test "the server refuses a double in the Crawford game, and a game after the last" {
  play(() => {
    board = ann_and_bo(3)
    board.play([played("b", :white)])
    expect board.enter(played("b", :black)) fails e and e.message.starts_with("Nobody may double")
    board.play([played("", :black), played("b", :black)])
    expect board.score() == (2, 3) and board.card().stage is :finished
    expect board.enter(played("", :white)) fails e and e.message == "This match is over."
  })
}

test "a game that was withdrawn and entered afresh isn't confirmed unseen" {
  play(() => {
    board = ann_and_bo()
    board.enter(played("", :white))
    as_bo_saw_it = board.seen()
    expect board.black.send(Server.games.withdraw(as_bo_saw_it, 1)) fails e and e.kind is :forbidden
    board.withdraw(board.white, board.first())
    board.enter(played("wb", :white, :gammon))
    expect board.black.send(Server.games.confirm(as_bo_saw_it, 1)) fails e
      and e.message == "This match has changed since you saw it. Have another look."
    expect board.score() == (0, 0)
  })
}

test "a game that the opponent has already recorded isn't entered again from an old screen" {
  play(() => {
    board = ann_and_bo()
    late_entry = Server.games.enter(board.seen(), played("", :white))
    board.enter(played("", :white))
    expect board.black.send(late_entry) fails e and e.code == "changed_elsewhere"
    board.confirm(signed_in("owner"), board.first())
    expect board.black.send(late_entry) fails e and e.code == "changed_elsewhere"
  })
}

test "a caller who skips the page can't enter a game that couldn't be played" {
  play(() => {
    board = ann_and_bo()
    (doubles, ending, status) = each(
      (`"white","black"`, "single", 200),
      (`"white","white"`, "single", 400),
      (`"black"`, "refused", 400),
      ("", "refused", 400),
      (`"white","black","white","black","white","black","white"`, "single", 400),
    )
    seen = `{"id":"ID","revision":0}`.replace("ID", board.id)
    body = `{"seen":SEEN,"game":{"doubles":[DOUBLES],"winner":"white","ending":"ENDING"}}`
      .replace("SEEN", seen)
      .replace("DOUBLES", doubles)
      .replace("ENDING", ending)
    expect board.white.post("/_calls/games/enter", body).status() == status
    expect (not board.card().waiting.is_empty()) == (status == 200)
  })
}

// ## Several games waiting at once

test "one player enters a whole match, which counts for nothing until the other confirms it" {
  play(() => {
    (board, five) = (ann_and_bo(5), five_games())
    board.enter_all(five[..3])
    expect board.enter(played("b", :black)) fails e and e.message.starts_with("Nobody may double")
    board.enter_all(five[3..])
    expect board.enter(played("", :black)) fails e
      and e.message == "The games that are waiting would end this match, so no more can be entered."

    for is_restarted in [false, true] {
      if is_restarted {
        kill()
        start([])
      }

      expect board.score() == (0, 0) and board.card().stage is :waiting
      expect board.prospects() == [(2, 0), (2, 1), (4, 1), (4, 2), (6, 2)]
      expect board.black.send(Server.ranking.everyone()).is_empty()
      expect board.black.send(Server.matches.latest_results()).is_empty()
      expect (badge(board.white), badge(board.black)) == (0, 1)
    }

    board.confirm(board.black, 5)
    expect board.score() == (6, 2) and board.card().stage is :finished
    expect board.black.send(Server.ranking.everyone())
        .map(it => (it.name, it.record.won, it.record.doubles.gain))
      == [("Ann", 1, 2), ("Bo", 0, -1)]
  })
}

const own_game = "You can't confirm a game that you entered."

test "when both players enter games, each confirms the other's in turn, or the owner confirms all" {
  is_by_owner = each(false, true)
  play(() => {
    board = ann_and_bo(7)
    (ann, bo) = (copy board.white, copy board.black)
    board.enter_all([played("", :white), played("", :white)])
    bo.send(Server.games.enter(board.seen(), played("", :black)))
    board.enter(played("", :white))
    for last in 3..=4 {
      expect board.confirm(bo, last) fails e and e.message == own_game
    }

    expect board.withdraw(bo, 1) fails e and e.kind is :forbidden
    expect board.replace(bo, 1, played("", :black)) fails e and e.kind is :forbidden
    expect board.confirm(ann, 3) fails e and e.message == own_game
    expect (badge(ann), badge(bo)) == (0, 1) and board.score() == (0, 0)

    if is_by_owner {
      board.confirm(signed_in("owner"), 4)
    } else {
      board.confirm(bo, 2)
      expect (badge(ann), badge(bo)) == (1, 0)
      board.confirm(ann, 3)
      board.confirm(bo, 4)
    }

    expect board.score() == (3, 1) and board.waiting().is_empty()
  })
}

test "a game that counts already, or that nobody has entered, can't be picked" {
  number = each(1, 6, Int.max_value())
  play(() => {
    board = five_waiting()
    board.confirm(board.black, 1)
    message = "That game isn't waiting. Someone may have just dealt with it."
    expect board.confirm(board.black, number) fails e and e.message == message
    expect board.dispute(board.black, number) fails e and e.message == message
    expect board.withdraw(board.white, number) fails e and e.kind is :forbidden
    expect board.replace(board.white, number, played("", :white)) fails e and e.kind is :forbidden
  })
}

// ## Through the page

test "a player follows the cube, and the opponent sees the game arrive and confirms it"
    with test_tabs {
  play(() => {
    board = ann_and_bo(11)
    (ann, bo) = (board.white.open_tab(board.address()), board.black.open_tab(board.address()))
    ann.click("Bo doubles to 2")
    expect ann.is_disabled("Enter the game") and not ann.is_visible("Ann won")
    ann.click("Ann accepts")
    expect not ann.is_visible("Bo doubles to 4")
    ann.click("Ann doubles to 4")
    ann.click("Bo accepts")
    expect ann.texts(css(".cube-steps .cube")) == ["4"]
    ann.click("Ann won")
    ann.click("Gammon, worth twice as much")
    expect ann.is_visible("Ann wins 8 points with a gammon. That would make it 8–0 to Ann.")
    ann.click("Enter the game")
    expect ann.is_visible("Withdraw game 1") and not ann.is_visible("Confirm")

    expect becomes_true(15s, () => bo.is_visible("Ann wins 8 points with a gammon"))
    expect bo.is_visible("Bo doubled to 2, and Ann accepted. Ann redoubled to 4, and Bo accepted.")
    expect bo.has_text(css(".waiting"), "It counts once Bo or the owner confirms it.")
    expect bo.texts(css(".score")) == ["0", "0"] and not bo.is_visible("Withdraw game 1")
    bo.click("Confirm")
    expect becomes_true(15s, () => ann.texts(css(".score")) == ["8", "0"])
    expect ann.is_visible("Enter game 2") and ann.is_disabled("Enter the game")
  })
}

test "a game is entered and counted once, whatever the network does" with test_tabs {
  play(() => {
    board = ann_and_bo()
    trouble = each(NetworkMode.lost_request(1), NetworkMode.lost_reply(1), NetworkMode.repeat(5s))
    ann = board.white.open_tab(board.address())
    ann.click("Ann won")
    ann.set_network(trouble)
    ann.click("Enter the game")
    wait(45s)

    bo = board.black.open_tab(board.address())
    bo.set_network(trouble)
    bo.click("Confirm")
    wait(45s)
    expect board.score() == (1, 0) and board.card().waiting.is_empty()
    expect bo.count(css("[role=alert]")) == 0
  })
}

test "one player keeps the score all evening, and the other checks it and confirms with one press"
    with test_tabs {
  play(() => {
    board = ann_and_bo(5)
    ann = board.white.open_tab(board.address())
    presses: [[Str]] = [
      ["Ann doubles to 2", "Bo accepts", "Ann won"],
      ["Bo doubles to 2", "Ann refuses"],
      ["Ann won", "Gammon, worth twice as much"],
      ["Bo won"],
      ["Bo doubles to 2", "Ann accepts", "Ann won"],
    ]
    for i, labels in presses {
      expect ann.is_visible("Enter game {i + 1}")
      expect ann.is_visible("Game 4 is the Crawford game: no doubling") == (i == 3)
      expect ann.has_text(css("form"), "Nobody may double") == (i == 3)
      expect ann.is_visible("Bo doubles to 2") == (i != 3)
      for label in labels { ann.click(label) }
      if i == 3 {
        expect ann.is_visible("Bo wins 1 point. That would make it 4–2 to Ann.")
      }

      ann.click("Enter the game")
    }

    expect board.waiting() == five_games()
    expect not ann.is_visible("Enter the game") and not ann.is_visible("Confirm")

    bo = board.black.open_tab(board.address())
    expect bo.is_visible("Games 1 to 5 are waiting")
    expect prospects_shown(bo) == "1 at 2–0 2 at 2–1 3 at 4–1 4 at 4–2 5 at 6–2"
    expect bo.texts(css(".game .result :is(strong, small)")) == [
      "Ann wins 2 points", "Ann doubled to 2, and Bo accepted.",
      "Bo wins 1 point on a refused double", "Bo doubled to 2, and Ann refused.",
      "Ann wins 2 points with a gammon", "No doubles.",
      "Bo wins 1 point", "Crawford game, so no doubling.",
      "Ann wins 2 points", "Bo doubled to 2, and Ann accepted.",
    ]
    expect bo.count(css(".game small", text: "Entered by Ann · now")) == 5
    expect bo.texts(css(".score")) == ["0", "0"] and bo.texts(css(".count")) == ["1 to confirm"]
    expect bo.texts(css(".bar p"))
      == ["The last game is waiting to count", "Unconfirmed: Ann 6, Bo 2"]
    expect bo.is_visible("That would win Ann the match, 6–2.")
    bo.click("Confirm")
    expect bo.is_visible("Ann wins the match") and bo.texts(css(".score")) == ["6", "2"]
    expect bo.count(css(".unconfirmed")) == 0
    bo.click("History")
    expect bo.texts(css(".history li span"))[0] == "Bo confirmed games 1 to 5."
  })
}

test "all 49 games of the longest match can wait, and be confirmed with one press" with test_tabs {
  play(() => {
    board = ann_and_bo(25)
    board.enter_all(List.filled_by(49, i => played("", if i % 2 == 0 { :white } else { :black })))
    bo = board.black.open_tab("/")
    expect bo.count(css(".game")) == 49 and prospects_shown(bo).ends_with("48 at 24–24 49 at 25–24")
    bo.click("Confirm")
    expect board.score() == (25, 24) and board.card().stage is :finished
  })
}

test "README.md's example goes as it says" with test_tabs {
  play(() => {
    (ann, bo) = (open_tab("/"), open_tab("/", browser: "private"))
    join_by_form(ann, "Ann")
    join_by_form(bo, "Bo")
    ann.click("New match")
    ann.type("Opponent", "Bo")
    ann.click("Start the match")
    for label in ["Bo doubles to 2", "Ann accepts", "Ann won", "Enter the game"] {
      ann.click(label)
    }

    wait(3s)
    expect ann.texts(css(".score")) == ["0", "0"] and bo.is_visible("Is this right?")
    bo.click("Confirm")
    expect becomes_true(3s, () => ann.texts(css(".score")) == ["2", "0"])
    bo.click("Doubles")
    expect bo.texts(css("[aria-label=Accepting] :is(a, .signed)")) == ["Ann", "+3"]
  })
}
