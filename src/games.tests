import test_server { NetworkMode }
import test_tabs { BrowserTab, css }
import server/scenarios { becomes_true, wait }
import ../share/game { played }
import ./account { joined, signed_in }
import ./cafe { Board, ann_and_bo, start_match }
import ./main { play }
import ./people { invited }

with scenarios

test "a game counts once the opponent or the owner confirms it, and not before" {
  play(() => {
    board = ann_and_bo()
    board.enter(played("b", :white, :gammon))
    expect board.score() == (0, 0)

    confirmer = if each(true, false) { copy board.black } else { signed_in("owner") }
    board.confirm(confirmer, board.first())
    expect board.score() == (4, 0) and board.card().waiting.is_empty()
  })
}

test "nobody else can confirm a game, or enter one" {
  play(() => {
    board = ann_and_bo()
    outsider = if each(true, false) { joined("Cy") } else { invited("Cy", :staff).0 }
    entering = Server.games.enter(board.seen(), played("", :white))
    expect outsider.send(entering) fails e and e.message == "You aren't playing in this match."
    expect signed_in("owner").send(entering) fails e
      and e.message == "Only the two players can do that."

    board.white.send(entering)
    confirming = Server.games.confirm(board.seen(), board.first())
    expect outsider.send(confirming) fails e and e.kind is :forbidden
    expect board.white.send(confirming) fails e
      and e.message == "You can't confirm a game that you entered."
  })
}

test "an owner can't confirm their own entry" {
  play(() => {
    board = start_match(signed_in("owner"), joined("Bo"), 5)
    board.enter(played("", :white))
    expect board.confirm(board.white, board.first()) fails e and e.kind is :forbidden
  })
}

test "the server refuses a double in the Crawford game, and a game after the last" {
  play(() => {
    board = ann_and_bo(3)
    board.play([played("b", :white)])
    expect board.enter(played("b", :black)) fails e and e.message.starts_with("Nobody may double")
    board.play([played("", :black), played("b", :black)])
    expect board.score() == (2, 3) and board.card().stage is :finished
    expect board.enter(played("", :white)) fails e and e.message == "This match is over."
  })
}

test "a game that was withdrawn and entered afresh isn't confirmed unseen" {
  play(() => {
    board = ann_and_bo()
    board.enter(played("", :white))
    as_bo_saw_it = board.seen()
    expect board.black.send(Server.games.withdraw(as_bo_saw_it, 1)) fails e and e.kind is :forbidden
    board.withdraw(board.white, board.first())
    board.enter(played("wb", :white, :gammon))
    expect board.black.send(Server.games.confirm(as_bo_saw_it, 1)) fails e
      and e.message == "This match has changed since you saw it. Have another look."
    expect board.score() == (0, 0)
  })
}

test "a game that the opponent has already recorded isn't entered again from an old screen" {
  play(() => {
    board = ann_and_bo()
    late_entry = Server.games.enter(board.seen(), played("", :white))
    board.enter(played("", :white))
    expect board.black.send(late_entry) fails e and e.code == "changed_elsewhere"
    board.confirm(signed_in("owner"), board.first())
    expect board.black.send(late_entry) fails e and e.code == "changed_elsewhere"
  })
}

test "a caller who skips the page can't enter a game that couldn't be played" {
  play(() => {
    board = ann_and_bo()
    (doubles, ending, status) = each(
      (`"white","black"`, "single", 200),
      (`"white","white"`, "single", 400),
      (`"black"`, "refused", 400),
      ("", "refused", 400),
      (`"white","black","white","black","white","black","white"`, "single", 400),
    )
    seen = `{"id":"ID","revision":0}`.replace("ID", board.id)
    body = `{"seen":SEEN,"game":{"doubles":[DOUBLES],"winner":"white","ending":"ENDING"}}`
      .replace("SEEN", seen)
      .replace("DOUBLES", doubles)
      .replace("ENDING", ending)
    expect board.white.post("/_calls/games/enter", body).status() == status
    expect (not board.card().waiting.is_empty()) == (status == 200)
  })
}

// ## Through the page

test "a player follows the cube, and the opponent sees the game arrive and confirms it"
    with test_tabs {
  play(() => {
    board = ann_and_bo(11)
    (ann, bo) = (board.white.open_tab(board.address()), board.black.open_tab(board.address()))
    ann.click("Bo doubles to 2")
    expect ann.is_disabled("Enter the game") and not ann.is_visible("Ann won")
    ann.click("Ann accepts")
    expect not ann.is_visible("Bo doubles to 4")
    ann.click("Ann doubles to 4")
    ann.click("Bo accepts")
    expect ann.texts(css(".cube-steps .cube")) == ["4"]
    ann.click("Ann won")
    ann.click("Gammon, worth twice as much")
    expect ann.is_visible("Ann wins 8 points with a gammon. That would make it 8–0 to Ann.")
    ann.click("Enter the game")
    expect ann.is_visible("Withdraw game 1") and not ann.is_visible("Confirm")

    expect becomes_true(15s, () => bo.is_visible("Ann wins 8 points with a gammon"))
    expect bo.is_visible("Bo doubled to 2, and Ann accepted. Ann redoubled to 4, and Bo accepted.")
    expect bo.has_text(css(".waiting"), "It counts once Bo or the owner confirms it.")
    expect bo.texts(css(".score")) == ["0", "0"] and not bo.is_visible("Withdraw game 1")
    bo.click("Confirm")
    expect becomes_true(15s, () => ann.texts(css(".score")) == ["8", "0"])
    expect ann.is_visible("Enter game 2") and ann.is_disabled("Enter the game")
  })
}

test "a refused double ends the game at the earlier stake, whatever else was ticked"
    with test_tabs {
  play(() => {
    board = ann_and_bo()
    board.play([played("", :white, :gammon)])
    tab = board.white.open_tab(board.address())
    for label in ["Ann won", "Gammon, worth twice as much", "Bo doubles to 2", "Undo"] {
      tab.click(label)
    }

    expect tab.is_visible("Ann wins 2 points with a gammon. That would make it 4–0 to Ann.")
    for label in ["Ann doubles to 2", "Bo accepts", "Bo doubles to 4", "Ann refuses"] {
      tab.click(label)
    }

    expect tab.texts(css(".cube-steps .cube")) == ["2"]
    expect tab.is_visible("Bo wins 2 points on a refused double. That would level it at 2–2.")
    tab.click("Enter the game")
    expect board.waiting() == [played("wb", :black, :refused)]
    tab.click("Withdraw game 2")
    expect tab.is_visible("Enter game 2")
  })
}

test "a double that was noted during the game is still there after a reload" with test_tabs {
  play(() => {
    board = ann_and_bo()
    tab = board.white.open_tab(board.address())
    for label in ["Ann doubles to 2", "Bo accepts"] { tab.click(label) }
    tab.reload()
    tab.click("Ann won")
    tab.click("Enter the game")
    expect board.waiting() == [played("w", :white)]
  })
}

type Absence = reload | another_screen | another_match | closed_tab

test "the form is as it was left after any absence, at any step, until its game is entered"
    with test_tabs {
  steps = [
    "Bo won",
    "Gammon, worth twice as much",
    "Ann doubles to 2",
    "Bo accepts",
    "Bo doubles to 4",
    "Ann refuses",
  ]
  absence = each(Absence.all)
  play(() => {
    board = ann_and_bo(11)
    other = start_match(board.white, board.black, 11)
    var tab = board.white.open_tab(board.address())
    blank = tab.texts(css(".game-form"))
    for label in steps {
      tab.click(label)
      left = tab.texts(css(".game-form"))
      match absence {
        :reload => tab.reload()
        :another_screen => {
          tab.click("Ranking")
          tab.back()
        }
        :another_match => {
          tab.visit(other.address())
          expect tab.texts(css(".game-form")) == blank
          for _ in 0..2 { tab.click("Gammon, worth twice as much") }
          tab.visit(board.address())
        }
        :closed_tab => {
          tab.close()
          tab = board.white.open_tab(board.address())
        }
      }

      expect tab.texts(css(".game-form")) == left
    }

    tab.click("Enter the game")
    board.confirm(board.black, board.first())
    tab.reload()
    expect board.score() == (0, 2) and tab.texts(css(".game-form")) == blank
  })
}

test "the form has no cube in the Crawford game, and has it back in the next" with test_tabs {
  play(() => {
    board = ann_and_bo(3)
    board.play([played("", :white, :gammon)])
    tab = board.black.open_tab(board.address())
    expect tab.has_text(css("form"), "Nobody may double") and not tab.is_visible("Bo doubles to 2")
    board.play([played("", :black)])
    expect becomes_true(15s, () => tab.is_visible("Bo doubles to 2"))
    for label in ["Bo doubles to 2", "Ann accepts", "Bo won"] { tab.click(label) }
    expect tab.is_visible("Bo wins 2 points. That would win Bo the match, 3–2.")
  })
}

test "a game is entered and counted once, whatever the network does" with test_tabs {
  play(() => {
    board = ann_and_bo()
    trouble = each(NetworkMode.lost_request(1), NetworkMode.lost_reply(1), NetworkMode.repeat(5s))
    ann = board.white.open_tab(board.address())
    ann.click("Ann won")
    ann.set_network(trouble)
    ann.click("Enter the game")
    wait(45s)

    bo = board.black.open_tab(board.address())
    bo.set_network(trouble)
    bo.click("Confirm")
    wait(45s)
    expect board.score() == (1, 0) and board.card().waiting.is_empty()
    expect bo.count(css("[role=alert]")) == 0
  })
}
