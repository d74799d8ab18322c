// A player disputes a game that the opponent entered. rulings.tests has how an owner settles it.
import test_tabs { css }
import server/scenarios { wait }
import ../share/game { played }
import ./account { joined, signed_in }
import ./cafe { ann_and_bo, badge, five_waiting, prospects_shown }
import ./desk
import ./games
import ./main { play }
import ./matches
import ./rulings

with scenarios

test "only the opponent disputes a game, once, and can still confirm it" {
  play(() => {
    board = ann_and_bo()
    board.enter(played("", :white))
    for client in [copy board.white, joined("Cy"), signed_in("owner")] {
      expect board.dispute(client, board.first()) fails e and e.kind is :forbidden
    }

    board.dispute(board.black, board.first())
    expect board.dispute(board.black, board.first(), reason: "No!") fails e
      and e.message == "This game has been disputed already."

    board.confirm(board.black, board.first())
    expect board.score() == (1, 0)
    expect board.dispute(board.black, board.first()) fails e
      and e.message.starts_with("No game is waiting.")
  })
}

const on_its_own = "A disputed game can only be confirmed on its own, when it's first."

test "a disputed game is confirmed only on its own, and holds up only the games after it" {
  play(() => {
    (board, owner) = (five_waiting(), signed_in("owner"))
    board.dispute(board.black, 3)
    for client in [copy board.black, copy owner] {
      for last in 3..=5 {
        expect board.confirm(client, last) fails e and e.message == on_its_own
      }
    }

    expect board.score() == (0, 0) and badge(board.black) == 1
    board.confirm(board.black, 2)
    expect board.score() == (2, 1) and badge(board.black) == 0
    expect board.confirm(owner, 4) fails e and e.message == on_its_own
    board.confirm(owner, 3)
    board.confirm(owner, 5)
    expect board.score() == (6, 2) and board.card().stage is :finished
  })
}

test "each dispute keeps its own reason, for the players and the owner alone" {
  play(() => {
    (board, owner, cy) = (ann_and_bo(7), signed_in("owner"), joined("Cy"))
    board.quarrel(played("", :white), reason: "Bo's reason")
    board.enter(played("", :white))
    board.black.send(Server.games.enter(board.seen(), played("", :black)))
    board.dispute(board.white, 3, reason: "Ann's reason")
    reading = Server.matches.one(board.id)
    for client in [copy board.white, copy board.black, copy owner] {
      expect client.send(reading).waiting.map(it => it.reason)
        == [some("Bo's reason"), none, some("Ann's reason")]
      expect client.send(reading).ruling is none
    }

    expect not cy.post_call(reading).contains("'s reason")
    expect owner.send(Server.desk.counts()).disputes == 1

    owner.send(Server.rulings.throw_out(board.seen(), "It wasn't played."))
    expect board.card().waiting.map(it => (it.number, it.game.winner, it.reason))
      == [(1, :white, none), (2, :black, some("Ann's reason"))]
    expect board.card().stage is :disputed and board.card().ruling == "It wasn't played."
  })
}

// ## Through the page

test "Confirm stops short of a disputed game, which the owner then confirms on its own"
    with test_tabs {
  play(() => {
    board = five_waiting()
    bo = board.black.open_tab(board.address())
    bo.click("Dispute game 3")
    bo.type("Reason", "I had a checker off.")
    bo.click("Dispute this game")
    expect bo.texts(css("option")) == ["games 1 and 2", "game 1"]
    expect bo.is_visible("That would make it 2–1 to Ann.")
    bo.click("Confirm")
    expect board.score() == (2, 1) and prospects_shown(bo) == "3 at 4–1 4 at 4–2 5 at 6–2"

    desk = signed_in("owner").open_tab("/disputes")
    expect desk.texts(css("h3")) == ["Ann v Bo"]
      and desk.is_visible("Games 3 to 5 of a match to 5, at 2–1")
    expect desk.is_visible("game 3") and desk.count(css("select")) == 0
    desk.click("Confirm")
    expect board.score() == (4, 1)
    wait(1s)  // The match has moved to the other list.
    desk.click("Confirm")
    expect board.score() == (6, 2)
  })
}

test "a dispute that's being typed stays with its game when that moves up" with test_tabs {
  play(() => {
    board = five_waiting()
    bo = board.black.open_tab(board.address())
    bo.click("Dispute game 3")
    bo.type("Reason", "I had a checker off.")
    board.withdraw(board.white, 2)
    wait(3s)
    expect bo.has_text(css("dialog"), "Game 2: Ann wins 2 points with a gammon.")
    for _ in 0..2 { bo.click("Dispute this game") }
    expect board.card().waiting.map(it => it.is_disputed) == [false, true, false, false]
  })
}

test "each reason is shown beside its own game, and not to a regular" with test_tabs {
  play(() => {
    board = ann_and_bo(7)
    board.quarrel(played("", :white), reason: "Bo's reason")
    board.enter(played("", :white))
    board.black.send(Server.games.enter(board.seen(), played("", :black)))
    board.dispute(board.white, 3, reason: "Ann's reason")
    for client in [copy board.white, copy board.black, signed_in("owner")] {
      expect client.open_tab(board.address()).texts(css(".game-number, .game q"))
        == ["Game 1", "Bo's reason", "Game 2", "Game 3", "Ann's reason"]
    }

    cy = joined("Cy").open_tab(board.address())
    expect cy.texts(css(".game .alert strong"))
      == ["Bo disputes this game.", "Ann disputes this game."]
    expect cy.count(css("q")) == 0 and cy.count(css(".waiting button")) == 0
  })
}
