// Who may call a match off, and what becomes of its games.
import test_tabs
import server/scenarios { TestClient, kill, start }
import ../share/game { played }
import ./account { signed_in }
import ./cafe { Board, ann_and_bo, five_waiting, last_line, prospects_shown, start_match }
import ./games
import ./main { play }
import ./matches
import ./rulings

with scenarios

test "a player can't escape a match by calling it off, once a game has been entered" {
  play(() => {
    board = ann_and_bo()
    if each(true, false) {
      board.enter(played("", :white))
    } else {
      board.play([played("", :white)])
    }

    expect board.black.send(Server.matches.cancel(board.seen())) fails e
      and e.message == "Once a match has a game in it, only the owner can call it off."
  })
}

fn expect_no_calling_off(board: Board, player: TestClient) {
  expect not player.open_tab(board.address()).is_visible("Call off")
  expect player.send(Server.matches.cancel(board.seen())) fails e
    and e.kind is :forbidden
    and e.message
      == "Your opponent has entered, confirmed or disputed a game in this match, so you can't call it off."
}

test "a loser can't make a disputed match vanish by withdrawing the game" with test_tabs {
  play(() => {
    board = ann_and_bo(1)
    board.black.send(Server.games.enter(board.seen(), played("", :black)))
    board.dispute(board.white, board.first(), reason: "I won that.")
    board.withdraw(board.black, board.first())
    for player in [copy board.black, copy board.white] { expect_no_calling_off(board, player) }

    kill()
    start([])
    for player in [copy board.black, copy board.white] { expect_no_calling_off(board, player) }

    board.enter(played("", :white))
    board.confirm(signed_in("owner"), board.first())
    expect board.card().sheet.winner() == :white
  })
}

test "a withdrawn game stops only the opponent from calling off, and only that match"
    with test_tabs {
  play(() => {
    board = ann_and_bo()
    (ann, bo) = (copy board.white, copy board.black)
    board.enter(played("", :white))
    board.withdraw(ann, board.first())
    expect_no_calling_off(board, bo)
    expect ann.open_tab(board.address()).is_visible("Call off")
    ann.send(Server.matches.cancel(board.seen()))

    for player in [copy ann, copy bo] {
      player.send(Server.matches.cancel(start_match(ann, bo, 5).seen()))
    }
  })
}

test "once the only game is taken back, the owner can call the match off and the players can't"
    with test_tabs {
  play(() => {
    (board, owner) = (ann_and_bo(), signed_in("owner"))
    board.play([played("", :white)])
    owner.send(Server.rulings.take_back(board.seen(), "Wrong match."))
    for player in [copy board.black, copy board.white] { expect_no_calling_off(board, player) }

    owner.send(Server.rulings.call_off(board.seen(), "They asked me to."))
    expect board.card().stage is :called_off
  })
}

test "a player calls off a match that was started by mistake" with test_tabs {
  play(() => {
    board = ann_and_bo()
    tab = board.black.open_tab(board.address())
    tab.click("Call off")
    tab.click("Call it off")
    expect tab.is_visible("This match was called off, so nothing in it counts.")
    expect not tab.is_visible("Enter the game")
  })
}

test "calling a match off drops every waiting game, and the history says which" with test_tabs {
  play(() => {
    board = five_waiting()
    board.confirm(board.black, 3)
    signed_in("owner").send(Server.rulings.call_off(board.seen(), "They went home."))
    ann = board.white.open_tab(board.address())
    expect prospects_shown(ann) == ""
      and last_line(ann) == [
        "Owner called off the match.",
        "Game 4 was still waiting: Bo wins 1 point. No doubles.",
        "Game 5 was still waiting: Ann wins 2 points. Bo doubled to 2, and Ann accepted.",
      ]
  })
}
