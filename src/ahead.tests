// Several games waiting at once, as the server deals with them.
import server/scenarios { TestClient, kill, start }
import ../share/game { played }
import ./account { joined, signed_in }
import ./cafe { Board, ann_and_bo, badge, five_games, five_waiting }
import ./games
import ./main { play }
import ./matches
import ./ranking

with scenarios

const own_game = "You can't confirm a game that you entered."

test "one player enters a whole match, which counts for nothing until the other confirms it" {
  play(() => {
    (board, five) = (ann_and_bo(5), five_games())
    board.enter_all(five[..3])
    expect board.enter(played("b", :black)) fails e and e.message.starts_with("Nobody may double")
    board.enter_all(five[3..])
    expect board.enter(played("", :black)) fails e
      and e.message == "The games that are waiting would end this match, so no more can be entered."

    for is_restarted in [false, true] {
      if is_restarted {
        kill()
        start([])
      }

      expect board.score() == (0, 0) and board.card().stage is :waiting
      expect board.prospects() == [(2, 0), (2, 1), (4, 1), (4, 2), (6, 2)]
      expect board.black.send(Server.ranking.everyone()).is_empty()
      expect board.black.send(Server.matches.latest_results()).is_empty()
      expect (badge(board.white), badge(board.black)) == (0, 1)
    }

    board.confirm(board.black, 5)
    expect board.score() == (6, 2) and board.card().stage is :finished
    expect board.black.send(Server.ranking.everyone())
        .map(it => (it.name, it.record.won, it.record.doubles.gain))
      == [("Ann", 1, 2), ("Bo", 0, -1)]
  })
}

test "when both players enter games, each confirms the other's in turn, or the owner confirms all" {
  is_by_owner = each(false, true)
  play(() => {
    board = ann_and_bo(7)
    (ann, bo) = (copy board.white, copy board.black)
    board.enter_all([played("", :white), played("", :white)])
    bo.send(Server.games.enter(board.seen(), played("", :black)))
    board.enter(played("", :white))
    for last in 3..=4 {
      expect board.confirm(bo, last) fails e and e.message == own_game
    }

    expect board.withdraw(bo, 1) fails e and e.kind is :forbidden
    expect board.replace(bo, 1, played("", :black)) fails e and e.kind is :forbidden
    expect board.confirm(ann, 3) fails e and e.message == own_game
    expect (badge(ann), badge(bo)) == (0, 1) and board.score() == (0, 0)

    if is_by_owner {
      board.confirm(signed_in("owner"), 4)
    } else {
      board.confirm(bo, 2)
      expect (badge(ann), badge(bo)) == (1, 0)
      board.confirm(ann, 3)
      board.confirm(bo, 4)
    }

    expect board.score() == (3, 1) and board.waiting().is_empty()
  })
}

test "a game that counts already, or that nobody has entered, can't be picked" {
  number = each(1, 6, Int.max_value())
  play(() => {
    board = five_waiting()
    board.confirm(board.black, 1)
    message = "That game isn't waiting. Someone may have just dealt with it."
    expect board.confirm(board.black, number) fails e and e.message == message
    expect board.dispute(board.black, number) fails e and e.message == message
    expect board.withdraw(board.white, number) fails e and e.kind is :forbidden
    expect board.replace(board.white, number, played("", :white)) fails e and e.kind is :forbidden
  })
}
