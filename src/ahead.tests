// Several games waiting at once, as the server deals with them.
import server/scenarios { TestClient, kill, start }
import ../share/game { played }
import ./account { joined, signed_in }
import ./cafe { Board, ann_and_bo, badge, five_games, five_waiting }
import ./desk
import ./games
import ./main { play }
import ./matches
import ./ranking
import ./rulings

with scenarios

const on_its_own = "A disputed game can only be confirmed on its own, when it's first."
const own_game = "You can't confirm a game that you entered."

test "one player enters a whole match, which counts for nothing until the other confirms it" {
  play(() => {
    (board, five) = (ann_and_bo(5), five_games())
    board.enter_all(five[..3])
    expect board.enter(played("b", :black)) fails e and e.message.starts_with("Nobody may double")
    board.enter_all(five[3..])
    expect board.enter(played("", :black)) fails e
      and e.message == "The games that are waiting would end this match, so no more can be entered."

    for is_restarted in [false, true] {
      if is_restarted {
        kill()
        start([])
      }

      expect board.score() == (0, 0) and board.card().stage is :waiting
      expect board.prospects() == [(2, 0), (2, 1), (4, 1), (4, 2), (6, 2)]
      expect board.black.send(Server.ranking.everyone()).is_empty()
      expect board.black.send(Server.matches.latest_results()).is_empty()
      expect (badge(board.white), badge(board.black)) == (0, 1)
    }

    board.confirm(board.black, 5)
    expect board.score() == (6, 2) and board.card().stage is :finished
    expect board.black.send(Server.ranking.everyone())
        .map(it => (it.name, it.record.won, it.record.doubles.gain))
      == [("Ann", 1, 2), ("Bo", 0, -1)]
  })
}

test "a disputed game is confirmed only on its own, and holds up only the games after it" {
  play(() => {
    (board, owner) = (five_waiting(), signed_in("owner"))
    board.dispute(board.black, 3)
    for client in [copy board.black, copy owner] {
      for last in 3..=5 {
        expect board.confirm(client, last) fails e and e.message == on_its_own
      }
    }

    expect board.score() == (0, 0) and badge(board.black) == 1
    board.confirm(board.black, 2)
    expect board.score() == (2, 1) and badge(board.black) == 0
    expect board.confirm(owner, 4) fails e and e.message == on_its_own
    board.confirm(owner, 3)
    board.confirm(owner, 5)
    expect board.score() == (6, 2) and board.card().stage is :finished
  })
}

test "a correction takes the first impossible game with it, and all after that" {
  (corrected, score, kept) = each(
    (played("", :black, :gammon), (2, 3), 1),
    (played("w", :white, :gammon), (6, 1), 0),
    (played("", :white), (3, 1), 2),
  )
  play(() => {
    board = five_waiting()
    board.confirm(board.black, 2)
    board.dispute(board.black, 3)
    signed_in("owner").send(Server.rulings.correct(board.seen(), corrected, "I saw it."))
    expect board.score() == score and board.waiting() == five_games()[3..3 + kept]
    expect board.card().stage == if kept == 0 { :finished } else { :waiting }
  })
}

test "so does throwing a game out, even if the games after the impossible one could be played" {
  play(() => {
    board = ann_and_bo(5)
    board.play([played("w", :white, :gammon)])
    board.enter_all([played("", :black), played("b", :black), played("", :black)])
    signed_in("owner").send(Server.rulings.throw_out(board.seen(), "It wasn't played."))
    expect board.score() == (4, 0) and board.card().stage is :playing
  })
}

test "when both players enter games, each confirms the other's in turn, or the owner confirms all" {
  is_by_owner = each(false, true)
  play(() => {
    board = ann_and_bo(7)
    (ann, bo) = (copy board.white, copy board.black)
    board.enter_all([played("", :white), played("", :white)])
    bo.send(Server.games.enter(board.seen(), played("", :black)))
    board.enter(played("", :white))
    for last in 3..=4 {
      expect board.confirm(bo, last) fails e and e.message == own_game
    }

    expect board.withdraw(bo, 1) fails e and e.kind is :forbidden
    expect board.replace(bo, 1, played("", :black)) fails e and e.kind is :forbidden
    expect board.confirm(ann, 3) fails e and e.message == own_game
    expect (badge(ann), badge(bo)) == (0, 1) and board.score() == (0, 0)

    if is_by_owner {
      board.confirm(signed_in("owner"), 4)
    } else {
      board.confirm(bo, 2)
      expect (badge(ann), badge(bo)) == (1, 0)
      board.confirm(ann, 3)
      board.confirm(bo, 4)
    }

    expect board.score() == (3, 1) and board.waiting().is_empty()
  })
}

test "each dispute keeps its own reason, for the players and the owner alone" {
  play(() => {
    (board, owner, cy) = (ann_and_bo(7), signed_in("owner"), joined("Cy"))
    board.quarrel(played("", :white), reason: "Bo's reason")
    board.enter(played("", :white))
    board.black.send(Server.games.enter(board.seen(), played("", :black)))
    board.dispute(board.white, 3, reason: "Ann's reason")
    reading = Server.matches.one(board.id)
    for client in [copy board.white, copy board.black, copy owner] {
      expect client.send(reading).waiting.map(it => it.reason)
        == [some("Bo's reason"), none, some("Ann's reason")]
      expect client.send(reading).ruling is none
    }

    expect not cy.post_call(reading).contains("'s reason")
    expect owner.send(Server.desk.counts()).disputes == 1

    owner.send(Server.rulings.throw_out(board.seen(), "It wasn't played."))
    expect board.card().waiting.map(it => (it.number, it.game.winner, it.reason))
      == [(1, :white, none), (2, :black, some("Ann's reason"))]
    expect board.card().stage is :disputed and board.card().ruling == "It wasn't played."
  })
}

test "a game that counts already, or that nobody has entered, can't be picked" {
  number = each(1, 6, Int.max_value())
  play(() => {
    board = five_waiting()
    board.confirm(board.black, 1)
    message = "That game isn't waiting. Someone may have just dealt with it."
    expect board.confirm(board.black, number) fails e and e.message == message
    expect board.dispute(board.black, number) fails e and e.message == message
    expect board.withdraw(board.white, number) fails e and e.kind is :forbidden
    expect board.replace(board.white, number, played("", :white)) fails e and e.kind is :forbidden
  })
}
