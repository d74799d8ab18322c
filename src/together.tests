// What happens when several people act at once, or the server stops partway.
import calls { Seen }
import tasks
import server/scenarios { kill, start }
import ../share/game { played }
import ./account { signed_in }
import ./cafe { an_evening, ann_and_bo, five_waiting }
import ./games
import ./history
import ./main { play }
import ./matches
import ./ranking
import ./rulings

with scenarios

test "when both players enter the same game at once, one entry is kept" {
  play(() => {
    board = ann_and_bo()
    (players, entering) =
      ([copy board.white, copy board.black], Server.games.enter(board.seen(), played("", :white)))
    simulate(only: [], () => {
      replies = tasks.map_index(2, i => players[i].post_call(entering))
      expect replies.map(reply => reply.status()).sorted() == [200, 400]
      expect replies.any(reply => reply.contains("changed_elsewhere"))
      expect board.card().waiting.map(it => it.entered_by.name)
        == [if replies[0].status() == 200 { "Ann" } else { "Bo" }]
    })
  })
}

test "of four decisions on one game at once, exactly one takes effect" {
  play(() => {
    (board, owner) = (ann_and_bo(), signed_in("owner"))
    board.enter(played("w", :white))
    seen = board.seen()
    simulate(only: [], () => {
      replies = tasks.map_index(4, i => match i {
        0 => board.black.post_call(Server.games.confirm(seen, 1))
        1 => owner.post_call(Server.games.confirm(seen, 1))
        2 => board.white.post_call(Server.games.withdraw(seen, 1))
        else => owner.post_call(Server.rulings.correct(seen, played("", :black), "I saw it."))
      })

      expect replies.count(reply => reply.status() == 200) == 1
      first = replies.find_where(reply => reply.status() == 200) else panic("there's one")
      expect board.score() == [(2, 0), (2, 0), (0, 0), (0, 1)][first]
      expect owner.send(Server.history.of_match(board.id)).size == 3
    })
  })
}

test "when games are confirmed as others move, the confirmation is whole or doesn't happen" {
  play(() => {
    (board, owner) = (five_waiting(), signed_in("owner"))
    seen = board.seen()
    simulate(only: [], () => {
      replies = tasks.map_index(4, i => match i {
        0 => board.black.post_call(Server.games.confirm(seen, 4))
        1 => owner.post_call(Server.games.confirm(seen, 2))
        2 => board.white.post_call(Server.games.withdraw(seen, 2))
        else => owner.post_call(Server.rulings.throw_out(seen, "It wasn't played."))
      })

      expect replies.count(reply => reply.status() == 200) == 1
      first = replies.find_where(reply => reply.status() == 200) else panic("there's one")
      expect (board.score(), board.waiting().size)
        == [((4, 2), 1), ((2, 1), 3), ((0, 0), 4), ((0, 0), 4)][first]
    })
  })
}

test "when one player calls off as the other enters a game, exactly one takes effect" {
  play(() => {
    board = ann_and_bo(1)
    seen = board.seen()
    simulate(only: [], () => {
      replies = tasks.map_index(2, i => match i {
        0 => board.white.post_call(Server.games.enter(seen, played("", :white)))
        else => board.black.post_call(Server.matches.cancel(seen))
      })

      expect replies.map(reply => reply.status()).sorted() == [200, 403]
      expect board.card().stage == if replies[0].status() == 200 { :waiting } else { :called_off }
    })
  })
}

test "two requests for a rematch at once start one match" {
  play(() => {
    board = ann_and_bo(1)
    board.play([played("", :white)])
    (players, asking) = ([copy board.white, copy board.black], Server.matches.rematch(board.seen()))
    simulate(only: [], () => {
      ids = tasks.map_index(2, i => players[i].send(asking))
      expect ids[0] == ids[1] and board.white.send(Server.matches.mine()).size == 1
    })
  })
}

test "a game counts once, even if the server crashes or its disk fails as it's confirmed" {
  play(() => {
    board = ann_and_bo()
    board.enter(played("w", :white))
    (bo, confirming) = (
      board.black.with_header("idempotency-key", "k1"),
      Server.games.confirm(board.seen(), board.first()),
    )
    _ = simulate(() => bo.post_call(confirming))
    bo.send(confirming)
    expect board.score() == (2, 0) and board.card().waiting.is_empty()
    expect board.black.send(Server.history.of_match(board.id)).size == 3
  })
}

test "the ranking and a waiting game are the same after a restart" {
  play(() => {
    ann = an_evening()
    (table, mine) = (ann.send(Server.ranking.everyone()), ann.send(Server.matches.mine()))
    kill()
    start([])
    expect ann.send(Server.ranking.everyone()) == table and ann.send(Server.matches.mine()) == mine
    ann.send(Server.games.confirm(Seen.of(mine[0].version), mine[0].waiting[0].number))
    expect ann.send(Server.ranking.everyone()).map(it => it.place) == [1, 1, 3]
  })
}
