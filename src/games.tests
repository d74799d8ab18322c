import server/scenarios
import ../share/game { played }
import ./account { joined, signed_in }
import ./cafe { ann_and_bo, start_match }
import ./main { play }
import ./people { invited }

with scenarios

test "a game counts once the opponent or the owner confirms it, and not before" {
  play(() => {
    board = ann_and_bo()
    board.enter(played("b", :white, :gammon))
    expect board.score() == (0, 0)

    confirmer = if each(true, false) { copy board.black } else { signed_in("owner") }
    confirmer.send(Server.games.confirm(board.seen()))
    expect board.score() == (4, 0) and board.card().waiting is none
  })
}

test "nobody else can confirm a game, or enter one" {
  play(() => {
    board = ann_and_bo()
    outsider = if each(true, false) { joined("Cy") } else { invited("Cy", :staff).0 }
    entering = Server.games.enter(board.seen(), played("", :white))
    expect outsider.send(entering) fails e and e.message == "You aren't playing in this match."
    expect signed_in("owner").send(entering) fails e
      and e.message == "Only the two players enter games."

    board.white.send(entering)
    confirming = Server.games.confirm(board.seen())
    expect outsider.send(confirming) fails e and e.kind is :forbidden
    expect board.white.send(confirming) fails e
      and e.message == "You can't confirm a game that you entered."
  })
}

test "an owner can't confirm their own entry" {
  play(() => {
    board = start_match(signed_in("owner"), joined("Bo"), 5)
    board.enter(played("", :white))
    expect board.white.send(Server.games.confirm(board.seen())) fails e and e.kind is :forbidden
  })
}

test "the server refuses a double in the Crawford game, and a game after the last" {
  play(() => {
    board = ann_and_bo(3)
    board.play([played("b", :white)])
    expect board.enter(played("b", :black)) fails e and e.message.starts_with("Nobody may double")
    board.play([played("", :black), played("b", :black)])
    expect board.score() == (2, 3) and board.card().stage is :finished
    expect board.enter(played("", :white)) fails e and e.message == "This match is over."
  })
}

test "a game that was withdrawn and entered afresh isn't confirmed unseen" {
  play(() => {
    board = ann_and_bo()
    board.enter(played("", :white))
    as_bo_saw_it = board.seen()
    expect board.black.send(Server.games.withdraw(as_bo_saw_it)) fails e and e.kind is :forbidden
    board.white.send(Server.games.withdraw(board.seen()))
    board.enter(played("wb", :white, :gammon))
    expect board.black.send(Server.games.confirm(as_bo_saw_it)) fails e
      and e.message == "This match has changed since you saw it. Have another look."
    expect board.score() == (0, 0)
  })
}

test "a game that the opponent has already recorded isn't entered again from an old screen" {
  play(() => {
    board = ann_and_bo()
    late_entry = Server.games.enter(board.seen(), played("", :white))
    board.enter(played("", :white))
    expect board.black.send(late_entry) fails e and e.message.contains("entered already")
    signed_in("owner").send(Server.games.confirm(board.seen()))
    expect board.black.send(late_entry) fails e and e.code == "changed_elsewhere"
  })
}
