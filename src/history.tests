import test_tabs { css }
import server/scenarios { anonymous, becomes_true }
import server/two_worlds
import ../share/game { played }
import ./account { joined, signed_in }
import ./cafe { ann_and_bo, count_found }
import ./games
import ./main { play }
import ./people { invited }
import ./rulings

with scenarios

test "a dispute reaches the other player, who withdraws the game, and all of it is recorded"
    with test_tabs {
  play(() => {
    board = ann_and_bo()
    board.enter(played("b", :white, :gammon))
    (ann, bo) = (board.white.open_tab(board.address()), board.black.open_tab(board.address()))
    bo.click("Dispute game 1")
    bo.type("Reason", " ")
    bo.click(css("dialog .primary"))
    expect bo.is_visible("Say why, in up to 500 characters.")
    bo.type("Reason", "I had a checker off.")
    bo.click(css("dialog .primary"))
    expect bo.is_visible("Game 1 is disputed") and not bo.is_visible("Dispute game 1")

    expect becomes_true(15s, () => ann.is_visible("Bo disputes this game."))
    expect ann.texts(css(".waiting q")) == ["I had a checker off."] and board.score() == (0, 0)
    ann.click("Withdraw game 1")
    board.play([played("b", :white)])
    ann.reload()
    ann.click("History")
    expect ann.texts(css(".history li span")) == [
      "Bo confirmed game 1.",
      "Ann entered game 1: Ann wins 2 points. Bo doubled to 2, and Ann accepted.",
      "Ann withdrew game 1.",
      "Bo disputed game 1.",
      "Ann entered game 1: Ann wins 4 points with a gammon. Bo doubled to 2, and Ann accepted.",
      "Ann started the match.",
    ]
  })
}

test "the history is for the players and the owner, and not for staff" {
  play(() => {
    board = ann_and_bo()
    reading = Server.history.of_match(board.id)
    expect board.black.send(reading).size == 1 and signed_in("owner").send(reading).size == 1
    expect invited("Cy", :staff).0.send(reading).is_empty()
  })
}

test "nobody else can tell what was said in a dispute" {
  set_time_limit(5m)
  two_worlds.run(play, worlds => {
    (board, cy, (di, _)) = (ann_and_bo(), joined("Cy"), invited("Di", :staff))
    board.enter(played("", :white))
    seen = board.seen()
    _ = worlds.secretly_either(
      owner: board.black,
      outsiders: [copy cy, copy di, anonymous()],
      () => board.black.post_call(Server.games.dispute(seen, 1, "She moved twice")),
      () => board.black.post_call(Server.games.dispute(seen, 1, "I won that")),
    )

    correcting = Server.rulings.correct(board.seen(), played("", :black), "Why")
    replacing = Server.games.replace(board.seen(), 1, played("", :black))
    for outsider in [cy, di] {
      expect outsider.send(replacing) fails e and e.kind is :forbidden
      expect outsider.send(correcting) fails e and e.kind is :forbidden
      expect ["twice", "won", "bo twice", "bo"].map(it => count_found(outsider, it)) == [0, 0, 0, 1]
    }
  })
}
