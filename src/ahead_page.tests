// Several games waiting at once, as people see them.
import test_tabs { BrowserTab, css }
import server/scenarios { becomes_true, wait }
import ../share/game { played }
import ./account { joined, signed_in }
import ./cafe { ann_and_bo, five_games, five_waiting, last_line, prospects_shown }
import ./games
import ./main { play }
import ./rulings

with scenarios, test_tabs

test "one player keeps the score all evening, and the other checks it and confirms with one press" {
  play(() => {
    board = ann_and_bo(5)
    ann = board.white.open_tab(board.address())
    presses: [[Str]] = [
      ["Ann doubles to 2", "Bo accepts", "Ann won"],
      ["Bo doubles to 2", "Ann refuses"],
      ["Ann won", "Gammon, worth twice as much"],
      ["Bo won"],
      ["Bo doubles to 2", "Ann accepts", "Ann won"],
    ]
    for i, labels in presses {
      expect ann.is_visible("Enter game {i + 1}")
      expect ann.is_visible("Game 4 is the Crawford game: no doubling") == (i == 3)
      expect ann.has_text(css("form"), "Nobody may double") == (i == 3)
      expect ann.is_visible("Bo doubles to 2") == (i != 3)
      for label in labels { ann.click(label) }
      if i == 3 {
        expect ann.is_visible("Bo wins 1 point. That would make it 4–2 to Ann.")
      }

      ann.click("Enter the game")
    }

    expect board.waiting() == five_games()
    expect not ann.is_visible("Enter the game") and not ann.is_visible("Confirm")

    bo = board.black.open_tab(board.address())
    expect bo.is_visible("Games 1 to 5 are waiting")
    expect prospects_shown(bo) == "1 at 2–0 2 at 2–1 3 at 4–1 4 at 4–2 5 at 6–2"
    expect bo.texts(css(".game .result :is(strong, small)")) == [
      "Ann wins 2 points", "Ann doubled to 2, and Bo accepted.",
      "Bo wins 1 point on a refused double", "Bo doubled to 2, and Ann refused.",
      "Ann wins 2 points with a gammon", "No doubles.",
      "Bo wins 1 point", "Crawford game, so no doubling.",
      "Ann wins 2 points", "Bo doubled to 2, and Ann accepted.",
    ]
    expect bo.count(css(".game small", text: "Entered by Ann · now")) == 5
    expect bo.texts(css(".score")) == ["0", "0"] and bo.texts(css(".count")) == ["1 to confirm"]
    expect bo.texts(css(".bar p"))
      == ["The last game is waiting to count", "Unconfirmed: Ann 6, Bo 2"]
    expect bo.is_visible("That would win Ann the match, 6–2.")
    bo.click("Confirm")
    expect bo.is_visible("Ann wins the match") and bo.texts(css(".score")) == ["6", "2"]
    expect bo.count(css(".unconfirmed")) == 0
    bo.click("History")
    expect bo.texts(css(".history li span"))[0] == "Bo confirmed games 1 to 5."
  })
}

test "the first screen and the desk show a match once, with its waiting games" {
  play(() => {
    board = ann_and_bo(7)
    board.enter_all([played("", :white), played("", :white, :gammon)])
    board.black.send(Server.games.enter(board.seen(), played("", :black)))
    board.dispute(board.white, 3)
    board.dispute(board.black, 2)

    (bo, desk) = (board.black.open_tab("/"), signed_in("owner").open_tab("/disputes"))
    for tab in [bo, desk] {
      expect tab.texts(css("h3, .tile")) == ["Ann v Bo"]
      expect prospects_shown(tab) == "1 at 1–0 2 at 3–0 3 at 3–1"
    }

    expect bo.texts(css(".count")) == ["1 to confirm"]
    expect desk.texts(css(".count")) == ["1 to settle"]

    // Ann has nothing to answer until Bo's game is first.
    ann = board.white.open_tab("/")
    expect ann.count(css("h3, .count")) == 0 and ann.texts(css(".tile .badge")) == ["Disputed"]
    expect ann.texts(css(".tile li")) == [
      "Game 1: Ann wins 1 point",
      "Game 2: Ann wins 2 points with a gammon (disputed)",
      "Game 3: Bo wins 1 point (disputed)",
    ]
  })
}

type Change = confirmed | confirmed_several | disputed | entered | replaced | withdrawn

test "a form that's being filled in outlasts a confirmation or a dispute, and no other change" {
  (change, is_reloaded) = (each(Change.all), each(false, true))
  play(() => {
    board = ann_and_bo(7)
    board.enter_all([played("", :white), played("", :black)])
    ann = board.white.open_tab(board.address())
    for label in ["Ann doubles to 2", "Bo accepts", "Ann won"] { ann.click(label) }
    left = ann.texts(css(".game-form"))

    (seen, game) = (board.seen(), played("", :black, :gammon))
    match change {
      :confirmed => board.black.send(Server.games.confirm(seen, 1))
      :confirmed_several => board.black.send(Server.games.confirm(seen, 2))
      :disputed => board.black.send(Server.games.dispute(seen, 2, "No."))
      :entered => board.black.send(Server.games.enter(seen, game))
      :replaced => board.white.send(Server.games.replace(seen, 1, game))
      :withdrawn => board.white.send(Server.games.withdraw(seen, 1))
    }

    wait(3s)
    if is_reloaded { ann.reload() }
    if change is :entered | :replaced | :withdrawn {
      expect ann.is_disabled("Enter the game") and ann.is_visible("Ann doubles to 2")
    } else {
      expect ann.texts(css(".game-form")) == left
      ann.click("Enter the game")
      expect board.waiting().last() == played("w", :white) and ann.is_disabled("Enter the game")
    }
  })
}

test "calling a match off drops every waiting game, and the history says which" {
  play(() => {
    board = five_waiting()
    board.confirm(board.black, 3)
    signed_in("owner").send(Server.rulings.call_off(board.seen(), "They went home."))
    ann = board.white.open_tab(board.address())
    expect prospects_shown(ann) == ""
      and last_line(ann) == [
        "Owner called off the match.",
        "Game 4 was still waiting: Bo wins 1 point. No doubles.",
        "Game 5 was still waiting: Ann wins 2 points. Bo doubled to 2, and Ann accepted.",
      ]
  })
}

test "all 49 games of the longest match can wait, and be confirmed with one press" {
  play(() => {
    board = ann_and_bo(25)
    board.enter_all(List.filled_by(49, i => played("", if i % 2 == 0 { :white } else { :black })))
    bo = board.black.open_tab("/")
    expect bo.count(css(".game")) == 49 and prospects_shown(bo).ends_with("48 at 24–24 49 at 25–24")
    bo.click("Confirm")
    expect board.score() == (25, 24) and board.card().stage is :finished
  })
}
