// The form in which a player follows the cube and enters a game.
import test_tabs { css }
import server/scenarios { becomes_true, wait }
import ../share/game { played }
import ./cafe { ann_and_bo, start_match }
import ./games
import ./main { play }

with scenarios, test_tabs

test "a refused double ends the game at the earlier stake, whatever else was ticked" {
  play(() => {
    board = ann_and_bo()
    board.play([played("", :white, :gammon)])
    tab = board.white.open_tab(board.address())
    for label in ["Ann won", "Gammon, worth twice as much", "Bo doubles to 2", "Undo"] {
      tab.click(label)
    }

    expect tab.is_visible("Ann wins 2 points with a gammon. That would make it 4–0 to Ann.")
    for label in ["Ann doubles to 2", "Bo accepts", "Bo doubles to 4", "Ann refuses"] {
      tab.click(label)
    }

    expect tab.texts(css(".cube-steps .cube")) == ["2"]
    expect tab.is_visible("Bo wins 2 points on a refused double. That would level it at 2–2.")
    tab.click("Enter the game")
    expect board.waiting() == [played("wb", :black, :refused)]
    tab.click("Withdraw game 2")
    expect tab.is_visible("Enter game 2")
  })
}

test "the form has no cube in the Crawford game, and has it back in the next" {
  play(() => {
    board = ann_and_bo(3)
    board.play([played("", :white, :gammon)])
    tab = board.black.open_tab(board.address())
    expect tab.has_text(css("form"), "Nobody may double") and not tab.is_visible("Bo doubles to 2")
    board.play([played("", :black)])
    expect becomes_true(15s, () => tab.is_visible("Bo doubles to 2"))
    for label in ["Bo doubles to 2", "Ann accepts", "Bo won"] { tab.click(label) }
    expect tab.is_visible("Bo wins 2 points. That would win Bo the match, 3–2.")
  })
}

test "a double that was noted during the game is still there after a reload" {
  play(() => {
    board = ann_and_bo()
    tab = board.white.open_tab(board.address())
    for label in ["Ann doubles to 2", "Bo accepts"] { tab.click(label) }
    tab.reload()
    tab.click("Ann won")
    tab.click("Enter the game")
    expect board.waiting() == [played("w", :white)]
  })
}

type Absence = reload | another_screen | another_match | closed_tab

test "the form is as it was left after any absence, at any step, until its game is entered" {
  steps = [
    "Bo won",
    "Gammon, worth twice as much",
    "Ann doubles to 2",
    "Bo accepts",
    "Bo doubles to 4",
    "Ann refuses",
  ]
  absence = each(Absence.all)
  play(() => {
    board = ann_and_bo(11)
    other = start_match(board.white, board.black, 11)
    var tab = board.white.open_tab(board.address())
    blank = tab.texts(css(".game-form"))
    for label in steps {
      tab.click(label)
      left = tab.texts(css(".game-form"))
      match absence {
        :reload => tab.reload()
        :another_screen => {
          tab.click("Ranking")
          tab.back()
        }
        :another_match => {
          tab.visit(other.address())
          expect tab.texts(css(".game-form")) == blank
          for _ in 0..2 { tab.click("Gammon, worth twice as much") }
          tab.visit(board.address())
        }
        :closed_tab => {
          tab.close()
          tab = board.white.open_tab(board.address())
        }
      }

      expect tab.texts(css(".game-form")) == left
    }

    tab.click("Enter the game")
    board.confirm(board.black, board.first())
    tab.reload()
    expect board.score() == (0, 2) and tab.texts(css(".game-form")) == blank
  })
}

type Change = confirmed | confirmed_several | disputed | entered | replaced | withdrawn

test "a form that's being filled in outlasts a confirmation or a dispute, and no other change" {
  (change, is_reloaded) = (each(Change.all), each(false, true))
  play(() => {
    board = ann_and_bo(7)
    board.enter_all([played("", :white), played("", :black)])
    ann = board.white.open_tab(board.address())
    for label in ["Ann doubles to 2", "Bo accepts", "Ann won"] { ann.click(label) }
    left = ann.texts(css(".game-form"))

    (seen, game) = (board.seen(), played("", :black, :gammon))
    match change {
      :confirmed => board.black.send(Server.games.confirm(seen, 1))
      :confirmed_several => board.black.send(Server.games.confirm(seen, 2))
      :disputed => board.black.send(Server.games.dispute(seen, 2, "No."))
      :entered => board.black.send(Server.games.enter(seen, game))
      :replaced => board.white.send(Server.games.replace(seen, 1, game))
      :withdrawn => board.white.send(Server.games.withdraw(seen, 1))
    }

    wait(3s)
    if is_reloaded { ann.reload() }
    if change is :entered | :replaced | :withdrawn {
      expect ann.is_disabled("Enter the game") and ann.is_visible("Ann doubles to 2")
    } else {
      expect ann.texts(css(".game-form")) == left
      ann.click("Enter the game")
      expect board.waiting().last() == played("w", :white) and ann.is_disabled("Enter the game")
    }
  })
}
