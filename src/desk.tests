import test_tabs { css }
import server/scenarios { wait }
import ../share/game { played }
import ./account { joined, signed_in }
import ./cafe { ann_and_bo, prospects_shown, start_match }
import ./games
import ./main { play }

with scenarios, test_tabs

test "the desk has other people's unsettled games, oldest first, and the badges count them" {
  play(() => {
    (owner, ann, bo, cy) = (signed_in("owner"), joined("Ann"), joined("Bo"), joined("Cy"))
    (newer, older) = (start_match(ann, bo, 5), start_match(cy, bo, 7))
    older.play([played("w", :black)])
    older.quarrel(played("", :white))
    wait(1m)
    newer.quarrel(played("", :white))
    start_match(ann, cy, 5).enter(played("", :white))
    start_match(bo, cy, 5).play([played("", :white)])
    start_match(owner, ann, 5).quarrel(played("", :white))

    tab = owner.open_tab("/disputes")
    expect tab.texts(css(`[aria-label="Disputed games"] h3`)) == ["Cy v Bo", "Ann v Bo"]
    expect tab.is_visible("Game 2 of a match to 7, at 0–2")
    expect tab.texts(css(`[aria-label="Unanswered games"] h3`)) == ["Ann v Cy"]
    expect tab.texts(css(".count")) == ["2 to settle"]
    expect cy.open_tab("/").texts(css(".count")) == ["1 to confirm"]
    expect ann.open_tab("/").count(css(".count")) == 0
  })
}

test "a match's place on the desk goes by the oldest game that's still waiting" {
  play(() => {
    (anns, cys) = (ann_and_bo(7), start_match(joined("Cy"), joined("Di"), 7))
    for board in [copy anns, copy cys, copy anns] {
      board.enter(played("", :white))
      wait(1m)
    }

    tab = signed_in("owner").open_tab("/disputes")
    expect tab.texts(css("h3")) == ["Ann v Bo", "Cy v Di"]
    anns.confirm(anns.black, 1)
    wait(1m)
    expect tab.texts(css("h3")) == ["Cy v Di", "Ann v Bo"]
    cys.replace(cys.white, 1, played("", :black))
    wait(3s)
    expect tab.texts(css("h3")) == ["Ann v Bo", "Cy v Di"]
  })
}

test "a regular has no desk" {
  play(() => {
    ann = joined("Ann")
    expect not ann.open_tab("/").is_visible("Disputes")
    expect ann.open_tab("/disputes").is_visible("Only the café's owner settles disputes.")
  })
}

test "the first screen and the desk show a match once, with its waiting games" {
  play(() => {
    board = ann_and_bo(7)
    board.enter_all([played("", :white), played("", :white, :gammon)])
    board.black.send(Server.games.enter(board.seen(), played("", :black)))
    board.dispute(board.white, 3)
    board.dispute(board.black, 2)

    (bo, desk) = (board.black.open_tab("/"), signed_in("owner").open_tab("/disputes"))
    for tab in [bo, desk] {
      expect tab.texts(css("h3, .tile")) == ["Ann v Bo"]
      expect prospects_shown(tab) == "1 at 1–0 2 at 3–0 3 at 3–1"
    }

    expect bo.texts(css(".count")) == ["1 to confirm"]
    expect desk.texts(css(".count")) == ["1 to settle"]

    // Ann has nothing to answer until Bo's game is first.
    ann = board.white.open_tab("/")
    expect ann.count(css("h3, .count")) == 0 and ann.texts(css(".tile .badge")) == ["Disputed"]
    expect ann.texts(css(".tile li")) == [
      "Game 1: Ann wins 1 point",
      "Game 2: Ann wins 2 points with a gammon (disputed)",
      "Game 3: Bo wins 1 point (disputed)",
    ]
  })
}
