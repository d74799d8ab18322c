import test_tabs { css }
import server/scenarios { wait }
import ../share/game { played }
import ./account { joined, signed_in }
import ./cafe { start_match }
import ./main { play }
import ./history

with scenarios, test_tabs

test "the desk has other people's unsettled games, oldest first, and the badges count them" {
  play(() => {
    (owner, ann, bo, cy) = (signed_in("owner"), joined("Ann"), joined("Bo"), joined("Cy"))
    (newer, older) = (start_match(ann, bo, 5), start_match(cy, bo, 7))
    older.play([played("w", :black)])
    older.quarrel(played("", :white))
    wait(1m)
    newer.quarrel(played("", :white))
    start_match(ann, cy, 5).enter(played("", :white))
    start_match(bo, cy, 5).play([played("", :white)])
    start_match(owner, ann, 5).quarrel(played("", :white))

    tab = owner.open_tab("/disputes")
    expect tab.texts(css(`[aria-label="Disputed games"] h3`)) == ["Cy v Bo", "Ann v Bo"]
    expect tab.is_visible("Game 2 of a match to 7, at 0–2")
    expect tab.texts(css(`[aria-label="Unanswered games"] h3`)) == ["Ann v Cy"]
    expect tab.texts(css(".count")) == ["2 to settle"]
    expect cy.open_tab("/").texts(css(".count")) == ["1 to confirm"]
    expect ann.open_tab("/").count(css(".count")) == 0
  })
}

test "a regular has no desk" {
  play(() => {
    ann = joined("Ann")
    expect not ann.open_tab("/").is_visible("Disputes")
    expect ann.open_tab("/disputes").is_visible("Only the café's owner settles disputes.")
  })
}

test "a disputed game can't be replaced with the same result, though an undisputed one can" {
  play(() => {
    board = start_match(joined("Ann"), joined("Bo"), 7)
    board.quarrel(played("", :white, :gammon), reason: "I had a checker off.")
    (ann, desk) = (board.white.open_tab(board.address()), signed_in("owner").open_tab("/disputes"))
    (card, lines) = (board.card(), board.white.send(Server.history.of_match(board.id)))
    ann.click("Replace game 1")
    ann.click("Replace the game")
    expect ann.has_text(css("dialog"), "This is the result that's disputed.")
    wait(3s)
    expect desk.texts(css(".count, q")) == ["1 to settle", "I had a checker off."]
    expect board.card() == card and board.white.send(Server.history.of_match(board.id)) == lines

    ann.click(css("dialog input"))  // It wasn't a gammon.
    ann.click("Replace the game")
    expect board.waiting() == [played("", :white)] and board.card().stage is :waiting

    ann.click("Replace game 1")
    ann.click("Replace the game")
    expect ann.count(css("dialog")) == 0
    expect board.white.send(Server.history.of_match(board.id)).size == lines.size + 2
  })
}
