import test_tabs { css }
import server/scenarios { wait }
import ../share/game { played }
import ./account { joined, signed_in }
import ./cafe { start_match }
import ./main { play }

with scenarios, test_tabs

test "the desk has other people's unsettled games, oldest first, and the badges count them" {
  play(() => {
    (owner, ann, bo, cy) = (signed_in("owner"), joined("Ann"), joined("Bo"), joined("Cy"))
    (newer, older) = (start_match(ann, bo, 5), start_match(cy, bo, 7))
    older.play([played("w", :black)])
    older.quarrel(played("", :white))
    wait(1m)
    newer.quarrel(played("", :white))
    start_match(ann, cy, 5).enter(played("", :white))
    start_match(bo, cy, 5).play([played("", :white)])
    start_match(owner, ann, 5).quarrel(played("", :white))

    tab = owner.open_tab("/disputes")
    expect tab.texts(css(`[aria-label="Disputed games"] h3`)) == ["Cy v Bo", "Ann v Bo"]
    expect tab.is_visible("Game 2 of a match to 7, at 0–2")
    expect tab.texts(css(`[aria-label="Unanswered games"] h3`)) == ["Ann v Cy"]
    expect tab.texts(css(".count")) == ["2 to settle"]
    expect cy.open_tab("/").texts(css(".count")) == ["1 to confirm"]
    expect ann.open_tab("/").count(css(".count")) == 0
  })
}

test "a regular has no desk" {
  play(() => {
    ann = joined("Ann")
    expect not ann.open_tab("/").is_visible("Disputes")
    expect ann.open_tab("/disputes").is_visible("Only the café's owner settles disputes.")
  })
}
