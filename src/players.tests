import test_tabs { css }
import server/scenarios
import ../share/game { played }
import ./account { joined }
import ./cafe { ann_and_bo }
import ./main { play }
import ./ranking { an_evening }

with scenarios, test_tabs

test "a player's screen has their record, each double that they faced, and their rivals" {
  play(() => {
    tab = an_evening().open_tab("/ranking")
    tab.click(css(".me"))
    expect tab.texts(css(".stats dd"))
      == ["1", "2–1", "won and lost", "+6", "on 1 double", "3", "on 2 doubles"]
    expect tab.texts(css("td")).chunks(4).map(row => row.join("|")) == [
      "Game 1 v Cy|Refused|−2|",
      "Game 2 v Bo|Accepted rather than pay 2|+4|+6",
      "Game 1 v Bo|Refused|−1|",
    ]
    expect tab.texts(css(".rivalries :is(.player > :last-child, .end)"))
      == ["Bo", "won 1, lost 1", "Cy", "won 1, lost 0"]
    expect tab.count(css(".tile")) == 4
  })
}

test "a game in which someone accepted and then refused says both" {
  play(() => {
    board = ann_and_bo()
    board.play([played("wbw", :white, :refused)])
    tab = board.white.open_tab(board.address())
    tab.click("Bo")
    expect tab.texts(css("td"))
      == ["Game 1 v Ann", "Accepted rather than pay 1, later refused", "−4", "−3"]
  })
}

test "a newcomer's screen is empty, and there's none for a made-up player" {
  play(() => {
    tab = joined("Ann").open_tab("/")
    tab.click("Your account")
    tab.click("Your record")
    expect tab.is_visible("Ann has no confirmed game yet.")
    tab.visit("/players/nobody")
    expect tab.is_visible("There's no such player.")
  })
}

test "accepting a double and then winning by the opponent's refusal isn't a refusal of one's own" {
  play(() => {
    board = ann_and_bo()
    board.play([played("wb", :black, :refused)])
    tab = board.white.open_tab("/players/{board.card().black.id}")
    expect tab.texts(css("td")) == ["Game 1 v Ann", "Accepted rather than pay 1", "+2", "+3"]
  })
}
