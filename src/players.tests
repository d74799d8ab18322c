import test_tabs { css }
import server/scenarios { wait }
import ../share/game { played }
import ./account { joined, signed_in }
import ./cafe { ann_and_bo, start_match }
import ./main { play }
import ./people
import ./players
import ./ranking { an_evening }

with scenarios, test_tabs

test "a player's screen has their record, each double that they faced, and their rivals" {
  play(() => {
    tab = an_evening().open_tab("/ranking")
    tab.click(css(".me"))
    expect tab.texts(css(".stats dd"))
      == ["1", "2–1", "won and lost", "+6", "on 1 double", "3", "on 2 doubles"]
    expect tab.texts(css("td")).chunks(4).map(row => row.join("|")) == [
      "Game 1 v Cy|Refused|−2|",
      "Game 2 v Bo|Accepted rather than pay 2|+4|+6",
      "Game 1 v Bo|Refused|−1|",
    ]
    expect tab.texts(css(".rivalries :is(.player > :last-child, .end)"))
      == ["Bo", "won 1, lost 1", "Cy", "won 1, lost 0"]
    expect tab.count(css(".tile")) == 4
  })
}

test "a game in which someone accepted and then refused says both" {
  play(() => {
    board = ann_and_bo()
    board.play([played("wbw", :white, :refused)])
    tab = board.white.open_tab(board.address())
    tab.click("Bo")
    expect tab.texts(css("td"))
      == ["Game 1 v Ann", "Accepted rather than pay 1, later refused", "−4", "−3"]
  })
}

test "a newcomer's screen is empty, and there's none for a made-up player" {
  play(() => {
    tab = joined("Ann").open_tab("/")
    tab.click("Your account")
    tab.click("Your record")
    expect tab.is_visible("Ann has no confirmed game yet.")
    tab.visit("/players/nobody")
    expect tab.is_visible("There's no such player.")
  })
}

test "accepting a double and then winning by the opponent's refusal isn't a refusal of one's own" {
  play(() => {
    board = ann_and_bo()
    board.play([played("wb", :black, :refused)])
    tab = board.white.open_tab("/players/{board.card().black.id}")
    expect tab.texts(css("td")) == ["Game 1 v Ann", "Accepted rather than pay 1", "+2", "+3"]
  })
}

test "a profile lists the latest 100 doubled games and 8 matches, and its totals cover them all" {
  play(() => {
    (ann, bo) = (joined("Ann"), joined("Bo"))
    var ids = List<Text>()
    for _ in 0..9 {
      board = start_match(ann, bo, 25)
      board.play(List.filled(12, played("w", :white, :refused)))
      ids.insert(0, board.id)
      wait(1m)
    }

    profile = ann.send(Server.players.profile(bo.send(Server.account.my_id())))
    expect profile.matches.map(it => it.version.id) == ids[..8]
    listed = profile.doubled_games.map(it => (it.match_id, it.number))
    expect listed.size == 100 and listed[0] == (ids[0], 12) and listed[99] == (ids[8], 9)
    expect profile.standing?.record.doubles.paid == 108
  })
}

test "a disabled player's matches still count" {
  play(() => {
    board = ann_and_bo(1)
    board.play([played("", :black)])
    signed_in("owner").send(Server.people.set_disabled(board.card().black.id, true))
    expect board.white.send(Server.ranking.everyone())
        .map(it => "{it.name} {it.record.won}–{it.record.lost}")
      == ["Bo 1–0", "Ann 0–1"]
  })
}
