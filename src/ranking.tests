import test_tabs { css }
import server/scenarios
import ../share/doubling { Figures }
import ../share/game { played }
import ./account { joined, signed_in }
import ./cafe { an_evening, ann_and_bo, start_match }
import ./main { play }

with scenarios

test "only confirmed games count, and none from a match that was called off" {
  play(() => {
    table = an_evening().send(Server.ranking.everyone())
    expect table.map(it => "{it.place} {it.name} {it.record.won}–{it.record.lost}")
      == ["1 Ann 2–1", "2 Cy 1–1", "2 Bo 1–2"]
    expect table.map(it => it.record.doubles) == [
      Figures { accepted: 1, points: 4, gain: 5, refused: 2, paid: 3, offered: 4, collected: 0 },
      Figures { accepted: 2, points: -2, gain: 1, refused: 0, paid: 0, offered: 2, collected: 3 },
      Figures { accepted: 2, points: 0, gain: 2, refused: 1, paid: 1, offered: 2, collected: 1 },
    ]
  })
}

test "of players who have won as many, fewer losses come first, and then names in order" {
  players = [("Di", 1), ("Ann", 2), ("Cy", 0), ("Bo", 1)].map(((name, lost)) => Standing {
    id: name,
    name,
    record: standings.Record { won: 1, lost, games: 1, doubles: Figures {} },
  })

  expect standings.ranked(players).map(it => "{it.place} {it.name}")
    == ["1 Cy", "1 Bo", "1 Di", "1 Ann"]
}

test "the place after a tie is skipped" {
  players = [("Di", 0), ("Bo", 3), ("Cy", 1), ("Ann", 3)].map(((name, won)) => Standing {
    id: name,
    name,
    record: standings.Record { won, lost: 0, games: 1, doubles: Figures {} },
  })

  expect standings.ranked(players).map(it => "{it.place} {it.name}")
    == ["1 Ann", "1 Bo", "3 Cy", "4 Di"]
  expect standings.ranked([]).is_empty()
}

// ## Through the page

test "the ranking shows each player's matches, and what accepting gained them" with test_tabs {
  play(() => {
    tab = an_evening().open_tab("/ranking")
    expect tab.texts(css(".place")) == ["1", "2", "2"]
    expect tab.texts(css(".player > :last-child")) == ["Ann", "Cy", "Bo"]
    expect tab.texts(css("td:nth-child(n + 2)")).join(" ") == "2 1 1 +5 1 1 2 +1 1 2 2 +2"
    expect tab.texts(css(".me > :last-child")) == ["Ann"]
  })
}

test "the doubles screen has the café's totals, a bar for each player, and every figure"
    with test_tabs {
  play(() => {
    tab = an_evening().open_tab("/doubles")
    expect tab.texts(css(".stats dd")) == ["8", "5", "3", "for 4 points", "+8", "across the café"]
    expect tab.texts(css("[aria-label=Accepting] :is(a, .signed)")).join(" ")
      == "Ann +5 Bo +2 Cy +1"
    expect tab.texts(css("[aria-label=Refusals] :is(a, .signed)")).join(" ") == "Cy +3 Bo 0 Ann −3"

    // The longest bar fills its half of the track, and only Ann's refusals go to the left.
    expect tab.attribute(css("[aria-label=Accepting] li:nth-child(1) .bar"), "style")
      == "width: 50%;"
    expect tab.attribute(css("[aria-label=Accepting] li:nth-child(2) .bar"), "style")
      == "width: 20%;"
    expect tab.count(css(".loss")) == 1
      and tab.count(css("[aria-label=Refusals] li:last-child .loss")) == 1

    expect tab.texts(css("td .player > :last-child")) == ["Ann", "Bo", "Cy"]
    expect tab.texts(css("td:nth-child(n + 2)")).chunks(7).map(row => row.join(" "))
      == ["1 +4 +5 2 3 4 0", "2 0 +2 1 1 2 1", "2 −2 +1 0 0 2 3"]
  })
}

test "a new café's ranking and doubles say that there's nothing yet" with test_tabs {
  play(() => {
    tab = joined("Ann").open_tab("/ranking")
    expect tab.is_visible("Nobody is ranked until a game has been confirmed.")
    tab.click("Doubles")
    expect tab.is_visible("Nobody has accepted a double yet.")
    expect tab.is_visible("Nobody has refused a double yet.")
  })
}

test "a medal takes at least one match won" with test_tabs {
  play(() => {
    board = ann_and_bo(1)
    board.play([played("", :black)])
    tab = board.white.open_tab("/ranking")
    expect tab.texts(css(".place")) == ["1", "2"] and tab.texts(css("[data-medal]")) == ["1"]
  })
}

test "of six who share first place, the first screen has five and the ranking has all"
    with test_tabs {
  play(() => {
    owner = signed_in("owner")
    for name in ["Flo", "Eve", "Di", "Cy", "Bo", "Ann"] {
      start_match(joined(name), owner, 1).play([played("", :white)])
    }

    tab = owner.open_tab("/")
    expect tab.texts(css(".leaders :is(.place, .player > :last-child)")).join(" ")
      == "1 Ann 1 Bo 1 Cy 1 Di 1 Eve"
    tab.click("The whole ranking")
    expect tab.texts(css(".place, .player > :last-child")).join(" ")
      == "1 Ann 1 Bo 1 Cy 1 Di 1 Eve 1 Flo 7 Owner"
  })
}
