import server/scenarios { TestClient }
import ../share/doubling { Figures }
import ../share/game { played }
import ./account { joined, signed_in }
import ./cafe { start_match }
import ./main { play }
import ./rulings

with scenarios

// An evening with something of everything, which leaves Ann on 2–1, Cy on 1–1 and Bo on 1–2. It
// returns Ann.
pub fn an_evening() -> TestClient {
  (ann, bo, cy, di) = (joined("Ann"), joined("Bo"), joined("Cy"), joined("Di"))
  start_match(ann, bo, 3).play([played("b", :black, :refused), played("wb", :white)])
  start_match(cy, ann, 3).play([played("b", :black, :gammon)])
  start_match(ann, bo, 3).play([played("w", :black, :gammon)])
  start_match(bo, cy, 2).play([played("b", :black, :refused), played("", :black)])

  // This match is unfinished. Its first game counts, but not the second, which would win it.
  unfinished = start_match(cy, ann, 7)
  unfinished.play([played("bw", :white, :refused)])
  unfinished.enter(played("bw", :white, :gammon))

  // Di's only match is called off.
  called_off = start_match(di, ann, 3)
  called_off.play([played("b", :white, :gammon)])
  signed_in("owner").send(Server.rulings.call_off(called_off.seen(), "Loaded dice."))
  ann
}

test "only confirmed games count, and none from a match that was called off" {
  play(() => {
    table = an_evening().send(Server.ranking.everyone())
    expect table.map(it => "{it.place} {it.name} {it.record.won}–{it.record.lost}")
      == ["1 Ann 2–1", "2 Cy 1–1", "2 Bo 1–2"]
    expect table.map(it => it.record.doubles) == [
      Figures { accepted: 1, points: 4, gain: 6, refused: 2, paid: 3, offered: 4, collected: 0 },
      Figures { accepted: 2, points: -2, gain: 0, refused: 0, paid: 0, offered: 2, collected: 3 },
      Figures { accepted: 2, points: 0, gain: 2, refused: 1, paid: 1, offered: 2, collected: 1 },
    ]
  })
}

test "the place after a tie is skipped" {
  players = [("Di", 0), ("Bo", 3), ("Cy", 1), ("Ann", 3)].map(((name, won)) => Standing {
    id: name,
    name,
    record: standings.Record { won, lost: 0, games: 1, doubles: Figures {} },
  })

  expect standings.ranked(players).map(it => "{it.place} {it.name}")
    == ["1 Ann", "1 Bo", "3 Cy", "4 Di"]
  expect standings.ranked([]).is_empty()
}
