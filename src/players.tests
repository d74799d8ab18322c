import test_tabs { css }
import server/scenarios { wait }
import ../share/game { played }
import ./account { joined, signed_in }
import ./cafe { Board, an_evening, ann_and_bo, start_match }
import ./main { play }
import ./people
import ./players
import ./ranking

with scenarios, test_tabs

test "a player's screen has their record, each double that they faced, and their rivals" {
  play(() => {
    tab = an_evening().open_tab("/ranking")
    tab.click(css(".me"))
    expect tab.texts(css(".stats dd"))
      == ["1", "2–1", "won and lost", "+5", "on 1 double", "3", "on 2 doubles"]
    expect tab.texts(css("td")).chunks(4).map(row => row.join("|")) == [
      "Game 1 v Cy|Refused|−2|",
      "Game 2 v Bo|Accepted rather than pay 2 Up to the end of the match: 3 won, where refusing would have paid 2.|+4|+5",
      "Game 1 v Bo|Refused|−1|",
    ]
    expect tab.texts(css(".rivalries :is(.player > :last-child, .end)"))
      == ["Bo", "won 1, lost 1", "Cy", "won 1, lost 0"]
    expect tab.count(css(".tile")) == 4
  })
}

test "Head to head begins with the most finished matches, then goes by name" {
  play(() => {
    (ann, bo, cy, di) = (joined("Ann"), joined("Bo"), joined("Cy"), joined("Di"))
    start_match(ann, cy, 1).play([played("", :white)])
    start_match(ann, bo, 1).play([played("", :black)])
    start_match(ann, di, 1).play([played("", :white)])
    start_match(ann, di, 1).play([played("", :black)])
    start_match(ann, joined("Eve"), 7).play([played("", :white)])
    tab = ann.open_tab("/players/{ann.send(Server.account.my_id())}")
    expect tab.texts(css(".rivalries :is(.player > :last-child, .end)"))
      == ["Di", "won 1, lost 1", "Bo", "won 0, lost 1", "Cy", "won 1, lost 0"]
  })
}

test "a game in which someone accepted and then refused says both" {
  play(() => {
    board = ann_and_bo()
    board.play([played("wbw", :white, :refused)])
    tab = board.white.open_tab(board.address())
    tab.click("Bo")
    expect tab.texts(css("td"))
      == ["Game 1 v Ann", "Accepted rather than pay 1, later refused", "−4", "−3"]
  })
}

// The points and the gain in the only game where each accepted a double, with Ann's first. It's the
// same on each screen that shows them.
fn accepted_in(board: Board) -> List<Text> {
  (card, tab) = (board.card(), board.white.open_tab("/"))
  var found = List<Text>()
  for player in [card.white, card.black] {
    tab.visit("/players/{player.id}")
    [points, gain] = tab.texts(css("td .signed")) else continue
    expect tab.texts(css(".stats .signed")) == [gain]

    row = `tr:has([href="/players/` + player.id + `"]) .signed`
    tab.visit("/doubles")
    expect tab.texts(css(row)) == [points, gain]
    tab.visit("/ranking")
    expect tab.texts(css(row)) == [gain]
    found.push("{player.name}: {points} points, gain {gain}")
  }

  found
}

test "a gammon at 64 in a match to 3 gains only what the match needed" {
  play(() => {
    board = ann_and_bo(3)
    board.play([played("wbwbwb", :white, :gammon)])
    expect board.score() == (128, 0)
    expect accepted_in(board) == ["Ann: +128 points, gain +5", "Bo: −128 points, gain −2"]
  })
}

test "the page says why a gain isn't just the points and the stake" {
  play(() => {
    board = ann_and_bo(5)
    board.play(
      List.filled(2, played("", :white, :gammon)) + [played("", :black), played("bw", :white)]
    )
    (card, tab) = (board.card(), board.white.open_tab("/doubles"))
    rule = "count only up to the points that their winner still needed for the match"
    expect tab.screen().contains(rule)
    for (id, counted) in [(card.white.id, "1 won"), (card.black.id, "1 lost")] {
      tab.visit("/players/{id}")
      expect tab.screen().contains(rule)
      expect tab.texts(css("td small"))
        == ["Up to the end of the match: {counted}, where refusing would have paid 1."]
    }
  })
}

test "a gain goes by what was needed at the score before the game" {
  play(() => {
    board = ann_and_bo(5)
    board.play(List.filled(3, played("", :white)) + [played("b", :white, :gammon)])
    expect board.score() == (7, 0) and accepted_in(board) == ["Ann: +4 points, gain +3"]
  })
}

test "a lost game gains 0 when refusing would have lost the match too" {
  play(() => {
    board = ann_and_bo(5)
    board.play(List.filled(2, played("", :white, :gammon)) + [played("", :black)])
    board.play([played("bw", :white)])
    expect accepted_in(board) == ["Ann: +4 points, gain +2", "Bo: −4 points, gain 0"]
  })
}

test "a game that ends short of the match gains its points and the stake" {
  play(() => {
    board = ann_and_bo(7)
    board.play([played("w", :black)])
    expect accepted_in(board) == ["Bo: +2 points, gain +3"]
  })
}

test "a newcomer's screen is empty, and there's none for a made-up player" {
  play(() => {
    tab = joined("Ann").open_tab("/")
    tab.click("Your account")
    tab.click("Your record")
    expect tab.is_visible("Ann has no confirmed game yet.")
    tab.visit("/players/nobody")
    expect tab.is_visible("There's no such player.")
  })
}

test "accepting a double and then winning by the opponent's refusal isn't a refusal of one's own" {
  play(() => {
    board = ann_and_bo()
    board.play([played("wb", :black, :refused)])
    tab = board.white.open_tab("/players/{board.card().black.id}")
    expect tab.texts(css("td")) == ["Game 1 v Ann", "Accepted rather than pay 1", "+2", "+3"]
  })
}

test "a profile lists the latest 100 doubled games and 8 matches, and its totals cover them all" {
  play(() => {
    (ann, bo) = (joined("Ann"), joined("Bo"))
    var ids = List<Text>()
    for _ in 0..9 {
      board = start_match(ann, bo, 25)
      board.play(List.filled(12, played("w", :white, :refused)))
      ids.insert(0, board.id)
      wait(1m)
    }

    profile = ann.send(Server.players.profile(bo.send(Server.account.my_id())))
    expect profile.matches.map(it => it.version.id) == ids[..8]
    listed = profile.doubled_games.map(it => (it.match_id, it.number))
    expect listed.size == 100 and listed[0] == (ids[0], 12) and listed[99] == (ids[8], 9)
    expect profile.standing?.record.doubles.paid == 108
  })
}

test "a disabled player's matches still count" {
  play(() => {
    board = ann_and_bo(1)
    board.play([played("", :black)])
    signed_in("owner").send(Server.people.set_disabled(board.card().black.id, true))
    expect board.white.send(Server.ranking.everyone())
        .map(it => "{it.name} {it.record.won}–{it.record.lost}")
      == ["Bo 1–0", "Ann 0–1"]
  })
}
