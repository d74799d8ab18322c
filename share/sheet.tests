import ./game { Ending, played }

pub fn sheet_of(length: Length, games: [Game]) -> Sheet {
  var sheet = Sheet { length }
  for next in games { sheet = sheet.with_game(next) }
  sheet
}

// White has 4 of 5 points after these.
fn to_match_point() -> List<Game> { [played("", :black), played("b", :white, :gammon)] }

test "the score adds up each side's games, and whoever reaches the length wins" {
  sheet =
    sheet_of(7, [played("w", :black), played("", :white, :gammon), played("w", :white, :refused)])
  expect (sheet.score(:white), sheet.score(:black), sheet.winner()) == (3, 2, none)
  expect sheet.with_game(played("wb", :white)).winner() == :white

  overshot = sheet.with_game(played("wb", :black, :gammon))
  expect (overshot.score(:black), overshot.winner()) == (10, some(:black))
  expect overshot.with_game(played("", :white)) fails Objection.match_is_over
}

test "nobody doubles in the game after someone comes within a point" {
  sheet = sheet_of(5, to_match_point())
  doubled = each(played("b", :black), played("w", :white), played("b", :black, :refused))
  expect sheet.with_game(doubled) fails Objection.doubled_in_crawford
  expect sheet.with_game(played("", :black, :gammon)).score(:black) == 3
}

test "doubling is back after that game, even when the other player comes within a point too" {
  after = sheet_of(5, to_match_point() + [played("", :black)])
  expect not after.is_crawford_next()

  level = after.with_game(played("b", :black))
  expect (level.score(:white), level.score(:black)) == (4, 4)
  expect level.with_game(played("w", :black)).winner() == :black
}

test "a match in which nobody stops one point short has no Crawford game" {
  sheet = sheet_of(4, [played("w", :white), played("w", :white)])
  expect every count in 0..=2 { not is_crawford(4, sheet.games[..count]) }
}

test "the only game of a match to 1 is the Crawford game" {
  expect Sheet { length: 1 }.with_game(played("w", :white)) fails Objection.doubled_in_crawford
}

test "games can follow a sheet up to the first that's doubled in the Crawford game or is too late" {
  (sheet, plain, doubled) = (sheet_of(5, to_match_point()), played("", :black), played("b", :black))
  expect sheet.room_for([]) == 0 and sheet.room_for([doubled, plain]) == 0
  expect sheet.room_for([plain, doubled, plain]) == 3
  expect sheet.room_for([plain, doubled, plain, plain]) == 3
  expect sheet.followed_by([plain, doubled, plain]).winner() == :black

  expect first_obstacle(5, to_match_point() + [plain, doubled]) is none
  expect first_obstacle(5, to_match_point() + [doubled, doubled, doubled])
    == Obstacle { index: 2, objection: :doubled_in_crawford }
  expect first_obstacle(4, to_match_point() + [doubled, plain])
    == Obstacle { index: 2, objection: :match_is_over }
}

type Step { first_doubler: Side, doubles: u8, winner: Side, ending: Ending }
type ShortLength = Int where 1 <= it <= 9

// This keeps score as a person at the table would, with none of the code's helpers.
test "a sheet agrees with a scorekeeper" (length: ShortLength, steps: List<Step>) {
  var sheet = Sheet { length }, scores = [0, 0], has_had_crawford = false
  for step in steps {
    offers = (if step.first_doubler is :white { "wbw" } else { "bwb" })[..step.doubles % 4]
    is_refused = step.ending is :refused and offers.ends_with(step.winner.name[..1])
    ending = if step.ending is :refused and not is_refused { Ending.single } else { step.ending }
    next = played(offers, step.winner, ending)

    is_barred = scores.has(length - 1) and not has_had_crawford
    if scores.any(points => points >= length) or (is_barred and offers != "") {
      expect sheet.with_game(next) fails _
      continue
    }

    var points = 1
    for _ in offers.bytes { points *= 2 }
    if is_refused { points /= 2 }
    if ending is :gammon { points *= 2 }
    scores[Int(step.winner)] += points
    if is_barred { has_had_crawford = true }

    sheet = sheet.with_game(next)
    expect [sheet.score(:white), sheet.score(:black)] == scores
  }
}
