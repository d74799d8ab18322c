// What doubles have gained or cost a player.
import fields
import ./doubling_spec { Figure, in_game, in_sheet, lead_within_match, value_of }
import ./game { Game, Side, Stake, stake_after }
import ./sheet { Sheet, score }

// A game in which a player accepted a double. `stake` is what refusing their first would have paid,
// and `points` is what they went on to win, or a negative number for what they lost.
// Each is also given as it counts, which is up to the points that its winner still needed.
pub data Acceptance { stake: Stake, points: Int, counted_stake: Int, counted_points: Int }

// How much better off they were than if they'd refused.
pub fn Acceptance.gain(self) -> Int { @counted_points + @counted_stake }

// The points that a side won in a game, less those that it lost.
pub fn net_points(game: Game, side: Side) -> Int {
  game.points_for(side) - game.points_for(side.other())
}

// Returns none if `side` accepted no double in the sheet's game at `index`.
pub fn acceptance(sheet: Sheet, index: Size, side: Side) -> Acceptance? {
  require index < sheet.games.size
  spec played = sheet.games[index]
  claim (result is none) == every i in 0..played.accepted_count() { played.doubles[i] == side }

  // Accepting always shows a gain for a game that was won, and never for one that was lost.
  claim if result is some(found) { (found.gain() > 0) == (played.winner == side) }

  // A lost game costs nothing just when refusing would have lost the match too.
  claim if result is some(found) {
    (found.gain() == 0)
      == (played.winner != side
        and score(sheet.games[..index], side.other()) + found.stake >= sheet.length)
  }

  // Neither result takes anyone's score beyond the end of the match.
  claim if result is some(found) {
    score(sheet.games[..index], played.winner) + found.counted_points.abs() <= sheet.length
      and score(sheet.games[..index], side.other()) + found.counted_stake <= sheet.length
  }

  // No game can swamp the others, however high the cube went.
  claim if result is some(found) { -sheet.length < found.gain() <= 2 * sheet.length }

  game = sheet.games[index]

  // The sides take turns, so the first double that a side faces is the game's first or second.
  first_faced = if game.doubles.first() == side { 1 } else { 0 }
  if first_faced >= game.accepted_count() { return none }
  (stake, points) = (stake_after(first_faced), net_points(game, side))
  needed = sheet.length - score(sheet.games[..index], side)
  opponent_needed = sheet.length - score(sheet.games[..index], side.other())
  Acceptance {
    stake,
    points,
    counted_stake: min(stake, opponent_needed),
    counted_points: if points > 0 { min(points, needed) } else { -min(-points, opponent_needed) },
  }
}

// The gain is how much further ahead the player was after the game as it was played, than after the
// same game cut short by refusing the first double that they faced.
pub proof fn gain_compares_with_refusing(sheet: Sheet, index: Size, cut_short: Game, side: Side) {
  require index < sheet.games.size

  spec played = sheet.games[index]

  require cut_short.ending is :refused and cut_short.winner != side
  require cut_short.doubles.size <= played.accepted_count()
  require cut_short.doubles == played.doubles[..cut_short.doubles.size]
  require every i in 0..cut_short.doubles.size - 1 { cut_short.doubles[i] == side }

  claim acceptance(sheet, index, side)?.gain()
    == lead_within_match(sheet, index, played, side)
      - lead_within_match(sheet, index, cut_short, side)
}

// A player's figures over any number of games.
pub data Figures {
  accepted: Int = 0,  // How many doubles they accepted.
  points: Int = 0,    // The points that they won in those games, less those that they lost.
  gain: Int = 0,      // How much better that is than refusing would have been.
  refused: Int = 0,
  paid: Int = 0,  // The points that their refusals paid.
  offered: Int = 0,
  collected: Int = 0,  // The points that opponents paid by refusing their doubles.
}

pub Figures is fields.Fields

fn Figures.add_game(edit self, sheet: Sheet, index: Size, side: Side) {
  require index < sheet.games.size
  claim every figure: Figure {
    value_of(figure, self) == value_of(figure, old self) + in_game(figure, sheet, index, side)
  }

  game = sheet.games[index]
  @offered += game.doubles.count(offerer => offerer == side)
  @accepted += game.doubles[..game.accepted_count()].count(offerer => offerer != side)
  if acceptance(sheet, index, side) is some(found) {
    @points += found.points
    @gain += found.gain()
  }

  if game.ending is not :refused { return }
  if game.winner == side {
    @collected += game.points()
  } else {
    @refused += 1
    @paid += game.points()
  }
}

pub fn Figures.add_games(edit self, sheet: Sheet, side: Side) {
  claim every figure: Figure {
    value_of(figure, self) == value_of(figure, old self) + in_sheet(figure, sheet, side)
  }

  for index in 0..sheet.games.size { @add_game(sheet, index, side) }
}
