// What doubles have gained or cost a player.
import fields
import ./doubling_spec { Figure, in_game, value_of }
import ./game { Game, Side, Stake, stake_after }

// A game in which a player accepted a double. `stake` is what refusing their first would have paid,
// and `points` is what they went on to win, or a negative number for what they lost.
pub data Acceptance { stake: Stake, points: Int }

// How much better off they were than if they'd refused.
pub fn Acceptance.gain(self) -> Int { @points + @stake }

// The points that a side won in a game, less those that it lost.
pub fn net_points(game: Game, side: Side) -> Int {
  game.points_for(side) - game.points_for(side.other())
}

// Returns none if `side` accepted no double in this game.
pub fn acceptance(game: Game, side: Side) -> Acceptance? {
  claim (result is none) == every i in 0..game.accepted_count() { game.doubles[i] == side }

  // Accepting never shows a loss for a game that was won, or a gain for one that was lost.
  claim if result is some(found) {
    (found.gain() > 0) == (game.winner == side) and found.gain() != 0
  }

  // The sides take turns, so the first double that a side faces is the game's first or second.
  first_faced = if game.doubles.first() == side { 1 } else { 0 }
  if first_faced >= game.accepted_count() { return none }
  Acceptance { stake: stake_after(first_faced), points: net_points(game, side) }
}

// The gain is the difference between the game as it was played, and the same game cut short by
// refusing the first double that the player faced.
pub proof fn gain_compares_with_refusing(played: Game, cut_short: Game, side: Side) {
  require cut_short.ending is :refused and cut_short.winner != side
  require cut_short.doubles.size <= played.accepted_count()
  require cut_short.doubles == played.doubles[..cut_short.doubles.size]
  require every i in 0..cut_short.doubles.size - 1 { cut_short.doubles[i] == side }
  claim acceptance(played, side)?.gain() == net_points(played, side) - net_points(cut_short, side)
}

// A player's figures over any number of games.
pub data Figures {
  accepted: Int = 0,  // How many doubles they accepted.
  points: Int = 0,    // The points that they won in those games, less those that they lost.
  gain: Int = 0,      // How much better that is than refusing would have been.
  refused: Int = 0,
  paid: Int = 0,  // The points that their refusals paid.
  offered: Int = 0,
  collected: Int = 0,  // The points that opponents paid by refusing their doubles.
}

pub Figures is fields.Fields

pub fn Figures.add(edit self, game: Game, side: Side) {
  claim every figure: Figure {
    value_of(figure, self) == value_of(figure, old self) + in_game(figure, game, side)
  }

  @offered += game.doubles.count(offerer => offerer == side)
  @accepted += game.doubles[..game.accepted_count()].count(offerer => offerer != side)
  if acceptance(game, side) is some(found) {
    @points += found.points
    @gain += found.gain()
  }

  if game.ending is not :refused { return }
  if game.winner == side {
    @collected += game.points()
  } else {
    @refused += 1
    @paid += game.points()
  }
}

pub fn Figures.add_games(edit self, games: [Game], side: Side) {
  claim every figure: Figure {
    value_of(figure, self)
      == value_of(figure, old self) + games.sum(it => in_game(figure, it, side))
  }

  for game in games { @add(game, side) }
}
