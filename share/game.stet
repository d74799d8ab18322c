// One game of backgammon, and what it's worth.

pub type Side = white | black

pub table Side.other(self) -> Side {
  :white => :black
  :black => :white
}

claim every side: Side { side.other() != side }

// The cube's highest face is 64, which takes six doubles.
pub const max_doubles = 6

pub type DoubleCount = Int where 0 <= it <= max_doubles
pub type Stake = Int where 1 <= it <= 64

pub table stake_after(doubles: DoubleCount) -> Stake {
  0    => 1
  1    => 2
  2    => 4
  3    => 8
  4    => 16
  5    => 32
  else => 64
}

// The stake begins at 1, and each double doubles it.
claim stake_after(0) == 1
claim every count in 0..max_doubles { stake_after(count + 1) == 2 * stake_after(count) }

// Who offered each double, in order. Accepting a double gives a player the cube, and only they may
// offer the next, so the sides take turns.
pub type Doubles = List<Side>
  where it.size <= max_doubles and take_turns(it),
    "Only the player who accepted the last double can offer the next, up to a stake of 64."

pub fn take_turns(offers: [Side]) -> Bool {
  every i in 1..offers.size { offers[i] != offers[i - 1] }
}

// Whether `side` may offer the next double, after these have been accepted.
pub fn may_double(accepted: [Side], side: Side) -> Bool {
  accepted.size < max_doubles and accepted.last() != side
}

// With `refused`, the loser gave up the game at the last double. They accepted any others.
pub type Ending = single | gammon | refused

pub data Game { doubles: Doubles, winner: Side, ending: Ending }
  where ending != :refused or doubles.last() == winner,
    "A refused double is won by the player who offered it."

pub fn Game.accepted_count(self) -> DoubleCount {
  if @ending is :refused { @doubles.size - 1 } else { @doubles.size }
}

// What the game was being played for when it ended.
pub fn Game.stake(self) -> Stake { stake_after(@accepted_count()) }

// What the winner scores.
pub fn Game.points(self) -> Int {
  claim if @ending is :single { result == stake_after(@doubles.size) }
  claim if @ending is :gammon { result == 2 * stake_after(@doubles.size) }

  // A refused double pays the stake from before the offer, which is half of what was offered.
  claim if @ending is :refused { 2 * result == stake_after(@doubles.size) }
  claim 1 <= result <= 128

  if @ending is :gammon { 2 * @stake() } else { @stake() }
}

pub fn Game.points_for(self, side: Side) -> Int {
  if side == @winner { @points() } else { 0 }
}

// Every game follows the cube, wherever it was made or read from.
pub proof fn follows_the_cube(game: Game) {
  claim game.doubles.size <= 6 and game.stake() <= 64
  claim every i in 1..game.doubles.size { game.doubles[i] == game.doubles[i - 1].other() }
  claim if game.ending is :refused { game.doubles.last() == game.winner }
}

// Nobody is worse off for refusing a double than for accepting it and losing.
pub proof fn refusing_limits_the_loss(refused: Game, lost: Game) {
  require refused.ending is :refused and lost.ending is not :refused
  require refused.doubles == lost.doubles
  claim refused.points() < lost.points()
}
