// A match's score sheet: the games that count, and what may be played next.
import ./game { Game, Side }

pub type Length = Int where 1 <= it <= 25, "Play to between 1 and 25 points."

// A sheet that breaks the rules of a match can't be made, saved or read back.
pub data Sheet { length: Length, games: List<Game> = [] }
  where every i in 0..games.size { objection(length, games[..i], games[i]) is none }

// A game's place in its match, whether it counts or is waiting.
pub type GameNumber = Int where 1 <= it

pub fn score(games: [Game], side: Side) -> Int {
  claim result == games.sum(game => if game.winner == side { game.points() } else { 0 })

  games.sum(game => game.points_for(side))
}

// The score of whoever is ahead.
pub fn top_score(games: [Game]) -> Int { max(score(games, :white), score(games, :black)) }

// Whether the game that follows `earlier` is the Crawford game, in which nobody may double.
pub fn is_crawford(length: Length, earlier: [Game]) -> Bool {
  // It is if someone is within a point of winning, and nobody has been before.
  claim result
    == (top_score(earlier) == length - 1
      and every count in 0..earlier.size { top_score(earlier[..count]) < length - 1 })

  if top_score(earlier) != length - 1 { return false }
  earlier.is_empty() or top_score(earlier[..earlier.size - 1]) < length - 1
}

pub table Objection   | message: Str {
  match_is_over       | "This match is over, so no more games can be added."
  doubled_in_crawford | "Nobody may double in this game, since it's the first with a player one point from winning."
}

// Why `next` can't be played after `earlier`, or none if it can.
pub fn objection(length: Length, earlier: [Game], next: Game) -> Objection? {
  if top_score(earlier) >= length { return :match_is_over }
  if is_crawford(length, earlier) and not next.doubles.is_empty() { return :doubled_in_crawford }
  none
}

// Whether each of these games could be played after the ones before it.
pub fn is_legal(length: Length, games: [Game]) -> Bool {
  every i in 0..games.size { objection(length, games[..i], games[i]) is none }
}

// The first game of a list that couldn't be played, and why.
pub data Obstacle { index: Size, objection: Objection }

pub fn first_obstacle(length: Length, games: [Game]) -> Obstacle? {
  claim (result is none) == is_legal(length, games)
  claim if result is some(found) {
    found.index < games.size
      and is_legal(length, games[..found.index])
      and objection(length, games[..found.index], games[found.index]) == found.objection
  }

  for index, next in games {
    if objection(length, games[..index], next) is some(reason) {
      return Obstacle { index, objection: reason }
    }
  }

  none
}

pub fn Sheet.score(self, side: Side) -> Int { score(@games, side) }
pub fn Sheet.is_crawford_next(self) -> Bool { is_crawford(@length, @games) }
pub fn Sheet.objection_to(self, next: Game) -> Objection? { objection(@length, @games, next) }

pub fn Sheet.winner(self) -> Side? {
  // Whoever has reached the match's points has won it, so the two can't both have.
  claim every side: Side { (result == side) == (@score(side) >= @length) }

  if @score(:white) >= @length { :white } else if @score(:black) >= @length { :black } else { none }
}

// Returns the sheet with one more game, or fails with the reason that it can't be played.
pub fn Sheet.with_game(self, next: Game) -> Sheet {
  claim succeeds == (@winner() is none and (next.doubles.is_empty() or not @is_crawford_next()))
  claim if succeeds { result.length == @length and result.games == @games + [next] }

  // The winner gains the game's points, and the loser's score stays as it was.
  claim if succeeds {
    result.score(next.winner) == @score(next.winner) + next.points()
      and result.score(next.winner.other()) == @score(next.winner.other())
  }

  if @objection_to(next) is some(reason) { fail reason }
  Sheet { length: @length, games: @games + [next] }
}

// The sheet as it would be if these games counted too.
pub fn Sheet.followed_by(self, later: [Game]) -> Sheet {
  Sheet { length: @length, games: @games + later }
}

// How many of these games could follow the sheet's, before one that's impossible.
pub fn Sheet.room_for(self, later: [Game]) -> Size {
  found = first_obstacle(@length, @games + later) else return later.size
  found.index - @games.size
}

pub fn Sheet.without_last_game(self) -> Sheet {
  require not @games.is_empty()

  Sheet { length: @length, games: @games[..@games.size - 1] }
}

// Doubling is never barred for a second game.
pub proof fn barred_at_most_once(length: Length, games: [Game], first: Size, second: Size) {
  require first < second <= games.size
  claim not (is_crawford(length, games[..first]) and is_crawford(length, games[..second]))
}

// If a player is one point from winning, doubling is barred now or has been already.
pub proof fn barred_at_least_once(length: Length, games: [Game]) {
  require top_score(games) == length - 1
  claim any count in 0..=games.size { is_crawford(length, games[..count]) }

  if not is_crawford(length, games) { barred_at_least_once(length, games[..games.size - 1]) }
}
