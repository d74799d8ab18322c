// What one game adds to each of a player's figures, as NOTES.md puts it. Claims hold doubling.stet
// to this, so it calls nothing there.
import ./doubling { Figures }
import ./game { Game, Side }
import ./sheet { Sheet, score }

pub type Figure = accepted | points | gain | refused | paid | offered | collected

pub spec fn value_of(figure: Figure, figures: Figures) -> Int {
  // A new figure won't compile until it's listed here.
  Figures { accepted, points, gain, refused, paid, offered, collected } = figures
  match figure {
    :accepted => accepted
    :points => points
    :gain => gain
    :refused => refused
    :paid => paid
    :offered => offered
    :collected => collected
  }
}

// How far `side` is ahead if `next` follows the first `count` games, with no score going past the
// match's length.
pub spec fn lead_within_match(sheet: Sheet, count: Size, next: Game, side: Side) -> Int {
  require count <= sheet.games.size

  own = score(sheet.games[..count], side) + next.points_for(side)
  theirs = score(sheet.games[..count], side.other()) + next.points_for(side.other())
  min(own, sheet.length) - min(theirs, sheet.length)
}

pub spec fn in_sheet(figure: Figure, sheet: Sheet, side: Side) -> Int {
  range_list(0, sheet.games.size).sum(index => in_game(figure, sheet, index, side))
}

pub spec fn in_game(figure: Figure, sheet: Sheet, index: Int, side: Side) -> Int {
  game = sheet.games.get(index) else return 0
  is_refused = game.ending is :refused
  refused = if is_refused and game.winner != side { 1 } else { 0 }
  accepted = game.doubles.count(offerer => offerer != side) - refused
  points = if game.winner == side { game.points() } else { -game.points() }

  // Their first chance to refuse would have cost 1, or 2 if they had doubled before it.
  first_stake = if game.doubles.first() == side { 2 } else { 1 }

  // In the gain, each result counts only up to the points that its winner still needed.
  needed = sheet.length - score(sheet.games[..index], side)
  opponent_needed = sheet.length - score(sheet.games[..index], side.other())
  gain = max(-opponent_needed, min(points, needed)) + min(first_stake, opponent_needed)
  match figure {
    :accepted => accepted
    :points => if accepted > 0 { points } else { 0 }
    :gain => if accepted > 0 { gain } else { 0 }
    :refused => refused
    :paid => if refused == 1 { game.points() } else { 0 }
    :offered => game.doubles.count(offerer => offerer == side)
    :collected => if is_refused and game.winner == side { game.points() } else { 0 }
  }
}

// Each double that one player offered, the other accepted or refused, and what one collected, the
// other paid.
pub proof fn both_sides_agree(sheet: Sheet, index: Int, side: Side) {
  claim in_game(:offered, sheet, index, side)
    == in_game(:accepted, sheet, index, side.other())
      + in_game(:refused, sheet, index, side.other())
  claim in_game(:collected, sheet, index, side) == in_game(:paid, sheet, index, side.other())
}
