// What one game adds to each of a player's figures, as NOTES.md puts it. Claims hold doubling.stet
// to this, so it calls nothing there.
import ./doubling { Figures }
import ./game { Game, Side }

pub type Figure = accepted | points | gain | refused | paid | offered | collected

pub spec fn value_of(figure: Figure, figures: Figures) -> Int {
  // A new figure won't compile until it's listed here.
  Figures { accepted, points, gain, refused, paid, offered, collected } = figures
  match figure {
    :accepted => accepted
    :points => points
    :gain => gain
    :refused => refused
    :paid => paid
    :offered => offered
    :collected => collected
  }
}

pub spec fn in_game(figure: Figure, game: Game, side: Side) -> Int {
  is_refused = game.ending is :refused
  refused = if is_refused and game.winner != side { 1 } else { 0 }
  accepted = game.doubles.count(offerer => offerer != side) - refused
  points = if game.winner == side { game.points() } else { -game.points() }

  // Their first chance to refuse would have cost 1, or 2 if they had doubled before it.
  first_stake = if game.doubles.first() == side { 2 } else { 1 }
  match figure {
    :accepted => accepted
    :points => if accepted > 0 { points } else { 0 }
    :gain => if accepted > 0 { points + first_stake } else { 0 }
    :refused => refused
    :paid => if refused == 1 { game.points() } else { 0 }
    :offered => game.doubles.count(offerer => offerer == side)
    :collected => if is_refused and game.winner == side { game.points() } else { 0 }
  }
}

// Each double that one player offered, the other accepted or refused, and what one collected, the
// other paid.
pub proof fn both_sides_agree(game: Game, side: Side) {
  claim in_game(:offered, game, side)
    == in_game(:accepted, game, side.other()) + in_game(:refused, game, side.other())
  claim in_game(:collected, game, side) == in_game(:paid, game, side.other())
}
