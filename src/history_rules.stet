// What a line of history has to say about the change that it records. `State.rules` holds every
// change to this.
import ../share/game { Game }
import ./event_row { Deed, Event }
import ./match_row { Match }
import ./match_rules { Change }

// The parts of a match that a deed can change.
data Position { games: List<Game>, waiting: Game?, is_disputed: Bool, is_called_off: Bool }

fn position_of(saved: Match) -> Position {
  Position {
    games: saved.sheet.games,
    waiting: saved.waiting?.game,
    is_disputed: saved.waiting?.is_disputed == true,
    is_called_off: saved.is_called_off,
  }
}

// Whether the deed, with its game and that game's number, is just what was done.
pub fn is_deed_of(change: Change, deed: Deed) -> Bool {
  now = position_of(change.now)
  saved = change.was
    else return deed is :started
      and now == Position { games: [], waiting: none, is_disputed: false, is_called_off: false }

  was = position_of(saved)
  cleared = Position { ..was, waiting: none, is_disputed: false }
  waiting_number = if was.waiting is none { none } else { some(was.games.size + 1) }
  match deed {
    :started => false
    :entered(number, game) => number == was.games.size + 1
      and was.waiting is none
      and now == Position { ..was, waiting: game }
    :withdrew(number) =>
      number == waiting_number and now == cleared and saved.waiting?.entered_by == change.user_id
    :confirmed(number) => number == waiting_number
      and was.waiting is some(game)
      and now == Position { ..cleared, games: was.games + [game] }
    :disputed(number) => number == waiting_number
      and not was.is_disputed
      and now == Position { ..was, is_disputed: true }
    :corrected(number, game) => number == waiting_number
      and now == Position { ..cleared, games: was.games + [game] }
      and change.is_by_referee()
    :threw_out(number) => number == waiting_number and now == cleared and change.is_by_referee()
    :took_back(number) => number == was.games.size
      and number > 0
      and was.waiting is none
      and now == Position { ..was, games: was.games[..number - 1] }
    :called_off => not was.is_called_off and now == Position { ..cleared, is_called_off: true }
  }
}

// A dispute and an owner's ruling come with a reason, and nothing else does.
pub fn has_due_reason(change: Change, event: Event) -> Bool {
  needs_one = match event.deed {
    :started | :entered(..) | :withdrew(_) | :confirmed(_) => false
    :disputed(_) | :corrected(..) | :threw_out(_) | :took_back(_) => true
    :called_off => change.is_by_referee()
  }

  (event.remark is not none) == needs_one
}
