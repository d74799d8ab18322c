// What an owner can do to other people's matches. Each ruling needs a reason, which the players
// read in the match's history. To let a game stand as it was entered, the owner calls
// games.confirm.
import calls { Seen }
import server/backend { Tx }
import ../share/game { Game }
import ../share/sheet { Sheet }
import ./access
import ./cards { Version }
import ./deciding { as_seen, keeps_later_games }
import ./event_row { Aftermath, Deed, Reason }
import ./history
import ./match_row { Entry, Match, games_of }
import ./state { State }

// Counts `game` in place of the first that's waiting.
export mutation correct(
  edit db: State,
  edit tx: Tx,
  seen: Seen<Version>,
  game: Game,
  reason: Reason,
) {
  claim if succeeds {
    as_seen(old db, seen) is some(was)
      and db.matches.row(seen.value.id)?.sheet.games == was.sheet.games + [game]
  }

  claim if succeeds { keeps_later_games(old db, db, seen) }

  saved = access.match_to_change(db, tx, seen, :correct)
  sheet = saved.sheet.with_game(game) catch objection { fail calls.invalid(objection.message) }
  changed = Match { ..saved, sheet, waiting: still_possible(sheet, saved.waiting[1..]) }
  aftermath = Aftermath { dropped: saved.numbered_waiting()[changed.waiting.size + 1..] }
  deed: Deed = :corrected(saved.game_number(), game)
  history.save(edit db, tx, seen, changed, deed, reason: reason, aftermath: aftermath)
}

// Throws out the first game that's waiting.
export mutation throw_out(edit db: State, edit tx: Tx, seen: Seen<Version>, reason: Reason) {
  claim if succeeds {
    as_seen(old db, seen) is some(was)
      and db.matches.row(seen.value.id) is some(now)
      and now.sheet == was.sheet
      and not now.is_called_off
  }

  claim if succeeds { keeps_later_games(old db, db, seen) }

  saved = access.match_to_change(db, tx, seen, :throw_out)
  changed = Match { ..saved, waiting: still_possible(saved.sheet, saved.waiting[1..]) }
  (waited, kept) = (saved.numbered_waiting(), changed.waiting.size)
  aftermath = Aftermath { dropped: waited[..1] + waited[kept + 1..], moved_up: kept }
  deed: Deed = :threw_out(saved.game_number())
  history.save(edit db, tx, seen, changed, deed, reason: reason, aftermath: aftermath)
}

// If a ruling makes a later game impossible, that game and all after it are thrown out too.
fn still_possible(sheet: Sheet, later: [Entry]) -> List<Entry> {
  later[..sheet.room_for(games_of(later))]
}

// For a game that was confirmed by mistake.
export mutation take_back(edit db: State, edit tx: Tx, seen: Seen<Version>, reason: Reason) {
  // The last game leaves the sheet, and so every score and figure.
  claim if succeeds {
    as_seen(old db, seen) is some(was)
      and was.sheet.games.last() is some(last)
      and db.matches.row(seen.value.id) is some(now)
      and now.sheet.games + [last] == was.sheet.games
  }

  saved = access.match_to_change(db, tx, seen, :take_back)
  changed = Match { ..saved, sheet: saved.sheet.without_last_game() }
  history.save(edit db, tx, seen, changed, :took_back(saved.sheet.games.size), reason: reason)
}

export mutation call_off(edit db: State, edit tx: Tx, seen: Seen<Version>, reason: Reason) {
  claim if succeeds {
    db.matches.row(seen.value.id) is some(now) and now.is_called_off and now.waiting.is_empty()
  }

  saved = access.match_to_change(db, tx, seen, :call_off)
  changed = Match { ..saved, waiting: [], is_called_off: true }
  aftermath = Aftermath { dropped: saved.numbered_waiting() }
  history.save(edit db, tx, seen, changed, :called_off, reason: reason, aftermath: aftermath)
}
