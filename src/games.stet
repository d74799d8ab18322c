// Entering games, and confirming or disputing them. Each mutation takes the version of the match
// that the person was looking at, and is refused if the match has changed since.
import calls { Seen }
import server/backend { Tx }
import ../share/game { Game }
import ../share/sheet { GameNumber, first_obstacle }
import ./access
import ./cards { Version }
import ./deciding { as_seen, is_disputed_result, may_mend }
import ./event_row { Aftermath, Deed, Reason }
import ./history
import ./match_row { Entry, Match, games_of }
import ./roles { Role }
import ./state { State }

export mutation enter(edit db: State, edit tx: Tx, seen: Seen<Version>, game: Game) {
  claim succeeds
    == (as_seen(old db, seen) is some(was)
      and was.has_player(old tx.user_id)
      and not was.is_called_off
      and was.sheet_if_all_count().objection_to(game) is none)
  claim if succeeds { db.matches.row(seen.value.id)?.waiting.last()?.game == game }

  saved = access.match_to_change(db, tx, seen, :enter)
  if saved.sheet_if_all_count().objection_to(game) is some(objection) {
    fail calls.invalid(objection.message)
  }

  changed = Match { ..saved, waiting: saved.waiting + [new_entry(tx, saved, game)] }
  history.save(edit db, tx, seen, changed, :entered(saved.game_number() + saved.waiting.size, game))
}

fn new_entry(tx: Tx, saved: Match, game: Game) -> Entry {
  Entry { game, entered_by: tx.user_id, entered_at: tx.now, entered_in: saved.revision + 1 }
}

// The game waits afresh in the same place, with no dispute. So a disputed one has to be different.
export mutation replace(
  edit db: State,
  edit tx: Tx,
  seen: Seen<Version>,
  number: GameNumber,
  game: Game,
) {
  claim succeeds
    == (may_mend(old db, seen, old tx.user_id, number, [game])
      and not is_disputed_result(old db, seen, number, game))
  claim if succeeds {
    as_seen(old db, seen) is some(was)
      and db.matches.row(seen.value.id) is some(now)
      and now.sheet == was.sheet
      and now.waiting.get(was.index_of(number)) is some(entry)
      and entry.game == game
      and entry.disputed_in is none
  }

  saved = access.match_to_change(db, tx, seen, :replace, number: number)
  index = saved.index_of(number)
  if saved.waiting[index].is_disputed() and saved.waiting[index].game == game {
    fail calls.invalid("This is the result that's disputed. To replace it, enter a different one.")
  }

  var waiting = copy saved.waiting
  waiting[index] = new_entry(tx, saved, game)
  check_possible(saved, waiting)
  history.save(edit db, tx, seen, Match { ..saved, waiting }, :replaced(number, game))
}

export mutation withdraw(edit db: State, edit tx: Tx, seen: Seen<Version>, number: GameNumber) {
  claim succeeds == may_mend(old db, seen, old tx.user_id, number, [])

  // The match goes on with the same score, and with all its other waiting games.
  claim if succeeds {
    as_seen(old db, seen) is some(was)
      and db.matches.row(seen.value.id) is some(now)
      and now.sheet == was.sheet
      and now.waiting
        == was.waiting[..was.index_of(number)] + was.waiting[was.index_of(number) + 1..]
      and not now.is_called_off
  }

  saved = access.match_to_change(db, tx, seen, :withdraw, number: number)
  index = saved.index_of(number)
  waiting = saved.waiting[..index] + saved.waiting[index + 1..]
  check_possible(saved, waiting)
  aftermath = Aftermath {
    dropped: [saved.numbered_waiting()[index]],
    moved_up: waiting.size - index,
  }

  history.save(
    edit db,
    tx,
    seen,
    Match { ..saved, waiting },
    :withdrew(number),
    aftermath: aftermath,
  )
}

// Refuses a change to the waiting games that would make one impossible. Only one that's at or after
// the change can be, so if a game is withdrawn, it's one that would move up.
fn check_possible(saved: Match, waiting: [Entry]) {
  found = first_obstacle(saved.sheet.length, saved.sheet.games + games_of(waiting)) else return
  present_number = found.index + 1 + (saved.waiting.size - waiting.size)
  why = match found.objection {
    :match_is_over => "follow the end of the match"
    :doubled_in_crawford => "be a doubled Crawford game"
  }

  fail calls.invalid("That would make game {present_number} impossible, since it would {why}.")
}

// Counts every waiting game up to and including number `last`.
export mutation confirm(edit db: State, edit tx: Tx, seen: Seen<Version>, last: GameNumber) {
  claim succeeds
    == (as_seen(old db, seen) is some(was)
      and 0 <= was.index_of(last) < was.waiting.size
      and (every i in 0..=was.index_of(last) {
        was.waiting[i].entered_by != old tx.user_id
          and (was.waiting[i].disputed_in is none or was.index_of(last) == 0)
      })
      and not was.is_called_off
      and (was.has_player(old tx.user_id) or old tx.role >= Role.owner.rank()))

  saved = access.match_to_change(db, tx, seen, :confirm, number: last)
  count = saved.index_of(last) + 1
  sheet = saved.sheet.followed_by(games_of(saved.waiting[..count]))
  changed = Match { ..saved, sheet, waiting: saved.waiting[count..] }
  deed: Deed = if count == 1 {
    :confirmed(last)
  } else {
    :confirmed_several(saved.game_number(), last)
  }

  history.save(edit db, tx, seen, changed, deed)
}

export mutation dispute(
  edit db: State,
  edit tx: Tx,
  seen: Seen<Version>,
  number: GameNumber,
  reason: Reason,
) {
  // The game doesn't count, and goes on waiting for the owner.
  claim if succeeds {
    as_seen(old db, seen) is some(was)
      and db.matches.row(seen.value.id) is some(now)
      and now.sheet == was.sheet
      and now.waiting.get(was.index_of(number))?.disputed_in == now.revision
  }

  saved = access.match_to_change(db, tx, seen, :dispute, number: number)
  var waiting = copy saved.waiting
  waiting[saved.index_of(number)].disputed_in = saved.revision + 1
  history.save(edit db, tx, seen, Match { ..saved, waiting }, :disputed(number), reason: reason)
}
