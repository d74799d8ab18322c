// Entering a game, and confirming or disputing it. Each mutation takes the version of the match
// that the person was looking at, and is refused if the match has changed since.
import calls { Seen }
import server/backend { Tx }
import ../share/game { Game }
import ./access
import ./cards { Version }
import ./deciding { as_seen, only_drops_entry }
import ./event_row { Remark }
import ./history
import ./match_row { Entry, Match }
import ./roles { Role }
import ./state { State }

export mutation enter(edit db: State, edit tx: Tx, seen: Seen<Version>, game: Game) {
  claim succeeds
    == (as_seen(old db, seen) is some(was)
      and was.has_player(old tx.user_id)
      and not was.is_called_off
      and was.waiting.is_empty()
      and was.sheet.objection_to(game) is none)
  claim if succeeds { db.matches.row(seen.value.id)?.waiting.last()?.game == game }

  saved = access.match_to_change(db, tx, seen, :enter)
  if saved.sheet.objection_to(game) is some(objection) { fail calls.invalid(objection.message) }
  entry = Entry { game, entered_by: tx.user_id, entered_at: tx.now, entered_in: saved.revision + 1 }
  changed = Match { ..saved, waiting: [entry] }
  history.save(edit db, tx, seen, changed, :entered(saved.game_number(), game))
}

export mutation withdraw(edit db: State, edit tx: Tx, seen: Seen<Version>) {
  claim if succeeds { only_drops_entry(old db, db, seen) }

  saved = access.match_to_change(db, tx, seen, :withdraw)
  changed = Match { ..saved, waiting: [] }
  history.save(edit db, tx, seen, changed, :withdrew(saved.game_number()))
}

export mutation confirm(edit db: State, edit tx: Tx, seen: Seen<Version>) {
  claim succeeds
    == (as_seen(old db, seen) is some(was)
      and was.waiting.first() is some(waiting)
      and waiting.entered_by != old tx.user_id
      and not was.is_called_off
      and (was.has_player(old tx.user_id) or old tx.role >= Role.owner.rank()))

  saved = access.match_to_change(db, tx, seen, :confirm)
  entry = saved.waiting.first() else panic("only a waiting game can be confirmed")
  sheet = saved.sheet.with_game(entry.game) catch _ { panic("it was checked when it was entered") }
  changed = Match { ..saved, sheet, waiting: [] }
  history.save(edit db, tx, seen, changed, :confirmed(saved.game_number()))
}

export mutation dispute(edit db: State, edit tx: Tx, seen: Seen<Version>, reason: Remark) {
  // The game doesn't count, and goes on waiting for the owner.
  claim if succeeds {
    as_seen(old db, seen) is some(was)
      and db.matches.row(seen.value.id) is some(now)
      and now.sheet == was.sheet
      and now.waiting.first()?.is_disputed() == true
  }

  saved = access.match_to_change(db, tx, seen, :dispute)
  entry = saved.waiting.first() else panic("only a waiting game can be disputed")
  changed = Match { ..saved, waiting: [Entry { ..entry, disputed_in: saved.revision + 1 }] }
  history.save(edit db, tx, seen, changed, :disputed(saved.game_number()), remark: reason)
}
