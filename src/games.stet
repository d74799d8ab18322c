// Entering a game, and confirming it. Each mutation takes the version of the match that the person
// was looking at, and is refused if the match has changed since.
import calls { Seen }
import server/backend { Tx }
import ../share/game { Game }
import ./access
import ./cards { Version }
import ./match_row { Entry, Match }
import ./matches
import ./state { State }

export mutation enter(edit db: State, edit tx: Tx, seen: Seen<Version>, game: Game) {
  saved = access.match_to_change(db, tx, seen, :enter)
  if saved.sheet.objection_to(game) is some(objection) { fail calls.invalid(objection.message) }
  entry = Entry { game, entered_by: tx.user_id, entered_at: tx.now }
  matches.save(edit db, tx, seen.value.id, Match { ..saved, waiting: entry })
}

export mutation withdraw(edit db: State, edit tx: Tx, seen: Seen<Version>) {
  saved = access.match_to_change(db, tx, seen, :withdraw)
  matches.save(edit db, tx, seen.value.id, Match { ..saved, waiting: none })
}

export mutation confirm(edit db: State, edit tx: Tx, seen: Seen<Version>) {
  saved = access.match_to_change(db, tx, seen, :confirm)
  entry = saved.waiting else panic("only a waiting game can be confirmed")
  sheet = saved.sheet.with_game(entry.game) catch _ { panic("it was checked when it was entered") }
  matches.save(edit db, tx, seen.value.id, Match { ..saved, sheet, waiting: none })
}
