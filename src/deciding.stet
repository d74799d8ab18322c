// Proves that a decision is about what the person was looking at. None of this code runs.
import calls { Seen }
import server/backend { Tx, User }
import ./cards { Version }
import ./games
import ./match_row { Match }
import ./matches
import ./state { State }

// The match that a request is about, or none if it has changed since the person saw it.
pub spec fn as_seen(db: State, seen: Seen<Version>) -> Match? {
  saved = db.matches.row(seen.value.id) else return none
  if saved.revision == seen.value.revision { saved } else { none }
}

// Whether the match goes on with the same score, and with no game waiting.
pub spec fn only_drops_entry(before: State, after: State, seen: Seen<Version>) -> Bool {
  as_seen(before, seen) is some(was)
    and after.matches.row(seen.value.id) is some(now)
    and now.sheet == was.sheet
    and now.waiting.is_empty()
    and not now.is_called_off
}

// Someone opens a match when the data is `then`, and presses Confirm when it's `now`. If that
// works, the game that they were shown is added to the sheet that they were shown, and pressing
// again fails.
pub fn confirms_what_was_shown(
  user: User,
  then: State,
  edit now: State,
  edit tx: Tx,
  id: Text,
) -> ProofOnly<Bool> fails nothing {
  claim result

  card = matches.one(user, then, id) catch _ { return proof_only(true) }
  if not is_same_or_later(then.matches.get(id), now.matches.get(id)) { return proof_only(true) }

  seen = Seen.of(card.version)
  games.confirm(edit now, edit tx, seen) catch _ { return proof_only(true) }
  shown = card.waiting.first() else return proof_only(false)
  saved = now.matches.get(id) else return proof_only(false)
  games.confirm(edit now, edit tx, seen) catch _ {
    return proof_only(saved.sheet.games == card.sheet.games + [shown.game])
  }

  proof_only(false)
}

// `State.rules` sees to this, since it has each change raise the revision.
fn is_same_or_later(then: Match?, now: Match?) -> Bool {
  then is some(was) and now is some(saved) and (saved == was or saved.revision > was.revision)
}
