// Proves that a decision is about what the person was looking at. None of this code runs.
import calls { Seen }
import server/backend { Tx, User }
import ../share/sheet { GameNumber }
import ./cards { Version }
import ./games
import ./match_row { Match }
import ./matches
import ./state { State }

// The match that a request is about, or none if it has changed since the person saw it.
pub spec fn as_seen(db: State, seen: Seen<Version>) -> Match? {
  saved = db.matches.row(seen.value.id) else return none
  if saved.revision == seen.value.revision { saved } else { none }
}

// Someone opens a match when the data is `then`, and presses Confirm when it's `now`. If that
// works, the games that they were shown up to number `last` are added to the sheet that they were
// shown, and pressing again fails.
pub fn confirms_what_was_shown(
  user: User,
  then: State,
  edit now: State,
  edit tx: Tx,
  id: Text,
  last: GameNumber,
) -> ProofOnly<Bool> fails nothing {
  claim result

  card = matches.one(user, then, id) catch _ { return proof_only(true) }
  if not is_same_or_later(then.matches.get(id), now.matches.get(id)) { return proof_only(true) }

  seen = Seen.of(card.version)
  games.confirm(edit now, edit tx, seen, last) catch _ { return proof_only(true) }
  index = card.waiting.find_where(it => it.number == last) else return proof_only(false)
  shown = card.waiting[..index + 1].map(it => it.game)
  saved = now.matches.get(id) else return proof_only(false)
  games.confirm(edit now, edit tx, seen, last) catch _ {
    return proof_only(saved.sheet.games == card.sheet.games + shown)
  }

  proof_only(false)
}

// `State.rules` sees to this, since it has each change raise the revision.
fn is_same_or_later(then: Match?, now: Match?) -> Bool {
  then is some(was) and now is some(saved) and (saved == was or saved.revision > was.revision)
}
