// Proves that a decision is about what the person was looking at. None of this code runs.
import calls { Seen }
import server/backend { Tx, User }
import ../share/game { Game }
import ../share/sheet { GameNumber, is_legal, objection }
import ./cards { Version }
import ./games
import ./match_row { Match }
import ./matches
import ./state { State }

// The match that a request is about, or none if it has changed since the person saw it.
pub spec fn as_seen(db: State, seen: Seen<Version>) -> Match? {
  saved = db.matches.row(seen.value.id) else return none
  if saved.revision == seen.value.revision { saved } else { none }
}

// Whether this user entered that waiting game, and the match would be legal with `instead` in its
// place.
pub spec fn may_mend(
  db: State,
  seen: Seen<Version>,
  user_id: Str,
  number: Int,
  instead: [Game],
) -> Bool {
  was = as_seen(db, seen) else return false
  (index, waiting) = (number - was.sheet.games.size - 1, was.waiting.map(entry => entry.game))
  not was.is_called_off
    and 0 <= index < waiting.size
    and was.waiting[index].entered_by == user_id
    and is_legal(
      was.sheet.length,
      was.sheet.games + waiting[..index] + instead + waiting[index + 1..],
    )
}

// Whether that waiting game is disputed, and has the same doubles, winner and ending as `game`.
pub spec fn is_disputed_result(db: State, seen: Seen<Version>, number: Int, game: Game) -> Bool {
  was = as_seen(db, seen) else return false
  entry = was.waiting.get(number - was.sheet.games.size - 1) else return false
  entry.disputed_in is not none
    and entry.game.doubles == game.doubles
    and (entry.game.winner, entry.game.ending) == (game.winner, game.ending)
}

// Whether a ruling on the first waiting game left the later ones as they were, as far as the first
// that couldn't now be played.
pub spec fn keeps_later_games(before: State, after: State, seen: Seen<Version>) -> Bool {
  was = as_seen(before, seen) else return false
  now = after.matches.row(seen.value.id) else return false
  kept = now.waiting.size
  kept < was.waiting.size
    and now.waiting == was.waiting[1..kept + 1]
    and (was.waiting.get(kept + 1) is not some(lost)
      or objection(
        now.sheet.length,
        now.sheet.games + now.waiting.map(entry => entry.game),
        lost.game,
      ) is not none)
}

// Someone opens a match when the data is `then`, and presses Confirm when it's `now`. If that
// works, the games that they were shown up to number `last` are added to the sheet that they were
// shown, and pressing again fails.
pub fn confirms_what_was_shown(
  user: User,
  then: State,
  edit now: State,
  edit tx: Tx,
  id: Text,
  last: GameNumber,
) -> ProofOnly<Bool> fails nothing {
  claim result

  card = matches.one(user, then, id) catch _ { return proof_only(true) }
  if not is_same_or_later(then.matches.get(id), now.matches.get(id)) { return proof_only(true) }

  seen = Seen.of(card.version)
  games.confirm(edit now, edit tx, seen, last) catch _ { return proof_only(true) }
  index = card.waiting.find_where(it => it.number == last) else return proof_only(false)
  shown = card.waiting[..index + 1].map(it => it.game)
  saved = now.matches.get(id) else return proof_only(false)
  games.confirm(edit now, edit tx, seen, last) catch _ {
    return proof_only(saved.sheet.games == card.sheet.games + shown)
  }

  proof_only(false)
}

// `State.rules` sees to this, since it has each change raise the revision.
fn is_same_or_later(then: Match?, now: Match?) -> Bool {
  then is some(was) and now is some(saved) and (saved == was or saved.revision > was.revision)
}
