// A match's history. Every change to a match is saved here, along with a line that records it.
import calls { Seen }
import server/backend { Tx, User }
import server/private_rows { Private }
import ./access
import ./account
import ./cards { Version }
import ./deciding { as_seen }
import ./event_row { Aftermath, Deed, Event, Reason }
import ./history_spec { is_told, will_be_told }
import ./match_row { Match }
import ./state { State, change_by }

pub fn add(edit db: State, tx: Tx, id: Str, started: Match) {
  db.matches.insert(id, started)
  event = Event { by: tx.user_id, at: tx.now, deed: :started }
  db.history.insert((id, started.revision), Private(id, event))
}

// Saves `changed` as the match's next revision, and adds the line that tells of it. The caller
// leaves the fields that `as_next_revision` settles as they were.
pub fn save(
  edit db: State,
  tx: Tx,
  seen: Seen<Version>,
  changed: Match,
  deed: Deed,
  reason: Reason? = none,
  aftermath: Aftermath = Aftermath {},
) {
  // Every caller has to show that the match is still as the person saw it.
  proved require as_seen(db, seen) is not none

  // The rest are only for the prover, as steps toward `tells_the_truth` in `State.rules`.
  proved require will_be_told(db, tx, seen, changed, deed, aftermath)
  claim db.matches.row(seen.value.id) is some(now)
    and is_told(change_by(tx, as_seen(old db, seen), now), deed, aftermath)
  claim db.matches.differs_only_at(old db.matches, seen.value.id)

  (id, next) = (seen.value.id, as_next_revision(changed, tx, deed))
  event = Event { by: tx.user_id, at: tx.now, deed, reason, aftermath }
  db.history.insert((id, next.revision), Private(id, event))
  db.matches.put(id, next)
}

// Settles the revision and its time, who has acted, and whether the games have changed.
fn as_next_revision(changed: Match, tx: Tx, deed: Deed) -> Match {
  revision = changed.revision + 1
  is_answer = deed is :confirmed(_) | :confirmed_several(..) | :disputed(_)
  acts = is_answer or deed is :entered(..) | :replaced(..)
  Match {
    ..changed,
    revision,
    changed_at: tx.now,
    has_white_acted: changed.has_white_acted or (acts and tx.user_id == changed.white_id),
    has_black_acted: changed.has_black_acted or (acts and tx.user_id == changed.black_id),
    games_changed_in: if is_answer { changed.games_changed_in } else { revision },
  }
}

// A reason, with the present name of whoever gave it.
pub data GivenReason { name: Text, text: Text }

// The reason for the change that gave a match this revision, if it has one that the user may read.
pub fn reason_in(db: State, user: User, id: Str, revision: Int) -> GivenReason? {
  stored = try db.history.get((id, revision))
  event = try access.event(db, user, stored)
  text = try event.reason
  GivenReason { name: account.name_of(db.names, event.by), text }
}

// Every reason that has been given in a match, with the newest first, if the user may read them.
pub fn reasons(db: State, user: User, id: Str, saved: Match) -> List<GivenReason> {
  claim every reason: GivenReason {
    result.has(reason)
      == (access.may_read_history(user, saved)
        and any revision in 0..=saved.revision { reason_in(db, user, id, revision) == reason })
  }

  // This spares a regular's search from going through other people's lines.
  if not access.may_read_history(user, saved) { return [] }

  saved.revisions().filter_map(revision => reason_in(db, user, id, revision))
}

pub data HistoryLine {
  key revision: Int,
  name: Text,
  at: Moment,
  deed: Deed,
  reason: Text?,
  aftermath: Aftermath,
}

// The newest line comes first. The list is empty for someone who may not read it.
export query of_match(user: User, db: State, id: Text) -> List<HistoryLine> {
  // All that's sent is lines of this match that the user may read, each as it was saved.
  claim succeeds and every line in result {
    db.history.row((id, line.revision)) is some(saved)
      and access.event(db, user, saved) is some(told)
      and (line.at, line.deed, line.reason) == (told.at, told.deed, told.reason)
      and line.aftermath == told.aftermath
      and line.name == account.name_of(db.names, told.by)
  }

  var lines = List<HistoryLine>()
  for row in db.history.all().under(id).reversed() {
    stored = row.value()
    event = access.event(db, user, stored) else continue
    lines.push(HistoryLine {
      revision: row.key().1,
      name: account.name_of(db.names, event.by),
      at: event.at,
      deed: event.deed,
      reason: event.reason,
      aftermath: event.aftermath,
    })
  }

  lines
}
