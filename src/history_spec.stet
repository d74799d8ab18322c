// What history.save asks of its callers, and promises them. None of this code runs.
import calls { Seen }
import server/backend { Tx }
import ./cards { Version }
import ./deciding { as_seen }
import ./event_row { Aftermath, Deed }
import ./history_rules { is_aftermath_of, is_deed_of }
import ./match_row { Match }
import ./match_rules { Change }
import ./state { State, change_by }

// Whether a line with this deed and aftermath tells just what was done.
pub spec fn is_told(change: Change, deed: Deed, aftermath: Aftermath) -> Bool {
  is_deed_of(change, deed) and is_aftermath_of(change, deed, aftermath)
}

// The same, of a match that has yet to be given its revision and time. One at the very last
// revision can't be saved, so its deed doesn't matter.
pub spec fn will_be_told(
  db: State,
  tx: Tx,
  seen: Seen<Version>,
  changed: Match,
  deed: Deed,
  aftermath: Aftermath,
) -> Bool {
  was = as_seen(db, seen)
  is_aftermath_of(change_by(tx, was, changed), deed, aftermath)
    and (changed.revision == Int.max_value()
      or is_deed_of(
        change_by(tx, was, Match { ..changed, revision: changed.revision + 1, changed_at: tx.now }),
        deed,
      ))
}
