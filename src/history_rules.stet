// What a line of history has to say about the change that it records. `State.rules` holds every
// change to this.
import ../share/game { Game }
import ./event_row { Deed, Event }
import ./match_row { Entry }
import ./match_rules { Change }

// Whether the deed, with its game and that game's number, is just what was done.
pub fn is_deed_of(change: Change, deed: Deed) -> Bool {
  (games, waiting) = (change.now.sheet.games, change.now.waiting)
  was = change.was
    else return deed is :started
      and games.is_empty()
      and waiting.is_empty()
      and not change.now.is_called_off

  (had, waited, first) = (was.sheet.games, was.waiting, was.sheet.games.size + 1)
  if was.is_called_off or change.now.is_called_off != (deed is :called_off) { return false }
  match deed {
    :started => false
    :entered(number, game) => number == first + waited.size
      and games == had
      and waiting.last() is some(entry)
      and is_fresh(change, entry, game)
      and waiting == waited + [entry]
    :withdrew(number) => number == first
      and waited.first()?.entered_by == change.user_id
      and games == had
      and waiting == waited[1..]
    :confirmed(number) => number == first
      and waited.first() is some(entry)
      and games == had + [entry.game]
      and waiting == waited[1..]
    :disputed(number) => number == first
      and waited.first() is some(entry)
      and entry.disputed_in is none
      and games == had
      and waiting == [Entry { ..entry, disputed_in: change.now.revision }] + waited[1..]
    :corrected(number, game) => number == first
      and change.is_by_referee()
      and not waited.is_empty()
      and games == had + [game]
      and waiting == waited[1..]
    :threw_out(number) => number == first
      and change.is_by_referee()
      and not waited.is_empty()
      and games == had
      and waiting == waited[1..]
    :took_back(number) => number == had.size
      and number > 0
      and games == had[..number - 1]
      and waited.is_empty()
      and waiting.is_empty()
    :called_off => games == had and waiting.is_empty()
  }
}

// Whether this change is the one that entered `game`.
fn is_fresh(change: Change, entry: Entry, game: Game) -> Bool {
  (entry.game, entry.entered_by, entry.entered_in) == (game, change.user_id, change.now.revision)
    and entry.disputed_in is none
}

// A dispute and an owner's ruling come with a reason, and nothing else does.
pub fn has_due_reason(change: Change, event: Event) -> Bool {
  needs_one = match event.deed {
    :started | :entered(..) | :withdrew(_) | :confirmed(_) => false
    :disputed(_) | :corrected(..) | :threw_out(_) | :took_back(_) => true
    :called_off => change.is_by_referee()
  }

  (event.remark is not none) == needs_one
}
