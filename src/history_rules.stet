// What a line of history has to say about the change that it records. `State.rules` holds every
// change to this.
import ../share/game { Game }
import ./event_row { Aftermath, Deed, Event, NumberedGame }
import ./match_row { Entry, Match }
import ./match_rules { Change }

// Whether the deed, with its game and that game's number, is just what was done.
pub fn is_deed_of(change: Change, deed: Deed) -> Bool {
  (games, waiting) = (change.now.sheet.games, change.now.waiting)
  was = change.was
    else return deed is :started
      and games.is_empty()
      and waiting.is_empty()
      and not change.now.is_called_off

  (had, waited, first) = (was.sheet.games, was.waiting, was.sheet.games.size + 1)
  if was.is_called_off or change.now.is_called_off != (deed is :called_off) { return false }
  match deed {
    :started => false
    :entered(number, game) => number == first + waited.size
      and games == had
      and waiting == waited + [fresh_entry(change, game)]
    :replaced(number, game) => first <= number < first + waited.size
      and waited[number - first].entered_by == change.user_id
      and games == had
      and waiting == with_entry(waited, number - first, fresh_entry(change, game))
    :withdrew(number) => first <= number < first + waited.size
      and waited[number - first].entered_by == change.user_id
      and games == had
      and waiting == waited[..number - first] + waited[number - first + 1..]
    :confirmed(number) => number == first and confirms(was, change.now, 1)
    :confirmed_several(from, last) =>
      from == first and first < last and confirms(was, change.now, last - first + 1)
    :disputed(number) => first <= number < first + waited.size
      and waited[number - first].disputed_in is none
      and games == had
      and waiting == with_entry(waited, number - first, Entry {
        ..waited[number - first],
        disputed_in: change.now.revision,
      })
    :corrected(number, game) =>
      number == first and games == had + [game] and rules_on_first(change, waited)
    :threw_out(number) => number == first and games == had and rules_on_first(change, waited)
    :took_back(number) => number == had.size
      and number > 0
      and games == had[..number - 1]
      and waited.is_empty()
      and waiting.is_empty()
    :called_off => games == had and waiting.is_empty()
  }
}

fn fresh_entry(change: Change, game: Game) -> Entry {
  now = change.now
  Entry { game, entered_by: change.user_id, entered_at: now.changed_at, entered_in: now.revision }
}

fn confirms(was: Match, now: Match, count: Int) -> Bool {
  count <= was.waiting.size
    and now.sheet.games == was.sheet.games + was.waiting[..count].map(entry => entry.game)
    and now.waiting == was.waiting[count..]
}

fn with_entry(entries: [Entry], index: Int, entry: Entry) -> List<Entry> {
  entries[..index] + [entry] + entries[index + 1..]
}

// The games after the first go on waiting as they were, up to any that went with the ruling.
fn rules_on_first(change: Change, waited: [Entry]) -> Bool {
  waiting = change.now.waiting
  change.is_by_referee() and waiting.size < waited.size and waiting == waited[1..waiting.size + 1]
}

// Whether this lists just the waiting games that went without counting, and says how many moved up.
pub fn is_aftermath_of(change: Change, deed: Deed, told: Aftermath) -> Bool {
  was = change.was else return told == Aftermath {}
  (first, left) = (was.sheet.games.size + 1, change.now.waiting.size)
  waited = List.filled_by(was.waiting.size, i => NumberedGame {
    number: first + i,
    game: was.waiting[i].game,
  })

  match deed {
    :withdrew(number) => first <= number < first + waited.size
      and told.dropped == [waited[number - first]]
      and told.moved_up == left - (number - first)
    :corrected(..) =>
      left < waited.size and told.dropped == waited[left + 1..] and told.moved_up == 0
    :threw_out(_) => left < waited.size
      and told.dropped == waited[..1] + waited[left + 1..]
      and told.moved_up == left
    :called_off => told.dropped == waited and told.moved_up == 0
    else => told == Aftermath {}
  }
}

// A dispute and an owner's ruling come with a reason, and nothing else does.
pub fn has_due_reason(change: Change, event: Event) -> Bool {
  needs_one = match event.deed {
    :started | :entered(..) | :replaced(..) | :withdrew(_) => false
    :confirmed(_) | :confirmed_several(..) => false
    :disputed(_) | :corrected(..) | :threw_out(_) | :took_back(_) => true
    :called_off => change.is_by_referee()
  }

  (event.reason is not none) == needs_one
}
