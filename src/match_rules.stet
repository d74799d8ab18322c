// How a saved match may change. `State.rules` holds every change to these. They share no code with
// access.stet, so that a slip there can't excuse itself here.
import ./match_row { Entry, Match }

// One change to one match. `was` is none for a match that's being started.
pub data Change { was: Match?, now: Match, user_id: Text, is_by_owner: Bool }

fn Change.is_by_player(self) -> Bool { @user_id == @now.white_id or @user_id == @now.black_id }
pub fn Change.is_by_referee(self) -> Bool { @is_by_owner and not @is_by_player() }

pub fn Change.keeps_terms(self) -> Bool {
  was = @was else return @now.white_id == @user_id
  (was.white_id, was.black_id, was.sheet.length)
    == (@now.white_id, @now.black_id, @now.sheet.length)
}

// So a match that has the revision which someone saw is still just as they saw it.
pub fn Change.takes_next_revision(self) -> Bool {
  was = @was else return @now.revision == 0
  was.revision < @now.revision and @now.revision - 1 == was.revision
}

fn Change.was_waiting(self) -> [Entry] {
  was = @was else return []
  was.waiting
}

// A dispute leaves an entry the same.
fn has_entry(entries: [Entry], entry: Entry) -> Bool {
  entries.any(it => {
    (it.game, it.entered_by, it.entered_at, it.entered_in)
      == (entry.game, entry.entered_by, entry.entered_at, entry.entered_in)
  })
}

pub fn Change.is_entered_by_player(self) -> Bool {
  @now.waiting.all(entry => {
    has_entry(@was_waiting(), entry)
      or (@is_by_player() and entry.entered_by == @user_id and entry.entered_in == @now.revision)
  })
}

fn begins_with<T: Equal>(whole: [T], start: [T]) -> Bool {
  start.size <= whole.size and whole[..start.size] == start
}

pub fn Change.counts_only_confirmed_games(self) -> Bool {
  was = @was else return @now.sheet.games.is_empty()
  if begins_with(was.sheet.games, @now.sheet.games) { return true }

  count = @now.sheet.games.size - was.sheet.games.size
  if not begins_with(@now.sheet.games, was.sheet.games) or count > was.waiting.size { return false }

  // The entries are used up, so they can't count a second time.
  (used, rest) = (was.waiting[..count], was.waiting[count..])
  if not begins_with(rest, @now.waiting) { return false }
  if @is_by_referee() and count == 1 { return true }  // That may be a correction.

  (@is_by_player() or @is_by_referee()) and every i, entry in used {
    @now.sheet.games[was.sheet.games.size + i] == entry.game
      and entry.entered_by != @user_id
      and (count == 1 or entry.disputed_in is none)
  }
}

pub fn Change.keeps_counted_games(self) -> Bool {
  was = @was else return true
  begins_with(@now.sheet.games, was.sheet.games) or @is_by_referee()
}

// A player has acted from when they first enter, confirm or dispute a game, and for ever after.
pub fn Change.remembers_who_acted(self) -> Bool {
  was = @was else return not @now.has_white_acted and not @now.has_black_acted
  confirms = @now.sheet.games.size > was.sheet.games.size

  // Every other change to the waiting games leaves fewer of them.
  enters_or_disputes = not @now.waiting.is_empty() and @now.waiting.size >= was.waiting.size
  acts = confirms or enters_or_disputes
  @now.has_white_acted == (was.has_white_acted or (acts and @user_id == was.white_id))
    and @now.has_black_acted == (was.has_black_acted or (acts and @user_id == was.black_id))
}

pub fn Change.is_called_off_fairly(self) -> Bool {
  was = @was else return true
  if was.is_called_off { return @now == was }
  is_unplayed = was.sheet.games.is_empty() and was.waiting.is_empty()
  not @now.is_called_off or @is_by_referee() or (@is_by_player() and is_unplayed)
}

// Otherwise a loser could empty a match, by withdrawing their own entry, and then call it off.
pub fn Change.keeps_opponents_match(self) -> Bool {
  was = @was else return true
  not @now.is_called_off
    or was.is_called_off
    or not ((@user_id == was.white_id and was.has_black_acted)
      or (@user_id == was.black_id and was.has_white_acted))
}

// Otherwise a player could make each of their losses disappear.
pub fn Change.keeps_opponents_entries(self) -> Bool {
  was = @was else return true
  counted = @now.sheet.games.size - was.sheet.games.size
  @is_by_referee() or every i, entry in was.waiting {
    i < counted or entry.entered_by == @user_id or has_entry(@now.waiting, entry)
  }
}

// A dispute stays with its game, and keeps the line of history that has its reason.
pub fn Change.is_disputed_by_opponent(self) -> Bool {
  @now.waiting.all(entry => {
    @was_waiting().has(entry)
      or (entry.disputed_in is none and entry.entered_in == @now.revision)
      or (entry.disputed_in == @now.revision
        and @is_by_player()
        and entry.entered_by != @user_id
        and @was_waiting().has(Entry { ..entry, disputed_in: none }))
  })
}

// Otherwise a player could wipe out a dispute by sending the same result again. Games keep their
// places in any change that leaves as many waiting.
pub fn Change.keeps_dispute_of_same_game(self) -> Bool {
  (waited, waiting) = (@was_waiting(), @now.waiting)
  waiting.size != waited.size or every i, entry in waited {
    entry.disputed_in is none or waiting[i].disputed_in is not none or waiting[i].game != entry.game
  }
}
