// A match as it's saved.
import server/store
import ../share/game { Game, Side }
import ../share/sheet { Sheet }

// A game that a player has entered. It isn't on the sheet, so it doesn't count yet.
pub data Entry { game: Game, entered_by: Text, entered_at: Moment, is_disputed: Bool = false }

// Whoever starts a match plays white. `revision` goes up with each change.
pub data Match {
  white_id: Text,
  black_id: Text,
  sheet: Sheet,
  waiting: Entry? = none,
  is_called_off: Bool = false,

  // Whether each player has ever entered, confirmed or disputed a game here, whatever became of it.
  has_white_acted: Bool = false,
  has_black_acted: Bool = false,

  revision: Int = 0,
  changed_at: Moment,
}
  where white_id != black_id
    and (waiting is not some(entry)
      or ((entry.entered_by == white_id or entry.entered_by == black_id)
        and sheet.objection_to(entry.game) is none))

pub fn Match.has_player(self, id: Str) -> Bool { id == @white_id or id == @black_id }

pub fn Match.side_of(self, id: Str) -> Side? {
  if id == @white_id { :white } else if id == @black_id { :black } else { none }
}

pub fn Match.opponent_of(self, id: Str) -> Text {
  if id == @white_id { @black_id } else { @white_id }
}

pub fn Match.has_acted(self, id: Str) -> Bool {
  (id == @white_id and @has_white_acted) or (id == @black_id and @has_black_acted)
}

// The number of the game that's being played, or is waiting.
pub fn Match.game_number(self) -> Int { @sheet.games.size + 1 }

pub type Stage = playing | waiting | disputed | finished | called_off

pub fn Stage.is_going(self) -> Bool { self is :playing | :waiting | :disputed }

pub fn Match.stage(self) -> Stage {
  if @is_called_off { return :called_off }
  if @waiting is some(entry) {
    return if entry.is_disputed { :disputed } else { :waiting }
  }

  if @sheet.winner() is none { :playing } else { :finished }
}

// Nobody is asked before a match is started with them, and each that's going is on their first
// screen. So one player may only start this many without finishing them.
pub const max_unfinished = 100

pub data MatchIndexes {
  player: store.Index<Text>,
  unfinished_from: store.Index<Text>,  // By whoever started it.
  changed_at: store.Index<Moment>,
  waiting_since: store.Index<Moment>,
  finished_at: store.Index<Moment>,
}

pub MatchIndexes is store.Indexes<Text, Match> {
  fn add_keys(edit self, _id: Text, saved: Match) {
    @player.add(saved.white_id)
    @player.add(saved.black_id)
    if saved.stage().is_going() { @unfinished_from.add(saved.white_id) }
    @changed_at.add(saved.changed_at)
    if saved.waiting is some(entry) { @waiting_since.add(entry.entered_at) }
    if saved.stage() is :finished { @finished_at.add(saved.changed_at) }
  }
}
