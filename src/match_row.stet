// A match as it's saved.
import server/store
import ../share/game { Game, Side }
import ../share/sheet { GameNumber, Sheet, is_legal }
import ./event_row { NumberedGame }
import ./old_match_row { MatchV1 }

// A game that a player has entered. It isn't on the sheet, so it doesn't count yet. Its number can
// change, so it's known by the match's revisions, each of which has a line of history.
pub data Entry {
  game: Game,
  entered_by: Text,
  entered_at: Moment,
  entered_in: Int,
  disputed_in: Int? = none,  // That line has the reason.
}

pub fn Entry.is_disputed(self) -> Bool { @disputed_in is not none }

pub fn games_of(entries: [Entry]) -> List<Game> { entries.map(entry => entry.game) }

// Whoever starts a match plays white. `revision` goes up with each change.
pub data Match {
  white_id: Text,
  black_id: Text,
  sheet: Sheet,
  waiting: List<Entry> = [],  // In the order that they were played.
  is_called_off: Bool = false,

  // Whether each player has ever entered, confirmed or disputed a game here, whatever became of it.
  has_white_acted: Bool = false,
  has_black_acted: Bool = false,

  revision: Int = 0,
  games_changed_in: Int = 0,  // The last revision that wasn't just a confirmation or a dispute.
  changed_at: Moment,
}
  where white_id != black_id
    and waiting.all(entry => entry.entered_by == white_id or entry.entered_by == black_id)
    and (waiting.is_empty() or is_legal(sheet.length, sheet.games + games_of(waiting)))

pub Match is store.Row {
  version = 2

  fn upgrade(take old: MatchV1) -> Match {
    // Nothing could follow a dispute while its game waited, so it was the match's last change.
    waiting: List<Entry> = match old.waiting {
      none => []
      some(entry) => [
        Entry {
          game: entry.game,
          entered_by: entry.entered_by,
          entered_at: entry.entered_at,
          entered_in: old.revision,
          disputed_in: if entry.is_disputed { old.revision } else { none },
        },
      ]
    }

    Match {
      white_id: old.white_id,
      black_id: old.black_id,
      sheet: old.sheet,
      waiting,
      is_called_off: old.is_called_off,
      has_white_acted: old.has_white_acted,
      has_black_acted: old.has_black_acted,
      revision: old.revision,
      games_changed_in: old.revision,
      changed_at: old.changed_at,
    }
  }
}

pub fn Match.has_player(self, id: Str) -> Bool { id == @white_id or id == @black_id }

pub fn Match.side_of(self, id: Str) -> Side? {
  if id == @white_id { :white } else if id == @black_id { :black } else { none }
}

pub fn Match.opponent_of(self, id: Str) -> Text {
  if id == @white_id { @black_id } else { @white_id }
}

pub fn Match.has_acted(self, id: Str) -> Bool {
  (id == @white_id and @has_white_acted) or (id == @black_id and @has_black_acted)
}

// Each revision that the match has had, and so each line of its history, with the newest first.
pub fn Match.revisions(self) -> List<Int> {
  claim every revision: Int { result.has(revision) == (0 <= revision <= @revision) }
  claim every i, revision in result { revision == @revision - i }

  var all = List<Int>()
  for revision in reverse 0..=@revision { all.push(revision) }
  all
}

// The number of the first game that doesn't count yet.
pub fn Match.game_number(self) -> Int { @sheet.games.size + 1 }

// Where that game is among the waiting ones, if it's one of them.
pub fn Match.index_of(self, number: GameNumber) -> Int {
  claim number == @sheet.games.size + 1 + result

  number - @game_number()
}

pub fn Match.numbered_waiting(self) -> List<NumberedGame> {
  List.filled_by(@waiting.size, i => NumberedGame {
    number: @game_number() + i,
    game: @waiting[i].game,
  })
}

pub fn Match.sheet_if_all_count(self) -> Sheet {
  claim result.length == @sheet.length
  claim result.games == @sheet.games + @waiting.map(entry => entry.game)

  @sheet.followed_by(games_of(@waiting))
}

pub type Stage = playing | waiting | disputed | finished | called_off

pub fn Stage.is_going(self) -> Bool { self is :playing | :waiting | :disputed }

pub fn Match.stage(self) -> Stage {
  if @is_called_off { return :called_off }
  if @waiting.any(entry => entry.is_disputed()) { return :disputed }
  if not @waiting.is_empty() { return :waiting }
  if @sheet.winner() is none { :playing } else { :finished }
}

// Nobody is asked before a match is started with them, and each that's going is on their first
// screen. So one player may only start this many without finishing them.
pub const max_unfinished = 100

pub data MatchIndexes {
  player: store.Index<Text>,
  unfinished_from: store.Index<Text>,  // By whoever started it.
  changed_at: store.Index<Moment>,
  waiting_since: store.Index<Moment>,
  finished_at: store.Index<Moment>,
}

pub MatchIndexes is store.Indexes<Text, Match> {
  fn add_keys(edit self, _id: Text, saved: Match) {
    @player.add(saved.white_id)
    @player.add(saved.black_id)
    if saved.stage().is_going() { @unfinished_from.add(saved.white_id) }
    @changed_at.add(saved.changed_at)
    if saved.waiting.map(entry => entry.entered_at).min() is some(at) { @waiting_since.add(at) }
    if saved.stage() is :finished { @finished_at.add(saved.changed_at) }
  }
}
