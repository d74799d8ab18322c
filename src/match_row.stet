// A match as it's saved.
import server/store
import ../share/game { Game }
import ../share/sheet { Sheet }

// A game that a player has entered. It isn't on the sheet, so it doesn't count yet.
pub data Entry { game: Game, entered_by: Text, entered_at: Moment }

// Whoever starts a match plays white. `revision` goes up with each change.
pub data Match {
  white_id: Text,
  black_id: Text,
  sheet: Sheet,
  waiting: Entry? = none,
  revision: Int = 0,
  changed_at: Moment,
}
  where white_id != black_id
    and (waiting is not some(entry) or sheet.objection_to(entry.game) is none)

pub fn Match.has_player(self, id: Str) -> Bool { id == @white_id or id == @black_id }

pub type Stage = playing | waiting | finished

pub fn Match.stage(self) -> Stage {
  if @waiting is not none { return :waiting }
  if @sheet.winner() is none { :playing } else { :finished }
}

pub data MatchIndexes { player: store.Index<Text> }

pub MatchIndexes is store.Indexes<Text, Match> {
  fn add_keys(edit self, _id: Text, saved: Match) {
    @player.add(saved.white_id)
    @player.add(saved.black_id)
  }
}
