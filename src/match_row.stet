// A match as it's saved.
import server/store
import ../share/sheet { Sheet }

// Whoever starts a match plays white.
pub data Match { white_id: Text, black_id: Text, sheet: Sheet, changed_at: Moment }
  where white_id != black_id

pub fn Match.has_player(self, id: Str) -> Bool { id == @white_id or id == @black_id }

pub data MatchIndexes { player: store.Index<Text> }

pub MatchIndexes is store.Indexes<Text, Match> {
  fn add_keys(edit self, _id: Text, saved: Match) {
    @player.add(saved.white_id)
    @player.add(saved.black_id)
  }
}
