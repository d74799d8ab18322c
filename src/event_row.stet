// A line of a match's history, as it's saved.
import server/store
import ../share/game { Game }

// What someone types with a dispute or a ruling.
pub type Reason = Text
  where not it.is_blank() and it.char_count() <= 500, "Say why, in up to 500 characters."

// The number is the one that the game had then, counting from 1.
pub type Deed =
  | started
  | entered(number: Int, game: Game)
  | replaced(number: Int, game: Game)
  | withdrew(number: Int)
  | confirmed(number: Int)
  | confirmed_several(first: Int, last: Int)
  | disputed(number: Int)
  | corrected(number: Int, game: Game)
  | threw_out(number: Int)
  | took_back(number: Int)
  | called_off

pub data NumberedGame { number: Int, game: Game }

// What else a deed did to the waiting games. `dropped` has those that went without counting, and
// `moved_up` is how many of those after the deed's own game took the number before theirs.
pub data Aftermath { dropped: List<NumberedGame> = [], moved_up: Int = 0 }

pub data Event {
  by: Text,
  at: Moment,
  deed: Deed,
  reason: Reason? = none,
  aftermath: Aftermath = Aftermath {},
}

// Saved books have the reason under its old name.
pub Event is store.Row { reason as "remark" }
