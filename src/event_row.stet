// A line of a match's history, as it's saved.
import ../share/game { Game }

pub type Remark = Text
  where not it.is_blank() and it.char_count() <= 500, "Say why, in up to 500 characters."

// The number is the one that the game had then, counting from 1.
pub type Deed =
  | started
  | entered(number: Int, game: Game)
  | replaced(number: Int, game: Game)
  | withdrew(number: Int)
  | confirmed(number: Int)
  | confirmed_several(first: Int, last: Int)
  | disputed(number: Int)
  | corrected(number: Int, game: Game)
  | threw_out(number: Int)
  | took_back(number: Int)
  | called_off

pub data Event { by: Text, at: Moment, deed: Deed, remark: Remark? = none }
