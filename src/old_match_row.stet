// A match as it was saved when only one game could wait. Keep this while any backup has one.
import server/store
import ../share/game { Game }
import ../share/sheet { Sheet }

pub data EntryV1 { game: Game, entered_by: Text, entered_at: Moment, is_disputed: Bool = false }

pub data MatchV1 {
  white_id: Text,
  black_id: Text,
  sheet: Sheet,
  waiting: EntryV1? = none,
  is_called_off: Bool = false,
  has_white_acted: Bool = false,
  has_black_acted: Bool = false,
  revision: Int = 0,
  changed_at: Moment,
}
  where white_id != black_id
    and (waiting is not some(entry)
      or ((entry.entered_by == white_id or entry.entered_by == black_id)
        and sheet.objection_to(entry.game) is none))

pub MatchV1 is store.Row
