// Players and matches as the page gets them.
import ../share/sheet { Sheet }
import ./account
import ./match_row { Match }
import ./state { State }

pub data Player { key id: Text, name: Text }

pub fn player(db: State, id: Str) -> Player { Player { id, name: account.name_of(db, id) } }

// What every regular may know about a match.
pub data MatchCard { key id: Text, white: Player, black: Player, sheet: Sheet, changed_at: Moment }

pub fn card(db: State, id: Str, saved: Match) -> MatchCard {
  MatchCard {
    id,
    white: player(db, saved.white_id),
    black: player(db, saved.black_id),
    sheet: saved.sheet,
    changed_at: saved.changed_at,
  }
}
