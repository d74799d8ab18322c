// Players and matches as the page gets them.
import server/backend { User }
import ../share/game { Game }
import ../share/sheet { Sheet }
import ./access { Caller, GameAction, MatchAction }
import ./account
import ./history
import ./match_row { Match, Stage }
import ./state { Names, State }

pub data Player { key id: Text, name: Text }

pub fn player(names: Names, id: Str) -> Player { Player { id, name: account.name_of(names, id) } }

// The page passes this back with each decision, to say what the person was looking at.
pub data Version { id: Text, revision: Int }

pub data WaitingGame {
  key entered_in: Int,
  number: Int,
  game: Game,
  entered_by: Player,
  entered_at: Moment,
  is_disputed: Bool,
  reason: Text?,  // Why it's disputed, if this person may read that.
  allowed: List<GameAction>,
}

// What every regular may know about a match, and what this one may do to it.
pub data MatchCard {
  version: Version,
  white: Player,
  black: Player,
  sheet: Sheet,
  waiting: List<WaitingGame>,
  stage: Stage,
  changed_at: Moment,
  games_changed_in: Int,
  // The owner's reason, if a ruling was the last change and this person may read it.
  ruling: Text?,
  awaits_answer: Bool,  // From this person, about the first waiting game.
  allowed_on_match: List<MatchAction>,
}

pub fn card(db: State, user: User, id: Str, saved: Match) -> MatchCard {
  // A card shows the saved match, and the revision that stands for it.
  proved require db.matches.row(id) == saved
  claim result.version == Version { id, revision: saved.revision }
  claim (result.white.id, result.black.id) == (saved.white_id, saved.black_id)
  claim result.white.name == (db.names.row(saved.white_id) else "")
  claim result.black.name == (db.names.row(saved.black_id) else "")
  claim result.sheet == saved.sheet and result.waiting.size == saved.waiting.size
  claim every i, shown in result.waiting {
    shown.game == saved.waiting[i].game
      and shown.number == saved.sheet.games.size + 1 + i
      and shown.entered_by.id == saved.waiting[i].entered_by
      and shown.is_disputed == (saved.waiting[i].disputed_in is not none)
  }

  reasons = dispute_reasons(db, user, id, saved)
  was_last_disputed = saved.waiting.any(entry => entry.disputed_in == saved.revision)
  MatchCard {
    version: Version { id, revision: saved.revision },
    white: player(db.names, saved.white_id),
    black: player(db.names, saved.black_id),
    sheet: saved.sheet,
    waiting: waiting_games(db.names, Caller(user), saved, reasons),
    stage: saved.stage(),
    changed_at: saved.changed_at,
    games_changed_in: saved.games_changed_in,
    ruling: if was_last_disputed {
      none
    } else {
      history.reason_in(db, user, id, saved.revision)?.text
    },
    awaits_answer: access.awaits_answer(Caller(user), saved),
    allowed_on_match: access.allowed_on_match(Caller(user), saved),
  }
}

// Why each waiting game is disputed, where it is and the user may read that.
pub fn dispute_reasons(db: State, user: User, id: Str, saved: Match) -> List<Text?> {
  saved.waiting.map(entry => history.reason_in(db, user, id, try entry.disputed_in)?.text)
}

fn waiting_games(
  names: Names,
  caller: Caller,
  saved: Match,
  reasons: [Text?],
) -> List<WaitingGame> {
  List.filled_by(saved.waiting.size, i => {
    entry = saved.waiting[i]
    WaitingGame {
      entered_in: entry.entered_in,
      number: saved.game_number() + i,
      game: entry.game,
      entered_by: player(names, entry.entered_by),
      entered_at: entry.entered_at,
      is_disputed: entry.is_disputed(),
      reason: reasons[i],
      allowed: access.allowed_on_game(caller, saved, i),
    }
  })
}

pub fn all(db: State, user: User, rows: [(Text, Match)]) -> List<MatchCard> {
  proved require every (id, saved) in rows { db.matches.row(id) == saved }

  rows.map(((id, saved)) => card(db, user, id, saved))
}
