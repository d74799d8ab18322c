// Starting a match, and looking matches up.
import calls { Seen }
import server/backend { Tx, User }
import ../share/sheet { Length, Sheet }
import ./access
import ./cards { MatchCard, Player, Version }
import ./deciding { as_seen }
import ./history
import ./match_row { Match, max_unfinished }
import ./state { database, Matches, State }

// Everyone whom the user could start a match with.
export query opponents(user: User) -> List<Player> {
  everyone = database.members().list().items
  everyone
    .filter(member => access.opponent_refusal(user.id, member) is none)
    .map(member => cards.player(database.state().names, member.id))
}

// Returns the new match's id.
export mutation start(edit db: State, edit tx: Tx, opponent_id: Text, length: Length) -> Text {
  claim if succeeds {
    db.matches.row(result) is some(started)
      and started.black_id == opponent_id
      and started.sheet.length == length
  }

  begin(edit db, edit tx, opponent_id, length)
}

// Both players are likely to ask for this, so if they have a match going, it returns that one's id.
export mutation rematch(edit db: State, edit tx: Tx, seen: Seen<Version>) -> Text {
  finished = access.match_to_change(db, tx, seen, :rematch)
  opponent_id = finished.opponent_of(tx.user_id)
  for (id, saved) in access.matches_of(db.matches, tx.user_id).reversed() {
    if saved.has_player(opponent_id) and saved.stage().is_going() { return id }
  }

  begin(edit db, edit tx, opponent_id, finished.sheet.length)
}

fn begin(edit db: State, edit tx: Tx, opponent_id: Str, length: Length) -> Text {
  access.check_opponent(tx.user_id, tx.members.get(opponent_id))
  if db.matches.count_by(it => it.unfinished_from, tx.user_id) >= max_unfinished {
    fail calls.invalid(
      "You've started {max_unfinished} matches that aren't over. Finish one, or call one off."
    )
  }

  id = tx.new_id()
  sheet = Sheet { length }
  started = Match { white_id: tx.user_id, black_id: opponent_id, sheet, changed_at: tx.now }
  history.add(edit db, tx, id, started)
  id
}

// Calls off a match that was started by mistake.
export mutation cancel(edit db: State, edit tx: Tx, seen: Seen<Version>) {
  claim succeeds
    == (as_seen(old db, seen) is some(was)
      and not was.is_called_off
      and was.sheet.games.is_empty()
      and was.waiting.is_empty()
      and ((old tx.user_id == was.white_id and not was.has_black_acted)
        or (old tx.user_id == was.black_id and not was.has_white_acted)))

  saved = access.match_to_change(db, tx, seen, :cancel)
  history.save(edit db, tx, seen, Match { ..saved, is_called_off: true }, :called_off)
}

export query one(user: User, db: State, id: Text) -> MatchCard {
  cards.card(db, user, id, access.any_match(db.matches, id))
}

// The matches that the user has going, with the last one that changed first.
export query mine(user: User, db: State) -> List<MatchCard> {
  cards.all(db, user, going(db.matches, user.id))
}

pub fn going(matches: Matches, player_id: Str) -> List<(Text, Match)> {
  claim every (match_id, saved) in result { matches.row(match_id) == saved }

  access.latest_of(matches, player_id).filter(((_, saved)) => saved.stage().is_going())
}

export query latest_results(user: User, db: State) -> List<MatchCard> {
  cards.all(db, user, access.latest_finished(db, 6))
}
