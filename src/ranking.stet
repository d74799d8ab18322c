// The café's ranking.
import server/backend { User }
import ./access
import ./standings { Record, Standing }
import ./standings_spec { all_matches, games_played, is_record }
import ./state { State }

// Everyone who has a game that counts, from first place to last.
export query everyone(_user: User, db: State) -> List<Standing> {
  claim succeeds and result == current(db)

  current(db)
}

pub fn current(db: State) -> List<Standing> {
  // Each line has a real player's name, and their record over every match in the book.
  claim every it in result {
    db.names.row(it.id) == it.name and is_record(it.record, it.id, all_matches(db))
  }

  // A player is listed once if they have a game that counts, and otherwise not at all.
  claim result.all_distinct(it => it.id)
  claim every (id, _) in db.names.entries() {
    result.any(it => it.id == id) == (all_matches(db).sum(it => games_played(id, it)) > 0)
  }

  claim every i in 1..result.size { result[i - 1].record.won >= result[i].record.won }
  claim every it in result {
    it.place == 1 + result.count(other => other.record.won > it.record.won)
  }

  everybody = db.names.all()
    .to_list()
    .map(((id, name)) => Standing { id, name, record: whole_record(db, id) })
  players = everybody.filter(it => it.record.games > 0)
  prove everybody.all_distinct(it => it.id)
  prove players.all_distinct(it => it.id)
  prove every it in everybody {
    players.any(other => other.id == it.id) == (it.record.games > 0)
  }

  standings.ranked(players)
}

fn whole_record(db: State, id: Str) -> Record {
  claim is_record(result, id, all_matches(db))

  standings.record_of(id, access.matches_of(db, id).map(((_, saved)) => saved))
}
