// The café's ranking.
import server/backend { User }
import ./access
import ./standings { Record, Standing }
import ./standings_spec { all_matches, games_played, is_record }
import ./state { Matches, Names, State }

// Everyone who has a game that counts, from first place to last.
export query everyone(_user: User, db: State) -> List<Standing> {
  claim succeeds and result == current(db.names, db.matches)

  current(db.names, db.matches)
}

pub fn current(names: Names, matches: Matches) -> List<Standing> {
  // Each line has a real player's name, and their record over every match in the book.
  claim every it in result {
    names.row(it.id) == it.name and is_record(it.record, it.id, all_matches(matches))
  }

  // A player is listed once if they have a game that counts, and otherwise not at all.
  claim result.all_distinct(it => it.id)
  claim every (id, _) in names.entries() {
    result.any(it => it.id == id) == (all_matches(matches).sum(it => games_played(id, it)) > 0)
  }

  claim every i in 1..result.size { result[i - 1].record.won >= result[i].record.won }
  claim every it in result {
    it.place == 1 + result.count(other => other.record.won > it.record.won)
  }

  everybody = names.all()
    .to_list()
    .map(((id, name)) => Standing { id, name, record: whole_record(matches, id) })
  players = everybody.filter(it => it.record.games > 0)
  prove everybody.all_distinct(it => it.id)
  prove players.all_distinct(it => it.id)
  prove every it in everybody {
    players.any(other => other.id == it.id) == (it.record.games > 0)
  }

  standings.ranked(players)
}

fn whole_record(matches: Matches, id: Str) -> Record {
  claim is_record(result, id, all_matches(matches))

  standings.record_of(id, access.matches_of(matches, id).map(((_, saved)) => saved))
}
