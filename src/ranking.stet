// The café's ranking.
import server/backend { User }
import ./access
import ./standings { Standing }
import ./state { State }

// Everyone who has a game that counts, from first place to last.
export query everyone(_user: User, db: State) -> List<Standing> { current(db) }

pub fn current(db: State) -> List<Standing> {
  var players = List<Standing>()
  for (id, name) in db.names.all().to_list() {
    record = standings.record_of(id, access.matches_of(db, id).map(((_, saved)) => saved))
    if record.games > 0 { players.push(Standing { id, name, record }) }
  }

  standings.ranked(players)
}
