// One player's story: how they stand, whom they've played, and how they answered each double.
import server/backend { User }
import ../share/doubling { Acceptance }
import ./access
import ./cards { MatchCard, Player }
import ./match_row { Match }
import ./ranking
import ./standings { Standing }
import ./standings_spec { all_matches, games_played, is_record }
import ./state { Matches, Names, State }

pub data Rivalry { opponent: Player, won: Int, lost: Int }

// A game in which the player was offered a double. They may have accepted one and refused the next.
pub data DoubledGame {
  match_id: Text,
  number: Int,
  opponent: Text,
  acceptance: Acceptance?,
  has_refused: Bool,
  points: Int,
}

// `standing` is none until they have a game that counts. The lists have the latest first.
pub data Profile {
  player: Player,
  standing: Standing?,
  matches: List<MatchCard>,
  rivalries: List<Rivalry>,
  doubled_games: List<DoubledGame>,
}

const matches_shown = 8
const games_shown = 100

export query profile(user: User, db: State, id: Text) -> Profile {
  claim if succeeds {
    result.standing == story_of(db.names, db.matches, id).standing
  }

  story = story_of(db.names, db.matches, id)
  Profile { ..story, matches: cards.all(db, user, latest_few(db.matches, id)) }
}

// All of a profile but its cards, which depend on who is looking.
fn story_of(names: Names, matches: Matches, id: Str) -> Profile {
  claim if succeeds and result.standing is some(shown) {
    shown.id == id and is_record(shown.record, id, all_matches(matches))
  }

  claim if succeeds and all_matches(matches).sum(it => games_played(id, it)) > 0 {
    result.standing is not none
  }

  player = access.any_player(names, id)
  latest = access.latest_of(matches, id)
  Profile {
    player,
    standing: ranking.current(names, matches).first_where(it => it.id == id),
    matches: [],
    rivalries: rivalries(names, id, latest.map(((_, saved)) => saved)),
    doubled_games: doubled_games(names, id, latest),
  }
}

pub fn latest_few(matches: Matches, id: Str) -> List<(Text, Match)> {
  claim every (match_id, saved) in result { matches.row(match_id) == saved }

  var latest = access.latest_of(matches, id)
  latest.truncate(matches_shown)
  latest
}

// The opponent with whom they've finished the most matches comes first.
fn rivalries(names: Names, id: Str, played: [Match]) -> List<Rivalry> {
  var by_opponent = Map<Text, List<Match>>()
  for saved in played.filter(it => it.stage() is :finished) {
    by_opponent.get_or_insert(saved.opponent_of(id), []).push(saved)
  }

  found = by_opponent.map((opponent_id, between_them) => {
    record = standings.record_of(id, between_them)
    Rivalry { opponent: cards.player(names, opponent_id), won: record.won, lost: record.lost }
  })

  found.sorted_by(it => (-(it.won + it.lost), it.opponent.name[..]))
}

fn doubled_games(names: Names, id: Str, latest: [(Text, Match)]) -> List<DoubledGame> {
  var found = List<DoubledGame>()
  for (match_id, saved) in latest {
    side = saved.side_of(id) else panic("these are the player's own matches")
    for i, game in reverse saved.sheet.games {
      if not game.doubles.has(side.other()) { continue }
      if found.size == games_shown { return found }
      found.push(DoubledGame {
        match_id,
        number: i + 1,
        opponent: cards.player(names, saved.opponent_of(id)).name,
        acceptance: doubling.acceptance(saved.sheet, i, side),
        has_refused: game.ending is :refused and game.winner != side,
        points: doubling.net_points(game, side),
      })
    }
  }

  found
}
