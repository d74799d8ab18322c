// Works out the ranking from the saved matches. Nothing here is stored, so it can't go stale.
import ../share/doubling { Figures }
import ./match_row { Match }
import ./standings_spec { is_record }

pub data Record { won: Int, lost: Int, games: Int, doubles: Figures }

// A player's record in these matches, which may include other people's.
pub fn record_of(player_id: Str, matches: [Match]) -> Record {
  claim is_record(result, player_id, matches)

  // A match is won by reaching its points with games that count, unless it's called off.
  claim result.won == matches.count(it => {
    not it.is_called_off
      and ((it.white_id == player_id and it.sheet.score(:white) >= it.sheet.length)
        or (it.black_id == player_id and it.sheet.score(:black) >= it.sheet.length))
  })

  var record = Record { won: 0, lost: 0, games: 0, doubles: Figures {} }
  for done, saved in matches {
    invariant is_record(record, player_id, matches[..done])

    side = saved.side_of(player_id) else continue
    if saved.is_called_off { continue }
    if saved.sheet.winner() == side { record.won += 1 }
    if saved.sheet.winner() == side.other() { record.lost += 1 }
    record.games += saved.sheet.games.size
    record.doubles.add_games(saved.sheet, side)
  }

  record
}

// Nobody's record moves for a game that's waiting or disputed, or for a match that's called off.
pub proof fn only_counted_games_show(player_id: Str, a: Match, b: Match) {
  claim if (a.white_id, a.black_id, a.sheet, a.is_called_off)
      == (b.white_id, b.black_id, b.sheet, b.is_called_off) {
    record_of(player_id, [a]) == record_of(player_id, [b])
  }

  claim if a.is_called_off {
    record_of(player_id, [a]) == Record { won: 0, lost: 0, games: 0, doubles: Figures {} }
  }
}

pub data Standing { id: Text, name: Text, place: Int = 0, record: Record }

// Puts the players in order, and gives each their place.
pub fn ranked(players: [Standing]) -> List<Standing> {
  // Each player is given their place, and nobody is dropped, repeated or otherwise altered.
  claim is_permutation(result, players.map(it => Standing {
    ..it,
    place: 1 + players.count(other => other.record.won > it.record.won),
  }))

  claim result.size == players.size
  claim result.all_distinct(it => it.id) == players.all_distinct(it => it.id)
  claim every id: Text {
    result.any(it => it.id == id) == players.any(it => it.id == id)
  }

  claim every i in 1..result.size { result[i - 1].record.won >= result[i].record.won }
  claim every i in 1..result.size {
    if result[i - 1].record.won == result[i].record.won {
      result[i - 1].record.lost <= result[i].record.lost
    }
  }

  claim every it in result {
    it.place == 1 + players.count(other => other.record.won > it.record.won)
  }

  claim every it in result {
    it.place == 1 + result.count(other => other.record.won > it.record.won)
  }

  placed = players.map(player => Standing {
    ..player,
    place: 1 + players.count(other => other.record.won > player.record.won),
  })

  placed.sorted_by(it => (-it.record.won, it.record.lost, it.name[..]))
}
