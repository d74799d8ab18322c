// What a player's record has to be, as NOTES.md puts it. Claims hold standings.stet and
// ranking.stet to this, so it calls nothing in them.
import ../share/doubling_spec { Figure, in_sheet, value_of }
import ../share/game { Side }
import ./match_row { Match }
import ./standings { Record }
import ./state { Matches }

pub spec fn all_matches(matches: Matches) -> [Match] { matches.entries().map(row => row.1) }

// Whether each number in `record` is this player's total over `matches`.
pub spec fn is_record(record: Record, player_id: Str, matches: [Match]) -> Bool {
  record.won == matches.count(it => has_won(player_id, it))
    and record.lost == matches.count(it => has_lost(player_id, it))
    and record.games == matches.sum(it => games_played(player_id, it))
    and every figure: Figure {
      value_of(figure, record.doubles) == matches.sum(it => in_match(figure, player_id, it))
    }
}

// A match counts for its two players, unless it's called off.
pub spec fn counts_for(player_id: Str, saved: Match) -> Bool {
  not saved.is_called_off and (saved.white_id == player_id or saved.black_id == player_id)
}

spec fn side_in(player_id: Str, saved: Match) -> Side {
  if saved.white_id == player_id { :white } else { :black }
}

pub spec fn has_won(player_id: Str, saved: Match) -> Bool {
  counts_for(player_id, saved)
    and saved.sheet.score(side_in(player_id, saved)) >= saved.sheet.length
}

pub spec fn has_lost(player_id: Str, saved: Match) -> Bool {
  counts_for(player_id, saved)
    and saved.sheet.score(side_in(player_id, saved).other()) >= saved.sheet.length
}

pub spec fn games_played(player_id: Str, saved: Match) -> Int {
  if counts_for(player_id, saved) { saved.sheet.games.size } else { 0 }
}

// This reads only the sheet, where a waiting, disputed or taken-back game isn't.
pub spec fn in_match(figure: Figure, player_id: Str, saved: Match) -> Int {
  if not counts_for(player_id, saved) { return 0 }
  in_sheet(figure, saved.sheet, side_in(player_id, saved))
}
