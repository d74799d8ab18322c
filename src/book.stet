// The match book: every match, to search and page through.
import calls
import text_search
import extra/data_table { Query, ServerPage }
import server/backend { User }
import ./access
import ./account
import ./cards { MatchCard }
import ./match_row { Match }
import ./state { Matches, Names, State }

// Reading a filter takes time by the square of its size, and each word is looked for in every
// match. This has room for two of the longest names in any script, and every state.
type ShortQuery = Query where it.search.size <= 500 and it.filter.size <= 500

// The last match to change comes first. The query can search by name, and filter by "stage".
export query page(user: User, db: State, query: Query) -> ServerPage<MatchCard> {
  short = ShortQuery.of(query) else fail calls.invalid("That search is too long.")
  found = find_page(db.matches, db.names, short)
  ServerPage { rows: cards.all(db, user, found.rows), total: found.total, query }
}

fn find_page(matches: Matches, names: Names, query: ShortQuery) -> ServerPage<(Text, Match)> {
  claim every (id, saved) in result.rows { matches.row(id) == saved }

  ids = query.page_of(search(matches, names, query))
  rows =
    ids.rows.map(id => (id, access.any_match(matches, id) catch _ { panic("it was just found") }))
  ServerPage { rows, total: ids.total, query }
}

fn search(matches: Matches, names: Names, query: ShortQuery) -> List<Text> {
  (words, stages) = (query.search_words(), query.filter_values("stage"))
  access.find_matches(matches, saved => {
    (stages.is_empty() or stages.has(saved.stage().name))
      and words.all(word => has_name(names, saved, word))
  })
}

fn has_name(names: Names, saved: Match, word: Str) -> Bool {
  text_search.contains(account.name_of(names, saved.white_id), word)
    or text_search.contains(account.name_of(names, saved.black_id), word)
}
