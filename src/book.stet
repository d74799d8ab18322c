// The match book: every match, to search and page through.
import text_search
import extra/data_table { Query, ServerPage }
import server/backend { User }
import ./access { Caller }
import ./account
import ./cards { MatchCard }
import ./match_row { Match }
import ./state { State }

// The last match to change comes first. The query can search by name, and filter by "stage".
export query page(user: User, db: State, query: Query) -> ServerPage<MatchCard> {
  (words, stages) = (query.search_words(), query.filter_values("stage"))
  found = access.find_matches(db, saved => {
    (stages.is_empty() or stages.has(saved.stage().name))
      and words.all(word => has_name(db, saved, word))
  })

  ids = query.page_of(found)
  rows = ids.rows.map(id => cards.card(db, Caller(user), id, access.any_match(db, id)))
  ServerPage { rows, total: ids.total, query }
}

fn has_name(db: State, saved: Match, word: Str) -> Bool {
  text_search.contains(account.name_of(db, saved.white_id), word)
    or text_search.contains(account.name_of(db, saved.black_id), word)
}
