// The match book: every match, to search and page through.
import calls
import text_search
import extra/data_table { Query, ServerPage }
import server/backend { User }
import ./access
import ./account
import ./cards { MatchCard }
import ./history { Reason }
import ./match_row { Match }
import ./state { Matches, Names, State }

// Reading a filter takes time by the square of its size, and each word is looked for in every
// match. This has room for two of the longest names in any script, and every state.
type ShortQuery = Query where it.search.size <= 500 and it.filter.size <= 500

// A match in the book, and the newest of its reasons that holds any of the search's words.
pub data Listing { card: MatchCard, reason: Reason? }

// The last match to change comes first. The query can search names and reasons, and filter by
// "stage".
export query page(user: User, db: State, query: Query) -> ServerPage<Listing> {
  short = ShortQuery.of(query) else fail calls.invalid("That search is too long.")
  words = short.search_words()
  ids = short.page_of(search(db, user, words, short.filter_values("stage")))
  ServerPage { rows: ids.rows.map(id => listing(db, user, id, words)), total: ids.total, query }
}

fn listing(db: State, user: User, id: Str, words: [Text]) -> Listing {
  saved = listed(db.matches, id)
  Listing { card: cards.card(db, user, id, saved), reason: newest_with(db, user, id, saved, words) }
}

fn newest_with(db: State, user: User, id: Str, saved: Match, words: [Text]) -> Reason? {
  if words.is_empty() { return none }
  history.reasons(db, user, id, saved).first_where(reason => {
    said = text_search.fold(reason.text)
    words.any(word => said.contains(word))
  })
}

fn search(db: State, user: User, words: [Text], stages: [Text]) -> List<Text> {
  access.newest_first(db.matches).filter(id => {
    saved = listed(db.matches, id)
    (stages.is_empty() or stages.has(saved.stage().name)) and has_words(db, user, id, saved, words)
  })
}

fn listed(matches: Matches, id: Str) -> Match {
  access.any_match(matches, id) catch _ { panic("it was just found") }
}

fn has_words(db: State, user: User, id: Str, saved: Match, words: [Text]) -> Bool {
  first = words.find_where(word => not has_name(db.names, saved, word)) else return true

  // The words are folded already, and each reason is folded once for them all.
  said = history.reasons(db, user, id, saved).map(reason => text_search.fold(reason.text))
  words[first..].all(
    word => said.any(text => text.contains(word)) or has_name(db.names, saved, word)
  )
}

fn has_name(names: Names, saved: Match, word: Str) -> Bool {
  text_search.contains(account.name_of(names, saved.white_id), word)
    or text_search.contains(account.name_of(names, saved.black_id), word)
}
