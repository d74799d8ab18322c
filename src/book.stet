// The match book: every match, to search and page through.
import calls
import text_search
import extra/data_table { Query, ServerPage }
import server/backend { User }
import ./access
import ./account
import ./cards { MatchCard, Player }
import ./history { GivenReason }
import ./match_row { Match }
import ./state { Matches, Names, State }

// Reading a filter takes time by the square of its size, and each word is looked for in every
// match. This has room for two of the longest names in any script, and every state.
type ShortQuery = Query where it.search.size <= 500 and it.filter.size <= 500

// What the book is asked for. `words` are folded, and with no `stages`, any will do.
pub data Terms { player_id: Text?, words: List<Text>, stages: List<Text> }

pub fn Terms.new(query: Query, player_id: Text?) -> Terms {
  Terms { player_id, words: query.search_words(), stages: query.filter_values("stage") }
}

// A match in the book, and the newest of its reasons that holds any of the search's words.
pub data Listing { card: MatchCard, reason: GivenReason? }

// `total` counts the rows of every page, and `player` says whose they are, if not everyone's.
pub data BookPage { rows: List<Listing>, total: Int, query: Query, player: Player? }

// The last match to change comes first. The query can search names and reasons, and filter by
// "stage". With a `player_id`, it does so within that player's matches.
export query page(user: User, db: State, query: Query, player_id: Text? = none) -> BookPage {
  // The count is of all that the search finds, and each row is one of those.
  // It reads the query for itself, so that a slip in `Terms.new` would show.
  spec wanted = search(db, user, Terms {
    player_id,
    words: query.search_words(),
    stages: query.filter_values("stage"),
  })

  claim if succeeds {
    result.total == wanted.size and every row in result.rows { wanted.has(row.card.version.id) }
  }

  // Every row is a match of the player whom the page names.
  claim if succeeds and player_id is some(id) {
    result.player?.id == id
      and every row in result.rows { row.card.white.id == id or row.card.black.id == id }
  }

  if ShortQuery.of(query) is none { fail calls.invalid("That search is too long.") }
  player = if player_id is some(id) { some(access.any_player(db.names, id)) } else { none }
  terms = Terms(query, player_id)
  found = find_page(db.matches, search(db, user, terms), query)
  BookPage { rows: listings(db, user, found.rows, terms.words), total: found.total, query, player }
}

pub fn find_page(matches: Matches, found: [Text], query: Query) -> ServerPage<(Text, Match)> {
  claim every (id, saved) in result.rows { matches.row(id) == saved }
  claim result.total == found.size and every (id, _) in result.rows { found.has(id) }

  ids = query.page_of(found)
  rows =
    ids.rows.map(id => (id, access.any_match(matches, id) catch _ { panic("it was just found") }))
  ServerPage { rows, total: ids.total, query }
}

pub fn listings(db: State, user: User, rows: [(Text, Match)], words: [Text]) -> List<Listing> {
  proved require every (id, saved) in rows { db.matches.row(id) == saved }

  rows.map(((id, saved)) => Listing {
    card: cards.card(db, user, id, saved),
    reason: newest_with(db, user, id, saved, words),
  })
}

pub fn newest_with(db: State, user: User, id: Str, saved: Match, words: [Text]) -> GivenReason? {
  if words.is_empty() { return none }
  history.reasons(db, user, id, saved).first_where(reason => {
    said = text_search.fold(reason.text)
    words.any(word => said.contains(word))
  })
}

// The ids of the matches that a search finds, with the last one that changed first.
pub fn search(db: State, user: User, terms: Terms) -> List<Text> {
  claim every id: Text { result.has(id) == is_wanted(db, user, id, terms) }

  // The prover knows which rows an index gives, but not that it gives each once.
  tested claim result.all_distinct(id => id)

  // With no words or filter, a player's list has every match of theirs, and nobody else's.
  claim if terms.player_id is some(player) and terms.words.is_empty() and terms.stages.is_empty() {
    every id: Text {
      result.has(id)
        == (db.matches.row(id) is some(saved)
          and (saved.white_id == player or saved.black_id == player))
    }
  }

  // Reasons only ever add to what the names find.
  claim every id: Text {
    if db.matches.row(id) is some(saved)
        and (terms.player_id is none
          or terms.player_id == saved.white_id
          or terms.player_id == saved.black_id)
        and (terms.stages.is_empty() or terms.stages.has(saved.stage().name))
        and (every word in terms.words { has_name(db.names, saved, word) }) {
      result.has(id)
    }
  }

  access.newest_first(db.matches).filter(id => is_wanted(db, user, id, terms))
}

// Each word has to be in a name, or in a reason that the user may read.
pub fn is_wanted(db: State, user: User, id: Str, terms: Terms) -> Bool {
  claim result
    == (db.matches.row(id) is some(saved)
      and (terms.player_id is none
        or terms.player_id == saved.white_id
        or terms.player_id == saved.black_id)
      and (terms.stages.is_empty() or terms.stages.has(saved.stage().name))
      and every word in terms.words {
        has_name(db.names, saved, word) or any reason in history.reasons(db, user, id, saved) {
          text_search.fold(reason.text).contains(word)
        }
      })

  Terms { player_id, words, stages } = terms
  saved = db.matches.get(id) else return false
  if player_id is some(player) and not saved.has_player(player) { return false }
  if not (stages.is_empty() or stages.has(saved.stage().name)) { return false }
  if words.all(word => has_name(db.names, saved, word)) { return true }

  // The words are folded already, and each reason is folded once for them all.
  said = history.reasons(db, user, id, saved).map(reason => text_search.fold(reason.text))
  words.all(word => said.any(text => text.contains(word)) or has_name(db.names, saved, word))
}

fn has_name(names: Names, saved: Match, word: Str) -> Bool {
  text_search.contains(account.name_of(names, saved.white_id), word)
    or text_search.contains(account.name_of(names, saved.black_id), word)
}
