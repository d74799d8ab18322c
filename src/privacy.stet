// Proves that someone who is neither a player of a match nor an owner can't learn what its history
// says. None of this code runs. Add a function here for each new query that makes cards or figures.
// history.of_match has a claim of its own, and referees.stet takes only the matches from the State.
import calls { Seen }
import extra/data_table { Query }
import server/backend { Tx, User }
import server/private_rows { Private }
import ../share/game { Game }
import ../share/sheet { GameNumber }
import ./access
import ./book { Terms }
import ./cards { Version }
import ./desk
import ./event_row { Event, Reason }
import ./games
import ./history
import ./match_row { Match }
import ./matches
import ./players
import ./ranking
import ./roles { Role }
import ./rulings
import ./state { State }

type Outcome<T, E> = replied(T) | refused(E)

fn outcome<T, E>(call: fn() -> T fails E) -> Outcome<T, E> {
  :replied(call() catch failure { return :refused(failure) })
}

// ## Reading

// Puts any other event, with any other reason, in place of one line.
pub data Rewrite { match_id: Text, revision: Int, event: Event }

fn Rewrite.apply(self, edit db: State) {
  db.history.put((@match_id, @revision), Private(@match_id, @event))
}

// Whether the line is one that the user mustn't read. This doesn't call access.stet, or a slip
// there would change the rule too. `State.rules` has each line owned by its own match.
fn Rewrite.is_secret_from(self, db: State, user: User) -> Bool {
  db.history.get((@match_id, @revision))?.owner == @match_id
    and db.matches.get(@match_id) is some(saved)
    and user.id != saved.white_id
    and user.id != saved.black_id
    and user.role < Role.owner.rank()
}

// Whether the user is given the same reason from each line of history.
spec fn has_same_reasons(was: State, now: State, user: User) -> Bool {
  identical(was.names, now.names) and identical(was.matches, now.matches) and every id: Text {
    every revision: Int {
      identical(
        history.reason_in(was, user, id, revision),
        history.reason_in(now, user, id, revision),
      )
    }
  }
}

// A card has nothing from the history but what `reason_in` gives.
proof fn keeps_cards(was: State, now: State, user: User) {
  require has_same_reasons(was, now, user)
  claim every id: Text {
    if was.matches.row(id) is some(saved) {
      identical(cards.card(was, user, id, saved), cards.card(now, user, id, saved))
    }
  }

  prove every id: Text {
    every saved: Match {
      identical(
        cards.dispute_reasons(was, user, id, saved),
        cards.dispute_reasons(now, user, id, saved),
      )
    }
  }
}

proof fn keeps_reasons(was: State, now: State, user: User, id: Text, saved: Match) {
  require has_same_reasons(was, now, user)
  claim identical(history.reasons(was, user, id, saved), history.reasons(now, user, id, saved))

  spec revisions = saved.revisions()
  proof map_same(
    revisions,
    it => history.reason_in(was, user, id, it),
    it => history.reason_in(now, user, id, it),
  )
  prove identical(
    revisions.filter_map(it => history.reason_in(was, user, id, it)),
    revisions.filter_map(it => history.reason_in(now, user, id, it)),
  )
}

// A search has nothing from the history but what `reason_in` gives.
proof fn keeps_search(was: State, now: State, user: User, terms: Terms) {
  require has_same_reasons(was, now, user)
  claim identical(book.search(was, user, terms), book.search(now, user, terms))
  claim every id: Text {
    every saved: Match {
      identical(
        book.newest_with(was, user, id, saved, terms.words),
        book.newest_with(now, user, id, saved, terms.words),
      )
    }
  }

  prove every id: Text {
    every saved: Match {
      identical(history.reasons(was, user, id, saved), history.reasons(now, user, id, saved))
    }
  } by {
    keeps_reasons(was, now, user, id, saved)
  }

  prove every id: Text {
    book.is_wanted(was, user, id, terms) == book.is_wanted(now, user, id, terms)
  }

  proof filter_same(
    access.newest_first(was.matches),
    id => book.is_wanted(was, user, id, terms),
    id => book.is_wanted(now, user, id, terms),
  )
}

// Whether an outsider gets the same reply or refusal after the rewrite.
fn is_hidden<T: Owned, E: Owned>(
  edit db: State,
  user: User,
  rewrite: Rewrite,
  query: fn(State) -> T fails E,
) -> ProofOnly<Bool> fails nothing {
  if not rewrite.is_secret_from(db, user) { return proof_only(true) }

  before = outcome(() => query(db))
  spec was = db
  rewrite.apply(edit db)
  proof keeps_cards(was, db, user)
  after = outcome(() => query(db))
  proof_only(identical(before, after))
}

pub fn one_tells_nothing(edit db: State, user: User, rewrite: Rewrite, id: Text) -> ProofOnly<Bool>
    fails nothing {
  claim result

  is_hidden(edit db, user, rewrite, it => matches.one(user, it, id))
}

pub fn mine_tells_nothing(edit db: State, user: User, rewrite: Rewrite) -> ProofOnly<Bool>
    fails nothing {
  claim result

  is_hidden(edit db, user, rewrite, it => matches.mine(user, it))
}

pub fn latest_tells_nothing(edit db: State, user: User, rewrite: Rewrite) -> ProofOnly<Bool>
    fails nothing {
  claim result

  is_hidden(edit db, user, rewrite, it => matches.latest_results(user, it))
}

pub fn book_tells_nothing(
  edit db: State,
  user: User,
  rewrite: Rewrite,
  query: Query,
  player_id: Text?,
) -> ProofOnly<Bool> fails nothing {
  claim result

  if not rewrite.is_secret_from(db, user) { return proof_only(true) }

  // This is `is_hidden` with the steps that a search needs.
  terms = Terms(query, player_id)
  rows = book.find_page(db.matches, book.search(db, user, terms), query).rows
  listings_before = book.listings(db, user, rows, terms.words)
  before = outcome(() => book.page(user, db, query, player_id: player_id))
  spec was = db
  rewrite.apply(edit db)
  proof keeps_cards(was, db, user)
  proof keeps_search(was, db, user, terms)
  listings_after = book.listings(db, user, rows, terms.words)
  prove identical(listings_before, listings_after)
  after = outcome(() => book.page(user, db, query, player_id: player_id))
  proof_only(identical(before, after))
}

pub fn unsettled_tells_nothing(edit db: State, user: User, rewrite: Rewrite) -> ProofOnly<Bool>
    fails nothing {
  claim result

  is_hidden(edit db, user, rewrite, it => desk.unsettled(user, it))
}

pub fn counts_tells_nothing(edit db: State, user: User, rewrite: Rewrite) -> ProofOnly<Bool>
    fails nothing {
  claim result

  is_hidden(edit db, user, rewrite, it => desk.counts(user, it))
}

pub fn ranking_tells_nothing(edit db: State, user: User, rewrite: Rewrite) -> ProofOnly<Bool>
    fails nothing {
  claim result

  is_hidden(edit db, user, rewrite, it => ranking.everyone(user, it))
}

pub fn profile_tells_nothing(
  edit db: State,
  user: User,
  rewrite: Rewrite,
  id: Text,
) -> ProofOnly<Bool> fails nothing {
  claim result

  if not rewrite.is_secret_from(db, user) { return proof_only(true) }

  before = outcome(() => players.profile(user, db, id))
  cards_before = cards.all(db, user, players.latest_few(db.matches, id))
  spec was = db
  rewrite.apply(edit db)
  proof keeps_cards(was, db, user)
  after = outcome(() => players.profile(user, db, id))
  cards_after = cards.all(db, user, players.latest_few(db.matches, id))

  // This is `is_hidden` with one more step, without which the search is too long to rely on.
  prove identical(cards_before, cards_after)
  proof_only(identical(before, after))
}

// ## Writing

// Each mutation that takes a reason.
pub type Saying = dispute(GameNumber) | correct(Game) | throw_out | take_back | call_off

fn say(edit db: State, edit tx: Tx, seen: Seen<Version>, saying: Saying, reason: Reason) {
  // Whoever runs the server may be neither a player nor an owner.
  claim never uses Log
  claim never uses Console

  match saying {
    :dispute(number) => games.dispute(edit db, edit tx, seen, number, reason)
    :correct(game) => rulings.correct(edit db, edit tx, seen, game, reason)
    :throw_out => rulings.throw_out(edit db, edit tx, seen, reason)
    :take_back => rulings.take_back(edit db, edit tx, seen, reason)
    :call_off => rulings.call_off(edit db, edit tx, seen, reason)
  }
}

// What's said makes no difference to any table but the history, or to whether it's saved.
pub fn a_reason_stays_in_the_history(
  db: State,
  edit tx: Tx,
  seen: Seen<Version>,
  saying: Saying,
  reasons: (Reason, Reason),
) -> ProofOnly<Bool> fails nothing {
  claim result

  var one = copy db, other = copy db

  // allow(lost-edit): both runs are only for comparing.
  first = outcome(() => say(edit one, edit tx, seen, saying, reasons.0))

  // allow(lost-edit): as above.
  second = outcome(() => say(edit other, edit tx, seen, saying, reasons.1))

  (one.history, other.history) = (copy db.history, copy db.history)
  proof_only(identical(first, second) and identical(one, other))
}
