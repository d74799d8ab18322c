// Plays generated evenings on both the server and a paper match book, and compares the two. The
// book is written from NOTES.md, and calls none of the server's rules or sums.
import calls { Seen }
import sim
import extra/data_table { Query }
import server/scenarios { TestClient, kill, start, wait }
import ../share/doubling { Figures }
import ../share/game { Ending, Game, Side, played }
import ./access { Action, GameAction }
import ./account { joined, signed_in }
import ./book
import ./cafe { send_action }
import ./cards { Version }
import ./desk
import ./event_row { Aftermath, Deed, NumberedGame }
import ./history
import ./main { play }
import ./matches
import ./people
import ./players
import ./ranking
import ./roles { Role }

// ## The paper book

type Person = ann | bo | cy | owner

data Note { by: Person, deed: Deed, aftermath: Aftermath = Aftermath {}, reason: Text? = none }

// `note` is the one that entered it.
data Unconfirmed { by: Person, game: Game, note: Int, is_disputed: Bool = false }

data Page {
  id: Text,
  white: Person,
  black: Person,
  length: Int,
  games: List<Game> = [],
  waiting: List<Unconfirmed> = [],
  is_called_off: Bool = false,
  notes: List<Note>,
}

fn Page.has(self, person: Person) -> Bool { person == @white or person == @black }

fn Page.seat(self, person: Person) -> Side {
  if person == @white { :white } else { :black }
}

fn Page.rival(self, person: Person) -> Person {
  if person == @white { @black } else { @white }
}

fn worth(game: Game) -> Int {
  stake = 2.pow(game.doubles.size)
  match game.ending {
    :single => stake
    :gammon => stake * 2
    :refused => stake / 2
  }
}

fn Page.has_won(self, person: Person) -> Bool {
  @games.filter(it => it.winner == @seat(person)).sum(worth) >= @length
}

fn Page.is_over(self) -> Bool { @has_won(@white) or @has_won(@black) }

fn Page.can_take(self, next: Game) -> Bool {
  var scores = [0, 0], has_had_crawford = false
  for game in @games {
    if scores.has(@length - 1) { has_had_crawford = true }
    scores[Int(game.winner)] += worth(game)
  }

  not @is_over() and (next.doubles.is_empty() or has_had_crawford or not scores.has(@length - 1))
}

fn Page.has_acted(self, person: Person) -> Bool {
  @notes.any(
    it => it.by == person
      and it.deed is :entered(..) | :confirmed(_) | :confirmed_several(..) | :disputed(_)
  )
}

// How many of the waiting games could be played in turn.
fn Page.possible(self) -> Int {
  var trial = copy self
  for i, entry in @waiting {
    if not trial.can_take(entry.game) { return i }
    trial.games.push(entry.game)
  }

  @waiting.size
}

// Returns the page as the action leaves it, or none if that isn't allowed. `number` is the game
// that it's about, if there's a choice.
fn Page.after(self, by: Person, is_owner: Bool, action: Action, number: Int, game: Game) -> Page? {
  if @is_called_off { return none }
  (plays, rules, first) = (@has(by), is_owner and not @has(by), @games.size + 1)
  (at, is_waiting) = (number - first, not @waiting.is_empty())
  var page = copy self
  deed: Deed = match (action, @waiting.get(at)) {
    (:enter, _) if plays => {
      page.waiting.push(Unconfirmed { by, game, note: @notes.size })
      :entered(first + @waiting.size, game)
    }
    (:replace, some(entry))
        if entry.by == by and not (entry.is_disputed and entry.game == game) => {
      page.waiting[at] = Unconfirmed { by, game, note: @notes.size }
      :replaced(number, game)
    }
    (:withdraw, some(entry)) if entry.by == by => {
      page.waiting.remove(at)
      :withdrew(number)
    }
    (:confirm, some(_)) if rules or plays => {
      for _ in first..=number {
        entry = page.waiting.remove(0)
        if entry.by == by or (entry.is_disputed and number != first) { return none }
        page.games.push(entry.game)
      }

      if number == first { :confirmed(number) } else { :confirmed_several(first, number) }
    }
    (:dispute, some(entry)) if plays and entry.by != by and not entry.is_disputed => {
      page.waiting[at].is_disputed = true
      :disputed(number)
    }
    (:correct, _) if rules and is_waiting and @can_take(game) => {
      page.waiting.remove(0)
      page.games.push(game)
      :corrected(first, game)
    }
    (:throw_out, _) if rules and is_waiting => {
      page.waiting.remove(0)
      :threw_out(first)
    }
    (:take_back, _) if rules and not is_waiting and first > 1 => {
      _ = page.games.pop()
      :took_back(first - 1)
    }
    (:cancel, _) if plays and not is_waiting and first == 1 and not @has_acted(@rival(by)) =>
      :called_off
    (:call_off, _) if rules => {
      page.waiting.clear()
      :called_off
    }
    else => return none
  }

  // A ruling takes impossible games with it, and a player can't leave any.
  possible = page.possible()
  if possible < page.waiting.size and not rules { return none }
  page.waiting.truncate(possible)
  page.is_called_off = deed is :called_off
  page.notes.push(Note { by, deed, aftermath: @aftermath(page, deed) })
  page
}

// Finds what has become of each waiting game, once `deed` has left the page as `after`.
fn Page.aftermath(self, after: Page, deed: Deed) -> Aftermath {
  var found = Aftermath {}
  for i, entry in @waiting {
    number = @games.size + 1 + i
    if after.waiting.find_where(it => it.note == entry.note) is some(place) {
      if after.games.size + 1 + place < number { found.moved_up += 1 }
    } else if number > after.games.size and deed is not :replaced(..) {
      found.dropped.push(NumberedGame { number, game: entry.game })
    }
  }

  found
}

fn plain(text: Str) -> Text { text.replace("é", "e").replace("É", "e").lower_ascii() }

fn Note.says(self, word: Str) -> Bool {
  @reason is some(said) and plain(said).contains(plain(word))
}

fn Page.names(self, word: Str) -> Bool {
  @white.name.contains(plain(word)) or @black.name.contains(plain(word))
}

// What this side still needed when the game at `index` began.
fn Page.needed(self, index: Int, side: Side) -> Int {
  @length - @games[..index].filter(it => it.winner == side).sum(worth)
}

// Follows the cube through one game, a double at a time. Returns the gain, if they accepted any.
fn count_doubles(edit figures: Figures, page: Page, index: Int, side: Side) -> Int? {
  game = page.games[index]
  var stake = 1, first_chance: Int? = none
  for i, offerer in game.doubles {
    is_refused = game.ending is :refused and i == game.doubles.size - 1
    if offerer == side {
      figures.offered += 1
      if is_refused { figures.collected += stake }
    } else if is_refused {
      figures.refused += 1
      figures.paid += stake
    } else {
      figures.accepted += 1
      first_chance = first_chance else stake
    }

    stake *= 2
  }

  price = try first_chance
  sign = if game.winner == side { 1 } else { -1 }
  gain = sign * min(worth(game), page.needed(index, game.winner))
    + min(price, page.needed(index, side.other()))
  figures.points += sign * worth(game)
  figures.gain += gain
  gain
}

// ## An evening

// The last page to change comes first.
data Cafe {
  clients: List<TestClient>,
  ids: List<Text>,
  roles: List<Role> = [:regular, :regular, :regular, :owner],
  pages: List<Page> = [],
}

fn Cafe.client(self, person: Person) -> TestClient { @clients[Int(person)] }
fn Cafe.is_owner(self, person: Person) -> Bool { @roles[Int(person)] is :owner }

fn Cafe.pages_of(self, person: Person) -> List<Page> {
  @pages.filter(it => it.has(person) and not it.is_called_off)
}

fn Cafe.begin(edit self, white: Person, black: Person, length: Int, id: Str) {
  @pages.insert(0, Page { id, white, black, length, notes: [Note { by: white, deed: :started }] })
}

// Returns whether it was accepted. With `is_stale`, the person is looking at the match as it was
// before its last change.
fn Cafe.attempt(edit self, at: Int, by: Person, action: Action, is_stale: Bool = false) -> Bool {
  (page, client) = (copy @pages[at], @client(by))
  seen = Seen.of(Version { id: page.id, revision: page.notes.size - if is_stale { 2 } else { 1 } })
  if action is :rematch {
    if is_stale or not page.has(by) or not page.is_over() or page.is_called_off {
      expect client.send(Server.matches.rematch(seen)) fails _
      return false
    }

    id = client.send(Server.matches.rematch(seen))
    going = @pages_of(by).filter(it => it.has(page.rival(by)) and not it.is_over())
    expect going.is_empty() or going.any(it => it.id == id)
    if going.is_empty() { @begin(by, page.rival(by), page.length, id) }
    return true
  }

  // Now and then the number is of a game that isn't waiting.
  first = page.games.size + 1
  number = if Sim.below(8) == 0 {
    Sim.below(first + page.waiting.size) + 1
  } else {
    first + Sim.below(max(1, page.waiting.size))
  }

  // A game that's drawn blindly would seldom be the one that it replaces.
  is_repeat = action is :replace and Sim.below(2) == 0
  game = if is_repeat and page.waiting.get(number - first) is some(entry) {
    entry.game
  } else {
    draw_game()
  }

  reason =
    "{sim.one_of(["Cocked die", "No gammon", "Both cannot", "At the café"])}, {page.notes.size}"
  status = send_action(client, seen, action, number, game, reason: reason).status()
  if not is_stale and page.after(by, @is_owner(by), action, number, game) is some(changed) {
    expect status == 200
    @pages.remove(at)
    @pages.insert(0, changed)
    if action is :dispute | :correct | :throw_out | :take_back | :call_off {
      @pages[0].notes[page.notes.size].reason = reason
    }
  } else {
    expect status is 400 | 403 or (is_stale and status == 409)
  }

  status == 200
}

fn Cafe.compare(self, viewer: Person) {
  client = @client(viewer)
  for page in @pages {
    card = client.send(Server.matches.one(page.id))
    expect card.sheet.games == page.games
    expect card.waiting.map(it => (it.game, it.entered_by.id, it.is_disputed))
      == page.waiting.map(it => (it.game, @ids[Int(it.by)], it.is_disputed))
    for shown in card.waiting {
      may_read = page.has(viewer) or @is_owner(viewer)
      expect (shown.reason is not none) == (shown.is_disputed and may_read)
      expect shown.allowed.has(:replace) == (shown.entered_by.id == @ids[Int(viewer)])
      answers: [GameAction] = [:confirm, :dispute]
      for action in answers {
        expect shown.allowed.has(action)
          == (page.after(viewer, @is_owner(viewer), action, shown.number, shown.game) is not none)
      }

      may_rule = @is_owner(viewer) and not page.has(viewer) and shown.number == page.games.size + 1
      expect shown.allowed.has(:correct) == may_rule and shown.allowed.has(:throw_out) == may_rule
    }

    lines = client.send(Server.history.of_match(page.id)).reversed()
    expect lines.map(it => (it.name.lower_ascii(), it.deed, it.aftermath))
      == if page.has(viewer) or @is_owner(viewer) {
        page.notes.map(it => (Text(it.by.name), it.deed, it.aftermath))
      } else {
        []
      }
  }

  theirs = @pages_of(viewer)
  expect client.send(Server.matches.mine()).map(it => it.version.id)
    == theirs.filter(it => not it.is_over()).map(it => it.id)
  counts = client.send(Server.desk.counts())
  expect counts.to_confirm == theirs.count(
    it => it.waiting.first() is some(entry) and entry.by != viewer and not entry.is_disputed
  )
  disputes = @pages.count(it => not it.has(viewer) and it.waiting.any(entry => entry.is_disputed))
  expect counts.disputes == if @is_owner(viewer) { some(disputes) } else { none }
  @compare_record(viewer)

  // Some of these are in both a name and a reason, and some only in the app's own wording.
  known: [Str] = [
    "ann", "BO", "cy", "own", "cock", "die", "gammon", "CAFE", "thé", "1", "2", "game",
  ]
  for size in [0, 1, 1, 2, 2, 3] {
    @compare_search(viewer, List.filled_by(size, _ => Text(sim.one_of(known))))
  }
}

// Reads every page of a search, three matches at a time.
fn Cafe.compare_search(self, viewer: Person, words: [Text]) {
  var wanted = List<(Text, (Text, Text?)?)>()
  for page in @pages {
    notes = page.notes.filter(_ => page.has(viewer) or @is_owner(viewer))
    if words.all(word => page.names(word) or notes.any(note => note.says(word))) {
      newest = notes.last_where(note => words.any(word => note.says(word)))
      wanted.push((page.id, newest.map(note => (Text(note.by.name), note.reason))))
    }
  }

  var shown = List<(Text, (Text, Text?)?)>()
  for page in 1..=max(1, wanted.size.ceil_div(3)) {
    query = Query { search: words.join(" "), page, page_size: 3 }
    found = @client(viewer).send(Server.book.page(query))
    expect found.total == wanted.size
    for row in found.rows {
      shown.push(
        (row.card.version.id, row.reason.map(it => (it.name.lower_ascii(), some(it.text))))
      )
    }
  }

  expect shown == wanted
}

fn Cafe.wins(self, person: Person) -> Int { @pages_of(person).count(it => it.has_won(person)) }

fn Cafe.compare_record(self, person: Person) {
  (client, id, theirs) = (@client(person), @ids[Int(person)], @pages_of(person))
  var doubles = Figures {}, faced = List<(Text, Int, Int, Int?)>()
  for page in theirs {
    for i, game in reverse page.games {
      gain = count_doubles(edit doubles, page, i, page.seat(person))
      points = if game.winner == page.seat(person) { worth(game) } else { -worth(game) }
      if game.doubles.any(it => it != page.seat(person)) {
        faced.push((page.id, i + 1, points, gain))
      }
    }
  }

  profile = client.send(Server.players.profile(id))
  expect profile.matches.map(it => it.version.id) == theirs[..min(8, theirs.size)].map(it => it.id)
  expect profile.doubled_games.map(it => (it.match_id, it.number, it.points, it.acceptance?.gain()))
    == faced
  for rival in Person.all.filter(it => it != person) {
    between = theirs.filter(it => it.has(rival))
    shown = profile.rivalries.first_where(it => it.opponent.id == @ids[Int(rival)])
    expect (shown?.won else 0, shown?.lost else 0)
      == (between.count(it => it.has_won(person)), between.count(it => it.has_won(rival)))
  }

  standing = client.send(Server.ranking.everyone()).first_where(it => it.id == id)
  expect standing == profile.standing
    and (standing is none) == theirs.all(it => it.games.is_empty())
  if standing is some(line) {
    expect line.place == 1 + Person.all.count(it => @wins(it) > @wins(person))
    expect line.record.won == @wins(person) and line.record.doubles == doubles
    expect line.record.lost == theirs.count(it => it.has_won(it.rival(person)))
  }
}

fn draw_game() -> Game {
  offers = sim.one_of(["", "", "", "w", "b", "wb", "bw", "wbw", "bwbwbw"])
  (winner, ending) = (sim.one_of(Side.all), sim.one_of(Ending.all))
  is_impossible = ending is :refused and not offers.ends_with(winner.name[..1])
  played(offers, winner, if is_impossible { :single } else { ending })
}

// Most actions that are drawn blindly are refused, so many steps play a game from start to finish.
fn Cafe.take_a_step(edit self) {
  (kind, person, action) = (Sim.below(20), sim.one_of(Person.all), sim.one_of(Action.all))
  is_idle = @pages[..min(3, @pages.size)].all(it => it.is_over() or it.is_called_off)
  if kind == 0 or @pages.is_empty() or (is_idle and kind < 10) {
    (rival, length) =
      (sim.one_of(Person.all.filter(it => it != person)), sim.one_of([1, 3, 5, 9, 25]))
    id = @client(person).send(Server.matches.start(@ids[Int(rival)], length))
    @begin(person, rival, length, id)
    return
  }

  at = Sim.below(min(3, @pages.size))
  player = sim.one_of([@pages[at].white, @pages[at].black])
  match kind {
    1 if person is not :owner => {
      role = sim.one_of(Role.all)
      @client(:owner).send(Server.people.set_role(@ids[Int(person)], role))
      @roles[Int(person)] = role
    }
    2..=4 => {
      // One player keeps the score for a while.
      var place = at
      for _ in 0..sim.one_of([2, 3, 6]) {
        if @attempt(place, player, :enter) { place = 0 }
      }
    }
    5..=13 if not @pages[at].waiting.is_empty() => {
      settling = sim.one_of([
        Action.replace,
        :withdraw,
        :confirm,
        :confirm,
        :confirm,
        :dispute,
        :correct,
        :throw_out,
      ])
      is_ruling = settling is :correct | :throw_out or kind == 5
      is_settled = @attempt(at, if is_ruling { :owner } else { player }, settling)
      if is_settled and @pages[0].games.is_empty() { _ = @attempt(0, player, :cancel) }
    }
    5..=13 => {
      opponent = @pages[at].rival(player)
      if not @attempt(at, player, :enter) { return }
      if kind < 12 {
        _ = @attempt(0, opponent, if kind < 11 { :confirm } else { :dispute })
      }
    }
    else => {
      by = sim.one_of([player, person, :owner])
      for next in [action, sim.one_of(Action.all), sim.one_of(Action.all)] {
        if @attempt(at, by, next, is_stale: kind == 19) { return }
      }
    }
  }
}

test "the server agrees with a paper match book" (_seed: sim.Seed) with scenarios {
  set_time_limit(5m)
  play(() => {
    clients = [joined("Ann"), joined("Bo"), joined("Cy"), signed_in("owner")]
    var cafe = Cafe { clients, ids: clients.map(it => it.send(Server.account.my_id())) }
    for step in 1..=120 {
      cafe.take_a_step()
      wait(1s)
      if step % 10 == 0 { cafe.compare(sim.one_of(Person.all)) }
    }

    kill()
    start([])
    for person in Person.all { cafe.compare(person) }
  })
}
