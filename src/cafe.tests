// What the scenes share: people at a table, and the calls that their pages would make.
import calls { Seen }
import test_tabs { BrowserTab, css }
import extra/data_table { Query }
import server/scenarios { Reply, TestClient }
import ../share/game { Game, played }
import ../share/sheet { Length }
import ./access { Action }
import ./account { joined, signed_in }
import ./book
import ./cards { MatchCard, Version }
import ./desk
import ./games
import ./matches
import ./rulings

// A match, and a client for each of its players.
pub data Board { id: Text, white: TestClient, black: TestClient }

pub fn start_match(white: TestClient, black: TestClient, length: Length) -> Board {
  name = black.send(Server.account.my_name())
  opponent = white.send(Server.matches.opponents()).first_where(it => it.name == name)
    else panic("they aren't listed")
  Board { id: white.send(Server.matches.start(opponent.id, length)), white, black }
}

pub fn Board.card(self) -> MatchCard { @white.send(Server.matches.one(@id)) }
pub fn Board.seen(self) -> Seen<Version> { Seen.of(@card().version) }
pub fn Board.address(self) -> Text { "/matches/{@id}" }

pub fn Board.score(self) -> (Int, Int) {
  card = @card()
  (card.sheet.score(:white), card.sheet.score(:black))
}

// The number of the first game that doesn't count.
pub fn Board.first(self) -> Int { @card().sheet.games.size + 1 }

pub fn Board.waiting(self) -> List<Game> { @card().waiting.map(it => it.game) }

// The score that each waiting game would make.
pub fn Board.prospects(self) -> List<(Int, Int)> {
  (sheet, waiting) = (@card().sheet, @waiting())
  List.filled_by(waiting.size, i => {
    after = sheet.followed_by(waiting[..i + 1])
    (after.score(:white), after.score(:black))
  })
}

// ## Calls

// White enters the game.
pub fn Board.enter(self, game: Game) { @white.send(Server.games.enter(@seen(), game)) }

// Each of these is sent by someone who has just looked at the match.
pub fn Board.confirm(self, client: TestClient, last: Int) {
  client.send(Server.games.confirm(@seen(), last))
}

pub fn Board.dispute(self, client: TestClient, number: Int, reason: Str = "No.") {
  client.send(Server.games.dispute(@seen(), number, reason))
}

pub fn Board.replace(self, client: TestClient, number: Int, game: Game) {
  client.send(Server.games.replace(@seen(), number, game))
}

pub fn Board.withdraw(self, client: TestClient, number: Int) {
  client.send(Server.games.withdraw(@seen(), number))
}

// White enters each game, and nobody answers.
pub fn Board.enter_all(self, results: [Game]) {
  for game in results { @enter(game) }
}

// White enters the game, and Black disputes it.
pub fn Board.quarrel(self, game: Game, reason: Str = "That's not what happened.") {
  @enter(game)
  @dispute(@black, @first(), reason: reason)
}

// White enters each game, and Black confirms it.
pub fn Board.play(self, results: [Game]) {
  for game in results {
    @enter(game)
    @confirm(@black, @first())
  }
}

// White replaces one of their games with a gammon at a stake of 4, which is worth 8.
pub fn Board.swap(self, number: Int = 1) { @replace(@white, number, played("wb", :white, :gammon)) }

// Only `enter`, `replace` and `correct` use the game. `number` picks one of those that are waiting.
pub fn send_action(
  client: TestClient,
  seen: Seen<Version>,
  action: Action,
  number: Int,
  game: Game,
  reason: Str = "Why",
) -> Reply {
  match action {
    :enter => client.post_call(Server.games.enter(seen, game))
    :replace => client.post_call(Server.games.replace(seen, number, game))
    :withdraw => client.post_call(Server.games.withdraw(seen, number))
    :confirm => client.post_call(Server.games.confirm(seen, number))
    :dispute => client.post_call(Server.games.dispute(seen, number, reason))
    :cancel => client.post_call(Server.matches.cancel(seen))
    :rematch => client.post_call(Server.matches.rematch(seen))
    :correct => client.post_call(Server.rulings.correct(seen, game, reason))
    :throw_out => client.post_call(Server.rulings.throw_out(seen, reason))
    :take_back => client.post_call(Server.rulings.take_back(seen, reason))
    :call_off => client.post_call(Server.rulings.call_off(seen, reason))
  }
}

pub fn count_found(client: TestClient, search: Str) -> Int {
  client.send(Server.book.page(Query { search })).total
}

// What this person is offered, for the match and for its first waiting game.
pub fn Board.offered(self, client: TestClient) -> List<Action> {
  card = client.send(Server.matches.one(@id))
  on_first = card.waiting.first()?.allowed else []
  Action.all.filter(
    action => card.allowed_on_match.any(it => it == action) or on_first.any(it => it == action)
  )
}

// The number on a player's badge.
pub fn badge(client: TestClient) -> Int { client.send(Server.desk.counts()).to_confirm }

// ## Matches to start from

// Ann plays white.
pub fn ann_and_bo(length: Length = 5) -> Board { start_match(joined("Ann"), joined("Bo"), length) }

// A match with Bo, in which his opponent has entered a win of 1.
pub fn entered_against(bo: TestClient, name: Str, length: Length = 7) -> Board {
  board = start_match(joined(name), bo, length)
  board.enter(played("", :white))
  board
}

// Ann has entered a whole match to 5, which would go 2–0, 2–1, 4–1, 4–2 and 6–2.
pub fn five_waiting() -> Board {
  board = ann_and_bo(5)
  board.enter_all(five_games())
  board
}

pub fn five_games() -> List<Game> {
  [
    played("w", :white),
    played("b", :black, :refused),
    played("", :white, :gammon),
    played("", :black),
    played("b", :white),
  ]
}

// An evening with something of everything, which leaves Ann on 2–1, Cy on 1–1 and Bo on 1–2. It
// returns Ann.
pub fn an_evening() -> TestClient {
  (ann, bo, cy, di) = (joined("Ann"), joined("Bo"), joined("Cy"), joined("Di"))
  start_match(ann, bo, 3).play([played("b", :black, :refused), played("wb", :white)])
  start_match(cy, ann, 3).play([played("b", :black, :gammon)])
  start_match(ann, bo, 3).play([played("w", :black, :gammon)])
  start_match(bo, cy, 2).play([played("b", :black, :refused), played("", :black)])

  // This match is unfinished. Its first game counts, but not the second, which would win it.
  unfinished = start_match(cy, ann, 7)
  unfinished.play([played("bw", :white, :refused)])
  unfinished.enter(played("bw", :white, :gammon))

  // Di's only match is called off.
  called_off = start_match(di, ann, 3)
  called_off.play([played("b", :white, :gammon)])
  signed_in("owner").send(Server.rulings.call_off(called_off.seen(), "Loaded dice."))
  ann
}

// ## The page

// The selector for this match, on a screen that lists several.
pub fn Board.listed(self) -> Text { `li:has(> hgroup [href="` + @address() + `"])` }

pub fn Board.button(self, label: Str = "Confirm") -> Text { css("{@listed()} button", text: label) }

// Each waiting game's number, and the score that it would make.
pub fn prospects_shown(tab: BrowserTab) -> Text {
  tab.texts(css(".game-number, .would-make"))
    .join(" ")
    .replace("Game ", "")
    .replace("It would make it ", "at ")
}

// Opens the match's history, and reads its newest line.
pub fn last_line(tab: BrowserTab) -> List<Text> {
  tab.click("History")
  tab.texts(css(".history li:first-child :is(span, small)"))
}
