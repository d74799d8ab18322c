// Games and matches, put into words.
import ../../share/game { Game, Side, stake_after }
import ../../share/sheet { Sheet, is_crawford, score }
import ../../src/cards { MatchCard, Player, WaitingGame }
import ../../src/match_row { Stage }
import ./numbering

pub fn player_on(card: MatchCard, side: Side) -> Player {
  if side is :white { card.white } else { card.black }
}

pub fn name_on(card: MatchCard, side: Side) -> Text { player_on(card, side).name }

pub fn pairing(card: MatchCard) -> Text { "{card.white.name} v {card.black.name}" }

pub fn score_of(card: MatchCard) -> Text { "{card.sheet.score(:white)}–{card.sheet.score(:black)}" }

// The score once the first `count` games of `sheet` are played.
pub fn score_after(sheet: Sheet, count: Size) -> Text {
  "{score(sheet.games[..count], :white)}–{score(sheet.games[..count], :black)}"
}

pub table stage_label(stage: Stage) -> Str {
  :playing    => "Playing"
  :waiting    => "To confirm"
  :disputed   => "Disputed"
  :finished   => "Finished"
  :called_off => "Called off"
}

pub fn points(count: Int) -> Text { count.with_noun("point", "points") }

// As in "game 3", "games 3 and 4" or "games 3 to 5".
pub fn games(first: Int, last: Int) -> Text {
  if first == last { return "game {first}" }
  "games {first} {if last - first == 1 { "and" } else { "to" }} {last}"
}

// The same, to begin a sentence.
pub fn games_at_start(first: Int, last: Int) -> Text { "G{games(first, last)[1..]}" }

pub fn waiting_games(card: MatchCard) -> Text {
  games_at_start(numbering.first_waiting(card), numbering.last_entered(card))
}

// As in "Ann wins 4 points with a gammon".
pub fn result_of(card: MatchCard, played: Game) -> Text {
  manner = match played.ending {
    :single => ""
    :gammon => " with a gammon"
    :refused => " on a refused double"
  }

  "{name_on(card, played.winner)} wins {points(played.points())}{manner}"
}

// As in "Bo redoubled to 4". `earlier` is how many doubles came before it.
pub fn offer(card: MatchCard, side: Side, earlier: Int) -> Text {
  verb = if earlier == 0 { "doubled" } else { "redoubled" }
  "{name_on(card, side)} {verb} to {stake_after(earlier + 1)}"
}

// As in "Ann doubled to 2, and Bo accepted."
pub fn answered_offer(card: MatchCard, side: Side, earlier: Int, is_accepted: Bool) -> Text {
  answer = if is_accepted { "accepted" } else { "refused" }
  "{offer(card, side, earlier)}, and {name_on(card, side.other())} {answer}."
}

pub fn doubles_in(card: MatchCard, played: Game) -> Text {
  if played.doubles.is_empty() { return "No doubles." }
  sentences = List.filled_by(played.doubles.size, i => {
    answered_offer(card, played.doubles[i], i, i < played.accepted_count())
  })

  sentences.join(" ")
}

// The same for a game on a sheet, which may be its Crawford game.
pub fn doubles_at(card: MatchCard, sheet: Sheet, index: Size) -> Text {
  if is_crawford(sheet.length, sheet.games[..index]) { return "Crawford game, so no doubling." }
  doubles_in(card, sheet.games[index])
}

// All that was entered for a game.
pub fn account_of(card: MatchCard, played: Game) -> Text {
  "{result_of(card, played)}. {doubles_in(card, played)}"
}

// What the score would be if this game counted after those of `before`.
pub fn consequence(card: MatchCard, before: Sheet, played: Game) -> Text {
  prospect(card, before.with_game(played) catch objection { return objection.message })
}

pub fn prospect(card: MatchCard, after: Sheet) -> Text {
  (white, black) = (after.score(:white), after.score(:black))
  both = "{max(white, black)}–{min(white, black)}"
  if white == black { return "That would level it at {both}." }
  leader = name_on(card, if white > black { :white } else { :black })
  if after.winner() is none {
    "That would make it {both} to {leader}."
  } else {
    "That would win {leader} the match, {both}."
  }
}

// The player who didn't enter the game.
pub fn confirmer(card: MatchCard, waiting: WaitingGame) -> Text {
  if waiting.entered_by.id == card.white.id { card.black.name } else { card.white.name }
}

// Whom the waiting games are waiting for.
pub fn awaited(card: MatchCard, has_referee: Bool) -> Text {
  first = card.waiting.first() else return ""
  who = "{confirmer(card, first)}{if has_referee { " or the owner" } else { "" }}"
  if card.waiting.size == 1 { return "It counts once {who} confirms it." }
  "They count in order, starting when {who} confirms game {first.number}."
}

// For a match in which every owner is playing.
pub const must_agree = "The two players have to agree, unless another owner is appointed."

// How a dispute over this game will end.
pub fn settlement(waiting: WaitingGame, has_referee: Bool) -> Text {
  if not has_referee { return must_agree }
  "The owner will settle it, unless {waiting.entered_by.name} withdraws or replaces the game first."
}

pub const gain_limit = "In a gain, the game's result and what refusing would have paid each count only up to the points that their winner still needed for the match. So a lost game shows 0 if refusing would have lost the match too."
