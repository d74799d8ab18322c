// A match's score, drawn as a board. Each player has a point for each that they need, and a checker
// on those that they've won.
import ../../share/game { Side }
import ../../share/sheet { Sheet }
import ../../src/cards { MatchCard }
import ./numbering
import ./pieces { Checker }
import ./wording

pub view Scoreboard(card: MatchCard) {
  live whole = numbering.sheet_if_all_count(card)

  <div class="scoreboard">
    <Half card={card} side={:white}/>
    <div class="bar">
      <p>{state_of(card, @whole)}</p>
      if not card.waiting.is_empty() {
        <p class="unconfirmed">
          "Unconfirmed: {card.white.name} {@whole.score(:white)}, {card.black.name} {@whole.score(:black)}"
        </p>
      }
    </div>
    <Half card={card} side={:black}/>
  </div>
}

// `whole` has the waiting games too, since they decide what's played next.
fn state_of(card: MatchCard, whole: Sheet) -> Text {
  if card.stage is :called_off { return "Called off" }
  if card.sheet.winner() is some(side) { return "{wording.name_on(card, side)} wins the match" }
  if whole.winner() is not none { return "The last game is waiting to count" }
  number = numbering.next_to_enter(card)
  if whole.is_crawford_next() {
    "Game {number} is the Crawford game: no doubling"
  } else {
    "Game {number}"
  }
}

view Half(card: MatchCard, side: Side) {
  live player = wording.player_on(card, side)
  live score = card.sheet.score(side)
  live needed = card.sheet.length - @score

  <div class="half {side.name}">
    <div class="who">
      <strong class="score">"{@score}"</strong>
      <div>
        <a class="name" href="/players/{@player.id}"><Checker side={side}/>{@player.name}</a>
        if card.stage is :playing | :waiting | :disputed { <small>"needs {@needed} more"</small> }
      </div>
    </div>
    <div class="points" role="img" aria-label="{@player.name} has {@score} of {card.sheet.length}">
      for point in 0..card.sheet.length {
        <span class="point">
          if point < @score { <Checker side={side}/> }
        </span>
      }
    </div>
  </div>
}
