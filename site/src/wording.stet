// Games and matches, put into words.
import ../../share/game { Game, Side, stake_after }
import ../../src/cards { MatchCard, Player }

pub fn player_on(card: MatchCard, side: Side) -> Player {
  if side is :white { card.white } else { card.black }
}

pub fn name_on(card: MatchCard, side: Side) -> Text { player_on(card, side).name }

pub fn pairing(card: MatchCard) -> Text { "{card.white.name} v {card.black.name}" }

pub fn points(count: Int) -> Text { count.with_noun("point", "points") }

// As in "Ann wins 4 points with a gammon".
pub fn result_of(card: MatchCard, played: Game) -> Text {
  manner = match played.ending {
    :single => ""
    :gammon => " with a gammon"
    :refused => " on a refused double"
  }

  "{name_on(card, played.winner)} wins {points(played.points())}{manner}"
}

// As in "Bo redoubled to 4". `earlier` is how many doubles came before it.
pub fn offer(card: MatchCard, side: Side, earlier: Int) -> Text {
  verb = if earlier == 0 { "doubled" } else { "redoubled" }
  "{name_on(card, side)} {verb} to {stake_after(earlier + 1)}"
}

// A sentence for each double, as in "Ann doubled to 2, and Bo accepted."
pub fn doubles_in(card: MatchCard, played: Game) -> List<Text> {
  List.filled_by(played.doubles.size, i => {
    side = played.doubles[i]
    answer = if i < played.accepted_count() { "accepted" } else { "refused" }
    "{offer(card, side, i)}, and {name_on(card, side.other())} {answer}."
  })
}
