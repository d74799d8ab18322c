// A match's games are numbered from 1: first those that count, and then those that are waiting.
import ../../share/sheet { Sheet }
import ../../src/cards { MatchCard }

pub fn last_counted(card: MatchCard) -> Int { card.sheet.games.size }
pub fn first_waiting(card: MatchCard) -> Int { last_counted(card) + 1 }
pub fn last_entered(card: MatchCard) -> Int { last_counted(card) + card.waiting.size }
pub fn next_to_enter(card: MatchCard) -> Int { last_entered(card) + 1 }

// The sheet as it would be if the waiting games counted, up to and including number `last`.
pub fn sheet_through(card: MatchCard, last: Int) -> Sheet {
  card.sheet.followed_by(card.waiting[..last - last_counted(card)].map(it => it.game))
}

pub fn sheet_if_all_count(card: MatchCard) -> Sheet { sheet_through(card, last_entered(card)) }
