// What's waiting for someone's decision.
import server/backend { User }
import ./access { Caller }
import ./cards { MatchCard }
import ./match_row { Match }
import ./state { Matches, State }

// The matches with games that the user could settle as an owner. The one whose game has waited
// longest comes first.
export query unsettled(user: User, db: State) -> List<MatchCard> {
  access.check_owner(Caller(user))
  cards.all(db, user, on_desk(db.matches, Caller(user)))
}

fn on_desk(matches: Matches, caller: Caller) -> List<(Text, Match)> {
  access.longest_waiting(matches).filter(((_, saved)) => access.is_on_desk(caller, saved))
}

// The numbers of matches on the page's badges. `disputes` is none for someone who isn't an owner.
pub data Counts { to_confirm: Int, disputes: Int? }

export query counts(user: User, db: State) -> Counts {
  (caller, waiting) = (Caller(user), access.longest_waiting(db.matches))
  disputes =
    waiting.count(((_, saved)) => access.is_on_desk(caller, saved) and saved.stage() is :disputed)
  Counts {
    to_confirm: waiting.count(((_, saved)) => access.awaits_answer(caller, saved)),
    disputes: if caller.is_owner { disputes } else { none },
  }
}
