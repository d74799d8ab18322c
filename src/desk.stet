// What's waiting for someone's decision.
import server/backend { User }
import ./access { Caller }
import ./cards { MatchCard }
import ./state { State }

// The matches with games that the user could settle as an owner. The one whose game has waited
// longest comes first.
export query unsettled(user: User, db: State) -> List<MatchCard> {
  access.check_owner(Caller(user))
  cards.all(db, user, access.waiting_for(db, Caller(user), :correct))
}

// The numbers of matches on the page's badges. `disputes` is none for someone who isn't an owner.
pub data Counts { to_confirm: Int, disputes: Int? }

export query counts(user: User, db: State) -> Counts {
  caller = Caller(user)
  disputes =
    access.waiting_for(db, caller, :correct).count(((_, saved)) => saved.stage() is :disputed)
  Counts {
    // In these, the user has neither entered nor answered the first waiting game.
    to_confirm: access.waiting_for(db, caller, :dispute).size,
    disputes: if caller.is_owner { disputes } else { none },
  }
}
