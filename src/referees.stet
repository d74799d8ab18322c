// Which matches have an owner who could rule on them. A query that takes `db` can't read anyone's
// role, so a match's card doesn't say. Only the answer is sent, and not who the owners are.
import server/backend { User }
import ./access
import ./matches
import ./state { database }

export query has_one(_user: User, id: Text) -> Bool {
  saved = access.any_match(database.state().matches, id)
  access.has_referee(database.members().list().items, saved)
}

// The ids of those that the user has going.
export query among_mine(user: User) -> List<Text> {
  owners = database.members().list().items.filter(it => access.is_acting_owner(it))
  matches.going(database.state().matches, user.id)
    .filter(((_, saved)) => access.has_referee(owners, saved))
    .map(((id, _)) => id)
}
