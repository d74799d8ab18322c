// Each account has one role, which is saved as its rank (`user.role`). An export that takes `Staff`
// in place of `User` refuses anyone whose rank is below the staff's.
import calls

pub type Role = regular | staff | owner

// The gap is for roles that you add later, since a saved rank can't change its meaning.
pub table Role.rank(self) -> Int {
  :regular => 0
  :staff   => 1
  :owner   => 5
}

// Whatever needs an owner is closed to staff, and whatever needs staff is closed to regulars.
claim Role.regular.rank() == 0 and 0 < Role.staff.rank() < Role.owner.rank()

pub fn with_rank(rank: Int) -> Role {
  Role.all.filter(role => role.rank() <= rank).max_by(role => role.rank()) else :regular
}

pub fn check_at_least(rank: Int, least: Role) {
  if rank < least.rank() { fail calls.forbidden("You aren't allowed to do that.") }
}
