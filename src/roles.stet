// Each account has one role, which is saved as its rank (`user.role`). An export that takes `Staff`
// in place of `User` refuses anyone whose rank is below a planner's.
import calls

pub type Role = manager | planner | admin

// A saved rank can't change its meaning, so the gap leaves room for another role.
pub table Role.rank(self) -> Int {
  :manager => 0
  :planner => 1
  :admin   => 5
}

// The store's rules and `Staff` both go by these ranks, so they'd agree on a mistake in them.
claim every role: Role {
  (role.rank() >= Role.planner.rank()) == (role is :planner | :admin)
}

pub fn with_rank(rank: Int) -> Role {
  Role.all.filter(role => role.rank() <= rank).max_by(role => role.rank()) else :manager
}

pub fn check_at_least(rank: Int, least: Role) {
  if rank < least.rank() { fail calls.forbidden("You aren't allowed to do that.") }
}
