// Each account has one role, which is saved as its rank (`user.role`). An export that takes `Staff`
// in place of `User` refuses anyone whose rank is below a consultant's.
import calls

pub type Role = manager | consultant | admin

// The gap is for roles that you add later, since a saved rank can't change its meaning.
pub table Role.rank(self) -> Int {
  :manager    => 0
  :consultant => 1
  :admin      => 5
}

// The store's rules and the code both go by these ranks. The library gives a new account rank 0,
// until its invitation sets a role.
pub proof fn a_manager_is_not_a_consultant() {
  claim 0 == Role.manager.rank() < Role.consultant.rank() < Role.admin.rank()
}

pub fn with_rank(rank: Int) -> Role {
  Role.all.filter(role => role.rank() <= rank).max_by(role => role.rank()) else :manager
}

pub fn check_at_least(rank: Int, least: Role) {
  if rank < least.rank() { fail calls.forbidden("You aren't allowed to do that.") }
}
