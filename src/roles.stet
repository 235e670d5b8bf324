// Each account has one role, which is saved as its rank (`user.role`). An export that takes `Staff`
// in place of `User` is only for directors. Leading a group isn't a role: the group names its
// leader.

pub type Role = member | director

// The gap is for roles that are added later, since a saved rank can't change its meaning.
pub table Role.rank(self) -> Int {
  :member   => 0
  :director => 5
}

pub fn with_rank(rank: Int) -> Role {
  if rank >= Role.director.rank() { :director } else { :member }
}
