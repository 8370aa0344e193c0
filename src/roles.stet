// Each account has one role, which is saved as its rank (`user.role`). Someone who joins without
// an invitation waits until a founder gives them another.
pub type Role = waiting | viewer | bookkeeper | founder

// The gaps are for roles that are added later, since a saved rank can't change its meaning.
pub table Role.rank(self) -> Int {
  :waiting    => 0
  :viewer     => 1
  :bookkeeper => 3
  :founder    => 5
}

pub fn with_rank(rank: Int) -> Role {
  Role.all.filter(role => role.rank() <= rank).max_by(role => role.rank()) else :waiting
}
