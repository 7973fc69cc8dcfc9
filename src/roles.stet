// Each account has one role, which is saved as its rank (`user.role`). An export that takes `Staff`
// in place of `User` refuses anyone whose rank is below an analyst's.

pub type Role = requester | analyst | admin

// A rank is saved with each account, so these numbers can't change.
pub table Role.rank(self) -> Int {
  :requester => 0
  :analyst   => 1
  :admin     => 5
}

pub fn with_rank(rank: Int) -> Role {
  Role.all.filter(role => role.rank() <= rank).max_by(role => role.rank()) else :requester
}
