// Each account has one role, which is saved as its rank (`user.role`). An export that takes `Staff`
// in place of `User` refuses gardeners. A higher rank doesn't include a lower one's duties.

pub type Role = gardener | grower | editor | admin

// The gap is for roles that are added later, since a saved rank can't change its meaning.
pub table Role.rank(self) -> Int {
  :gardener => 0
  :grower   => 1
  :editor   => 2
  :admin    => 5
}

pub table with_rank(rank: Int) -> Role {
  1    => :grower
  2    => :editor
  5    => :admin
  else => :gardener
}

// The rules and the routes both call `with_rank`, so only these would notice a mistake in it.
claim every role: Role { with_rank(role.rank()) == role }

claim every rank: Int {
  with_rank(rank) is :gardener or with_rank(rank).rank() == rank
}

// A new account has rank 0, and only the other roles count as `Staff`.
claim Role.gardener.rank() == 0

claim every role: Role {
  (role.rank() >= Role.grower.rank()) == (role is not :gardener)
}

pub type Duty = revise | release | manage

pub table Role.may(self, duty: Duty) -> Bool {
  :admin  | _        => true
  :grower | :revise  => true
  :editor | :release => true
  _       | _        => false
}
