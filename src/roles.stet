// Each account has one role, which is saved as its rank (`user.role`). access.stet says what each
// role may do, since a higher rank doesn't include a lower one: a coordinator can't approve.

pub type Role = newcomer | learner | apprentice | elder | coordinator

// Everyone who joins starts at 0. The gaps are for later roles, since a saved rank can't change its
// meaning.
pub table Role.rank(self) -> Int {
  :newcomer    => 0
  :learner     => 10
  :apprentice  => 20
  :elder       => 30
  :coordinator => 40
}

// A rank that isn't known gets the least access.
pub table with_rank(rank: Int) -> Role {
  10   => :learner
  20   => :apprentice
  30   => :elder
  40   => :coordinator
  else => :newcomer
}

claim every role: Role { with_rank(role.rank()) == role }
