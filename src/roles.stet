// Each account has one role, which is saved as its rank (`user.role`). An export that takes `Staff`
// in place of `User` refuses anyone but a superintendent.

pub type Role = engineer | superintendent

// The gap is for roles that are added later, since a saved rank can't change its meaning.
pub table Role.rank(self) -> Int {
  :engineer       => 0
  :superintendent => 5
}

pub fn is_superintendent(rank: Int) -> Bool { rank >= Role.superintendent.rank() }

pub fn with_rank(rank: Int) -> Role {
  if is_superintendent(rank) { :superintendent } else { :engineer }
}
