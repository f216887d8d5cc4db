// Each account has one role, which is saved as its rank (`user.role`). An export that takes `Staff`
// in place of `User` is for publicists alone.

pub type Role = assistant | publicist

// The gap is for roles that are added later, since a saved rank can't change its meaning.
pub table Role.rank(self) -> Int {
  :assistant => 0
  :publicist => 5
}

pub fn is_publicist(rank: Int) -> Bool {
  // The rules and the mutations both call this, so only this claim would notice a mistake in it.
  claim every role: Role {
    if rank == role.rank() { result == (role is :publicist) }
  }

  rank >= Role.publicist.rank()
}

pub fn with_rank(rank: Int) -> Role {
  if is_publicist(rank) { :publicist } else { :assistant }
}
