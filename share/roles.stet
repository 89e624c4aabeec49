// Each account has one role, which is saved as its rank (`user.role`). An export that takes `Staff`
// in place of `User` refuses anyone who ranks below a senior braider.

// The gap is for roles that are added later, since a saved rank can't change its meaning.
pub table Role | rank: Int | label: Str {
  apprentice   | 0         | "Apprentice"
  senior       | 1         | "Senior braider"
  owner        | 5         | "Owner"
}

pub fn with_rank(rank: Int) -> Role {
  Role.all.filter(role => role.rank <= rank).max_by(role => role.rank) else :apprentice
}

// An owner is a senior braider too.
pub fn is_senior(rank: Int) -> Bool {
  // The rules and the mutations both call this, so only this claim would notice a mistake in it.
  claim every role: Role {
    if rank == role.rank { result == (role is not :apprentice) }
  }

  rank >= Role.senior.rank
}
