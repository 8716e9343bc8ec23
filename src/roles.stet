// Each account has one role, which is saved as its rank (`user.role`). Directors are the staff, so
// an export that takes `Staff` in place of `User` refuses everyone else.

// The gap in the ranks is for roles that are added later, since a saved rank can't change its
// meaning.
pub table Role | rank: Int | title: Str {
  manager      | 0         | "General manager"
  director     | 5         | "Regional director"
}

pub fn with_rank(rank: Int) -> Role {
  if rank >= Role.director.rank { :director } else { :manager }
}
