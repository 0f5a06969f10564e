// Each account has one role, which is saved as its rank (`user.role`). An export that takes `Staff`
// in place of `User` is only for instructors.

pub type Role = trainee | instructor

// The gap is for roles that are added later, since a saved rank can't change its meaning.
pub table Role.rank(self) -> Int {
  :trainee    => 0
  :instructor => 5
}

pub fn is_instructor(rank: Int) -> Bool { rank >= Role.instructor.rank() }

pub fn with_rank(rank: Int) -> Role {
  if is_instructor(rank) { :instructor } else { :trainee }
}
