// Each account has one role, which is saved as its rank (`user.role`). An export that takes `Staff`
// in place of `User` refuses anyone but a manager. access.stet says what else each role may do.

pub type Role = astronomer | technician | manager

// The gap is for roles that are added later, since a saved rank can't change its meaning.
pub table Role.rank(self) -> Int {
  :astronomer => 0
  :technician => 1
  :manager    => 5
}

pub fn with_rank(rank: Int) -> Role {
  if rank >= Role.manager.rank() { return :manager }
  if rank >= Role.technician.rank() { :technician } else { :astronomer }
}

expect Role.all.all(role => with_rank(role.rank()) == role)
