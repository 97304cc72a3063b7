// Each account has one role, which is saved as its rank (`user.role`).
import calls
import server/backend

pub table Role | label: Str {
  member       | "Staff"
  planner      | "Planner"
  admin        | "Admin"
}

// An export that takes this in place of `User` refuses anyone below a planner. The library calls
// such people staff, which in a hotel means everybody.
pub type Planner = backend.Staff

// The gap is for roles that are added later, since a saved rank can't change its meaning.
pub table Role.rank(self) -> Int {
  :member  => 0
  :planner => 1
  :admin   => 5
}

pub fn with_rank(rank: Int) -> Role {
  Role.all.filter(role => role.rank() <= rank).max_by(role => role.rank()) else :member
}

pub fn check_is_admin(rank: Int) {
  if rank < Role.admin.rank() { fail calls.forbidden("Only an admin can give out roles.") }
}
