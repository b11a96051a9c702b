// Each account has one role, which is saved as its rank (`user.role`). An export that takes `Staff`
// in place of `User` refuses everyone but a lead.
import ../share/team { Role }

// The gaps are for roles that are added later, since a saved rank can't change its meaning.
pub table rank(role: Role) -> Int {
  :researcher   => 0
  :field_worker => 2
  :lead         => 5
}

pub fn with_rank(saved: Int) -> Role {
  claim every role: Role {
    if saved == rank(role) { result == role }
  }

  if saved >= rank(:lead) { return :lead }
  if saved >= rank(:field_worker) { :field_worker } else { :researcher }
}
