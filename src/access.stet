// Who may see and do what. Queries and mutations get their rows from these functions, and don't
// test the user themselves.
import server/backend { User }
import ./roles

pub fn is_lead(user: User) -> Bool { user.role >= roles.rank(:lead) }

// A lead can do field work too.
pub fn does_field_work(user: User) -> Bool { user.role >= roles.rank(:field_worker) }
