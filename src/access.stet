// Who may see and do what. Queries and mutations get their rows from these functions, and don't
// test the user themselves. Those that are only for the lead take `Staff`.
import calls
import server/backend { User }
import ./roles
import ./rows { Neighborhood }
import ./state { State }

pub fn is_lead(user: User) -> Bool { user.role >= roles.rank(:lead) }

// A lead can do field work too.
pub fn does_field_work(user: User) -> Bool { user.role >= roles.rank(:field_worker) }

// Everyone on the team may see every neighborhood.
pub fn neighborhood(db: State, id: Str) -> Neighborhood {
  db.neighborhoods.get(id) else fail calls.not_found("That neighborhood isn't in the study.")
}
