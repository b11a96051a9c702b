// What the scenes share. Each helper makes the calls that the page would.
import server/scenarios { TestClient }
import ../share/places { PlaceName, Target }
import ./neighborhoods { Plan }

// Returns the neighborhood's id.
pub fn add_place(lead: TestClient, name: PlaceName, pairs_needed: Target) -> Text {
  lead.send(Server.neighborhoods.add(Plan { name, city: :north, pairs_needed }))
}
