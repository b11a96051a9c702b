// The study's neighborhoods, and how many pairs each needs.
import unicode
import server/backend { User }
import ../share/places { City, PlaceName, Target }
import ./rows { Neighborhood }
import ./state { State }

// What the lead decides about a neighborhood.
pub data Plan { name: PlaceName, city: City, pairs_needed: Target }

pub data Listed { key id: Text, plan: Plan }

fn Plan.new(saved: Neighborhood) -> Plan {
  Plan { name: saved.name, city: saved.city, pairs_needed: saved.pairs_needed }
}

export query list(_user: User, db: State) -> List<Listed> {
  listed = db.neighborhoods.all().map(row => Listed { id: row.key(), plan: Plan(row.value()) })
  listed.sorted_by(it => unicode.lower(it.plan.name))
}
