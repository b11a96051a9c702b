// The study's neighborhoods, and how many pairs each needs.
import calls { Edit, Seen }
import server/backend { Staff, Tx, User }
import ../share/places { City, GreatestDistance, PlaceName, Target }
import ../share/tally { Tally }
import ./access
import ./cards { Card }
import ../share/names
import ./rows { Neighborhood }
import ./state { State }

// What the lead decides about a neighborhood.
pub data Plan {
  name: PlaceName,
  city: City,
  pairs_needed: Target,
  greatest_distance: GreatestDistance? = none,
}

pub data Listed { key id: Text, plan: Plan, tally: Tally }
pub data PlacePage { plan: Plan, tally: Tally, cards: List<Card> }

pub fn Plan.new(saved: Neighborhood) -> Plan {
  Neighborhood { name, city, pairs_needed, greatest_distance } = saved
  Plan { name, city, pairs_needed, greatest_distance }
}

export query list(_user: User, db: State) -> List<Listed> {
  claim succeeds and every id: Text {
    if db.neighborhoods.row(id) is not none {
      any place in result { place.id == id }
    }
  }

  access.surveys(db).map(it => Listed { id: it.id, plan: Plan(it.neighborhood), tally: it.tally })
}

export query one(user: User, db: State, id: Text) -> PlacePage {
  survey = access.survey_of(db, id)
  PlacePage {
    plan: Plan(survey.neighborhood),
    tally: survey.tally,
    cards: cards.all_in(db, user, survey),
  }
}

export mutation add(_lead: Staff, edit db: State, edit tx: Tx, plan: Plan) -> Text {
  id = tx.new_id()
  save(edit db, id, plan)
  id
}

export mutation update(_lead: Staff, edit db: State, id: Text, change: Edit<Plan>) -> Plan {
  plan = change.over(Plan(access.neighborhood(db, id)))
  save(edit db, id, plan)
  plan
}

export mutation remove(_lead: Staff, edit db: State, id: Text, seen: Seen<Plan>) {
  seen.check_unchanged(Plan(access.neighborhood(db, id)))
  if db.wells.count_by(it => it.neighborhood, id) > 0 {
    fail calls.invalid(
      "Owners are listed in this neighborhood. To stop recruiting there, set its pairs needed to 0."
    )
  }

  db.neighborhoods.remove(id)
}

fn save(edit db: State, id: Str, plan: Plan) {
  Plan { name, city, pairs_needed, greatest_distance } = plan
  if is_name_taken(db, id, plan) {
    fail calls.invalid(
      "The study already has a neighborhood with that name. If this is another, add its district.",
      field: "name",
    )
  }

  db.neighborhoods.put(id, Neighborhood { name, city, pairs_needed, greatest_distance })
}

fn is_name_taken(db: State, id: Str, plan: Plan) -> Bool {
  db.neighborhoods.all()
    .to_list()
    .any(((other_id, other)) => { other_id != id and names.are_same(other.name, plan.name) })
}
