// What the scenes share. Each helper makes the calls that the page would.
import calls { Edit, ExportCall, Seen }
import test_tabs { BrowserTab }
import time
import server/scenarios { TestClient }
import ../share/places { GreatestDistance, PlaceName, Target }
import ../share/positions { Position }
import ../share/terms { Depth, Outcome }
import ./account { signed_in }
import ./assignments { Assignment }
import ./cards { Card }
import ./neighborhoods { Plan }
import ./owners { Details }
import ./pairs { Pair }
import ./people { invited }
import ./visits { Visit }
import ./rounds

// Returns the neighborhood's id.
pub fn add_place(lead: TestClient, name: PlaceName, pairs_needed: Target) -> Text {
  lead.send(Server.neighborhoods.add(Plan { name, city: :north, pairs_needed }))
}

pub fn set_target(lead: TestClient, id: Str, pairs_needed: Target) {
  plan = lead.send(Server.neighborhoods.one(id)).plan
  _ = lead.send(Server.neighborhoods.update(id, Edit.of(plan, Plan { ..plan, pairs_needed })))
}

pub fn set_greatest(lead: TestClient, id: Str, greatest_distance: GreatestDistance?) {
  plan = lead.send(Server.neighborhoods.one(id)).plan
  _ = lead.send(Server.neighborhoods.update(id, Edit.of(plan, Plan { ..plan, greatest_distance })))
}

// A lead, two field workers, and a neighborhood that needs two pairs.
pub data Study { lead: TestClient, sari: TestClient, budi: TestClient, pluit: Text }

pub fn start_study() -> Study {
  lead = signed_in("lead")
  pluit = add_place(lead, "Pluit", 2)
  Study { lead, sari: invited("Sari").0, budi: invited("Budi").0, pluit }
}

// The same, with a greatest distance of 500 m.
pub fn start_near_study() -> Study {
  study = start_study()
  set_greatest(study.lead, study.pluit, 500)
  study
}

pub fn details_of(owner: Str, neighborhood_id: Str, depth: Depth) -> Details {
  Details { owner, neighborhood_id, depth, address: "Jl. {owner} 1" }
}

// Returns the well's code.
pub fn list_owner(
  worker: TestClient,
  owner: Str,
  place: Str,
  depth: Depth,
  position: Position? = none,
  address: Str? = none,
) -> Text {
  usual = details_of(owner, place, depth)
  worker.send(Server.owners.add(Details { ..usual, position, address: address else usual.address }))
}

pub fn position_of(text: Str) -> Position { Position.read(text) else panic("not a position") }

// Spots go eastward, 110 m apart.
pub fn spot(number: Int) -> Position { position_of("-6.1205, 106.{780 + number}5") }

pub fn card_of(viewer: TestClient, code: Str) -> Card { viewer.send(Server.owners.one(code)).card }

pub fn details_at(viewer: TestClient, code: Str) -> Details {
  viewer.send(Server.owners.one(code)).details else panic("they may not see this entry")
}

// The call that corrects an entry, from a screen that's up to date.
pub fn correcting(worker: TestClient, code: Str, now: Details) -> ExportCall<Details> {
  Server.owners.correct(code, Edit.of(details_at(worker, code), now))
}

pub fn moving(worker: TestClient, code: Str, position: Position?) -> ExportCall<Details> {
  correcting(worker, code, Details { ..details_at(worker, code), position })
}

// What each line of a history says, newest first.
pub fn history_of(viewer: TestClient, code: Str) -> List<Text> {
  viewer.send(Server.visits.history(code)).map(line => copy line.what)
}

// Corrects the entry of a shallow well's owner, Ani, and says whether the reply has her address.
// Each call has the same key, so the server takes any but the first as a repeat.
pub fn correction_shows_address(worker: TestClient, code: Str, place: Str) -> Bool {
  was = details_of("Ani", place, :shallow)
  call = Server.owners.correct(code, Edit.of(was, Details { ..was, meters: 9 }))
  worker.with_header("idempotency-key", "a-correction").post_call(call).contains(was.address)
}

// The call that records a visit, from a screen that's up to date.
pub fn visiting(worker: TestClient, code: Str, visit: Visit) -> ExportCall<()> {
  Server.visits.record(Seen.of(card_of(worker, code).well), visit)
}

// Takes a day of 2027, as in "02-26".
pub fn day_of(text: Str) -> time.Date { time.Date.parse("2027-{text}") else panic("not a day") }

// How late a visit may be saved. This isn't rows.DaysLate, so that a slip there shows in a test.
pub type DaysAgo = Int where 0 <= it <= 14

// The visit is today's, unless it's given a day.
pub fn answer(worker: TestClient, code: Str, outcome: Outcome, day: Str? = none) {
  worker.send(visiting(worker, code, Visit { outcome, day: day.map(it => day_of(it)) }))
}

// Lists an owner who then agrees, and returns their well's code.
pub fn recruit(
  worker: TestClient,
  owner: Str,
  place: Str,
  depth: Depth,
  position: Position? = none,
  day: Str? = none,
) -> Text {
  code = list_owner(worker, owner, place, depth, position: position)
  answer(worker, code, :agreed, day: day)
  code
}

// The call that confirms a pair, from a screen that's up to date.
pub fn confirming(viewer: TestClient, shallow: Str, deep: Str) -> ExportCall<()> {
  pair = Pair { shallow: card_of(viewer, shallow).well, deep: card_of(viewer, deep).well }
  offered = viewer.send(Server.pairs.of_well(shallow)).first_where(it => it.deep.code == deep)
  Server.pairs.confirm(Seen.of(Pair { ..pair, meters_apart: offered?.meters_apart }))
}

// The call that hands owners to a worker, from a screen that's up to date.
pub fn assigning(viewer: TestClient, codes: [Text], worker_id: Str) -> ExportCall<()> {
  chosen = codes.map(code => Assignment { code, worker: card_of(viewer, code).worker })
  Server.assignments.assign(Seen.of(chosen), worker_id)
}

// Each confirmed pair in the study, as in "Ani + Hotel".
pub fn pairs_of(lead: TestClient) -> List<Text> {
  confirmed = lead.send(Server.pairs.list()).flat_map(place => copy place.confirmed)
  confirmed.map(pair => Text("{pair.shallow.name} + {pair.deep.name}"))
}

pub fn suggestions_in(lead: TestClient, place: Str) -> List<Text> {
  suggested = lead.send(Server.pairs.in_place(place)).suggested
  suggested.map(pair => Text("{pair.shallow.name} + {pair.deep.name}"))
}

// The names of those who are waiting where pairs are still needed, in order.
pub fn waiting_names(viewer: TestClient) -> List<Text> {
  viewer.send(Server.rounds.waiting()).flat_map(group => group.owners.map(it => copy it.well.name))
}

// Each of their visits to make, in order, as in "Hotel completes_pair".
pub fn stops_of(worker: TestClient) -> List<Text> {
  worker.send(Server.rounds.mine()).stops
    .map(stop => Text("{stop.card.well.name} {stop.worth.name}"))
}

// ## An owner's form

pub const position_field = "Position (optional)"

// What to enter in the form. A field that's empty here is left as it is.
pub data Typing {
  neighborhood: Text = "",
  owner: Text = "Ani",
  depth: Depth = :shallow,
  meters: Text = "",
  address: Text = "Gang Tuna 7",
  position: Text = "",
  phone: Text = "",
  directions: Text = "",
}

// The label of each text field, and its text.
pub fn Typing.texts(self) -> List<(Text, Text)> {
  [
    ("Owner's name", @owner), ("Depth in meters (optional)", @meters), ("Address", @address),
    (position_field, @position), ("Phone (optional)", @phone),
    ("Directions (optional)", @directions),
  ]
}

pub fn fill_in_owner(tab: BrowserTab, typing: Typing = Typing {}) {
  if not typing.neighborhood.is_empty() {
    tab.type("Neighborhood", "{typing.neighborhood}, North Jakarta")
  }

  tab.click(typing.depth.label)
  for (field, text) in typing.texts() {
    if not text.is_empty() { tab.type(field, text) }
  }
}
