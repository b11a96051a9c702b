// Plays generated steps on the real server, and on a plain model that's written from NOTES.md. The
// model shares none of the server's logic.
import calls { Seen }
import server/scenarios { TestClient }
import ../share/terms { Consent, Depth, Outcome }
import ./main { play }
import ./nearest { Cell, are_near, model_pairs }
import ./neighborhoods
import ./pairs
import ./rounds
import ./scenes {
  DaysAgo, Study, add_place, confirming, day_of, list_owner, moving, pairs_of, set_greatest,
  set_target, spot, start_study, visiting,
}
import ./owners
import ./visits { Visit }

with scenarios

type WellIndex = Int where 0 <= it < 8
type Spot = Int where 0 <= it < 12
type Needed = Int where 0 <= it <= 3

// An owner who is told to `say_no` refuses or withdraws, whichever fits.
type Step =
  | say_yes(owner: WellIndex, DaysAgo)
  | say_no(owner: WellIndex, DaysAgo)
  | confirm(one: WellIndex, other: WellIndex)
  | dissolve(WellIndex)
  | set_target(is_first: Bool, Needed)
  | move(WellIndex, Spot?)
  | set_greatest(is_set: Bool)

data ModelWell {
  place: Int,
  depth: Depth,
  consent: Consent = :undecided,
  partner: Int? = none,
  cell: Cell,
  day: Int = 0,  // Today is 0, and yesterday is -1.
  turn: Int = 0,
  days_of_noes: List<Int> = [],
}

data Place { id: Text, target: Needed, has_greatest: Bool = false }

// Six wells are in the first neighborhood and two in the second, and every other one is deep.
fn first_wells() -> List<ModelWell> {
  List.filled_by(8, i => ModelWell {
    place: i / 6,
    depth: if i % 2 == 0 { :shallow } else { :deep },
    cell: if i == 5 { none } else { (0, [4, 5, 9, 0, 7, 0, 0, 11][i]) },
  })
}

fn code_at(index: Int) -> Text { "W-00{index + 1}" }

fn fit(places: [Place], one: ModelWell, other: ModelWell) -> Bool {
  one.place == other.place
    and one.depth != other.depth
    and (not places[one.place].has_greatest or are_near(one.cell, other.cell, 500))
    and [one, other].all(well => well.consent is :agreed and well.partner is none)
}

fn in_line(wells: [ModelWell], place: Int, depth: Depth) -> List<Int> {
  List
    .filled_by(wells.size, i => Int(i))
    .filter(i => wells[i].place == place and wells[i].depth == depth)
    .filter(i => wells[i].consent is :agreed and wells[i].partner is none)
    .sorted_by(i => (wells[i].day, wells[i].turn))
}

fn suggestions(wells: [ModelWell], places: [Place], place: Int) -> List<(Int, Int)> {
  (shallow, deep) = (in_line(wells, place, :shallow), in_line(wells, place, :deep))
  if not places[place].has_greatest {
    return List.filled_by(min(shallow.size, deep.size), i => (shallow[i], deep[i]))
  }

  model_pairs(shallow.map(i => wells[i].cell), deep.map(i => wells[i].cell), 500)
    .map(((i, j)) => (shallow[i], deep[j]))
}

fn with_every_pair_made(take wells: List<ModelWell>, places: [Place]) -> List<ModelWell> {
  for place in 0..places.size {
    for (i, j) in suggestions(wells, places, place) {
      (wells[i].partner, wells[j].partner) = (j, i)
    }
  }

  wells
}

fn needed_pairs_possible(wells: List<ModelWell>, places: [Place], place: Int) -> Int {
  in_pairs = with_every_pair_made(wells, places)
    .count(well => well.place == place and well.partner is not none)
  min(in_pairs / 2, places[place].target)
}

fn could_complete_pair(wells: List<ModelWell>, places: [Place], index: Int) -> Bool {
  var after_yes = copy wells
  after_yes[index].consent = :agreed
  place = wells[index].place

  // An owner with no position could be beside any well.
  cells = if wells[index].cell is none { wells.map(it => it.cell) } else { [wells[index].cell] }

  cells.any(cell => {
    after_yes[index].cell = cell
    needed_pairs_possible(after_yes, places, place) > needed_pairs_possible(wells, places, place)
  })
}

fn unpair(edit wells: List<ModelWell>, index: Int) {
  if wells[index].partner.take() is some(partner) { wells[partner].partner = none }
}

fn is_recorded(worker: TestClient, index: Int, outcome: Outcome, days_ago: DaysAgo) -> Bool {
  visit = Visit { outcome, day: day_of("03-01").plus_days(-days_ago) }
  worker.post_call(visiting(worker, code_at(index), visit)).status() == 200
}

fn take_step(study: Study, edit wells: List<ModelWell>, edit places: List<Place>, step: Step) {
  Study { lead, sari, .. } = study
  match step {
    :say_yes(i, days_ago) if wells[i].consent is not :agreed => {
      is_outdated = wells[i].days_of_noes.any(day => day > -days_ago)
      expect is_recorded(sari, i, :agreed, days_ago) != is_outdated
      if is_outdated { return }
      wells[i].day = -days_ago
      wells[i].consent = :agreed
      wells[i].turn = (wells.map(well => well.turn).max() else 0) + 1
    }
    :say_no(i, days_ago) if wells[i].consent is :agreed => {
      expect is_recorded(sari, i, :withdrew, days_ago)
      wells[i].consent = :withdrawn
      wells[i].days_of_noes.push(-days_ago)
      unpair(edit wells, i)
    }
    :say_no(i, days_ago) => {
      expect is_recorded(sari, i, :refused, days_ago)
      if wells[i].consent is :undecided { wells[i].consent = :refused }
      wells[i].days_of_noes.push(-days_ago)
    }
    :confirm(one, other) => {
      (i, j) = if wells[one].depth is :shallow { (one, other) } else { (other, one) }
      is_accepted = lead.post_call(confirming(lead, code_at(i), code_at(j))).status() == 200
      expect is_accepted == fit(places, wells[i], wells[j])
      if is_accepted { (wells[i].partner, wells[j].partner) = (j, i) }
    }
    :dissolve(i) if wells[i].partner is not none => {
      lead.send(Server.pairs.dissolve(Seen.of(lead.send(Server.pairs.of_well(code_at(i)))[0])))
      unpair(edit wells, i)
    }
    :set_target(is_first, target) => {
      edit place = places[if is_first { 0 } else { 1 }]
      set_target(lead, place.id, target)
      place.target = target
    }
    :move(i, to) => {
      _ = lead.send(moving(lead, code_at(i), to.map(it => spot(it))))
      wells[i].cell = to.map(it => (0, Int(it)))
    }
    :set_greatest(is_set) => {
      set_greatest(lead, places[0].id, if is_set { 500 } else { none })
      places[0].has_greatest = is_set
    }
    else => {}
  }
}

// Each list that goes by neighborhood has all that it should of this one.
fn compare_place(lead: TestClient, wells: List<ModelWell>, places: [Place], place: Int) {
  id = places[place].id
  in_pairs = wells.count(well => well.place == place and well.partner is not none)
  at_best = with_every_pair_made(wells, places)
    .filter(well => well.place == place and well.consent is :agreed)
  left_over = at_best.count(well => well.partner is none)

  own = lead.send(Server.pairs.in_place(id))
  expect (own.confirmed.size * 2, own.suggested.size * 2)
    == (in_pairs, at_best.size - left_over - in_pairs)
  expect own.suggested.map(pair => Text("{pair.shallow.name} + {pair.deep.name}"))
    == suggestions(wells, places, place).map(((i, j)) => Text("{i} + {j}"))
  expect own.tally.waiting() == left_over
  expect own.tally.missing() == places[place].target - needed_pairs_possible(wells, places, place)
  expect lead.send(Server.pairs.list()).filter(it => it.id == id) == [own]
  expect lead.send(Server.neighborhoods.list()).count(it => it.id == id) == 1

  needs_more = needed_pairs_possible(wells, places, place) < places[place].target
  expect lead.send(Server.rounds.waiting()).filter(it => it.id == id).sum(it => it.owners.size)
    == if needs_more { left_over } else { 0 }
}

fn compare(lead: TestClient, wells: List<ModelWell>, places: [Place]) {
  for place in 0..places.size { compare_place(lead, wells, places, place) }

  var confirmed = List<Text>(), completing = List<Text>()
  for i, well in wells {
    if well.depth is :shallow and well.partner is some(j) { confirmed.push("{i} + {j}") }
    if well.consent is :undecided and could_complete_pair(wells, places, i) {
      completing.push("{i}")
    }
  }

  expect pairs_of(lead).sorted() == confirmed
  stops = lead.send(Server.rounds.mine()).stops
  expect stops.size == wells.count(well => well.consent is :undecided)
  expect stops.count(stop => stop.worth is :completes_pair) == completing.size
  expect stops[..completing.size].map(stop => stop.card.well.name).sorted() == completing

  left_over = with_every_pair_made(wells, places)
    .count(well => well.consent is :agreed and well.partner is none)
  expect lead.send(Server.owners.list()).count(card => card.standing is :waiting) == left_over
}

test "pairs, waiting owners and the order of visits match a plain model" (
  has_greatest: Bool,
  steps: List<Step>,
) {
  set_time_limit(5m)
  play(() => {
    study = start_study()
    var places: List<Place> = [
      Place { id: study.pluit, target: 2 },
      Place { id: add_place(study.lead, "Ancol", 1), target: 1 },
    ]
    var wells = first_wells()
    for i, well in wells {
      _ = list_owner(
        study.sari,
        "{i}",
        places[well.place].id,
        well.depth,
        position: well.cell.map(it => spot(it.1)),
      )
    }

    // Each run opens with a pair and a waiting owner, so that even a short one has those to upset.
    opening: List<Step> = [
      :say_yes(0, 0),
      :say_yes(1, 3),
      :confirm(0, 1),
      :say_yes(2, 0),
      :set_greatest(has_greatest),
    ]

    // It closes with every target, from none to more than its wells could meet.
    closing: List<Step> = [0, 1, 2, 3].map(target => Step.set_target(true, target))
    for step in opening + steps + closing {
      take_step(study, edit wells, edit places, step)
      compare(study.lead, wells, places)
    }
  })
}
