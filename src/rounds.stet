// Whom to visit next, and who is waiting for those visits.
part rounds_claims

import time
import server/backend { Now, User }
import ../share/places
import ../share/positions { Position }
import ../share/tally { Tally, Worth }
import ../share/terms { Depth }
import ./access
import ./cards { Card }
import ./older_visits
import ./roles
import ./state { State }
import ./survey { Entry, Survey }

pub data LastVisit { day: time.Date, outcome: Text, note: Text }

// An owner who has yet to answer.
pub data Stop {
  card: Card,
  worth: Worth,
  tally: Tally,
  return_on: time.Date?,
  last_visit: LastVisit?,
  address: Text,
  position: Position?,
  phone: Text,
  directions: Text,
}

pub data Round { today: time.Date, stops: List<Stop> }

export query mine(user: User, db: State, now: Now) -> Round {
  claim succeeds == (roles.with_rank(user.role) is not :researcher)
  claim if succeeds {
    every stop in result.stops { is_right_stop(db, user, stop) }
  }

  // No visit that could complete a pair comes after one that couldn't.
  claim if succeeds {
    every i in 1..result.stops.size {
      if could_complete_pair(db, result.stops[i].card.well.code) {
        could_complete_pair(db, result.stops[i - 1].card.well.code)
      }
    }
  }

  // Nobody is left out.
  claim if succeeds and db.is_valid() {
    every code: Text {
      if is_to_visit(db, user, code) { has_stop(result.stops, code) }
    }
  }

  access.check_does_field_work(user)
  today = places.jakarta_date(now)
  Round { today, stops: in_order(all_stops(db, user, access.surveys(db)), today) }
}

fn all_stops(db: State, user: User, surveys: [Survey]) -> List<Stop> {
  proved require every it in surveys { access.is_true_to_book(it, db) }
  claim every stop in result { is_right_stop(db, user, stop) }
  claim every it in surveys { covers(result, db, user, it.id) }

  var stops = List<Stop>()
  for survey in surveys { stops.append(stops_in(db, user, survey)) }
  stops
}

fn stops_in(db: State, user: User, survey: Survey) -> List<Stop> {
  proved require access.is_true_to_book(survey, db)
  claim every stop in result { is_right_stop(db, user, stop) }
  claim covers(result, db, user, survey.id)

  proof access.has_every_well(db, survey)
  survey.entries.filter_map(entry => stop_at(db, user, survey, entry))
}

// Gives none if the owner has answered, or isn't this user's to visit.
fn stop_at(db: State, user: User, survey: Survey, entry: Entry) -> Stop? {
  proved require access.is_true_to_book(survey, db) and survey.entries.has(entry)
  claim if result is some(stop) {
    stop.card.well.code == entry.code and is_right_stop(db, user, stop)
  }

  claim if db.is_filed(entry.code) { (result is not none) == is_to_visit(db, user, entry.code) }

  proof worth_is_true_to_book(db, survey, entry)
  if entry.well.consent is not :undecided { return none }
  contact = try access.contact(db, user, entry.code)
  Stop {
    card: Card(db, user, survey, entry),
    worth: survey.worth(entry),
    tally: survey.tally,
    return_on: entry.well.return_on,
    last_visit: last_visit(db, user, entry.code),
    address: contact.address,
    position: contact.position,
    phone: contact.phone,
    directions: contact.directions,
  }
}

fn last_visit(db: State, user: User, code: Str) -> LastVisit? {
  (outcome, event) = try older_visits.last_visit(db, user, code)
  LastVisit { day: event.day(), outcome: outcome.label, note: event.note }
}

fn in_order(stops: [Stop], today: time.Date) -> List<Stop> {
  claim is_permutation(result, stops)
  claim every i in 1..result.size {
    if result[i].worth is :completes_pair { result[i - 1].worth is :completes_pair }
  }

  claim every i in 1..result.size { may_precede(result[i - 1], result[i], today) }

  // A neighborhood's stops stay together where they can, since crossing Jakarta takes hours.
  var sorted = stops.sorted_by(stop => {
    (
      timing(stop, today),
      -stop.tally.missing(),
      stop.card.neighborhood[..],
      stop.card.well.visit_count,
    )
  })

  sorted.sort_by(stop => Int(stop.worth))  // Stops of equal worth keep the order above.
  sorted
}

// A return visit goes first once its day has come, and last until then.
fn timing(stop: Stop, today: time.Date) -> Int {
  day = stop.return_on else return 1
  if day <= today { 0 } else { 2 }
}

// The willing owners in one neighborhood who are waiting for a well of the `wanted` depth.
pub data Waiting {
  id: Text,
  neighborhood: Text,
  greatest_distance: Int?,
  wanted: Depth,
  owners: List<Card>,
  left_to_ask: Int,  // These are the owners of that depth whose yes would add a pair.
}

// These are the whole team's owners, since anyone may find a counterpart for one.
export query waiting(user: User, db: State) -> List<Waiting> {
  access.surveys(db).flat_map(survey => {
    [Depth.deep, :shallow].filter_map(wanted => waiting_in(db, user, survey, wanted))
  })
}

// Gives none if nobody is waiting for that depth, or if the neighborhood needs no more pairs.
fn waiting_in(db: State, user: User, survey: Survey, wanted: Depth) -> Waiting? {
  proved require access.is_true_to_book(survey, db)
  spec lone = survey.entries.filter(it => it.well.depth != wanted and survey.has_no_counterpart(it))
  claim (result is none) == (lone.size == 0 or survey.tally.missing() == 0)
  claim if result is some(group) {
    group.owners.map(it => it.well.code) == lone.map(it => it.code)
  }

  if survey.tally.missing() == 0 { return none }
  entries = survey.entries.filter(it => it.well.depth != wanted and survey.standing(it) is :waiting)
  if entries.is_empty() { return none }
  prove identical(entries[..], lone)
  prove every it in entries { survey.entries.has(it) }
  owners = entries.map(entry => Card(db, user, survey, entry))
  prove every i, card in owners { card.well.code == lone[i].code }
  Waiting {
    id: survey.id,
    neighborhood: survey.neighborhood.name,
    greatest_distance: survey.neighborhood.greatest_distance,
    wanted,
    owners,
    left_to_ask: survey.entries.count(it => {
      it.well.depth == wanted
        and it.well.consent is :undecided
        and survey.worth(it) is :completes_pair
    }),
  }
}
