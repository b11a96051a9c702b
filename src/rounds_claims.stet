// The terms that a round's claims are written in. They read the saved wells, and not a tally.
part of rounds

// How many of its needed pairs a neighborhood could make, if that many more owners agreed and any
// two could be a pair.
spec fn pairs_possible(db: State, id: Str, more_shallow: Int, more_deep: Int) -> Int {
  wells = access.wells_in(db, id)
  shallow = survey.line(wells, :shallow).size + more_shallow
  deep = survey.line(wells, :deep).size + more_deep
  min(db.neighborhoods.row(id)?.pairs_needed else 0, survey.pairs_among(wells) + min(shallow, deep))
}

spec fn could_complete_pair(db: State, code: Str) -> Bool {
  opaque

  well = db.wells.row(code) else return false
  if db.neighborhoods.row(well.neighborhood_id) is some(place)
      and place.greatest_distance is some(greatest) {
    wells = access.wells_in(db, well.neighborhood_id)
    room = place.pairs_needed - survey.pairs_among(wells)
    return survey.adds_near_pair(Entry { code, well }, wells, greatest, room)
  }

  pairs_possible(db, well.neighborhood_id, Int(well.depth is :shallow), Int(well.depth is :deep))
    > pairs_possible(db, well.neighborhood_id, 0, 0)
}

spec fn is_to_visit(db: State, user: User, code: Str) -> Bool {
  db.wells.row(code)?.consent == :undecided and access.is_entrusted(db, user, code)
}

// The owner has yet to answer, and the stop says truly whether it could complete a pair. It's also
// this user's to make, and has that owner's own address and position.
spec fn is_right_stop(db: State, user: User, stop: Stop) -> Bool {
  opaque

  code = stop.card.well.code
  db.wells.row(code)?.consent == :undecided
    and (stop.worth is :completes_pair) == could_complete_pair(db, code)
    and if db.is_filed(code) {
      access.is_entrusted(db, user, code)
        and access.contact(db, user, code)?.address == stop.address
        and access.contact(db, user, code)?.position == stop.position
    }
}

// Spares come last. Within a group, a return visit that's due is first, and a later one is last.
spec fn may_precede(first: Stop, second: Stop, today: time.Date) -> Bool {
  if first.worth != second.worth {
    return first.worth is :completes_pair or second.worth is :spare
  }

  (if is_due(second, today) { is_due(first, today) })
    and (if is_put_off(first, today) { is_put_off(second, today) })
}

spec fn is_due(stop: Stop, today: time.Date) -> Bool {
  stop.return_on is some(day) and day <= today
}

spec fn is_put_off(stop: Stop, today: time.Date) -> Bool {
  stop.return_on is some(day) and day > today
}

spec fn has_stop(stops: [Stop], code: Str) -> Bool {
  any stop in stops { stop.card.well.code == code }
}

// There's a stop for everyone whom the user has to visit in this neighborhood.
spec fn covers(stops: [Stop], db: State, user: User, id: Str) -> Bool {
  every code: Text {
    if is_to_visit(db, user, code)
        and db.is_filed(code)
        and db.wells.row(code)?.neighborhood_id == id {
      has_stop(stops, code)
    }
  }
}

proof fn worth_is_true_to_book(db: State, place: Survey, entry: Entry) {
  require access.is_true_to_book(place, db) and place.entries.has(entry)
  claim db.wells.row(entry.code) == entry.well
  claim if entry.well.consent is :undecided {
    (place.worth(entry) is :completes_pair) == could_complete_pair(db, entry.code)
  }

  wells = access.wells_in(db, place.id)
  survey.order_changes_no_count(place.tally, place.entries, wells)
  if place.neighborhood.greatest_distance is some(greatest) {
    survey.order_changes_no_worth(
      entry,
      place.entries,
      wells,
      greatest,
      place.tally.needed - place.tally.confirmed,
    )
  }
}
