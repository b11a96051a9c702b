// Confirming pairs, dissolving them, and listing those that there are or could be.
import calls { Seen }
import server/backend { Staff, Tx, User }
import ../share/tally { Tally }
import ./access
import ./cards { Summary }
import ./neighborhoods { Plan }
import ./pairing
import ./roles
import ./state { State }
import ./survey { Entry, Survey }
import ./twins

pub data Pair {
  shallow: Summary,
  deep: Summary,
  confirmed_at: Moment? = none,  // It's none for a pair that's only suggested.
  meters_apart: Int? = none,     // Only a lead gets this, and the next.
  is_too_far: Bool = false,
}

pub data PlacePairs {
  key id: Text,
  plan: Plan,
  tally: Tally,
  confirmed: List<Pair>,
  suggested: List<Pair>,
}

// The two wells can be in either order.
fn Pair.new(db: State, user: User, one: Entry, other: Entry) -> Pair {
  claim if roles.with_rank(user.role) is :lead {
    result.meters_apart == one.well.meters_to(other.well)
  } else {
    result.meters_apart is none and not result.is_too_far
  }

  (shallow, deep) = if one.well.depth is :shallow { (one, other) } else { (other, one) }
  meters_apart = access.meters_apart(user, one.well, other.well)
  greatest = db.neighborhoods.get(one.well.neighborhood_id)?.greatest_distance
  Pair {
    shallow: Summary(user, shallow),
    deep: Summary(user, deep),
    confirmed_at: deep.well.pairing?.confirmed_at,
    meters_apart,
    is_too_far: meters_apart is some(meters) and greatest is some(most) and meters > most,
  }
}

// Each pair that the book has in this neighborhood is among its confirmed pairs.
spec fn has_every_pair(place: PlacePairs, db: State) -> Bool {
  every code: Text {
    if db.wells.row(code) is some(well)
        and well.neighborhood_id == place.id
        and well.depth is :deep
        and well.pairing is some(pairing) {
      any pair in place.confirmed {
        pair.deep.code == code and pair.shallow.code == pairing.partner
      }
    }
  }
}

fn confirmed_pair(db: State, user: User, entry: Entry) -> Pair? {
  claim if succeeds and entry.well.depth is :deep and entry.well.pairing is some(pairing) {
    result is some(pair) and pair.deep.code == entry.code and pair.shallow.code == pairing.partner
  }

  partner = try entry.well.pairing?.partner
  Pair(db, user, entry, access.entry(db, partner))
}

fn PlacePairs.new(db: State, user: User, survey: Survey) -> PlacePairs {
  proved require access.is_true_to_book(survey, db)
  claim if succeeds {
    result.suggested.size == survey.matches.size and every i, pair in result.suggested {
      pair.shallow.code == survey.matches[i].0.code and pair.deep.code == survey.matches[i].1.code
    }
  }

  claim if succeeds { result.id == survey.id and has_every_pair(result, db) }

  proof access.has_every_well(db, survey)
  deep_wells = survey.entries.filter(entry => entry.well.depth is :deep)
  confirmed = deep_wells.filter_map(entry => confirmed_pair(db, user, entry))
  prove every entry in deep_wells {
    if entry.well.pairing is some(pairing) {
      any pair in confirmed {
        pair.deep.code == entry.code and pair.shallow.code == pairing.partner
      }
    }
  }

  PlacePairs {
    id: survey.id,
    plan: Plan(survey.neighborhood),
    tally: survey.tally,
    confirmed,
    suggested: survey.matches.map(((shallow, deep)) => Pair(db, user, shallow, deep)),
  }
}

export query list(user: User, db: State) -> List<PlacePairs> {
  // No neighborhood is left out, whatever it needs, and nor is any of its pairs.
  claim if succeeds {
    every id: Text {
      if db.neighborhoods.row(id) is not none {
        any place in result { place.id == id and has_every_pair(place, db) }
      }
    }
  }

  access.surveys(db).map(survey => PlacePairs(db, user, survey))
}

export query in_place(user: User, db: State, id: Text) -> PlacePairs {
  claim if succeeds { result.id == id and has_every_pair(result, db) }

  PlacePairs(db, user, access.survey_of(db, id))
}

// Gives the pair that a well is in, or else all those that it could join now.
export query of_well(user: User, db: State, code: Text) -> List<Pair> {
  entry = access.entry(db, code)
  if confirmed_pair(db, user, entry) is some(pair) { return [pair] }
  if entry.well.consent is not :agreed { return [] }
  survey = access.survey_of(db, entry.well.neighborhood_id)
  survey.counterparts(entry.well).map(other => Pair(db, user, entry, other))
}

export mutation confirm(lead: Staff, edit db: State, edit tx: Tx, seen: Seen<Pair>) {
  // It pairs the two wells that the lead saw, and leaves every other as it was.
  spec one = seen.value.shallow.code
  spec other = seen.value.deep.code
  claim if succeeds {
    db.wells.row(one)?.pairing?.partner == other
      and db.wells.row(other)?.pairing?.partner == one
      and every code: Text {
        code == one or code == other or db.wells.row(code) == (old db.wells).row(code)
      }
  }

  claim if succeeds {
    db.has_new_line(old db, tx, one, :paired(other), "", 0)
      and db.has_new_line(old db, tx, other, :paired(one), "", 0)
  }

  shallow = access.entry(db, seen.value.shallow.code)
  deep = access.entry(db, seen.value.deep.code)
  pairing.check_pairable(shallow.well, deep.well)
  pairing.check_near(access.neighborhood(db, deep.well.neighborhood_id), shallow.well, deep.well)
  twins.check_none(db, User.of_staff(lead), shallow, deep)
  seen.check_unchanged(Pair(db, User.of_staff(lead), shallow, deep))
  prove one != other
  pairing.set_partner(edit db, edit tx, shallow, deep.code)
  prove db.has_new_line(old db, tx, one, :paired(other), "", 0)
  pairing.set_partner(edit db, edit tx, deep, shallow.code)
}

export mutation dissolve(lead: Staff, edit db: State, edit tx: Tx, seen: Seen<Pair>) {
  spec one = seen.value.shallow.code
  spec other = seen.value.deep.code
  claim if succeeds and (old db).is_valid() {
    db.has_new_line(old db, tx, one, :dissolved(other), "", 0)
      and db.has_new_line(old db, tx, other, :dissolved(one), "", 0)
  }

  deep = access.entry(db, seen.value.deep.code)
  pair = confirmed_pair(db, User.of_staff(lead), deep)
    else fail calls.invalid("That pair has already been dissolved.")
  seen.check_unchanged(pair)
  pairing.free(edit db, edit tx, pair.deep.code, :dissolved(pair.shallow.code))
  prove if (old db).is_valid() {
    one != other and db.has_new_line(old db, tx, other, :dissolved(one), "", 0)
  }

  pairing.free(edit db, edit tx, pair.shallow.code, :dissolved(pair.deep.code))
}
