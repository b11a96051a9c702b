// The edits that put wells into a pair, and take them out of one.
import calls
import server/backend { Tx }
import ../share/terms
import ./rows { Happening, Neighborhood, Pairing, Well }
import ./state { State }
import ./survey { Entry }

// The store's rules would all hold if every pair were refused, so this claims exactly which aren't.
pub fn check_pairable(one: Well, other: Well) {
  claim succeeds
    == (one.consent is :agreed
      and other.consent is :agreed
      and one.pairing is none
      and other.pairing is none
      and one.depth != other.depth
      and one.neighborhood_id == other.neighborhood_id
      and state.has_true_depth(one)
      and state.has_true_depth(other))

  // The study would learn nothing from a pair whose shallow well went as far down as its deep one.
  claim if succeeds and one.meters is some(first) and other.meters is some(second) {
    if one.depth is :shallow { first < second } else { second < first }
  }

  check_available(one)
  check_available(other)
  if one.depth == other.depth {
    fail calls.invalid("A pair needs one deep well and one shallow well.")
  }

  if one.neighborhood_id != other.neighborhood_id {
    fail calls.invalid("Both wells have to be in the same neighborhood.")
  }
}

fn check_available(well: Well) {
  if well.pairing is not none { fail calls.invalid("{well.owner} is already in a pair.") }
  if well.consent is :withdrawn { fail calls.invalid("{well.owner} has withdrawn.") }
  if well.consent is not :agreed { fail calls.invalid("{well.owner} hasn't agreed.") }

  // Only an older release could save such a well.
  if well.meters is some(meters) and not well.depth.allows(meters) {
    fail calls.invalid(
      "{well.owner}'s well is listed as {well.depth.name}, but as {meters} m. {terms.depth_boundary()} Correct the entry first."
    )
  }
}

pub fn check_near(place: Neighborhood, one: Well, other: Well) {
  claim succeeds == state.are_near_enough(place, one, other)
  claim succeeds == state.are_near_enough(place, other, one)

  prove if one.square is some(here) and other.square is some(there) {
    here.meters_to(there) == there.meters_to(here)
  }

  greatest = place.greatest_distance else return
  limit: Text = "{place.name}'s greatest distance is {greatest.with_commas()} m"
  meters = one.meters_to(other) else {
    lacking = if one.square is none { one.owner } else { other.owner }
    fail calls.invalid("{lacking}'s well needs a position, since {limit}.")
  }

  if meters > greatest {
    fail calls.invalid("These wells are {meters.with_commas()} m apart, and {limit}.")
  }
}

// Puts one well into a pair. The same change has to put its partner in too.
pub fn set_partner(edit db: State, edit tx: Tx, entry: Entry, partner: Str) {
  db.wells.put(entry.code, Well {
    ..entry.well,
    pairing: Pairing { partner, confirmed_at: tx.now },
  })

  db.add_to_history(edit tx, entry.code, :paired(partner))
}

// Takes one well out of its pair. The same change has to take its partner out too. The owner keeps
// the date of their agreement, and so their place in line.
pub fn free(edit db: State, edit tx: Tx, code: Str, why: Happening) {
  well = db.wells.get(code) else panic("a paired well is never removed")
  db.wells.put(code, Well { ..well, pairing: none })
  db.add_to_history(edit tx, code, why)
}
