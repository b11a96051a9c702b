// The terms that a survey's claims are written in, and the harms that those rule out. None of this
// calls the code's helpers, so that one slip can't change both.
part of survey

pub spec fn is_free(well: Well) -> Bool { well.consent is :agreed and well.pairing is none }

pub spec fn answered_before(one: Well, other: Well) -> Bool {
  opaque

  one.consent_day() < other.consent_day()
    or (one.consent_day() == other.consent_day() and one.consent_since < other.consent_since)
}

// Those of one depth who are in line for a pair.
pub spec fn line(entries: [Entry], depth: Depth) -> [Entry] {
  entries.filter(it => is_free(it.well) and it.well.depth == depth)
}

pub spec fn unanswered(entries: [Entry], depth: Depth) -> Int {
  entries.count(it => it.well.consent is :undecided and it.well.depth == depth)
}

// Each pair has one deep well.
pub spec fn pairs_among(entries: [Entry]) -> Int {
  entries.count(it => it.well.pairing is not none and it.well.depth is :deep)
}

pub spec fn counts(tally: Tally, entries: [Entry]) -> Bool {
  tally.confirmed == pairs_among(entries)
    and tally.shallow.willing == line(entries, :shallow).size
    and tally.deep.willing == line(entries, :deep).size
    and tally.shallow.undecided == unanswered(entries, :shallow)
    and tally.deep.undecided == unanswered(entries, :deep)
}

pub spec fn are_most_pairs(
  matches: [(Entry, Entry)],
  entries: [Entry],
  greatest: GreatestDistance,
) -> Bool {
  opaque

  (shallow, deep) = (line(entries, :shallow), line(entries, :deep))
  matching.is_pairing(matches, shallow, deep, greatest)
    and matching.is_most(matches.size, shallow, deep, greatest)
}

// `room` is how many more pairs the neighborhood needs.
pub spec fn adds_near_pair(
  hopeful: Entry,
  entries: [Entry],
  greatest: GreatestDistance,
  room: Int,
) -> Bool {
  depth = hopeful.well.depth
  others = line(entries, if depth is :deep { :shallow } else { :deep })
  matching.adds_pair(hopeful, others, line(entries, depth), greatest, room)
}

spec fn are_completing(
  codes: Set<Text>,
  entries: [Entry],
  greatest: GreatestDistance,
  room: Int,
) -> Bool {
  opaque

  every entry in entries {
    if entry.well.consent is :undecided {
      codes.has(entry.code) == adds_near_pair(entry, entries, greatest, room)
    }
  }
}

// It would waste the lead's time to suggest two wells that don't fit, or one well twice.
pub proof fn every_suggestion_fits(survey: Survey) {
  claim every (shallow, deep) in survey.matches {
    survey.entries.has(shallow)
      and survey.entries.has(deep)
      and could_pair(survey.neighborhood, shallow.well, deep.well)
  }

  claim survey.matches.all_distinct(it => it.0.code)
  claim survey.matches.all_distinct(it => it.1.code)
}

// The study would lose a pair if two owners were each left waiting for the other.
pub proof fn no_two_wait_for_each_other(survey: Survey, shallow: Entry, deep: Entry) {
  require survey.entries.has(shallow) and survey.entries.has(deep)
  require could_pair(survey.neighborhood, shallow.well, deep.well)
  claim survey.standing(shallow) is :ready or survey.standing(deep) is :ready

  if survey.neighborhood.greatest_distance is some(greatest) {
    more = matching.Pairs { list: survey.matches + [(shallow, deep)] }
    prove not matching.is_pairing(
      more.list,
      line(survey.entries, :shallow),
      line(survey.entries, :deep),
      greatest,
    )
  }
}

// An owner who had nobody to pair with, and no mark, would be forgotten.
pub proof fn a_lone_owner_is_marked(survey: Survey, entry: Entry) {
  require survey.entries.has(entry) and is_free(entry.well)
  require every other in survey.entries {
    not could_pair(survey.neighborhood, entry.well, other.well)
      and not could_pair(survey.neighborhood, other.well, entry.well)
  }

  claim survey.standing(entry) is :waiting

  every_suggestion_fits(survey)
}

// It would be unfair to leave an owner waiting, and suggest one who agreed later. With a greatest
// distance, the later one may be the only one who is near enough.
pub proof fn nobody_is_passed_over(survey: Survey, earlier: Entry, later: Entry) {
  require survey.entries.has(earlier) and survey.entries.has(later)
  require survey.neighborhood.greatest_distance is none
  require earlier.well.depth == later.well.depth
  require answered_before(earlier.well, later.well)
  claim not (survey.standing(earlier) is :waiting and survey.standing(later) is :ready)
}

pub spec fn could_pair(place: Neighborhood, shallow: Well, deep: Well) -> Bool {
  is_free(shallow)
    and is_free(deep)
    and shallow.depth is :shallow
    and deep.depth is :deep
    and shallow.neighborhood_id == deep.neighborhood_id
    and if place.greatest_distance is some(greatest) {
      shallow.square is some(here)
        and deep.square is some(there)
        and here.meters_to(there) <= greatest
    }
}

// With no greatest distance, an owner has no counterpart if they're further back in their line than
// the other line is long. With one, they have none if they're in no suggestion.
pub spec fn Survey.has_no_counterpart(self, entry: Entry) -> Bool {
  if @neighborhood.greatest_distance is not none {
    return is_free(entry.well) and every pair in @matches { pair.0 != entry and pair.1 != entry }
  }

  own = line(@entries, entry.well.depth)
  others = line(@entries, if entry.well.depth is :deep { :shallow } else { :deep })
  any place in others.size..own.size { own[place] == entry }
}

// Two lists that have the same entries, once each, differ only in their order.
pub proof fn same_entries(one: [Entry], other: [Entry]) {
  require one.all_distinct(it => it.code) and other.all_distinct(it => it.code)
  require every it in one { other.has(it) }
  require every it in other { one.has(it) }
  claim is_permutation(one, other)
}

pub proof fn order_changes_no_count(tally: Tally, one: [Entry], other: [Entry]) {
  require is_permutation(one, other) and counts(tally, one)
  claim counts(tally, other)
}

pub proof fn order_changes_no_worth(
  hopeful: Entry,
  one: [Entry],
  other: [Entry],
  greatest: GreatestDistance,
  room: Int,
) {
  require is_permutation(one, other)
  claim adds_near_pair(hopeful, one, greatest, room)
    == adds_near_pair(hopeful, other, greatest, room)

  (own, opposite) = (hopeful.well.depth, hopeful.well.depth.other())
  matching.order_adds_nothing(
    hopeful,
    line(one, opposite),
    line(one, own),
    line(other, opposite),
    line(other, own),
    greatest,
    room,
  )
}
