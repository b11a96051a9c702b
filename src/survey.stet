// How one neighborhood stands, worked out from its wells. Nothing here is saved.
part survey_claims

import ../share/places { GreatestDistance }
import ../share/tally { Pool, Tally, Worth }
import ../share/terms { Depth, Standing }
import ./matching
import ./nearest
import ./rows { Neighborhood, Well }

pub data Entry { code: Text, well: Well }

pub type Survey {
  pub readonly id: Text,
  pub readonly neighborhood: Neighborhood,
  pub readonly entries: List<Entry>,
  pub readonly tally: Tally,

  // The pairs to suggest to the lead, each as a shallow well and a deep one.
  pub readonly matches: List<(Entry, Entry)>,

  // With a greatest distance, the codes of those whose yes would add a needed pair.
  completing: Set<Text> = Set(),
}
  // It has only this neighborhood's wells, once each.
  claim @entries.all_distinct(entry => entry.code)
  claim every entry in @entries { entry.well.neighborhood_id == @id }
  // The oldest answer is first, by its day and then by when it was saved.
  claim every i, earlier in @entries {
    every j, later in @entries {
      if i < j { not answered_before(later.well, earlier.well) }
    }
  }
  // The tally counts those wells.
  claim @tally.needed == @neighborhood.pairs_needed and counts(@tally, @entries)
  // With no greatest distance, the two lines are matched from their fronts, until one runs out.
  claim if @neighborhood.greatest_distance is none {
    @matches.size == min(line(@entries, :shallow).size, line(@entries, :deep).size)
      and every i, suggested in @matches {
        suggested.0 == line(@entries, :shallow)[i] and suggested.1 == line(@entries, :deep)[i]
      }
  }
  // With one, they're pairs that fit, and no other choice would make more.
  claim if @neighborhood.greatest_distance is some(greatest) {
    @tally.near_matches == @matches.size
      and are_most_pairs(@matches, @entries, greatest)
      and are_completing(@completing, @entries, greatest, @tally.needed - @tally.confirmed)
      and (@completing.is_empty() or @tally.confirmed + @matches.size < @tally.needed)
  } else {
    @tally.near_matches is none
  }

pub fn Survey.new(id: Str, neighborhood: Neighborhood, take entries: List<Entry>) -> Survey {
  proved require entries.all_distinct(entry => entry.code)
  proved require every entry in entries { entry.well.neighborhood_id == id }
  claim result.id == id and result.neighborhood == neighborhood
  claim is_permutation(result.entries, old entries)

  entries.sort_by(entry => (entry.well.consent_day(), entry.well.consent_since))
  (shallow, deep) = (willing(entries, :shallow), willing(entries, :deep))
  var tally = Tally {
    needed: neighborhood.pairs_needed,
    confirmed: entries.count(it => it.well.depth is :deep and it.well.pairing is not none),
    shallow: Pool { willing: shallow.size, undecided: count_undecided(entries, :shallow) },
    deep: Pool { willing: deep.size, undecided: count_undecided(entries, :deep) },
  }

  prove counts(tally, entries)
  greatest = neighborhood.greatest_distance else {
    in_order = List.filled_by(tally.matches(), i => (shallow[i], deep[i]))
    return Survey { id, neighborhood, entries, tally, matches: in_order }
  }

  matches = nearest.suggest(shallow, deep, greatest)
  tally.near_matches = matches.size
  completing = completing_codes(entries, matches, greatest, tally.needed - tally.confirmed)
  Survey { id, neighborhood, entries, tally, matches, completing }
}

fn completing_codes(
  entries: [Entry],
  matches: [(Entry, Entry)],
  greatest: GreatestDistance,
  room: Int,
) -> Set<Text> {
  proved require entries.all_distinct(entry => entry.code)
  claim are_most_pairs(matches, entries, greatest)
    and are_completing(result, entries, greatest, room)
  claim result.is_empty() or matches.size < room

  (shallow, deep) = (willing(entries, :shallow), willing(entries, :deep))
  deep_first = matches.map(pair => (pair.1, pair.0))
  of_deep = matching.completing(shallow, deep, matches, undecided(entries, :deep), greatest, room)
  of_shallow =
    matching.completing(deep, shallow, deep_first, undecided(entries, :shallow), greatest, room)
  prove identical(shallow[..], line(entries, :shallow))
    and identical(deep[..], line(entries, :deep))
  found = of_deep + of_shallow
  prove every it in found { entries.has(it) }
  prove every it in entries {
    if it.well.consent is :undecided {
      found.has(it) == adds_near_pair(it, entries, greatest, room)
    }
  }

  codes = Set.of(found.map(entry => copy entry.code))
  prove every it in entries { codes.has(it.code) == found.has(it) }
  codes
}

// The owners of this depth who have agreed, and aren't in a pair.
fn willing(entries: [Entry], depth: Depth) -> List<Entry> {
  entries.filter(
    it => it.well.depth == depth and it.well.consent is :agreed and it.well.pairing is none
  )
}

fn count_undecided(entries: [Entry], depth: Depth) -> Size {
  entries.count(it => it.well.depth == depth and it.well.consent is :undecided)
}

fn undecided(entries: [Entry], depth: Depth) -> List<Entry> {
  entries.filter(it => it.well.depth == depth and it.well.consent is :undecided)
}

// What a yes would be worth, from an owner who has yet to answer.
pub fn Survey.worth(self, entry: Entry) -> Worth {
  proved require @entries.has(entry) and entry.well.consent is :undecided
  claim if @neighborhood.greatest_distance is some(greatest) {
    (result is :completes_pair)
        == adds_near_pair(entry, @entries, greatest, @tally.needed - @tally.confirmed)
      and (result is :spare) == (@tally.confirmed + @matches.size >= @tally.needed)
  } else {
    result == @tally.worth(entry.well.depth)
  }

  if not @tally.has_greatest_distance() { return @tally.worth(entry.well.depth) }
  if @completing.has(entry.code) { return :completes_pair }
  if @tally.missing() > 0 { :starts_pair } else { :spare }
}

// The wells that this one could be paired with now.
pub fn Survey.counterparts(self, well: Well) -> List<Entry> {
  others = willing(@entries, well.depth.other())
  greatest = @neighborhood.greatest_distance else return others
  others.filter(other => well.is_within(greatest, other.well))
}

pub fn Survey.standing(self, entry: Entry) -> Standing {
  proved require @entries.has(entry)
  claim (result is :waiting) == @has_no_counterpart(entry)
  claim (result is :waiting | :ready) == is_free(entry.well)

  match entry.well.consent {
    :undecided => if entry.well.visit_count == 0 { :not_visited } else { :undecided }
    :agreed if entry.well.pairing is not none => :paired
    :agreed => if @is_matched(entry.code) { :ready } else { :waiting }
    :refused => :refused
    :withdrawn => :withdrawn
  }
}

pub fn Survey.needs_position(self, well: Well) -> Bool {
  @neighborhood.greatest_distance is not none
    and well.consent is :agreed
    and well.pairing is none
    and well.square is none
}

fn Survey.is_matched(self, code: Str) -> Bool {
  @matches.any(((shallow, deep)) => shallow.code == code or deep.code == code)
}
