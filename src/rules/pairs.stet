// The rules on making a pair, and on ending one. `State.invariants` says what a pair is.
part of state

fn pair_rules(before: State, after: State, edit tx: Tx) {
  State { neighborhoods, wells, .. } = after

  no_new_pairs = wells.all_new_values(before.wells, well => well.pairing, it => it is none)
  kept_confirming = tx.keeps_rule("only the lead confirms a pair", is_lead(tx) or no_new_pairs)
  proved require kept_confirming

  // A pair that's already confirmed stays, whatever is listed later.
  are_listed_once = wells.all_changes(before.wells, (code, was, now) => {
    not joins_pair(was, now) or not after.has_twin(tx, code)
  })

  kept_twins = tx.keeps_rule("no pair is confirmed with a well that has a twin", are_listed_once)
  proved require kept_twins

  // This isn't an invariant, since an older release may have saved or paired such a well.
  depths_agree = wells.all_changes(before.wells, (_, was, now) => {
    well = now else return true
    is_as_before = was?.depth == well.depth and was?.meters == well.meters
    has_true_depth(well) or (is_as_before and not joins_pair(was, now))
  })

  kept_depths = tx.keeps_rule("a new depth, or a new pair's, agrees with its meters", depths_agree)
  proved require kept_depths

  // A pair that's already confirmed stays, whatever is moved later.
  are_near = wells.all_changes(before.wells, (_, was, now) => {
    well = now else return true
    pairing = well.pairing else return true
    partner = wells.get(pairing.partner) else return true
    place = neighborhoods.get(well.neighborhood_id) else return true
    not joins_pair(was, now) or are_near_enough(place, well, partner)
  })

  kept_near = tx.keeps_rule("no pair is confirmed beyond the greatest distance", are_near)
  proved require kept_near

  pairs_last = wells.all_changes(before.wells, (code, was, now) => {
    pairing = was?.pairing else return true
    now?.pairing == pairing or after.has_withdrawn(code) or after.has_withdrawn(pairing.partner)
  })

  // This proof rests on the pairs being sound, which `keeps_rule` has no way to say.
  tx.guard_rule("only a withdrawal or the lead ends a pair", is_lead(tx) or pairs_last)
  if not tx.skips_proof {
    proved require if before.is_valid() { is_lead(tx) or pairs_last }
  }
}

fn joins_pair(was: Well?, now: Well?) -> Bool {
  now?.pairing is not none and now?.pairing != was?.pairing
}

// This doesn't ask `Depth.allows`, or a mistake there would change the rule along with the code.
pub fn has_true_depth(well: Well) -> Bool {
  meters = well.meters else return true
  if well.depth is :shallow { meters <= 40 } else { meters >= 41 }
}

// Nor does this ask `Well.is_within`.
pub fn are_near_enough(place: Neighborhood, one: Well, other: Well) -> Bool {
  greatest = place.greatest_distance else return true
  one.square is some(here) and other.square is some(there) and here.meters_to(there) <= greatest
}

pub spec fn State.are_twins(self, one: Str, other: Str) -> Bool {
  one != other
    and @wells.row(one) is some(first)
    and @wells.row(other) is some(second)
    and first.neighborhood_id == second.neighborhood_id
    and first.depth == second.depth
    and @address_key_at(one) == @address_key_at(other)
}

pub spec fn State.address_key_at(self, code: Str) -> Text? {
  loose_key(try @contact_at(code)?.address)
}

// Only a lead's change can tell, and nobody else's makes a pair.
fn State.has_twin(self, tx: Tx, code: Str) -> Bool {
  claim if roles.with_rank(tx.role) is :lead {
    result == any other: Text { @are_twins(code, other) }
  }

  well = @wells.get(code) else return false
  address = @contact_for(tx, code).map(it => loose_key(it.address))
  @wells.all_with_key(it => it.neighborhood, well.neighborhood_id).to_list().any(((other, its)) => {
    other != code
      and its.depth == well.depth
      and @contact_for(tx, other).map(it => loose_key(it.address)) == address
  })
}

fn State.has_withdrawn(self, code: Str) -> Bool { @wells.get(code)?.consent == :withdrawn }
