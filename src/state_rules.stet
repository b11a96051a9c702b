// The rules that every change has to follow, whichever mutation made it. Each is tested before the
// change is saved, and `stet prove` shows that no mutation breaks one.
part of state

pub State is saved_state.Stored {
  keeps_members = true
  keeps_jobs = true
  staff_role = roles.rank(:lead)  // The lowest rank for an export that takes `Staff`.

  // These say who may change a row, and how.
  fn rules(before: State, after: State, edit tx: Tx) {
    // A new table won't compile until it's listed here.
    State { names, neighborhoods, wells, contacts, history, inviters, wells_listed: _ } = after
    is_lead = tx.role >= roles.rank(:lead)

    only_own_name = names.all_changes(before.names, (id, _, _) => id == tx.user_id)
    kept_names =
      tx.keeps_rule("only the lead can set someone else's name", is_lead or only_own_name)
    proved require kept_names

    // This isn't an invariant, since an older release may have saved a name twice.
    are_distinct =
      names.all_new_values(before.names, name => name, name => after.bearers(name) == 1)
    tx.guard_rule("nobody is given a colleague's name", are_distinct)

    // The sender's account isn't a row of the State, so this has to read the whole team.
    are_backed = inviters.all().to_list().all(((id, inviter_id)) => {
      tx.members.get(id)?.invited != true or is_acting_lead(tx, inviter_id)
    })

    tx.guard_rule("an invitation is only open while its sender is a lead", are_backed)

    same_plans = neighborhoods.all_changes(before.neighborhoods, (_, _, _) => false)
    kept_plans = tx.keeps_rule("only the lead plans neighborhoods", is_lead or same_plans)
    proved require kept_plans

    no_new_pairs = wells.all_new_values(before.wells, well => well.pairing, it => it is none)
    kept_confirming = tx.keeps_rule("only the lead confirms a pair", is_lead or no_new_pairs)
    proved require kept_confirming

    // A pair that's already confirmed stays, whatever is listed later.
    are_listed_once = wells.all_changes(before.wells, (code, was, now) => {
      not joins_pair(was, now) or not after.has_twin(tx, code)
    })

    kept_twins = tx.keeps_rule("no pair is confirmed with a well that has a twin", are_listed_once)
    proved require kept_twins

    // This isn't an invariant, since an older release may have saved or paired such a well.
    depths_agree = wells.all_changes(before.wells, (_, was, now) => {
      well = now else return true
      is_as_before = was?.depth == well.depth and was?.meters == well.meters
      has_true_depth(well) or (is_as_before and not joins_pair(was, now))
    })

    kept_depths =
      tx.keeps_rule("a new depth, or a new pair's, agrees with its meters", depths_agree)
    proved require kept_depths

    // A pair that's already confirmed stays, whatever is moved later.
    are_near = wells.all_changes(before.wells, (_, was, now) => {
      well = now else return true
      pairing = well.pairing else return true
      partner = wells.get(pairing.partner) else return true
      place = neighborhoods.get(well.neighborhood_id) else return true
      not joins_pair(was, now) or are_near_enough(place, well, partner)
    })

    kept_near = tx.keeps_rule("no pair is confirmed beyond the greatest distance", are_near)
    proved require kept_near

    pairs_last = wells.all_changes(before.wells, (code, was, now) => {
      pairing = was?.pairing else return true
      now?.pairing == pairing or after.has_withdrawn(code) or after.has_withdrawn(pairing.partner)
    })

    tx.guard_rule("only a withdrawal or the lead ends a pair", is_lead or pairs_last)

    only_own_owners = wells.all_changes(before.wells, (_, was, now) => may_change(tx, was, now))
      and contacts.all_changes(before.contacts, (code, _, _) => is_assigned(tx, wells.get(code)))
    kept_owners =
      tx.keeps_rule("a field worker changes only their own owners", is_lead or only_own_owners)
    proved require kept_owners

    // A yes is one person's, for the well at one address.
    are_same_people = wells.all_changes(before.wells, (code, was, now) => {
      was?.owner == now?.owner or not (before.has_agreed(code) or after.has_agreed(code))
    })
      and contacts.all_changes(before.contacts, (code, _, _) => {
        before.contact_for(tx, code)?.address == after.contact_for(tx, code)?.address
          or not (before.has_agreed(code) or after.has_agreed(code))
      })

    kept_people = tx.keeps_rule(
      "only the lead changes a willing owner's name or address",
      is_lead or are_same_people,
    )
    proved require kept_people

    positions_stay = contacts.all_changes(before.contacts, (code, _, _) => {
      position = before.contact_for(tx, code)?.position else return true
      after.contact_for(tx, code)?.position == position
        or not (before.has_agreed(code) or after.has_agreed(code))
    })

    kept_positions = tx.keeps_rule(
      "only the lead changes or clears a willing owner's position",
      is_lead or positions_stay,
    )
    proved require kept_positions

    // This isn't an invariant, since those have no user for whom to open a position.
    squares_agree = contacts.all_changes(
      before.contacts,
      (code, _, _) => after.has_true_square(tx, code),
    )
      and wells.all_changes(before.wells, (code, was, now) => {
        was?.square == now?.square or after.has_true_square(tx, code)
      })

    kept_squares = tx.keeps_rule("a well's square is that of its position", squares_agree)
    proved require kept_squares

    had_agreed = wells.all_changes(before.wells, (_, was, now) => {
      now?.consent != :withdrawn or was?.consent is some(:agreed | :withdrawn)
    })

    kept_withdrawals = tx.keeps_rule("only an owner who has agreed can withdraw", had_agreed)
    proved require kept_withdrawals

    // The rule on pairs goes by a well's saved answer, so nothing else may make one up.
    were_asked = wells.all_changes(before.wells, (code, was, now) => {
      well = now else return true
      previous = was else return well.consent is :undecided
      is_as_before = well.consent == previous.consent
        and well.consent_since == previous.consent_since
        and well.consent_days_late == previous.consent_days_late
      is_as_before
        or (well.visit_count > previous.visit_count
          and history.count_under(code) > before.history.count_under(code))
    })

    kept_answers = tx.keeps_rule("an answer and its date only change at a visit", were_asked)
    proved require kept_answers

    // A visit that's saved on its own day is the latest, even if the clock has been put back.
    noes_stand = wells.all_changes(before.wells, (_, was, now) => {
      (some(previous), some(well)) = (was, now) else return true
      previous.consent is :agreed | :undecided
        or well.consent is :refused | :withdrawn
        or well.consent_days_late == 0
        or well.consent_day() >= previous.consent_day()
    })

    kept_noes = tx.keeps_rule("a no isn't undone by a visit of an earlier day", noes_stand)
    proved require kept_noes

    // A history only goes along with its well.
    history_lasts = history.all_changes(before.history, (key, was, now) => {
      was is none or (now is none and not wells.has(key.0))
    })

    kept_history = tx.keeps_rule("nobody rewrites an owner's history", history_lasts)
    proved require kept_history

    // If the pairs are sound, no mutation runs into the rule on ending one, or spoils any.
    if not tx.skips_proof {
      proved require if before.is_valid() { is_lead or pairs_last }
      proved require if before.is_valid() { after.is_valid() }
    }
  }

  // These say how rows agree with one another. A new release also tests them on all the saved rows.
  fn invariants(before: State, after: State, edit checks: saved_state.Checks) {
    State { neighborhoods, wells, contacts, history, .. } = after

    is_sound = pairs_are_sound(before, after)
    checks.guard_rule("a pair is two willing neighbors, deep and shallow", is_sound)

    is_placed = wells.all_new_values(
      before.wells,
      well => well.neighborhood_id,
      id => neighborhoods.has(id),
    )
      and neighborhoods.all_changes(before.neighborhoods, (id, _, now) => {
        now is not none or wells.count_by(it => it.neighborhood, id) == 0
      })

    kept_placed = checks.keeps_rule("every well is in a neighborhood of the study", is_placed)
    proved require kept_placed

    // A row's `owner` decides who may open it, so a wrong one would show it to the wrong worker.
    is_own = contacts.all_changes(before.contacts, (code, _, now) => (now?.owner else code) == code)
      and history.all_changes(before.history, (key, _, now) => (now?.owner else key.0) == key.0)
    kept_own = checks.keeps_rule("an address or a history is saved under its own well", is_own)
    proved require kept_own

    // A well with no address would be left out of every round.
    have_addresses = wells.all_changes(before.wells, (code, was, now) => {
      (was is none) == (now is none) or contacts.has(code) == wells.has(code)
    })
      and contacts.all_changes(
        before.contacts,
        (code, _, _) => contacts.has(code) == wells.has(code),
      )
    kept_addresses =
      checks.keeps_rule("a well and its address come and go together", have_addresses)
    proved require kept_addresses

    no_stray_history = wells.all_changes(before.wells, (code, _, now) => {
      now is not none or history.count_under(code) == 0
    }) and history.all_changes(before.history, (key, _, now) => now is none or wells.has(key.0))

    kept_no_strays = checks.keeps_rule("no history outlasts its well", no_stray_history)
    proved require kept_no_strays

    proved require if before.is_valid() and checks.have_passed() { after.is_valid() }
  }
}

// What's true of the whole book, and not just of the rows that a change touches.
pub spec fn State.is_valid(self) -> Bool {
  @has_sound_pairs() and @has_filed_history() and every code: Text {
    if @wells.row(code) is not none { @is_filed(code) }
  }
}

// What the brief asks of every pair in the book.
spec fn State.has_sound_pairs(self) -> Bool {
  every code: Text {
    if @wells.row(code) is some(well) and well.pairing is some(pairing) {
      @wells.row(pairing.partner) is some(partner)
        and partner.pairing?.partner == code
        and partner.depth != well.depth
        and partner.neighborhood_id == well.neighborhood_id
        and well.consent is :agreed
    }
  }
}

// A well is filed if its neighborhood is in the study, and its address is saved under its own code.
pub spec fn State.is_filed(self, code: Str) -> Bool {
  @wells.row(code) is some(well)
    and @neighborhoods.row(well.neighborhood_id) is not none
    and @contacts.row(code)?.owner == code
}

// Since `before`, this well's history has gained just one line, which this change's user wrote.
pub spec fn State.has_new_line(
  self,
  before: State,
  tx: Tx,
  code: Text,
  what: Happening,
  note: Note,
  days_late: DaysLate,
) -> Bool {
  line = Private(code, Event { at: tx.now, user_id: tx.user_id, what, note, days_late })
  @history.count_under(code) == before.history.count_under(code) + 1 and every id: Text {
    @history.row((code, id)) == before.history.row((code, id)) or @history.row((code, id)) == line
  }
}

spec fn State.has_filed_history(self) -> Bool {
  every key: (Text, Text) {
    if @history.row(key) is some(line) { line.owner == key.0 }
  }
}

pub proof fn new_state_is_valid() { claim State {}.is_valid() }

// It would spoil the study if two pairs measured the same well.
pub proof fn no_well_is_shared(book: State, one: Text, another: Text, shared: Text) {
  require book.is_valid()
  require book.wells.row(one)?.pairing?.partner == shared
  require book.wells.row(another)?.pairing?.partner == shared
  claim one == another
}

// It would wrong an owner if a pair used their well after they had said no.
pub proof fn no_well_is_used_without_consent(book: State, code: Text, partner: Text) {
  require book.is_valid() and book.wells.row(code)?.pairing?.partner == partner
  claim book.wells.row(partner)?.consent == :agreed
}

// It would wrong an owner too if the test below were so strict that it refused their withdrawal.
pub proof fn sound_pairs_are_never_refused(before: State, after: State) {
  require after.is_valid()
  claim pairs_are_sound(before, after)
}

// A change to a well can spoil its own pair, or leave its old partner naming it.
fn pairs_are_sound(before: State, after: State) -> Bool {
  after.wells.all_changes(before.wells, (code, was, _) => {
    old_partner = was?.pairing?.partner else code
    after.is_soundly_paired(code) and after.is_soundly_paired(old_partner)
  })
}

// This is also true of a well that isn't in a pair.
fn State.is_soundly_paired(self, code: Str) -> Bool {
  well = @wells.get(code) else return true
  pairing = well.pairing else return true
  partner = @wells.get(pairing.partner) else return false
  partner.pairing?.partner == code
    and partner.depth == well.depth.other()
    and partner.neighborhood_id == well.neighborhood_id
    and well.consent is :agreed
}

fn joins_pair(was: Well?, now: Well?) -> Bool {
  now?.pairing is not none and now?.pairing != was?.pairing
}

// This doesn't ask `Depth.allows`, or a mistake there would change the rule along with the code.
pub fn has_true_depth(well: Well) -> Bool {
  meters = well.meters else return true
  if well.depth is :shallow { meters <= 40 } else { meters >= 41 }
}

// Nor does this ask `Well.is_within`.
pub fn are_near_enough(place: Neighborhood, one: Well, other: Well) -> Bool {
  greatest = place.greatest_distance else return true
  one.square is some(here) and other.square is some(there) and here.meters_to(there) <= greatest
}

pub spec fn State.are_twins(self, one: Str, other: Str) -> Bool {
  one != other
    and @wells.row(one) is some(first)
    and @wells.row(other) is some(second)
    and first.neighborhood_id == second.neighborhood_id
    and first.depth == second.depth
    and @address_key_at(one) == @address_key_at(other)
}

pub spec fn State.address_key_at(self, code: Str) -> Text? {
  loose_key(try @contact_at(code)?.address)
}

// Only a lead's change can tell, and nobody else's makes a pair.
fn State.has_twin(self, tx: Tx, code: Str) -> Bool {
  claim if roles.with_rank(tx.role) is :lead {
    result == any other: Text { @are_twins(code, other) }
  }

  well = @wells.get(code) else return false
  address = @contact_for(tx, code).map(it => loose_key(it.address))
  @wells.all_with_key(it => it.neighborhood, well.neighborhood_id).to_list().any(((other, its)) => {
    other != code
      and its.depth == well.depth
      and @contact_for(tx, other).map(it => loose_key(it.address)) == address
  })
}

// This is the rules' only way to look inside a private row, as main.stet claims. It opens nothing
// that's hidden from the user who is saving.
fn State.contact_for(self, tx: Tx, code: Str) -> Contact? {
  spec role = roles.with_rank(tx.role)
  spec may_see =
    role is :lead or (role is :field_worker and @wells.row(code)?.worker_id == tx.user_id)
  claim may_see or private_rows.read_as never called
  claim result == if may_see { @contact_at(code) } else { none }

  if tx.role < roles.rank(:lead) and not is_assigned(tx, @wells.get(code)) { return none }
  stored = try @contacts.get(code)
  stored.read(private_rows.read_as(stored.owner))
}

// What's saved, whoever may see it. Only claims can call this.
pub spec fn State.contact_at(self, code: Str) -> Contact? {
  stored = try @contacts.row(code)
  stored.read(private_rows.read_as(stored.owner))
}

fn State.has_true_square(self, tx: Tx, code: Str) -> Bool {
  position = @contact_for(tx, code)?.position
  @wells.get(code)?.square == position.map(it => it.square())
}

fn State.has_agreed(self, code: Str) -> Bool { @wells.get(code)?.consent == :agreed }
fn State.has_withdrawn(self, code: Str) -> Bool { @wells.get(code)?.consent == :withdrawn }

fn is_acting_lead(tx: Tx, id: Str) -> Bool {
  tx.members.get(id) is some(member) and member.role >= roles.rank(:lead) and not member.disabled
}

fn is_assigned(tx: Tx, well: Well?) -> Bool {
  tx.role >= roles.rank(:field_worker) and well?.worker_id == tx.user_id
}

// A field worker can't remove a well or hand it over. All that they can do to a colleague's is free
// it from its pair.
fn may_change(tx: Tx, was: Well?, now: Well?) -> Bool {
  previous = was else return is_assigned(tx, now)
  (is_assigned(tx, was) and is_assigned(tx, now)) or now == Well { ..previous, pairing: none }
}
