// The rules that every change has to follow, whichever mutation made it. Those on who may change a
// row, and how, are in rules/, by subject. Those on how rows agree with one another are below.
//
// Each is tested before the change is saved. If it's followed by `proved require`, then
// `stet prove` also shows that no mutation breaks it. All are, apart from two in rules/team.stet.
part of state

pub State is saved_state.Stored {
  keeps_members = true
  keeps_jobs = true
  staff_role = roles.rank(:lead)  // The lowest rank for an export that takes `Staff`.

  fn rules(before: State, after: State, edit tx: Tx) {
    // A new table won't compile until it's listed here, so that its rules aren't forgotten.
    State {
      names: _,
      neighborhoods: _,
      wells: _,
      contacts: _,
      history: _,
      inviters: _,
      wells_listed: _,
    } = after

    team_rules(before, after, edit tx)
    pair_rules(before, after, edit tx)
    entry_rules(before, after, edit tx)
    answer_rules(before, after, edit tx)

    // No mutation spoils a pair, or anything else that's true of the whole book.
    if not tx.skips_proof {
      proved require if before.is_valid() { after.is_valid() }
    }
  }

  // These say how rows agree with one another. A new release also tests them on all the saved rows.
  fn invariants(before: State, after: State, edit checks: saved_state.Checks) {
    State { neighborhoods, wells, contacts, history, .. } = after

    is_sound = pairs_are_sound(before, after)
    checks.guard_rule("a pair is two willing neighbors, deep and shallow", is_sound)

    is_placed = wells.all_new_values(
      before.wells,
      well => well.neighborhood_id,
      id => neighborhoods.has(id),
    )
      and neighborhoods.all_changes(before.neighborhoods, (id, _, now) => {
        now is not none or wells.count_by(it => it.neighborhood, id) == 0
      })

    kept_placed = checks.keeps_rule("every well is in a neighborhood of the study", is_placed)
    proved require kept_placed

    // A row's `owner` decides who may open it, so a wrong one would show it to the wrong worker.
    is_own = contacts.all_changes(before.contacts, (code, _, now) => (now?.owner else code) == code)
      and history.all_changes(before.history, (key, _, now) => (now?.owner else key.0) == key.0)
    kept_own = checks.keeps_rule("an address or a history is saved under its own well", is_own)
    proved require kept_own

    // A well with no address would be left out of every round.
    have_addresses = wells.all_changes(before.wells, (code, was, now) => {
      (was is none) == (now is none) or contacts.has(code) == wells.has(code)
    })
      and contacts.all_changes(
        before.contacts,
        (code, _, _) => contacts.has(code) == wells.has(code),
      )
    kept_addresses =
      checks.keeps_rule("a well and its address come and go together", have_addresses)
    proved require kept_addresses

    no_stray_history = wells.all_changes(before.wells, (code, _, now) => {
      now is not none or history.count_under(code) == 0
    }) and history.all_changes(before.history, (key, _, now) => now is none or wells.has(key.0))

    kept_no_strays = checks.keeps_rule("no history outlasts its well", no_stray_history)
    proved require kept_no_strays

    proved require if before.is_valid() and checks.have_passed() { after.is_valid() }
  }
}

// What's true of the whole book, and not just of the rows that a change touches.
pub spec fn State.is_valid(self) -> Bool {
  @has_sound_pairs() and @has_filed_history() and every code: Text {
    if @wells.row(code) is not none { @is_filed(code) }
  }
}

// What the brief asks of every pair in the book.
spec fn State.has_sound_pairs(self) -> Bool {
  every code: Text {
    if @wells.row(code) is some(well) and well.pairing is some(pairing) {
      @wells.row(pairing.partner) is some(partner)
        and partner.pairing?.partner == code
        and partner.depth != well.depth
        and partner.neighborhood_id == well.neighborhood_id
        and well.consent is :agreed
    }
  }
}

// A well is filed if its neighborhood is in the study, and its address is saved under its own code.
pub spec fn State.is_filed(self, code: Str) -> Bool {
  @wells.row(code) is some(well)
    and @neighborhoods.row(well.neighborhood_id) is not none
    and @contacts.row(code)?.owner == code
}

// Since `before`, this well's history has gained just one line, which this change's user wrote.
pub spec fn State.has_new_line(
  self,
  before: State,
  tx: Tx,
  code: Text,
  what: Happening,
  note: Note,
  days_late: DaysLate,
) -> Bool {
  line = Private(code, Event { at: tx.now, user_id: tx.user_id, what, note, days_late })
  @history.count_under(code) == before.history.count_under(code) + 1 and every id: Text {
    @history.row((code, id)) == before.history.row((code, id)) or @history.row((code, id)) == line
  }
}

spec fn State.has_filed_history(self) -> Bool {
  every key: (Text, Text) {
    if @history.row(key) is some(line) { line.owner == key.0 }
  }
}

pub proof fn new_state_is_valid() { claim State {}.is_valid() }

// It would spoil the study if two pairs measured the same well.
pub proof fn no_well_is_shared(book: State, one: Text, another: Text, shared: Text) {
  require book.is_valid()
  require book.wells.row(one)?.pairing?.partner == shared
  require book.wells.row(another)?.pairing?.partner == shared
  claim one == another
}

// It would wrong an owner if a pair used their well after they had said no.
pub proof fn no_well_is_used_without_consent(book: State, code: Text, partner: Text) {
  require book.is_valid() and book.wells.row(code)?.pairing?.partner == partner
  claim book.wells.row(partner)?.consent == :agreed
}

// It would wrong an owner too if the test below were so strict that it refused their withdrawal.
pub proof fn sound_pairs_are_never_refused(before: State, after: State) {
  require after.is_valid()
  claim pairs_are_sound(before, after)
}

// A change to a well can spoil its own pair, or leave its old partner naming it.
fn pairs_are_sound(before: State, after: State) -> Bool {
  after.wells.all_changes(before.wells, (code, was, _) => {
    old_partner = was?.pairing?.partner else code
    after.is_soundly_paired(code) and after.is_soundly_paired(old_partner)
  })
}

// This is also true of a well that isn't in a pair.
fn State.is_soundly_paired(self, code: Str) -> Bool {
  well = @wells.get(code) else return true
  pairing = well.pairing else return true
  partner = @wells.get(pairing.partner) else return false
  partner.pairing?.partner == code
    and partner.depth == well.depth.other()
    and partner.neighborhood_id == well.neighborhood_id
    and well.consent is :agreed
}

// This is the rules' only way to look inside a private row, as main.stet claims. It opens nothing
// that's hidden from the user who is saving.
fn State.contact_for(self, tx: Tx, code: Str) -> Contact? {
  spec role = roles.with_rank(tx.role)
  spec may_see =
    role is :lead or (role is :field_worker and @wells.row(code)?.worker_id == tx.user_id)
  claim may_see or private_rows.read_as never called
  claim result == if may_see { @contact_at(code) } else { none }

  if not is_lead(tx) and not is_assigned(tx, @wells.get(code)) { return none }
  stored = try @contacts.get(code)
  stored.read(private_rows.read_as(stored.owner))
}

// What's saved, whoever may see it. Only claims can call this.
pub spec fn State.contact_at(self, code: Str) -> Contact? {
  stored = try @contacts.row(code)
  stored.read(private_rows.read_as(stored.owner))
}

fn is_lead(tx: Tx) -> Bool { tx.role >= roles.rank(:lead) }

fn is_assigned(tx: Tx, well: Well?) -> Bool {
  tx.role >= roles.rank(:field_worker) and well?.worker_id == tx.user_id
}
