// The rules on who may change an owner's entry, including its private address and position.
part of state

fn entry_rules(before: State, after: State, edit tx: Tx) {
  State { wells, contacts, .. } = after

  only_own_owners = wells.all_changes(before.wells, (_, was, now) => may_change(tx, was, now))
    and contacts.all_changes(before.contacts, (code, _, _) => is_assigned(tx, wells.get(code)))
  kept_owners =
    tx.keeps_rule("a field worker changes only their own owners", is_lead(tx) or only_own_owners)
  proved require kept_owners

  // A yes is one person's, for the well at one address.
  are_same_people = wells.all_changes(before.wells, (code, was, now) => {
    was?.owner == now?.owner or not is_willing(before, after, code)
  })
    and contacts.all_changes(before.contacts, (code, _, _) => {
      before.contact_for(tx, code)?.address == after.contact_for(tx, code)?.address
        or not is_willing(before, after, code)
    })

  kept_people = tx.keeps_rule(
    "only the lead changes a willing owner's name or address",
    is_lead(tx) or are_same_people,
  )
  proved require kept_people

  positions_stay = contacts.all_changes(before.contacts, (code, _, _) => {
    position = before.contact_for(tx, code)?.position else return true
    after.contact_for(tx, code)?.position == position or not is_willing(before, after, code)
  })

  kept_positions = tx.keeps_rule(
    "only the lead changes or clears a willing owner's position",
    is_lead(tx) or positions_stay,
  )
  proved require kept_positions

  // This isn't an invariant, since those have no user for whom to open a position.
  squares_agree = contacts.all_changes(
    before.contacts,
    (code, _, _) => after.has_true_square(tx, code),
  )
    and wells.all_changes(before.wells, (code, was, now) => {
      was?.square == now?.square or after.has_true_square(tx, code)
    })

  kept_squares = tx.keeps_rule("a well's square is that of its position", squares_agree)
  proved require kept_squares
}

// A field worker can't remove a well or hand it over. All that they can do to a colleague's is free
// it from its pair.
fn may_change(tx: Tx, was: Well?, now: Well?) -> Bool {
  previous = was else return is_assigned(tx, now)
  (is_assigned(tx, was) and is_assigned(tx, now)) or now == Well { ..previous, pairing: none }
}

// A yes counts on either side of the change, so that changing the answer too is no way round it.
fn is_willing(before: State, after: State, code: Str) -> Bool {
  before.wells.get(code)?.consent == :agreed or after.wells.get(code)?.consent == :agreed
}

fn State.has_true_square(self, tx: Tx, code: Str) -> Bool {
  position = @contact_for(tx, code)?.position
  @wells.get(code)?.square == position.map(it => it.square())
}
