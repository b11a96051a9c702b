// Handing owners from one field worker to another.
import calls { Seen }
import server/backend { Staff, Tx }
import ./access
import ./account
import ./rows { Well }
import ./state { State }

// A well, and the name of the worker whom the lead saw beside it.
pub data Assignment { code: Text, worker: Text }

// Assigns all of these owners, or none of them.
export mutation assign(
  _lead: Staff,
  edit db: State,
  edit tx: Tx,
  seen: Seen<List<Assignment>>,
  worker_id: Text,
) {
  // The store's rules let a lead's change give any owner to anyone, and the address goes with them.
  claim if succeeds { were_handed_over(old db, db, seen.value, worker_id) }

  if not (tx.members.get(worker_id) is some(member) and access.may_take_owners(member)) {
    fail calls.invalid(
      "Choose a field worker or a lead whose account is in use.",
      field: "worker_id",
    )
  }

  seen.check_unchanged(seen.value.map(it => current(db, it.code)))
  for i, assignment in seen.value {
    invariant were_handed_over(old db, db, seen.value[..i], worker_id)

    hand_over(edit db, edit tx, assignment.code, worker_id)
  }
}

// The chosen owners are that worker's, and every other owner keeps the worker that they had.
spec fn were_handed_over(
  before: State,
  after: State,
  chosen: [Assignment],
  worker_id: Text,
) -> Bool {
  every code: Text {
    if chosen.any(it => it.code == code) {
      after.wells.row(code)?.worker_id == worker_id
    } else {
      after.wells.row(code)?.worker_id == before.wells.row(code)?.worker_id
    }
  }
}

fn current(db: State, code: Str) -> Assignment {
  Assignment { code, worker: account.name_of(db, access.entry(db, code).well.worker_id) }
}

fn hand_over(edit db: State, edit tx: Tx, code: Str, worker_id: Str) {
  well = access.entry(db, code).well
  if well.worker_id == worker_id { return }

  // The reply to a correction has the address, and is kept in case that call is sent again.
  tx.withhold_stored_responses(well.worker_id)
  db.wells.put(code, Well { ..well, worker_id })
  db.add_to_history(edit tx, code, :assigned(worker_id))
}
