// Listing well owners, and correcting or removing their entries.
import calls { Edit, Seen }
import server/backend { Staff, Tx, User }
import server/private_rows { Private }
import ../share/positions { Position, Square }
import ../share/terms { Address, Depth, Meters, Note, OwnerName, Phone }
import ./access
import ./cards { Card, Summary }
import ./rows { Contact, EntryField, Well }
import ./state { State }

// What a field worker writes down about an owner and their well.
pub data Details {
  owner: OwnerName,
  neighborhood_id: Text,
  depth: Depth,
  meters: Meters? = none,
  address: Address,
  position: Position? = none,
  phone: Phone = "",
  directions: Note = "",
}

// `details` is none for anyone who may not see the address.
pub data OwnerPage { card: Card, details: Details?, is_identity_locked: Bool }

fn Details.new(well: Well, contact: Contact) -> Details {
  Well { owner, neighborhood_id, depth, meters, .. } = well
  Contact { address, position, phone, directions } = contact
  Details { owner, neighborhood_id, depth, meters, address, position, phone, directions }
}

fn Details.square(self) -> Square? { @position.map(it => it.square()) }

export query list(user: User, db: State) -> List<Card> {
  // A waiting owner's mark is no use if their card is left out.
  claim succeeds and every code: Text {
    if db.is_filed(code) {
      any card in result { card.well.code == code }
    }
  }

  surveys = access.surveys(db)
  all = surveys.flat_map(survey => cards.all_in(db, user, survey))
  prove every survey in surveys { cards.covers(all, db, survey.id) }
  all
}

export query one(user: User, db: State, code: Text) -> OwnerPage {
  entry = access.entry(db, code)
  survey = access.survey_of(db, entry.well.neighborhood_id)
  OwnerPage {
    card: Card(db, user, survey, entry),
    details: access.contact(db, user, code).map(contact => Details(entry.well, contact)),
    is_identity_locked: access.is_identity_locked(user, entry.well),
  }
}

// Assigns the owner to whoever lists them, and returns their well's code.
export mutation add(user: User, edit db: State, edit tx: Tx, details: Details) -> Text {
  claim if succeeds { db.has_new_line(old db, tx, result, :listed, "", 0) }

  access.check_does_field_work(user)
  check_neighborhood(db, details)
  check_meters(details)
  db.wells_listed += 1
  code: Text = "W-{db.wells_listed.zero_pad(3)}"
  Details { owner, neighborhood_id, depth, meters, .. } = details
  db.wells.insert(code, Well {
    owner,
    neighborhood_id,
    depth,
    meters,
    worker_id: user.id,
    consent_since: tx.now,
    square: details.square(),
  })

  save_contact(edit db, code, details)
  db.add_to_history(edit tx, code, :listed)
  code
}

export mutation correct(
  user: User,
  edit db: State,
  edit tx: Tx,
  code: Text,
  change: Edit<Details>,
) -> Details {
  // The reply has the address.
  claim if succeeds { access.is_entrusted(old db, user, code) }

  // Not even a lead's correction hands an owner to someone else, or ends a yes or a pair.
  claim every other: Text {
    db.wells.row(other)?.worker_id == (old db.wells).row(other)?.worker_id
      and db.wells.row(other)?.consent == (old db.wells).row(other)?.consent
      and db.wells.row(other)?.pairing == (old db.wells).row(other)?.pairing
  }

  well = access.entry_to_work_on(db, user, code).well
  saved = Details(well, access.contact(db, user, code) else panic("every well has a contact"))
  details = change.over(saved)
  if details == saved { return details }

  if access.is_identity_locked(user, well) { check_same_identity(saved, details) }
  check_neighborhood(db, details)
  Details { owner, neighborhood_id, depth, meters, .. } = details
  if well.pairing is not none and (depth != well.depth or neighborhood_id != well.neighborhood_id) {
    fail calls.invalid(
      "This well is in a pair, so its depth and neighborhood can't change. The study lead can dissolve the pair first."
    )
  }

  // An older entry may disagree already, and that mustn't hold up its other corrections.
  if depth != well.depth or meters != well.meters { check_meters(details) }

  db.wells.put(code, Well {
    ..well,
    owner,
    neighborhood_id,
    depth,
    meters,
    square: details.square(),
  })

  save_contact(edit db, code, details)
  db.add_to_history(edit tx, code, :corrected, changed: changed_fields(saved, details))
  details
}

// This is for a duplicate, or for an owner who asks to be taken out of the book.
export mutation remove(lead: Staff, edit db: State, edit tx: Tx, seen: Seen<Summary>) {
  entry = access.entry(db, seen.value.code)
  seen.check_unchanged(Summary(User.of_staff(lead), entry))
  if entry.well.pairing is not none {
    fail calls.invalid(
      "This well is in a pair. Dissolve that, or record a withdrawal, before you remove it."
    )
  }

  // The reply to a correction has the address, and is kept in case that call is sent again.
  for id in access.entrusted_ids(tx.members, entry.well) { tx.withhold_stored_responses(id) }

  _ = db.history.remove_range(:under(entry.code))
  db.contacts.remove(entry.code)
  db.wells.remove(entry.code)
}

fn check_neighborhood(db: State, details: Details) {
  if not db.neighborhoods.has(details.neighborhood_id) {
    fail calls.invalid("Choose one of the study's neighborhoods.", field: "neighborhood_id")
  }
}

fn check_meters(details: Details) {
  if details.meters is some(meters) and not details.depth.allows(meters) {
    fail calls.invalid(
      "A {details.depth.name} well can't be {meters} m. {terms.depth_boundary()}",
      field: "meters",
    )
  }
}

fn check_same_identity(was: Details, now: Details) {
  if now.owner != was.owner { fail calls.invalid(terms.locked_identity, field: "owner") }
  if now.address != was.address { fail calls.invalid(terms.locked_identity, field: "address") }
  if was.position is not none and now.position != was.position {
    fail calls.invalid(terms.locked_position, field: "position")
  }
}

fn changed_fields(was: Details, now: Details) -> List<EntryField> {
  // A new field won't compile until it's listed here.
  Details { owner, neighborhood_id, depth, meters, address, position, phone, directions } = now
  EntryField.all.filter(field => match field {
    :name => owner != was.owner
    :neighborhood => neighborhood_id != was.neighborhood_id
    :kind => depth != was.depth
    :meters => meters != was.meters
    :address => address != was.address
    :position => position != was.position
    :phone => phone != was.phone
    :directions => directions != was.directions
  })
}

fn save_contact(edit db: State, code: Str, details: Details) {
  Details { address, position, phone, directions, .. } = details
  db.contacts.put(code, Private(code, Contact { address, position, phone, directions }))
}
