// Who may see and do what. Queries and mutations get their rows from these functions, and don't
// test the user themselves. Those that are only for the lead take `Staff`.
import calls
import unicode
import server/backend { User }
import server/members { Member, Members }
import server/private_rows { Private }
import ./roles
import ./rows { Contact, Event, Neighborhood, Well }
import ./state { State }
import ./survey { Entry, Survey }

pub fn is_lead(user: User) -> Bool { user.role >= roles.rank(:lead) }

// A lead can do field work too.
pub fn does_field_work(user: User) -> Bool { user.role >= roles.rank(:field_worker) }

pub fn check_does_field_work(user: User) {
  if not does_field_work(user) {
    fail calls.forbidden("That's only for field workers and the study lead.")
  }
}

pub fn may_take_owners(member: Member) -> Bool {
  member.role >= roles.rank(:field_worker) and not member.disabled and not member.invited
}

// ## What the whole team may see

pub fn neighborhood(db: State, id: Str) -> Neighborhood {
  db.neighborhoods.get(id) else fail calls.not_found("That neighborhood isn't in the study.")
}

pub fn entry(db: State, code: Str) -> Entry {
  Entry { code, well: db.wells.get(code) else fail calls.not_found("That well isn't in the book.") }
}

// A neighborhood's wells, found by reading the whole book and not by its index.
pub spec fn wells_in(db: State, id: Str) -> [Entry] {
  db.wells.entries()
    .filter(row => row.1.neighborhood_id == id)
    .map(row => Entry { code: row.0, well: row.1 })
}

pub spec fn is_true_to_book(survey: Survey, db: State) -> Bool {
  db.neighborhoods.row(survey.id) == survey.neighborhood
    and is_permutation(survey.entries, wells_in(db, survey.id))
}

pub proof fn has_every_well(db: State, place: Survey) {
  require is_true_to_book(place, db)
  claim every code: Text {
    if db.wells.row(code)?.neighborhood_id == place.id {
      any entry in place.entries { entry.code == code }
    }
  }
}

pub fn survey_of(db: State, id: Str) -> Survey {
  claim succeeds == (db.neighborhoods.row(id) is not none)
  claim if succeeds { result.id == id and is_true_to_book(result, db) }

  entries = db.wells
    .all_with_key(it => it.neighborhood, id)
    .to_list()
    .map(((code, well)) => Entry { code, well })
  proof survey.same_entries(entries, wells_in(db, id))
  Survey(id, neighborhood(db, id), entries)
}

// Surveys every neighborhood, in order of name.
pub fn surveys(db: State) -> List<Survey> {
  claim succeeds and every it in result { is_true_to_book(it, db) }
  claim succeeds and every id: Text {
    if db.neighborhoods.row(id) is not none {
      any it in result { it.id == id }
    }
  }

  var all = db.neighborhoods.all().keys().map(id => survey_of(db, id))
  all.sort_by(it => unicode.name_key(it.neighborhood.name))
  all
}

// ## What only some may see

pub fn owner_name(user: User, well: Well) -> Text? {
  if does_field_work(user) { well.owner } else { none }
}

pub fn meters_apart(user: User, one: Well, other: Well) -> Int? {
  if is_lead(user) { one.meters_to(other) } else { none }
}

// Someone who has become a researcher loses their owners, even before those are handed on.
pub fn may_work_on(user: User, well: Well) -> Bool {
  is_lead(user) or (does_field_work(user) and well.worker_id == user.id)
}

// Whether their name, their address and any position that they have are closed to this user. A yes
// mustn't pass to someone else.
pub fn is_identity_locked(user: User, well: Well) -> Bool {
  well.consent is :agreed and not is_lead(user)
}

// This owner's field worker and every lead, even those whose accounts are disabled for now.
pub fn entrusted_ids(team: Members, well: Well) -> List<Text> {
  team.list().items
    .filter(member => member.id == well.worker_id or member.role >= roles.rank(:lead))
    .map(member => copy member.id)
}

pub fn entry_to_work_on(db: State, user: User, code: Str) -> Entry {
  found = entry(db, code)
  if not may_work_on(user, found.well) {
    fail calls.forbidden("Only this owner's field worker and the study lead can do that.")
  }

  found
}

pub fn contact(db: State, user: User, code: Str) -> Contact? {
  open(db, user, try db.contacts.get(code))
}

// Gives the latest events, newest first, and none to someone who may not see them.
pub fn history(db: State, user: User, code: Str, most: Size) -> List<Event> {
  claim if db.is_valid() and not is_entrusted(db, user, code) { result.is_empty() }

  lines = db.history.all().under(code).reversed().limit(most).values()
  prove if db.is_valid() {
    every stored in lines { stored.owner == code }
  }

  lines.filter_map(stored => open(db, user, stored))
}

// Who may see an owner's address, and act for them. Claims use this in place of `may_work_on`.
pub spec fn is_entrusted(db: State, user: User, code: Str) -> Bool {
  role = roles.with_rank(user.role)
  db.wells.row(code) is some(well)
    and (role is :lead or (role is :field_worker and well.worker_id == user.id))
}

// This is the only way to look inside a private row, as main.stet claims.
pub fn open<T: Copy + Owned>(db: State, user: User, stored: Private<T>) -> T? {
  claim (result is not none) == is_entrusted(db, user, stored.owner)
  claim is_entrusted(db, user, stored.owner) or private_rows.read_as never called

  if not may_work_on(user, try db.wells.get(stored.owner)) { return none }
  stored.read(private_rows.read_as(stored.owner))
}
