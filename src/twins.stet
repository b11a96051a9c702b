// Entries that may be one well, listed twice. Only a lead learns of them, since anyone else could
// then test a guess at a colleague's address.
import calls
import server/backend { User }
import ../share/terms { Depth }
import ./access
import ../share/names
import ./roles
import ./state { State }
import ./survey { Entry }

// The codes of two or more entries that have the same neighborhood, depth and address. This isn't
// part of a Summary or a Pair, so a new twin doesn't put a withdrawal or a dissolution out of date.
pub data Twins { codes: List<Text> }

export query list(user: User, db: State) -> List<Twins> {
  claim succeeds and (roles.with_rank(user.role) is :lead or result.is_empty())

  if not access.is_lead(user) { return [] }
  db.neighborhoods.all().keys().flat_map(id => in_place(user, db, id))
}

// Gives those of a well's whole neighborhood, since its screen also shows its counterparts.
export query near(user: User, db: State, code: Text) -> List<Twins> {
  claim if succeeds { roles.with_rank(user.role) is :lead or result.is_empty() }

  in_place(user, db, access.entry(db, code).well.neighborhood_id)
}

// Anyone but a lead gets none, even if all the entries are their own.
export query in_place(user: User, db: State, id: Text) -> List<Twins> {
  claim succeeds and (roles.with_rank(user.role) is :lead or result.is_empty())

  if not access.is_lead(user) { return [] }
  var by_site = Map<(Depth, Text), List<Text>>()
  for (code, well) in db.wells.all_with_key(it => it.neighborhood, id).to_list() {
    by_site.get_or_insert((well.depth, address_key_of_well(db, user, code)), []).push(code)
  }

  by_site.values().filter(codes => codes.size > 1).map(codes => Twins { codes })
}

// Refuses a new pair if either of its wells has a twin.
pub fn check_none(db: State, lead: User, one: Entry, other: Entry) {
  proved require db.wells.row(one.code) == one.well and db.wells.row(other.code) == other.well
  claim succeeds == every code: Text {
    not db.are_twins(one.code, code) and not db.are_twins(other.code, code)
  }

  (of_one, of_other) = (of(db, lead, one), of(db, lead, other))
  if of_one.is_empty() and of_other.is_empty() { return }
  fail calls.invalid(
    "{warning(one, of_one)}{warning(other, of_other)}Remove the extra entry, or make the addresses differ if there really are two wells."
  )
}

fn warning(entry: Entry, codes: [Text]) -> Text {
  if codes.is_empty() { "" } else { "{entry.code} may be listed twice, as {codes.join(", ")}. " }
}

fn of(db: State, lead: User, entry: Entry) -> List<Text> {
  proved require db.wells.row(entry.code) == entry.well
  claim every code: Text { result.has(code) == db.are_twins(entry.code, code) }

  address = address_key_of_well(db, lead, entry.code)
  db.wells
    .all_with_key(it => it.neighborhood, entry.well.neighborhood_id)
    .to_list()
    .filter(((code, well)) => {
      code != entry.code
        and well.depth == entry.well.depth
        and address_key_of_well(db, lead, code) == address
    })
    .map(((code, _)) => copy code)
}

fn address_key_of_well(db: State, lead: User, code: Str) -> Text {
  claim result == db.address_key_at(code)

  contact = access.contact(db, lead, code) else panic("a lead can open every well's contact")
  names.loose_key(contact.address)
}
