// These tests break each rule on purpose. The mutations never do, so nothing else would notice if
// one were weakened or removed.
import ../share/positions { Position }
import ../share/team { Role }
import ../share/terms { Consent, Depth }
import ./rows { Pairing }

const pluit = Neighborhood { name: "Pluit", city: :north, pairs_needed: 2 }

fn willing(depth: Depth, worker_id: Str) -> Well {
  Well {
    owner: "Someone",
    neighborhood_id: "pluit",
    depth,
    worker_id,
    consent: :agreed,
    consent_since: Moment.epoch(),
  }
}

fn unasked(depth: Depth, worker_id: Str) -> Well {
  Well { ..willing(depth, worker_id), consent: :undecided }
}

fn event_with(note: Note, code: Str = "deep2") -> Private<Event> {
  Private(code, Event { at: Moment.epoch(), user_id: "sari", what: :listed, note })
}

fn contact_for(code: Str, phone: Str = "") -> Private<Contact> {
  Private(code, Contact { address: "Jl. {code}", phone, directions: "" })
}

fn readdress(edit book: State, code: Str, address: Str) {
  book.contacts.put(code, Private(code, Contact { address, phone: "", directions: "" }))
}

// These two keep a well with its address, so that a test only breaks the rule that it's about.
fn list(edit book: State, code: Str, well: Well) {
  book.wells.put(code, well)
  book.contacts.put(code, contact_for(code))
}

fn unlist(edit book: State, code: Str) {
  book.wells.remove(code)
  book.contacts.remove(code)
}

// Sari has two deep wells, and Budi has two shallow ones. The first of each are a pair. Sari has a
// shallow one too.
fn sample_book() -> State {
  var book = State {}
  for id in ["pluit", "ancol"] { book.neighborhoods.put(id, pluit) }
  for code in ["deep1", "deep2"] { list(edit book, code, willing(:deep, "sari")) }
  for code in ["shallow1", "shallow2"] { list(edit book, code, willing(:shallow, "budi")) }
  list(edit book, "shallow3", willing(:shallow, "sari"))
  book.history.put(("deep2", "1"), event_with(""))
  pair(edit book, "deep1", "shallow1")
  book
}

fn point(edit book: State, code: Str, partner: Str) {
  _ = book.wells.update(code, well => {
    well.pairing = Pairing { partner, confirmed_at: Moment.epoch() }
  })
}

fn pair(edit book: State, one: Str, another: Str) {
  point(edit book, one, another)
  point(edit book, another, one)
}

fn free(edit book: State, codes: [Str]) {
  for code in codes {
    _ = book.wells.update(code, well => { well.pairing = none })
  }
}

fn answer(edit book: State, code: Str, consent: Consent) {
  _ = book.wells.update(code, well => {
    well.consent = consent
    well.visit_count += 1
  })

  book.history.put((code, "visit"), event_with("", code: code))
}

fn move(edit book: State, code: Str, id: Str) {
  _ = book.wells.update(code, well => { well.neighborhood_id = id })
}

// Gives the name of the first rule that an edit breaks.
fn rule_broken(user_id: Str, role: Role = :field_worker, make_edit: fn(edit State)) -> Text? {
  before = sample_book()
  var after = copy before, tx = saved_state.fake_tx(user_id, Moment.epoch(), roles.rank(role))
  make_edit(edit after)
  saved_state.run_rules(before, after, edit tx)
  tx.broken_rule.map(rule => Text("{rule.text()}"))
}

fn may(user_id: Str, role: Role = :field_worker, make_edit: fn(edit State)) -> Bool {
  rule_broken(user_id, role, make_edit) is none
}

fn lead_may(make_edit: fn(edit State)) -> Bool { may("lead", :lead, make_edit) }

test "only the lead can set someone else's name" {
  expect may("sari", book => book.names.put("sari", "Sari"))
  expect not may("budi", book => book.names.put("sari", "Sari"))
  expect lead_may(book => book.names.put("sari", "Sari"))
}

test "nobody is given a colleague's name" {
  other_name: UserName = each("Sari", "SARI ", "Sarina")
  is_allowed = lead_may(book => {
    book.names.put("sari", "Sari")
    book.names.put("budi", other_name)
  })

  expect is_allowed == (other_name == "Sarina")
}

test "an invitation is only open while its sender is a lead" {
  var book = State {}, tx = saved_state.fake_tx("lead", Moment.epoch(), roles.rank(:lead))
  ids = ["dewi", "tono"].map(name => {
    copy members.add_account(edit tx, "{name}@example.com", members.no_password(), database).id
  })

  (role, is_disabled) = (each(Role.lead, Role.field_worker), each(false, true))
  members.set_role(edit tx, ids[0], roles.rank(role), members.allowed_by_app(), database)
  if is_disabled {
    members.disable(edit tx, ids[0], members.allowed_by_app(), database)
  }

  book.inviters.put(ids[1], ids[0])
  saved_state.run_rules(book, book, edit tx)
  expect (tx.broken_rule is none) == (role is :lead and not is_disabled)
}

test "only the lead plans neighborhoods" {
  larger = Neighborhood { ..pluit, pairs_needed: 9 }
  expect lead_may(book => book.neighborhoods.put("pluit", larger))
  expect not may("sari", book => book.neighborhoods.put(each("pluit", "new"), larger))
}

test "only the lead confirms a pair, even of one field worker's wells" {
  role = each(Role.lead, Role.field_worker)
  expect may("sari", role, book => pair(edit book, "deep2", "shallow3")) == (role is :lead)
}

test "a well is never in two pairs, or in half of one" {
  expect lead_may(book => pair(edit book, "deep2", "shallow2"))
  expect not lead_may(book => pair(edit book, "deep1", "shallow2"))
  expect not lead_may(
    book => point(edit book, "deep2", each("shallow1", "shallow2", "deep2", "gone"))
  )
  expect not lead_may(book => free(edit book, ["deep1"]))
  expect not lead_may(book => unlist(edit book, "deep1"))
}

test "a pair is two willing neighbors, deep and shallow" {
  expect not lead_may(book => {
    _ = book.wells.update("deep1", well => { well.depth = :shallow })
  })

  expect not lead_may(book => move(edit book, "deep1", "ancol"))
  expect not lead_may(book => answer(edit book, "deep1", each(:undecided, :refused, :withdrawn)))
}

test "no pair is confirmed with a well that has a twin" {
  (code, depth) = each(("deep2", Depth.deep), ("shallow2", Depth.shallow))
  (other_depth, place) = (each(Depth.deep, Depth.shallow), each("pluit", "ancol"))
  broken = rule_broken("lead", :lead, book => {
    list(edit book, "new", Well { ..unasked(other_depth, "sari"), neighborhood_id: place })
    readdress(edit book, "new", "JL {code},")
    pair(edit book, "deep2", "shallow2")
  })

  expect if other_depth == depth and place == "pluit" {
    broken == "no pair is confirmed with a well that has a twin"
  } else {
    broken is none
  }
}

test "a well that's already in a pair may get a twin, and still be changed" {
  expect may("sari", book => {
    list(edit book, "new", unasked(:deep, "sari"))
    readdress(edit book, "new", "Jl. deep1")
    _ = book.wells.update("deep1", well => { well.meters = 90 })
  })
}

test "a new depth, or a new pair's, agrees with its meters" {
  (depth, meters) = (each(Depth.shallow, Depth.deep), each(40, 41))
  well = Well { ..unasked(depth, "sari"), meters }
  is_true = (depth is :shallow) == (meters == 40)
  expect lead_may(book => list(edit book, "new", well)) == is_true
  expect lead_may(book => book.wells.put("deep2", Well { ..willing(depth, "sari"), meters }))
    == is_true
}

test "an older well whose meters disagree may be changed, but not paired" {
  var before = sample_book()
  _ = before.wells.update("deep2", well => { well.meters = 10 })
  var after = copy before, tx = saved_state.fake_tx("lead", Moment.epoch(), roles.rank(:lead))
  is_paired = each(false, true)
  if is_paired { pair(edit after, "deep2", "shallow2") } else { move(edit after, "deep2", "ancol") }
  saved_state.run_rules(before, after, edit tx)
  expect (tx.broken_rule is not none) == is_paired
}

test "only a withdrawal or the lead ends a pair" {
  expect lead_may(book => free(edit book, ["deep1", "shallow1"]))
  expect not may("sari", book => free(edit book, ["deep1", "shallow1"]))
  expect may("sari", book => {
    free(edit book, ["deep1", "shallow1"])
    answer(edit book, "deep1", :withdrawn)
  })
}

test "a field worker changes only their own owners" {
  expect may("sari", book => answer(edit book, "deep2", :withdrawn))
  expect not may("budi", book => answer(edit book, "deep2", :withdrawn))
  expect not may("sari", :researcher, book => answer(edit book, "deep2", :withdrawn))
  expect not may(each("sari", "budi"), book => book.wells.put("deep2", willing(:deep, "budi")))
  expect not may("sari", book => list(edit book, "deep3", unasked(:deep, "budi")))
  expect not may("budi", book => unlist(edit book, "shallow2"))

  // These leave the addresses alone, so it has to be the change to the well that's refused.
  rule = "a field worker changes only their own owners"
  expect rule_broken("sari", book => book.wells.put("deep3", unasked(:deep, "budi"))) == rule
  expect rule_broken("sari", book => book.wells.remove("deep2")) == rule

  contact = contact_for("deep2", phone: "0812")
  expect may("sari", book => book.contacts.put("deep2", contact))
  expect not may("budi", book => book.contacts.put("deep2", contact))
}

test "only the lead changes a willing owner's name or address" {
  (role, code, is_name) =
    (each(Role.lead, Role.field_worker), each("deep1", "deep2"), each(true, false))
  broken = rule_broken("sari", role, book => {
    if is_name {
      _ = book.wells.update(code, well => { well.owner = "Someone else" })
    } else {
      readdress(edit book, code, "Gang Tuna 7")
    }
  })

  expect if role is :lead {
    broken is none
  } else {
    broken == "only the lead changes a willing owner's name or address"
  }
}

// Puts a well this many squares east of the first.
fn locate(edit book: State, code: Str, east: Int?) {
  position = east.map(it => Position { latitude: -6_120_500, longitude: 106_780_500 + it * 1_000 })
  book.contacts.put(code, Private(code, Contact {
    address: "Jl. {code}",
    phone: "",
    directions: "",
    position,
  }))

  _ = book.wells.update(code, well => { well.square = position.map(it => it.square()) })
}

test "only the lead changes or clears a willing owner's position, but their worker may add one" {
  (role, consent) = (each(Role.lead, Role.field_worker), each(Consent.agreed, Consent.withdrawn))
  (was, now) = (each(none, some(0)), each(none, some(0), some(1)))
  var before = sample_book()
  answer(edit before, "deep2", consent)
  locate(edit before, "deep2", was)
  var after = copy before, tx = saved_state.fake_tx("sari", Moment.epoch(), roles.rank(role))
  locate(edit after, "deep2", now)
  saved_state.run_rules(before, after, edit tx)
  expect (tx.broken_rule is none)
    == (role is :lead or consent is :withdrawn or was is none or was == now)
}

test "a well's square is that of its position" {
  (role, is_well_changed) = (each(Role.lead, Role.field_worker), each(true, false))
  broken = rule_broken("sari", role, book => {
    locate(edit book, "deep2", 0)
    if is_well_changed {
      book.contacts.put("deep2", contact_for("deep2"))
    } else {
      book.wells.put("deep2", willing(:deep, "sari"))
    }
  })

  expect broken == "a well's square is that of its position"
}

test "no pair is confirmed beyond the greatest distance, but an older one stays" {
  (greatest, east) = (each(439, 440), each(none, some(4), some(5)))
  is_new = each(true, false)
  broken = rule_broken("lead", :lead, book => {
    book.neighborhoods.put("pluit", Neighborhood { ..pluit, greatest_distance: greatest })
    for code in ["deep1", "deep2"] { locate(edit book, code, 0) }
    for code in ["shallow1", "shallow2"] { locate(edit book, code, east) }
    if is_new { pair(edit book, "deep2", "shallow2") }
  })

  expect if not is_new or (greatest == 440 and east == 4) {
    broken is none
  } else {
    broken == "no pair is confirmed beyond the greatest distance"
  }
}

test "only an owner who has agreed can withdraw" {
  withdrawn = Well { ..willing(:deep, "sari"), consent: :withdrawn }
  expect rule_broken("lead", :lead, book => list(edit book, "new", withdrawn))
    == "only an owner who has agreed can withdraw"
}

test "an answer and its date only change at a visit" {
  rule = "an answer and its date only change at a visit"
  expect rule_broken("lead", :lead, book => list(edit book, "new", willing(:deep, "sari"))) == rule

  was = willing(:deep, "sari")
  changed = each(
    Well { ..was, consent: :withdrawn },
    Well { ..was, consent_since: Moment.epoch() + 1h },
    Well { ..was, consent_days_late: 1 },
  )
  (is_counted, is_written_down) = (each(true, false), each(true, false))
  broken = rule_broken("lead", :lead, book => {
    book.wells.put("deep2", Well { ..changed, visit_count: Int(is_counted) })
    if is_written_down { book.history.put(("deep2", "2"), event_with("")) }
  })

  expect if is_counted and is_written_down { broken is none } else { broken == rule }
}

test "a no isn't undone by a visit of an earlier day" {
  (no, next) = (each(Consent.refused, Consent.withdrawn), each(Consent.agreed, Consent.undecided))
  days_late: DaysLate = each(0, 2, 3)
  var before = sample_book()
  before.wells.put("deep2", Well { ..willing(:deep, "sari"), consent: no, consent_days_late: 2 })
  var after = copy before, tx = saved_state.fake_tx("lead", Moment.epoch(), roles.rank(:lead))
  answer(edit after, "deep2", next)
  _ = after.wells.update("deep2", well => { well.consent_days_late = days_late })
  saved_state.run_rules(before, after, edit tx)
  expect (tx.broken_rule is none) == (days_late <= 2)
}

test "nobody rewrites an owner's history" {
  expect lead_may(book => book.history.put(("deep2", "2"), event_with("New")))
  expect not lead_may(book => book.history.put(("deep2", "1"), event_with("New")))
  expect not lead_may(book => book.history.remove(("deep2", "1")))
}

test "every well is in a neighborhood of the study" {
  expect lead_may(book => move(edit book, "deep2", "ancol"))
  expect not lead_may(book => move(edit book, "deep2", "bandung"))
  expect lead_may(book => book.neighborhoods.remove("ancol"))
  expect not lead_may(book => book.neighborhoods.remove("pluit"))
}

test "an address or a history is saved under its own well" {
  expect lead_may(book => book.contacts.put("deep2", contact_for("deep2", phone: "0812")))
  expect not lead_may(book => book.contacts.put("deep2", contact_for("shallow2")))
  expect not lead_may(book => book.history.put(("shallow2", "2"), event_with("About deep2")))
}

test "a well and its address come and go together" {
  expect lead_may(book => list(edit book, "deep3", unasked(:deep, "sari")))
  expect lead_may(book => unlist(edit book, "shallow2"))
  expect not lead_may(book => book.wells.put("deep3", unasked(:deep, "sari")))
  expect not lead_may(book => book.contacts.put("deep3", contact_for("deep3")))
  expect not lead_may(book => book.wells.remove("shallow2"))
  expect not lead_may(book => book.contacts.remove("shallow2"))
}

test "no history outlasts its well" {
  expect not lead_may(book => unlist(edit book, "deep2"))
  expect lead_may(book => {
    unlist(edit book, "deep2")
    book.history.remove(("deep2", "1"))
  })

  stray = Private("gone", Event { at: Moment.epoch(), user_id: "sari", what: :listed })
  expect not lead_may(book => book.history.put(("gone", "1"), stray))
}

test "the rules open only the addresses that whoever is saving may see" {
  (role, code) = (each(Role.lead, Role.field_worker, Role.researcher), each("deep1", "shallow1"))
  tx = saved_state.fake_tx("sari", Moment.epoch(), roles.rank(role))
  expect (sample_book().contact_for(tx, code) is not none)
    == (role is :lead or (role is :field_worker and code == "deep1"))
}
