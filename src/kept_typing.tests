// An owner's form keeps its typing on the device until it's saved or canceled, or until a sign-out.
import test_tabs { BrowserTab, TabStorageArea, css }
import server/scenarios { TestClient, wait }
import ../site/src/phone { Phone }
import ./account { sign_in_by_form }
import ./main { play }
import ./owners { Details }
import ./people { id_of }
import ./my_location { FakePhone, in_pluit }
import ./scenes {
  Study, Typing, add_place, assigning, card_of, correcting, details_at, fill_in_owner, history_of,
  list_owner, position_of, start_study,
}

with scenarios, test_tabs

table Form   | address: Str         | button: Str       | code: Str {
  listing    | "/owners/new"        | "Add to the book" | "W-002"
  correction | "/owners/W-001/edit" | "Save"            | "W-001"
}

// Sari comes from saving a visit to her one owner, so its message is still showing.
fn open_form(study: Study, form: Form) -> BrowserTab {
  _ = list_owner(study.sari, "Joko", study.pluit, :shallow)
  tab = study.sari.open_tab(if form is :listing { "/visits" } else { "/owners/W-001" })
  tab.click("Record visit: Joko")
  tab.click("Nobody home")
  tab.click("Save")
  tab.click(if form is :listing { "List an owner" } else { "Edit" })
  tab
}

const typing = Typing {
  neighborhood: "Pluit",
  owner: "Hotel",
  depth: :deep,
  meters: "120",
  address: "Gang Tuna 7",
  position: "-6.2, 106.8",
  phone: "0812-555",
  directions: "Green gate",
}

fn all_typed(study: Study) -> Details {
  Details {
    owner: "Hotel",
    neighborhood_id: study.pluit,
    depth: :deep,
    meters: 120,
    address: "Gang Tuna 7",
    position: position_of("-6.2, 106.8"),
    phone: "0812-555",
    directions: "Green gate",
  }
}

fn reopened(worker: TestClient, tab: BrowserTab) -> BrowserTab {
  address = tab.address()
  tab.close()
  worker.open_tab(address)
}

fn expect_all_kept(study: Study, form: Form, take tab: BrowserTab) {
  if each(true, false) { tab.reload() } else { tab = reopened(study.sari, tab) }
  for (field, text) in typing.texts() { expect tab.value(field) == text }
  tab.click(form.button)
  expect details_at(study.sari, form.code) == all_typed(study)
}

test "a reload or a closed tab keeps every field, of a form that's half filled in or whole" {
  set_time_limit(2m)
  play(() => {
    (study, form) = (start_study(), each(Form.listing, :correction))
    _ = list_owner(study.sari, "Joko", study.pluit, :shallow)
    tab = study.sari.open_tab(form.address)
    tab.type("Owner's name", "Ani")
    tab.type("Phone (optional)", "0812-777")
    tab.reload()
    expect tab.value("Phone (optional)") == "0812-777"

    fill_in_owner(tab, typing)
    expect_all_kept(study, form, tab)
  })
}

test "a reload or a closed tab keeps every field, after a failed location or a dismissed message" {
  set_time_limit(2m)
  play(() => {
    (study, form) = (start_study(), each(Form.listing, :correction))
    tab = open_form(study, form)
    fill_in_owner(tab, typing)
    if each(true, false) {
      tab.set_allowed(:geolocation, each(false, true))
      tab.set_position(-6.9175, 107.6191)
      tab.click("Use my location")
      expect tab.has_text(css(".locating"), "Type the position")
    } else {
      tab.click("Dismiss")
    }

    expect_all_kept(study, form, tab)
  })
}

test "a reload or a closed tab keeps every field, after a location that's too rough"
    with Phone = FakePhone { readings: [in_pluit(3_000.0)] } {
  set_time_limit(2m)
  play(() => {
    (study, form) = (start_study(), each(Form.listing, :correction))
    tab = open_form(study, form)
    fill_in_owner(tab, typing)
    tab.click("Use my location")
    expect tab.has_text(css(".locating"), "too rough")
    expect_all_kept(study, form, tab)
  })
}

type Step = press(u8) | follow_link(u8) | reload | close_tab

// This presses whatever the form has, so a button that's added later is tried too.
fn press(tab: BrowserTab, form: Form, choice: u8) {
  endings: [Str] = [form.button, "Cancel", "Discard"]
  var buttons = tab.texts(css("main form button")).filter(it => not endings.has(it))
  if tab.count("Dismiss") > 0 { buttons.push("Dismiss") }
  tab.click(buttons[choice % buttons.size])
}

test "no presses, links, reloads or closed tabs lose any of an owner's form" (
  form: Form,
  is_phone_allowed: Bool,
  steps: [Step; 5],
) {
  set_time_limit(5m)
  play(() => {
    study = start_study()
    var tab = open_form(study, form)
    for i in 0..5 { _ = list_owner(study.budi, "Hotel {i}", study.pluit, :deep) }
    tab.set_allowed(:geolocation, is_phone_allowed)
    tab.set_position(-6.9175, 107.6191)
    fill_in_owner(tab, typing)
    for step in steps[..] + [Step.reload] {
      match step {
        :press(choice) => press(tab, form, choice)
        :follow_link(choice) => {
          links = tab.texts(css("nav a, .namesakes a"))
          tab.click(links[choice % links.size])
          tab.back()
        }
        :reload => tab.reload()
        :close_tab => tab = reopened(study.sari, tab)
      }

      for (field, text) in typing.texts() { expect tab.value(field) == text }
    }

    tab.click(form.button)
    expect details_at(study.sari, if form is :listing { "W-007" } else { "W-001" })
      == all_typed(study)
  })
}

fn is_on_device(tab: BrowserTab, text: Str) -> Bool {
  TabStorageArea.all.any(area => {
    tab.stored_keys(area).any(key => tab.stored(area, key) is some(it) and it.contains(text))
  })
}

test "saving, canceling or signing out leaves none of that typing on the device" {
  set_time_limit(2m)
  play(() => {
    (study, form) = (start_study(), each(Form.listing, :correction))
    tab = open_form(study, form)
    address = tab.address()
    fill_in_owner(tab, typing)
    tab.reload()
    expect is_on_device(tab, "Gang Tuna 7")

    button = each(form.button, "Cancel", "Sign out")
    tab.click(button)
    expect not is_on_device(tab, "Gang Tuna 7")

    // A tab only shows the keys of the account that's signed in.
    if button == "Sign out" { sign_in_by_form(tab, "sari", "a-password") }
    tab.visit(address)
    expect not is_on_device(tab, "Gang Tuna 7")
    expect tab.value("Address") == match form {
      :listing => ""
      :correction => details_at(study.lead, "W-001").address
    }
  })
}

test "typing that was begun for another neighborhood's link comes back at one press" {
  play(() => {
    study = start_study()
    ancol = add_place(study.lead, "Ancol", 1)
    first = study.sari.open_tab("/owners/new?neighborhood={study.pluit}")
    fill_in_owner(first, typing)
    first.close()
    tab = study.sari.open_tab("/owners/new?neighborhood={ancol}")
    expect tab.value("Neighborhood") == ancol
    tab.click("Continue here")
    tab.click("Add to the book")
    expect details_at(study.sari, "W-001") == all_typed(study)
  })
}

test "on a phone, the buttons for kept typing are as far apart as the form's own" {
  set_time_limit(2m)
  play(() => {
    study = start_study()
    tab = study.sari.open_tab("/owners/new?neighborhood={study.pluit}")
    fill_in_owner(tab)
    tab.visit("/owners/new")
    tab.resize(390, 800)
    usual = gap_between(tab, "Add to the book", "Cancel")
    expect usual > 0 and gap_between(tab, "Continue here", "Discard") == usual
  })
}

// In whole pixels.
fn gap_between(tab: BrowserTab, left: Str, right: Str) -> Int {
  (first, second) = (tab.bounding_box(left), tab.bounding_box(right))
  (second.x - first.x - first.width).round().to_int() else panic("it's on the screen")
}

test "typing that's passed over for another owner is still there at its own link" {
  play(() => {
    study = start_study()
    _ = add_place(study.lead, "Ancol", 1)
    tab = study.sari.open_tab("/neighborhoods/{study.pluit}")
    tab.click("List an owner")
    fill_in_owner(tab, Typing { ..typing, neighborhood: "" })

    tab.click("Visits")
    tab.click("List an owner")
    expect tab.is_visible("Continue here") and tab.value("Owner's name") == ""
    fill_in_owner(tab, Typing { neighborhood: "Ancol", address: "Jl. Lodan 3" })
    tab.click("Add to the book")
    expect card_of(study.sari, "W-001").neighborhood == "Ancol"

    tab.click("Progress")
    tab.click("Pluit")
    tab.click("List an owner")
    for (field, text) in typing.texts() { expect tab.value(field) == text }
    tab.click("Add to the book")
    expect details_at(study.sari, "W-002") == all_typed(study)
  })
}

test "a listing whose reply was lost is found to be saved after a reload, and is there once" {
  play(() => {
    study = start_study()
    tab = study.sari.open_tab("/owners/new")
    fill_in_owner(tab, typing)
    tab.set_network(:lost_reply(1))
    tab.click("Add to the book")
    tab.reload()
    wait(1m)
    expect tab.is_visible("The form that you sent before this page loaded was saved.")
    for (field, _) in typing.texts() { expect tab.value(field) == "" }
    expect study.lead.send(Server.owners.list()).map(card => card.well.name) == ["Hotel"]
  })
}

test "a kept correction comes back beside what the lead has corrected since" {
  play(() => {
    Study { lead, sari, pluit, .. } = start_study()
    ani = list_owner(sari, "Ani", pluit, :shallow)
    tab = sari.open_tab("/owners/{ani}/edit")
    tab.type("Phone (optional)", "0812-555")
    tab.click("Visits")
    moved = Details { ..details_at(lead, ani), address: "Gang Tuna 7" }
    _ = lead.send(correcting(lead, ani, moved))

    tab.click("Ani")
    tab.click("Edit")
    expect tab.value("Phone (optional)") == "0812-555" and tab.value("Address") == "Gang Tuna 7"
    tab.click("Save")
    expect details_at(sari, ani) == Details { ..moved, phone: "0812-555" }
    expect history_of(sari, ani) == ["Entry corrected: phone", "Entry corrected: address", "Listed"]
  })
}

test "a kept correction shows only what was typed, once its owner is someone else's" {
  play(() => {
    study = start_study()
    tab = open_form(study, :correction)
    tab.type("Phone (optional)", "0812-555")
    study.lead.send(assigning(study.lead, ["W-001"], id_of(study.lead, "Budi")))
    tab.reload()
    expect tab.screen().contains("0812-555") and not tab.screen().contains("Jl. Joko")
    tab.click("Discard")
    expect not is_on_device(tab, "0812-555")
  })
}
