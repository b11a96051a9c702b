// An owner's form keeps its typing on the device until it's saved or canceled, or until a sign-out.
import test_tabs { BrowserTab, css }
import server/scenarios { TestClient }
import ./main { play }
import ./owners { Details }
import ./scenes { Study, details_at, list_owner, position_of, start_study }

with scenarios, test_tabs

table Form   | button: Str       | code: Str {
  listing    | "Add to the book" | "W-002"
  correction | "Save"            | "W-001"
}

// Sari comes from saving a visit to her one owner, so its message is still showing.
fn open_form(study: Study, form: Form) -> BrowserTab {
  _ = list_owner(study.sari, "Joko", study.pluit, :shallow)
  tab = study.sari.open_tab(if form is :listing { "/visits" } else { "/owners/W-001" })
  tab.click("Record visit: Joko")
  tab.click("Nobody home")
  tab.click("Save")
  tab.click(if form is :listing { "List an owner" } else { "Edit" })
  tab
}

const typing: [(Str, Str)] = [
  ("Owner's name", "Hotel"), ("Depth in meters (optional)", "120"), ("Address", "Gang Tuna 7"),
  ("Position (optional)", "-6.2, 106.8"), ("Phone (optional)", "0812-555"),
  ("Directions (optional)", "Green gate"),
]

fn fill_in(tab: BrowserTab) {
  tab.type("Neighborhood", "Pluit, North Jakarta")
  tab.click("Deep")
  for (field, text) in typing { tab.type(field, text) }
}

fn all_typed(study: Study) -> Details {
  Details {
    owner: "Hotel",
    neighborhood_id: study.pluit,
    depth: :deep,
    meters: 120,
    address: "Gang Tuna 7",
    position: position_of("-6.2, 106.8"),
    phone: "0812-555",
    directions: "Green gate",
  }
}

fn reopened(worker: TestClient, tab: BrowserTab) -> BrowserTab {
  address = tab.address()
  tab.close()
  worker.open_tab(address)
}

test "a reload or a closed tab keeps every field, after a failed location or a dismissed message" {
  set_time_limit(2m)
  play(() => {
    (study, form) = (start_study(), each(Form.listing, :correction))
    var tab = open_form(study, form)
    fill_in(tab)
    if each(true, false) {
      tab.set_allowed(:geolocation, each(false, true))
      tab.set_position(-6.9175, 107.6191)
      tab.click("Use my location")
      expect tab.has_text(css(".locating"), "Type the position")
    } else {
      tab.click("Dismiss")
    }

    if each(true, false) { tab.reload() } else { tab = reopened(study.sari, tab) }
    for (field, text) in typing { expect tab.value(field) == text }
    tab.click(form.button)
    expect details_at(study.sari, form.code) == all_typed(study)
  })
}

type Step = press(u8) | follow_link(u8) | reload | close_tab

// This presses whatever the form has, so a button that's added later is tried too.
fn press(tab: BrowserTab, form: Form, choice: u8) {
  var buttons =
    tab.texts(css("main form button")).filter(it => it != form.button and it != "Cancel")
  if tab.count("Dismiss") > 0 { buttons.push("Dismiss") }
  tab.click(buttons[choice % buttons.size])
}

test "no presses, links, reloads or closed tabs lose any of an owner's form" (
  form: Form,
  is_phone_allowed: Bool,
  steps: [Step; 5],
) {
  set_time_limit(5m)
  play(() => {
    study = start_study()
    var tab = open_form(study, form)
    for i in 0..5 { _ = list_owner(study.budi, "Hotel {i}", study.pluit, :deep) }
    tab.set_allowed(:geolocation, is_phone_allowed)
    tab.set_position(-6.9175, 107.6191)
    fill_in(tab)
    for step in steps[..] + [Step.reload] {
      match step {
        :press(choice) => press(tab, form, choice)
        :follow_link(choice) => {
          links = tab.texts(css("nav a, .namesakes a"))
          tab.click(links[choice % links.size])
          tab.back()
        }
        :reload => tab.reload()
        :close_tab => tab = reopened(study.sari, tab)
      }

      for (field, text) in typing { expect tab.value(field) == text }
    }

    tab.click(form.button)
    expect details_at(study.sari, if form is :listing { "W-007" } else { "W-001" })
      == all_typed(study)
  })
}
