// Who may correct which parts of an entry, and what its history then says.
import test_tabs { css }
import server/scenarios { wait }
import ../share/terms { Outcome }
import ./main { play }
import ./owners { Details }
import ./scenes {
  Study, add_place, answer, card_of, confirming, correcting, details_at, details_of, history_of,
  list_owner, pairs_of, recruit, spot, start_study,
}

with scenarios

const only_the_lead =
  "This owner has agreed, so only the study lead can change their name or address."

test "only the lead changes a willing owner's name or address, and the pair outlasts that" {
  play(() => {
    Study { lead, sari, pluit, .. } = start_study()
    joko = recruit(sari, "Pak Joko", pluit, :shallow)
    lead.send(confirming(lead, joko, recruit(sari, "Hotel", pluit, :deep)))
    was = details_at(sari, joko)
    for now in [
      Details { ..was, owner: "Ibu Wati" },
      Details { ..was, address: "Gang Tuna 7" },
      Details { ..was, owner: "Ibu Wati", phone: "0812" },
    ] {
      expect sari.send(correcting(sari, joko, now)) fails e and e.message == only_the_lead
      expect details_at(sari, joko) == was
    }

    _ = sari.send(correcting(sari, joko, Details { ..was, phone: "0812" }))
    respelled = Details { ..was, owner: "Pak Djoko", address: "Jl. Djoko 1", phone: "0812" }
    _ = lead.send(correcting(lead, joko, respelled))
    expect history_of(sari, joko)[..3]
      == ["Entry corrected: name, address", "Entry corrected: phone", "Paired with W-002"]
    expect pairs_of(lead) == ["Pak Djoko + Hotel"]

    answer(sari, joko, :withdrew)
    new_owner = details_of("Ibu Wati", pluit, :shallow)
    expect sari.send(correcting(sari, joko, new_owner)) == new_owner
  })
}

test "a new address is refused if the owner has agreed since the form opened, and stays typed"
    with test_tabs {
  play(() => {
    Study { lead, sari, pluit, .. } = start_study()
    ani = list_owner(sari, "Ani", pluit, :shallow)
    tab = sari.open_tab("/owners/{ani}/edit")
    tab.type("Address", "Gang Tuna 7")
    if each(true, false) { tab.set_network(:offline) }  // so that the form hasn't had the news
    answer(lead, ani, :agreed)
    wait(10s)
    tab.set_network(:ok)
    tab.click("Save")
    expect details_at(sari, ani).address == "Jl. Ani 1"
    expect tab.texts(css(".field-error")) == [only_the_lead]
    expect tab.value("Address") == "Gang Tuna 7"

    // She can still put it back, and save the rest.
    tab.type("Address", "Jl. Ani 1")
    tab.type("Phone (optional)", "0812")
    tab.click("Save")
    expect tab.texts(css(".history strong"))[0] == "Entry corrected: phone"
  })
}

test "a field worker's form says so while only the lead can change the name or address"
    with test_tabs {
  play(() => {
    Study { lead, sari, pluit, .. } = start_study()
    ani = list_owner(sari, "Ani", pluit, :shallow)
    form = "/owners/{ani}/edit"
    for outcome in [Outcome.thinking, :refused, :agreed, :withdrew] {
      answer(sari, ani, outcome)
      expect sari.open_tab(form).is_visible(only_the_lead) == (outcome is :agreed)
      expect not lead.open_tab(form).is_visible(only_the_lead)
    }
  })
}

const field_names = [
  "name", "neighborhood", "kind", "meters", "address", "position", "phone", "directions",
]

fn with_changes(take details: Details, fields: [Str], ancol: Str) -> Details {
  if fields.has("name") { details.owner = "ani" }
  if fields.has("neighborhood") { details.neighborhood_id = ancol }
  if fields.has("kind") { details.depth = :deep }
  if fields.has("meters") {
    details.meters = if details.depth is :deep { 90 } else { 9 }
  }

  if fields.has("address") { details.address = "Jl Ani 1" }
  if fields.has("position") { details.position = spot(0) }
  if fields.has("phone") { details.phone = "0812" }
  if fields.has("directions") { details.directions = "Green gate" }
  details
}

test "whichever fields a correction changes, it saves and names just those, or is refused whole" {
  set_time_limit(5m)
  play(() => {
    Study { lead, sari, pluit, .. } = start_study()
    ancol = add_place(lead, "Ancol", 2)
    (is_lead, outcome) =
      each((true, Outcome.agreed), (false, Outcome.agreed), (false, Outcome.refused))
    corrector = if is_lead { lead } else { sari }
    for bits in 1..(1 << field_names.size) {
      var fields = List<Str>()
      for i, name in field_names {
        if (bits >> i) % 2 == 1 { fields.push(name) }
      }

      code = list_owner(sari, "Ani", pluit, :shallow)
      answer(sari, code, outcome)
      (was, consent) = (details_at(sari, code), card_of(sari, code).well.consent)
      now = with_changes(was, fields, ancol)
      status = corrector.post_call(correcting(corrector, code, now)).status()
      saved = (status, details_at(sari, code), copy history_of(sari, code)[0])
      if outcome is :agreed and not is_lead and (fields.has("name") or fields.has("address")) {
        expect saved == (400, was, outcome.label)
      } else {
        expect saved == (200, now, "Entry corrected: {fields.join(", ")}")
      }

      expect card_of(sari, code).well.consent == consent
    }
  })
}
