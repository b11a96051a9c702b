import test_tabs
import server/scenarios { anonymous }
import ./account { signed_in }
import ./main { play }
import ./people { invited }
import ./scenes { add_place }

with scenarios

test "a new study has no neighborhoods, and a visitor can't ask for them" with test_tabs {
  play(() => {
    expect signed_in("lead").open_tab("/").is_visible("No neighborhoods yet")
    expect anonymous().send(Server.neighborhoods.list()) fails e and e.kind is :signed_out
  })
}

test "the lead adds a neighborhood, changes its target, and removes it" with test_tabs {
  play(() => {
    tab = signed_in("lead").open_tab("/")
    tab.click("Add neighborhood")
    tab.type("Name", "Kapuk")
    tab.type("City", "West Jakarta")
    tab.type("Pairs needed", "100")
    tab.click("Save")
    expect tab.is_visible("Enter a number of pairs from 0 to 99.")
    tab.type("Pairs needed", "3")
    tab.click("Save")

    tab.click("Kapuk")
    expect tab.is_visible("West Jakarta · 3 pairs needed")
    tab.click("Edit")
    tab.type("Pairs needed", "1")
    tab.click("Save")
    expect tab.is_visible("West Jakarta · 1 pair needed")

    tab.click("Remove")
    tab.click("Remove it")
    expect tab.is_visible("No neighborhoods yet")
  })
}

test "a city can't have two neighborhoods of one name, however it's typed" {
  play(() => {
    lead = signed_in("lead")
    _ = add_place(lead, "Kapuk Muara", 2)
    expect add_place(lead, " kapuk  MUARA ", 1) fails e
      and e.message == "North Jakarta already has a neighborhood with that name."
    _ = lead.send(Server.neighborhoods.add(Plan {
      name: "Kapuk Muara",
      city: :west,
      pairs_needed: 1,
    }))
  })
}

test "only the lead plans, and not from a screen that's out of date" {
  play(() => {
    (lead, (sari, _)) = (signed_in("lead"), invited("Sari", each(:field_worker, :researcher)))
    id = add_place(lead, "Pluit", 2)
    plan = Plan { name: "Pluit", city: :north, pairs_needed: 2 }
    raising = Server.neighborhoods.update(id, Edit.of(plan, Plan { ..plan, pairs_needed: 5 }))
    removing = Server.neighborhoods.remove(id, Seen.of(plan))
    expect add_place(sari, "Ancol", 1) fails e and e.kind is :forbidden
    expect sari.send(raising) fails e and e.kind is :forbidden
    expect sari.send(removing) fails e and e.kind is :forbidden

    _ = lead.send(Server.neighborhoods.update(id, Edit.of(plan, Plan { ..plan, pairs_needed: 3 })))
    expect lead.send(raising) fails e and e.code == "changed_elsewhere"
    expect lead.send(removing) fails e and e.code == "changed_elsewhere"
  })
}
