import test_tabs { BrowserTab, css }
import server/scenarios { anonymous }
import ../share/terms { Depth }
import ./account { signed_in }
import ./main { play }
import ./people { invited }
import ./sample_study { sample_study }
import ./scenes { add_place, recruit }

with scenarios

test "a new study has no neighborhoods, and a visitor can't ask for them" with test_tabs {
  play(() => {
    expect signed_in("lead").open_tab("/").is_visible("No neighborhoods yet")
    expect anonymous().send(Server.neighborhoods.list()) fails e and e.kind is :signed_out
  })
}

test "the lead adds a neighborhood, changes its target, and removes it" with test_tabs {
  play(() => {
    tab = signed_in("lead").open_tab("/")
    tab.click("Add neighborhood")
    tab.type("Name", "Kapuk")
    tab.type("City", "West Jakarta")
    tab.type("Pairs needed", "100")
    tab.click("Save")
    expect tab.is_visible("Enter a number of pairs from 0 to 99.")
    tab.type("Pairs needed", "3")
    tab.click("Save")

    tab.click("Kapuk")
    expect tab.is_visible("West Jakarta · 3 pairs needed")
    tab.click("Edit")
    tab.type("Pairs needed", "1")
    tab.click("Save")
    expect tab.is_visible("West Jakarta · 1 pair needed")

    tab.click("Remove")
    tab.click("Remove it")
    expect tab.is_visible("No neighborhoods yet")
  })
}

test "the study can't have two neighborhoods of one name, however it's typed" {
  play(() => {
    lead = signed_in("lead")
    _ = add_place(lead, "Kapuk Muara", 2)
    expect add_place(lead, " kapuk  MUARA ", 1) fails e
      and e.message.starts_with("The study already has a neighborhood with that name.")
    expect add_place(lead, "Kapuk\u{a0}Muara", 1) fails e and e.field == "name"
    elsewhere = Plan { name: "Kapuk Muara", city: :west, pairs_needed: 1 }
    expect lead.send(Server.neighborhoods.add(elsewhere)) fails e and e.field == "name"
  })
}

test "only the lead plans, and not from a screen that's out of date" {
  play(() => {
    (lead, (sari, _)) = (signed_in("lead"), invited("Sari", each(:field_worker, :researcher)))
    id = add_place(lead, "Pluit", 2)
    plan = Plan { name: "Pluit", city: :north, pairs_needed: 2 }
    raising = Server.neighborhoods.update(id, Edit.of(plan, Plan { ..plan, pairs_needed: 5 }))
    removing = Server.neighborhoods.remove(id, Seen.of(plan))
    expect add_place(sari, "Ancol", 1) fails e and e.kind is :forbidden
    expect sari.send(raising) fails e and e.kind is :forbidden
    expect sari.send(removing) fails e and e.kind is :forbidden

    _ = lead.send(Server.neighborhoods.update(id, Edit.of(plan, Plan { ..plan, pairs_needed: 3 })))
    expect lead.send(raising) fails e and e.code == "changed_elsewhere"
    expect lead.send(removing) fails e and e.code == "changed_elsewhere"
  })
}

test "the totals leave out spare pairs, and each card says what's left" with test_tabs {
  play(() => {
    tab = sample_study().lead.open_tab("/")
    expect tab.texts(css(".stats dt"))
      == ["Pairs confirmed", "Ready to confirm", "Owners waiting", "Yet to answer"]
    expect tab.texts(css(".stats dd")) == ["2 of 10", "and 1 spare", "1", "3", "4"]
    expect tab.texts(css(".place h2")) == ["Ancol", "Kapuk", "Penjaringan", "Pluit"]
    expect tab.texts(css(".place .score")) == ["1 of 1", "0 of 3", "0 of 4", "1 of 2"]
    expect tab.texts(css(".next-step > span")) == [
      "All its pairs are confirmed.", "1 spare pair",
      "To find: 3 shallow, 2 deep.", "1 waiting",
      "To find: 3 shallow, 3 deep.", "1 to confirm",
      "To find: 1 deep.", "2 waiting",
    ]
  })
}

test "a card says when nobody more is needed" with test_tabs {
  play(() => {
    lead = signed_in("lead")
    (ancol, _) = (add_place(lead, "Ancol", 1), add_place(lead, "Kapuk", 0))
    for depth in Depth.all { _ = recruit(lead, depth.label, ancol, depth) }
    expect lead.open_tab("/").texts(css(".next-step > span"))
      == ["Enough owners have agreed.", "1 to confirm", "No pairs are needed here."]
  })
}

// How many of the drawing's wells of one depth are paired, ready, alone and missing.
fn drawn(tab: BrowserTab, depth: Str) -> List<Int> {
  fills: [Str] = ["paired", "ready", "alone", "missing"]
  fills.map(fill => tab.count(css(".cross-section .{depth}[data-fill={fill}]")))
}

test "the drawing has a well of each depth for each pair that's needed" with test_tabs {
  play(() => {
    tab = sample_study().sari.open_tab("/neighborhoods")
    expect not tab.is_visible("Add neighborhood")
    tab.click("Pluit")
    expect drawn(tab, "shallow") == [1, 0, 1, 0] and drawn(tab, "deep") == [1, 0, 0, 1]
    expect tab.texts(css(".owners h2")) == ["Shallow wells 4", "Deep wells 3"]
    expect not tab.is_visible("Edit")
    tab.back()
    tab.click("Penjaringan")
    expect drawn(tab, "shallow") == [0, 1, 0, 3] and drawn(tab, "deep") == [0, 1, 0, 3]
  })
}
