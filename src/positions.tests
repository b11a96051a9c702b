// Giving an owner a position, and who may see and change it. my_location.tests has the button.
import test_tabs { css }
import server/scenarios { TestClient }
import ./main { play }
import ./people { id_of, invited }
import ./scenes {
  Study, answer, assigning, details_at, fill_in_owner, history_of, list_owner, moving,
  position_field, position_of, recruit, spot, start_study,
}
import ./owners
import ./rounds

with scenarios

test "a field worker lists an owner at a position, and is refused any that's out of range"
    with test_tabs {
  play(() => {
    Study { sari, pluit, .. } = start_study()
    tab = sari.open_tab("/owners/new?neighborhood={pluit}")
    fill_in_owner(tab)
    for typed in ["6.1175, 106.7906", "106.7906, -6.1175", "-6.1175"] {
      tab.type(position_field, typed)
      tab.click("Add to the book")
      expect tab.texts(css(".field-error")) == [
        "This must be a latitude from -6.5 to -5 and a longitude from 106.3 to 107.2, such as -6.1175, 106.7906.",
      ]
      details =
        `"owner":"Ani","neighborhood_id":"ID","depth":"deep","address":"A"`.replace("ID", pluit)
      reply =
        sari.post("/_calls/owners/add", "\{\"details\":\{{details},\"position\":\"{typed}\"}}")
      expect reply.status() == 400 and reply.contains("latitude")
    }

    tab.type(position_field, "-6.1175, 106.7906")
    tab.click("Add to the book")
    expect tab.address() == "/owners/W-001"
    for screen in ["/owners/W-001", "/visits"] {
      tab.visit(screen)
      expect tab.texts(css("address p")) == ["Gang Tuna 7", "-6.1175, 106.7906"]
    }

    tab.visit("/owners/W-001/edit")
    expect tab.value(position_field) == "-6.1175, 106.7906"
    tab.type(position_field, each("-6.1176, 106.7906", ""))
    tab.click("Save")
    expect history_of(sari, "W-001") == ["Entry corrected: position", "Listed"]
  })
}

test "a position goes with its owner when they're handed over" with test_tabs {
  play(() => {
    Study { lead, sari, budi, pluit } = start_study()
    team = [lead, sari, budi, invited("Rini", :researcher).0]
    ani = list_owner(sari, "Ani", pluit, :shallow, position: position_of("-6.1175, 106.7906"))
    expect team.map(it => sees_position(it, ani)) == [true, true, false, false]
    lead.send(assigning(lead, [ani], id_of(lead, "Budi")))
    expect team.map(it => sees_position(it, ani)) == [true, false, true, false]
  })
}

fn sees_position(viewer: TestClient, code: Str) -> Bool {
  is_shown = viewer.open_tab("/owners/{code}").screen().contains("106.79")
  expect viewer.post_call(Server.owners.one(code)).contains("106.79") == is_shown
  expect viewer.post_call(Server.rounds.mine()).contains("106.79") == is_shown
  is_shown
}

test "while the answer is yes, a field worker may add a position, and only a lead changes it"
    with test_tabs {
  play(() => {
    Study { lead, sari, pluit, .. } = start_study()
    ani = recruit(sari, "Ani", pluit, :shallow)
    warning = "The same goes for their position."
    expect not sari.open_tab("/owners/{ani}/edit").is_visible(warning)
    _ = sari.send(moving(sari, ani, spot(1)))
    tab = sari.open_tab("/owners/{ani}/edit")
    expect tab.is_visible(warning)
    tab.type(position_field, "{spot(2)}")
    tab.click("Save")
    expect tab.attribute(position_field, "aria-invalid") == "true"

    // The last of these is in the same square.
    for other in [some(spot(2)), none, some(position_of("-6.1205, 106.7816"))] {
      expect sari.send(moving(sari, ani, other)) fails e
        and e.message
          == "This owner has agreed, so only the study lead can change or clear their position."
    }

    expect details_at(sari, ani).position == spot(1)
    expect lead.send(moving(lead, ani, spot(9))).position == spot(9)
    answer(sari, ani, :withdrew)
    expect sari.send(moving(sari, ani, none)).position is none
  })
}
