// The distances that a lead sees, and the greatest that a neighborhood allows.
import calls { Seen }
import test_tabs { css }
import server/scenarios
import ../share/places { GreatestDistance }
import ../share/terms { Depth }
import ./main { play }
import ./people { invited }
import ./scenes {
  Study, answer, card_of, confirming, moving, pairs_of, position_of, recruit, set_greatest, spot,
  start_near_study, start_study, suggestions_in,
}
import ./pairs

with scenarios

test "a lead sees how far each counterpart is, by squares" with test_tabs {
  play(() => {
    Study { lead, sari, pluit, .. } = start_study()
    ani = recruit(sari, "Ani", pluit, :shallow, position: position_of("-6.1179, 106.7909"))
    _ = recruit(sari, "Hotel", pluit, :deep, position: position_of("-6.117, 106.79"))
    _ = recruit(sari, "Mall", pluit, :deep, position: position_of("-6.118, 106.791"))
    expect lead.open_tab("/owners/{ani}").texts(css(".between")) == ["0 m apart", "160 m apart"]
  })
}

test "only a lead sees a pair's distance, if both wells have positions, and it isn't in the sheet"
    with test_tabs {
  set_time_limit(120s)
  play(() => {
    Study { lead, sari, pluit, .. } = start_study()
    has_position = each(true, false)
    ani = recruit(sari, "Ani", pluit, :shallow, position: spot(0))
    hotel =
      recruit(sari, "Hotel", pluit, :deep, position: if has_position { spot(10) } else { none })
    tabs = [lead, sari, invited("Rini", :researcher).0].map(it => it.open_tab("/"))
    for is_confirmed in [false, true] {
      if is_confirmed { lead.send(confirming(lead, ani, hotel)) }
      for screen in ["/neighborhoods/{pluit}", "/owners/{ani}", "/owners/{hotel}", "/pairs"] {
        for i, tab in tabs {
          tab.visit(screen)
          expected: List<Text> = if i == 0 and has_position { ["1,100 m apart"] } else { [] }
          expect tab.texts(css(".distance")) == expected
        }
      }
    }

    tabs[0].click("Download all")
    expect tabs[0].downloads()[0].text().lines()[1..]
      == ["Pluit,North Jakarta,W-001,,W-002,,2027-03-01"]
  })
}

test "a pair isn't confirmed from a screen that shows an earlier distance" {
  play(() => {
    Study { lead, sari, pluit, .. } = start_study()
    ani = recruit(sari, "Ani", pluit, :shallow, position: spot(0))
    hotel = recruit(sari, "Hotel", pluit, :deep, position: spot(1))
    from_old_screen = confirming(lead, ani, hotel)
    _ = lead.send(moving(lead, hotel, spot(4)))
    expect lead.send(from_old_screen) fails e and e.code == "changed_elsewhere"
    lead.send(confirming(lead, ani, hotel))
    expect pairs_of(lead) == ["Ani + Hotel"]
  })
}

test "nor is one dissolved from such a screen" {
  play(() => {
    Study { lead, sari, pluit, .. } = start_study()
    ani = recruit(sari, "Ani", pluit, :shallow, position: position_of("-6.1205, 106.7805"))
    hotel = recruit(sari, "Hotel", pluit, :deep, position: position_of("-6.1205, 106.7815"))
    lead.send(confirming(lead, ani, hotel))
    before = copy lead.send(Server.pairs.of_well(ani))[0]
    _ = lead.send(moving(lead, hotel, position_of("-6.1205, 106.7845")))
    after = copy lead.send(Server.pairs.of_well(ani))[0]
    expect before.meters_apart == 110 and after.meters_apart == 440

    expect lead.send(Server.pairs.dissolve(Seen.of(before))) fails e
      and e.code == "changed_elsewhere"
    expect pairs_of(lead) == ["Ani + Hotel"]
    lead.send(Server.pairs.dissolve(Seen.of(after)))
    expect pairs_of(lead).is_empty() and suggestions_in(lead, pluit) == ["Ani + Hotel"]
  })
}

// ## The greatest distance

test "the lead sets and clears a greatest distance, and everyone sees it" with test_tabs {
  play(() => {
    Study { lead, sari, pluit, .. } = start_study()
    field = "Greatest distance in meters (optional)"
    tab = lead.open_tab("/neighborhoods/{pluit}")
    tab.click("Edit")
    for refused in ["199", "5001"] {
      tab.type(field, refused)
      tab.click("Save")
      expect tab.is_visible("Enter whole meters, from 200 to 5,000.")
    }

    (typed, shown) = each(("200", "200"), ("5000", "5,000"))
    tab.type(field, typed)
    tab.click("Save")
    expect set_greatest(sari, pluit, 500) fails e and e.kind is :forbidden
    for viewer in [sari, invited("Rini", :researcher).0] {
      other = viewer.open_tab("/neighborhoods")
      expect other.is_visible("North Jakarta · greatest distance {shown} m")
      other.click("Pluit")
      expect other.is_visible("North Jakarta · 2 pairs needed · greatest distance {shown} m")
    }

    tab.click("Edit")
    tab.type(field, "")
    tab.click("Save")
    expect tab.is_visible("North Jakarta · 2 pairs needed")
  })
}

test "wells that are too far apart aren't offered, and the refusal gives both distances" {
  play(() => {
    Study { lead, sari, pluit, .. } = start_near_study()
    ani = recruit(sari, "Ani", pluit, :shallow, position: position_of("-6.1179, 106.7909"))
    mall = recruit(sari, "Mall", pluit, :deep, position: position_of("-6.12, 106.794"))
    expect [ani, mall].all(code => lead.send(Server.pairs.of_well(code)).is_empty())
    expect lead.send(confirming(lead, ani, mall)) fails e
      and e.message == "These wells are 550 m apart, and Pluit's greatest distance is 500 m."

    set_greatest(lead, pluit, 550)
    expect [ani, mall].all(code => lead.send(Server.pairs.of_well(code)).size == 1)
    lead.send(confirming(lead, ani, mall))
    expect pairs_of(lead) == ["Ani + Mall"]
  })
}

test "a well with no position isn't offered, and the refusal names it" {
  play(() => {
    Study { lead, sari, pluit, .. } = start_near_study()
    lacking = each("Ani", "Mall")
    codes = [("Ani", Depth.shallow), ("Mall", Depth.deep)].map(((name, depth)) => {
      recruit(sari, name, pluit, depth, position: if name == lacking { none } else { spot(0) })
    })

    expect codes.all(code => lead.send(Server.pairs.of_well(code)).is_empty())
    expect lead.send(confirming(lead, codes[0], codes[1])) fails e
      and e.message
        == "{lacking}'s well needs a position, since Pluit's greatest distance is 500 m."
  })
}

test "a pair that's now too far apart stays, is marked for the lead, and ends at a withdrawal"
    with test_tabs {
  set_time_limit(120s)
  play(() => {
    Study { lead, sari, pluit, .. } = start_near_study()
    ani = recruit(sari, "Ani", pluit, :shallow, position: spot(1))
    hotel = recruit(sari, "Hotel", pluit, :deep, position: spot(0))
    lead.send(confirming(lead, ani, hotel))
    _ = lead.send(moving(lead, ani, spot(9)))
    (tab, worker) = (lead.open_tab("/"), sari.open_tab("/"))
    for screen in ["/neighborhoods/{pluit}", "/owners/{ani}", "/pairs"] {
      tab.visit(screen)
      worker.visit(screen)
      expect tab.texts(css(".distance, .too-far")) == ["990 m apart", "Too far apart"]
      expect worker.count(css(".distance, .too-far")) == 0
    }

    tab.click("Download all")
    expect tab.downloads()[0].text().lines()[1..]
      == ["Pluit,North Jakarta,W-001,,W-002,,2027-03-01"]
    choices: List<GreatestDistance?> = [990, none, 989]
    for greatest in choices {
      set_greatest(lead, pluit, greatest)
      expect lead.send(Server.pairs.of_well(ani))[0].is_too_far == (greatest == 989)
    }

    answer(sari, hotel, :withdrew)
    expect pairs_of(lead).is_empty() and card_of(sari, ani).standing is :waiting
  })
}
