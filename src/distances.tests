// The distances that a lead sees, and the greatest that a neighborhood allows.
import test_tabs { css }
import server/scenarios
import ./main { play }
import ./people { invited }
import ./scenes {
  Study, confirming, moving, pairs_of, position_of, recruit_near, spot, start_study,
}

with scenarios

test "a lead sees how far each counterpart is, by squares" with test_tabs {
  play(() => {
    Study { lead, sari, pluit, .. } = start_study()
    ani = recruit_near(sari, "Ani", pluit, :shallow, position_of("-6.1179, 106.7909"))
    _ = recruit_near(sari, "Hotel", pluit, :deep, position_of("-6.117, 106.79"))
    _ = recruit_near(sari, "Mall", pluit, :deep, position_of("-6.118, 106.791"))
    expect lead.open_tab("/owners/{ani}").texts(css(".between")) == ["0 m apart", "160 m apart"]
  })
}

test "only a lead sees a pair's distance, if both wells have positions, and it isn't in the sheet"
    with test_tabs {
  set_time_limit(120s)
  play(() => {
    Study { lead, sari, pluit, .. } = start_study()
    has_position = each(true, false)
    ani = recruit_near(sari, "Ani", pluit, :shallow, spot(0))
    hotel = recruit_near(sari, "Hotel", pluit, :deep, if has_position { spot(10) } else { none })
    tabs = [lead, sari, invited("Rini", :researcher).0].map(it => it.open_tab("/"))
    for is_confirmed in [false, true] {
      if is_confirmed { lead.send(confirming(lead, ani, hotel)) }
      for screen in ["/neighborhoods/{pluit}", "/owners/{ani}", "/owners/{hotel}", "/pairs"] {
        for i, tab in tabs {
          tab.visit(screen)
          expected: List<Text> = if i == 0 and has_position { ["1,100 m apart"] } else { [] }
          expect tab.texts(css(".distance")) == expected
        }
      }
    }

    tabs[0].click("Download all")
    expect tabs[0].downloads()[0].text().lines()[1..]
      == ["Pluit,North Jakarta,W-001,,W-002,,2027-03-01"]
  })
}

test "a pair isn't confirmed from a screen that shows an earlier distance" {
  play(() => {
    Study { lead, sari, pluit, .. } = start_study()
    ani = recruit_near(sari, "Ani", pluit, :shallow, spot(0))
    hotel = recruit_near(sari, "Hotel", pluit, :deep, spot(1))
    from_old_screen = confirming(lead, ani, hotel)
    _ = lead.send(moving(lead, hotel, spot(4)))
    expect lead.send(from_old_screen) fails e and e.code == "changed_elsewhere"
    lead.send(confirming(lead, ani, hotel))
    expect pairs_of(lead) == ["Ani + Hotel"]
  })
}
