import calls { Edit }
import test_tabs { css }
import server/scenarios { becomes_true, wait }
import ../share/terms { Depth, Outcome }
import ./main { play }
import ./owners
import ./people { invited }
import ./sample_study { sample_study }
import ./scenes {
  Study, add_place, answer, card_of, confirming, details_of, list_owner, pairs_of, recruit,
  set_target, start_study,
}
import ./visits

with scenarios

test "a withdrawal dissolves the pair, and its partner can be paired again" {
  play(() => {
    Study { lead, sari, budi, pluit } = start_study()
    (ani, hotel) = (recruit(sari, "Ani", pluit, :shallow), recruit(budi, "Hotel", pluit, :deep))
    lead.send(confirming(lead, ani, hotel))
    expect pairs_of(lead) == ["Ani + Hotel"]

    answer(sari, ani, :withdrew)
    expect pairs_of(lead).is_empty() and card_of(budi, hotel).standing is :waiting
    expect budi.send(Server.visits.history(hotel)).map(line => line.what)
      == ["Free again, because W-001 withdrew", "Paired with W-001", "Agreed", "Listed"]

    joko = recruit(sari, "Joko", pluit, :shallow)
    lead.send(confirming(lead, joko, hotel))
    expect pairs_of(lead) == ["Joko + Hotel"]
    answer(budi, hotel, :withdrew)
    expect pairs_of(lead).is_empty() and card_of(sari, joko).standing is :waiting
  })
}

test "each kind of bad pair is refused, with the reason" {
  play(() => {
    Study { lead, sari, pluit, .. } = start_study()
    (ani, hotel) = (recruit(sari, "Ani", pluit, :shallow), recruit(sari, "Hotel", pluit, :deep))
    lead.send(confirming(lead, recruit(sari, "Joko", pluit, :shallow), hotel))
    mall = recruit(sari, "Mall", pluit, :deep)
    answer(sari, mall, :withdrew)
    for (other, reason) in [
      (hotel, "Hotel is already in a pair."),
      (mall, "Mall has withdrawn."),
      (list_owner(sari, "Factory", pluit, :deep), "Factory hasn't agreed."),
      (ani, "A pair needs one deep well and one shallow well."),
      (recruit(sari, "Wati", pluit, :shallow), "A pair needs one deep well and one shallow well."),
      (
        recruit(sari, "Marina", add_place(lead, "Ancol", 1), :deep),
        "Both wells have to be in the same neighborhood.",
      ),
    ] {
      expect lead.send(confirming(lead, ani, other)) fails e and e.message == reason
    }

    expect pairs_of(lead) == ["Joko + Hotel"]
  })
}

test "only the lead confirms or dissolves a pair" {
  play(() => {
    Study { lead, sari, pluit, .. } = start_study()
    (ani, hotel) = (recruit(sari, "Ani", pluit, :shallow), recruit(sari, "Hotel", pluit, :deep))
    others = [sari, invited("Rini", :researcher).0]
    for other in others {
      expect other.send(confirming(other, ani, hotel)) fails e and e.kind is :forbidden
    }

    lead.send(confirming(lead, ani, hotel))
    dissolving = Server.pairs.dissolve(Seen.of(lead.send(Server.pairs.of_well(ani))[0]))
    for other in others {
      expect other.send(dissolving) fails e and e.kind is :forbidden
    }

    lead.send(dissolving)
    expect [ani, hotel].all(code => card_of(lead, code).standing is :ready)
    expect lead.send(dissolving) fails e and e.message == "That pair has already been dissolved."

    // An old screen can't dissolve a newer pair, even of the same wells.
    lead.send(confirming(lead, ani, hotel))
    expect lead.send(dissolving) fails e and e.code == "changed_elsewhere"
  })
}

test "the lead can rename a paired well's owner, but its depth and neighborhood stay" {
  play(() => {
    Study { lead, sari, pluit, .. } = start_study()
    ani = recruit(sari, "Ani", pluit, :shallow)
    lead.send(confirming(lead, ani, recruit(sari, "Hotel", pluit, :deep)))
    was = details_of("Ani", pluit, :shallow)
    for now in [
      details_of("Ani", pluit, :deep),
      details_of("Ani", add_place(lead, "Ancol", 1), :shallow),
    ] {
      expect sari.send(Server.owners.correct(ani, Edit.of(was, now))) fails e
        and e.message.starts_with("This well is in a pair")
    }

    _ = lead.send(Server.owners.correct(ani, Edit.of(was, details_of("Anita", pluit, :shallow))))
    expect pairs_of(lead) == ["Anita + Hotel"]
  })
}

test "a pair isn't confirmed from a screen that shows an owner's earlier yes" {
  play(() => {
    Study { lead, sari, pluit, .. } = start_study()
    (ani, hotel) = (recruit(sari, "Ani", pluit, :shallow), recruit(sari, "Hotel", pluit, :deep))
    from_old_screen = confirming(lead, ani, hotel)
    answer(sari, ani, :withdrew)
    answer(sari, ani, :agreed)
    expect lead.send(from_old_screen) fails e and e.code == "changed_elsewhere"
  })
}

test "an owner is only offered counterparts while they agree" {
  play(() => {
    Study { lead, sari, pluit, .. } = start_study()
    (ani, _) = (list_owner(sari, "Ani", pluit, :shallow), recruit(sari, "Hotel", pluit, :deep))
    for outcome in [Outcome.thinking, :refused, :agreed, :withdrew] {
      answer(sari, ani, outcome)
      expect lead.send(Server.pairs.of_well(ani)).size == Int(outcome is :agreed)
    }
  })
}

test "each history of a dissolved pair names the other well" {
  play(() => {
    Study { lead, sari, pluit, .. } = start_study()
    (ani, hotel) = (recruit(sari, "Ani", pluit, :shallow), recruit(sari, "Hotel", pluit, :deep))
    lead.send(confirming(lead, ani, hotel))
    lead.send(Server.pairs.dissolve(Seen.of(lead.send(Server.pairs.of_well(ani))[0])))
    expect [ani, hotel].map(code => lead.send(Server.visits.history(code))[0].what)
      == ["Pair with W-002 dissolved", "Pair with W-001 dissolved"]
  })
}

// ## Through the page

test "the lead confirms the suggested pair, and the sheet has it by its codes" with test_tabs {
  play(() => {
    Study { lead, sari, pluit, .. } = start_study()
    for name in ["Ani", "Joko"] { _ = recruit(sari, name, pluit, :shallow) }
    hotel = sari.send(Server.owners.add(owners.Details {
      ..details_of("Hotel", pluit, :deep),
      meters: 120,
    }))

    answer(sari, hotel, :agreed)

    tab = lead.open_tab("/pairs")
    expect tab.texts(css("h2")) == ["Ready to confirm 1", "Confirmed 0"]
    expect tab.texts(css("h3")) == ["Pluit needs 2 more"]
    tab.click("Confirm pair: Ani and Hotel")
    expect tab.texts(css("h2")) == ["Ready to confirm 0", "Confirmed 1"]
    expect tab.texts(css("tbody td")) == ["Pluit", "Ani", "Hotel · 120 m", "Mar 1, 2027"]
    tab.click("Download all")
    expect tab.downloads()[0].text().lines()[1..]
      == ["Pluit,North Jakarta,W-001,,W-003,120,2027-03-01"]

    researcher = invited("Rini", :researcher).0.open_tab("/pairs")
    expect researcher.texts(css("tbody a")) == ["Well W-001", "Well W-003"]
  })
}

test "the lead picks another counterpart, and later dissolves the pair" with test_tabs {
  play(() => {
    Study { lead, sari, pluit, .. } = start_study()
    for name in ["Ani", "Joko"] { _ = recruit(sari, name, pluit, :shallow) }
    address = "/owners/{recruit(sari, "Hotel", pluit, :deep)}"
    expect sari.open_tab(address).count(css(".pairs button")) == 0

    tab = lead.open_tab(address)
    expect tab.texts(css(".suggested a")) == ["Ani", "Hotel", "Joko", "Hotel"]
    tab.click("Confirm pair: Joko and Hotel")
    tab.click("Pluit")
    expect tab.texts(css(".confirmed a")) == ["Joko", "Hotel"]
    expect tab.texts(css(".owners .badge")) == ["Waiting for a deep well", "Paired", "Paired"]
    tab.click("Dissolve: Joko and Hotel")
    tab.click("Dissolve pair")
    expect tab.texts(css(".suggested a")) == ["Ani", "Hotel"] and pairs_of(lead).is_empty()
  })
}

test "a withdrawal warns that it ends a pair, and shows at once on a colleague's screen"
    with test_tabs {
  play(() => {
    Study { lead, sari, budi, pluit } = start_study()
    (ani, hotel) = (recruit(sari, "Ani", pluit, :shallow), recruit(budi, "Hotel", pluit, :deep))
    lead.send(confirming(lead, ani, hotel))
    (tab, colleague) = (sari.open_tab("/owners/{ani}"), budi.open_tab("/owners/{hotel}"))
    tab.click("Record withdrawal: Ani")
    expect tab.is_visible("This dissolves their pair, and frees the other well.")
    tab.click("Withdrew")
    tab.click("Save")
    expect becomes_true(15s, () => colleague.is_visible("Waiting for a shallow well"))
  })
}

test "each suggestion says how many more pairs its neighborhood needs" with test_tabs {
  play(() => {
    Study { lead, sari, pluit, .. } = sample_study()
    _ = recruit(sari, "Mall", pluit, :deep)
    ancol = card_of(lead, "W-012").well.neighborhood_id
    for depth in Depth.all { _ = recruit(sari, depth.label, ancol, depth) }
    expect lead.open_tab("/pairs").texts(css("h3")) == [
      "Ancol has all its pairs, so any more are spares",
      "Penjaringan needs 4 more",
      "Pluit needs 1 more",
    ]
  })
}

test "two suggestions in one neighborhood count as two, and say when each owner agreed"
    with test_tabs {
  play(() => {
    Study { lead, sari, pluit, .. } = start_study()
    for depth in [Depth.shallow, :deep, :deep, :shallow] {
      _ = recruit(sari, depth.label, pluit, depth)
      wait(24h)
    }

    tab = lead.open_tab("/pairs")
    expect tab.texts(css("h2")) == ["Ready to confirm 2", "Confirmed 0"]
    expect tab.texts(css(".suggested .depth + span")) == [
      "W-001 · agreed Mar 1", "W-002 · agreed Mar 2",
      "W-004 · agreed Mar 4", "W-003 · agreed Mar 3",
    ]
  })
}

test "the sheet has every confirmed pair, with the depths of both its wells" with test_tabs {
  play(() => {
    tab = sample_study().lead.open_tab("/pairs")
    tab.click("Download all")
    expect tab.downloads()[0].text().lines()[1..] == [
      "Ancol,North Jakarta,W-012,14,W-013,140,2027-03-01",
      "Ancol,North Jakarta,W-014,16,W-015,110,2027-03-01",
      "Pluit,North Jakarta,W-001,12,W-002,150,2027-03-01",
    ]
  })
}

test "a pair is still on every screen, and in the sheet, once its neighborhood needs none"
    with test_tabs {
  play(() => {
    Study { lead, sari, pluit, .. } = start_study()
    (ani, hotel) = (recruit(sari, "Ani", pluit, :shallow), recruit(sari, "Hotel", pluit, :deep))
    lead.send(confirming(lead, ani, hotel))
    for (name, depth) in [("Joko", Depth.shallow), ("Mall", Depth.deep)] {
      _ = recruit(sari, name, pluit, depth)
    }

    set_target(lead, pluit, 0)
    tab = lead.open_tab("/pairs")
    expect tab.texts(css("h2")) == ["Ready to confirm 1", "Confirmed 1"]
    expect tab.texts(css(".suggested a")) == ["Joko", "Mall"]
    expect tab.texts(css("tbody td")) == ["Pluit", "Ani", "Hotel", "Mar 1, 2027"]
    tab.click("Download all")
    expect tab.downloads()[0].text().lines()[1..]
      == ["Pluit,North Jakarta,W-001,,W-002,,2027-03-01"]
    for screen in ["/neighborhoods/{pluit}", "/owners/{ani}", "/owners/{hotel}"] {
      tab.visit(screen)
      expect tab.texts(css(".confirmed a")) == ["Ani", "Hotel"]
    }

    tab.visit("/neighborhoods")
    expect tab.texts(css(".place a")) == ["Pluit"]
    tab.visit("/owners")
    expect tab.count(css("tbody a")) == 4
  })
}
