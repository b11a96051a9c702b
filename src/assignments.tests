import calls { Edit }
import test_tabs { css }
import server/scenarios { becomes_true }
import ./account { UserName }
import ./main { play }
import ./owners
import ./people { id_of, invited }
import ./scenes {
  Study, answer, assigning, card_of, correction_shows_address, list_owner, start_study,
}

with scenarios

test "the address goes with the owner, and leaves the old worker's open screen" with test_tabs {
  play(() => {
    Study { lead, sari, budi, pluit } = start_study()
    code = list_owner(sari, "Ani", pluit, :shallow)
    (office, old_screen) = (lead.open_tab("/owners/{code}"), sari.open_tab("/owners/{code}"))
    expect old_screen.is_visible("Jl. Ani 1") and not old_screen.is_visible("Reassign")
    office.click("Reassign")
    office.type("Assign to", "budi@example.com · Budi (0 owners)")
    office.click("Assign")
    expect office.is_visible("Assigned to Budi")
    expect becomes_true(15s, () => not old_screen.is_visible("Jl. Ani 1"))
    expect budi.open_tab("/visits").is_visible("Jl. Ani 1")
    expect answer(sari, code, :agreed) fails e and e.kind is :forbidden
  })
}

test "the lead sees that a leaver still has owners, and hands them all on" with test_tabs {
  play(() => {
    Study { lead, sari, budi, pluit } = start_study()
    for name in ["Ani", "Joko"] { _ = list_owner(sari, name, pluit, :shallow) }
    _ = list_owner(lead, "Hotel Sari", pluit, :deep)
    lead.send(Server.people.set_disabled(id_of(lead, "Sari"), true))
    tab = lead.open_tab("/people")
    tab.click("2 owners to reassign")
    tab.click(css("thead input[type=checkbox]"))
    tab.click("Assign selected")
    expect tab.texts(css("dialog option")) == [
      "Choose…",
      "lead@example.com · Study lead (1 owner)",
      "budi@example.com · Budi (0 owners)",
    ]
    tab.type("Assign to", "budi@example.com · Budi (0 owners)")
    tab.click("Assign")
    expect budi.send(Server.owners.list()).map(card => card.worker)
      == ["Budi", "Budi", "Study lead"]
  })
}

test "only the lead assigns, only to someone who can do the work, and not from an old screen" {
  play(() => {
    Study { lead, sari, budi, pluit } = start_study()
    (code, budi_id) = (list_owner(sari, "Ani", pluit, :shallow), id_of(lead, "Budi"))
    for worker in [sari, budi] {
      expect worker.send(assigning(lead, [code], budi_id)) fails e and e.kind is :forbidden
    }

    leaver_id = invited("Leaver").1
    lead.send(Server.people.set_disabled(leaver_id, true))
    lead.send(Server.people.invite("Invitee", "invitee@example.com", :field_worker))
    for id in [leaver_id, id_of(lead, "Invitee"), invited("Rini", :researcher).1, "nobody"] {
      expect lead.send(assigning(lead, [code], id)) fails e and e.field == "worker_id"
    }

    // This screen shows the lead as Ani's worker, and she has gone back to Sari since.
    lead.send(assigning(lead, [code], id_of(lead, "Study lead")))
    from_old_screen = assigning(lead, [code], budi_id)
    lead.send(assigning(lead, [code], id_of(lead, "Sari")))
    expect lead.send(from_old_screen) fails e and e.code == "changed_elsewhere"
    expect card_of(lead, code).worker == "Sari"
  })
}

test "the old worker can't get the address back by repeating a correction" {
  play(() => {
    Study { lead, sari, pluit, .. } = start_study()
    code = list_owner(sari, "Ani", pluit, :shallow)
    expect correction_shows_address(sari, code, pluit)
    lead.send(assigning(lead, [code], id_of(lead, "Budi")))
    expect not correction_shows_address(sari, code, pluit)
  })
}

// No comparison of names can catch all that look alike, such as these, in Cyrillic and backwards.
test "the lead can tell whom they're assigning to, whatever people call themselves" with test_tabs {
  play(() => {
    Study { lead, budi, pluit, .. } = start_study()
    code = list_owner(lead, "Ani", pluit, :shallow)
    posing: UserName = each("S\u{430}ri", "\u{202e}iraS")
    _ = budi.send(Server.account.rename(Edit.of("Budi", posing)))
    tab = lead.open_tab("/owners/{code}")
    tab.click("Reassign")
    choices = tab.texts(css("dialog option"))[1..]
    expect choices.map(choice => Text(choice.cut(' ').0))
      == ["lead@example.com", "sari@example.com", "budi@example.com"]
  })
}
