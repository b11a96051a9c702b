import test_tabs { css }
import server/scenarios { anonymous, becomes_true }
import ./main { play }
import ./people { id_of, invited }
import ./sample_study { sample_study }
import ./scenes {
  Study, Typing, add_place, answer, card_of, confirming, correction_shows_address, details_of,
  fill_in_owner, list_owner, recruit, start_study,
}
import ./neighborhoods
import ./visits

with scenarios

test "only the assigned field worker and the lead get an owner's address" {
  play(() => {
    Study { lead, sari, budi, pluit } = start_study()
    asking = Server.owners.one(list_owner(sari, "Ani", pluit, :shallow))
    expect sari.send(asking).details?.address == "Jl. Ani 1"
    expect lead.send(asking).details?.address == "Jl. Ani 1"
    expect budi.send(asking).details is none and budi.send(asking).card.well.name == "Ani"
    expect anonymous().send(asking) fails e and e.kind is :signed_out

    lead.send(Server.people.set_role(id_of(lead, "Sari"), :researcher))
    expect sari.send(asking).details is none and sari.send(asking).card.well.name == "Well W-001"
  })
}

test "a researcher can't list an owner, and nobody can outside the study's neighborhoods" {
  play(() => {
    Study { sari, pluit, .. } = start_study()
    expect list_owner(invited("Rini", :researcher).0, "Ani", pluit, :deep) fails e
      and e.kind is :forbidden
    expect list_owner(sari, "Ani", "bandung", :deep) fails e
      and e.message == "Choose one of the study's neighborhoods."
  })
}

test "only its field worker and the lead correct an entry, and not from an old screen" {
  play(() => {
    Study { lead, sari, budi, pluit } = start_study()
    (code, ancol) = (list_owner(sari, "Ani", pluit, :shallow), add_place(lead, "Ancol", 1))
    was = details_of("Ani", pluit, :shallow)
    moving = Server.owners.correct(code, Edit.of(was, details_of("Anita", ancol, :deep)))
    expect budi.send(moving) fails e and e.kind is :forbidden

    _ = lead.send(moving)
    expect sari.send(Server.owners.one(code)).details == details_of("Anita", ancol, :deep)
    expect card_of(sari, code).worker == "Sari"
    expect sari.send(Server.owners.correct(code, Edit.of(was, Details {
      ..was,
      meters: 9,
    }))) fails e and e.code == "changed_elsewhere"
  })
}

test "a neighborhood that has owners can't be removed" {
  play(() => {
    Study { lead, sari, pluit, .. } = start_study()
    plan = lead.send(Server.neighborhoods.list())[0].plan
    _ = list_owner(sari, "Ani", pluit, :shallow)
    expect lead.send(Server.neighborhoods.remove(pluit, Seen.of(plan))) fails e
      and e.message.starts_with("Owners are listed in this neighborhood.")
  })
}

test "only the lead removes an entry, and not while it's in a pair" {
  play(() => {
    Study { lead, sari, pluit, .. } = start_study()
    ani = recruit(sari, "Ani", pluit, :shallow)
    removing = Server.owners.remove(Seen.of(card_of(lead, ani).well))
    expect sari.send(removing) fails e and e.kind is :forbidden
    lead.send(confirming(lead, ani, recruit(sari, "Hotel", pluit, :deep)))
    expect lead.send(removing) fails e and e.message.starts_with("This well is in a pair.")
  })
}

test "an entry isn't removed if its owner has answered since the lead saw it" {
  play(() => {
    Study { lead, sari, pluit, .. } = start_study()
    ani = list_owner(sari, "Ani", pluit, :shallow)
    removing = Server.owners.remove(Seen.of(card_of(lead, ani).well))
    answer(sari, ani, :agreed)
    expect lead.send(removing) fails e and e.code == "changed_elsewhere"
  })
}

test "a correction goes in the history, unless it changed nothing" {
  play(() => {
    Study { sari, pluit, .. } = start_study()
    (ani, was) = (list_owner(sari, "Ani", pluit, :shallow), details_of("Ani", pluit, :shallow))
    for now in [was, Details { ..was, phone: "0812" }] {
      _ = sari.send(Server.owners.correct(ani, Edit.of(was, now)))
    }

    expect sari.send(Server.visits.history(ani)).map(line => line.what)
      == ["Entry corrected: phone", "Listed"]
  })
}

test "nobody gets a removed owner's address back by repeating a correction" {
  play(() => {
    Study { lead, sari, pluit, .. } = start_study()
    code = list_owner(sari, "Ani", pluit, :shallow)
    corrector = if each(true, false) { sari } else { lead }
    expect correction_shows_address(corrector, code, pluit)

    // The removal itself can still be repeated, as it is if its reply is lost.
    removing = Server.owners.remove(Seen.of(card_of(lead, code).well))
    for _ in 0..2 {
      lead.with_header("idempotency-key", "a-removal").send(removing)
    }

    expect not correction_shows_address(corrector, code, pluit)
  })
}

test "a correction that changed nothing can't bring back a removed owner's address either" {
  play(() => {
    Study { lead, sari, pluit, .. } = start_study()
    (code, was) = (list_owner(sari, "Ani", pluit, :shallow), details_of("Ani", pluit, :shallow))
    (repeater, saving) = (
      sari.with_header("idempotency-key", "no-change"),
      Server.owners.correct(code, Edit.of(was, was)),
    )
    expect repeater.post_call(saving).contains(was.address)
    lead.send(Server.owners.remove(Seen.of(card_of(lead, code).well)))
    expect not repeater.post_call(saving).contains(was.address)
  })
}

// ## Through the page

test "a field worker lists an owner, is told of a mistake, and later corrects the entry"
    with test_tabs {
  play(() => {
    Study { sari, pluit, .. } = start_study()
    tab = sari.open_tab("/neighborhoods/{pluit}")
    tab.click("List an owner")
    fill_in_owner(tab, Typing { owner: "Ibu Ani", phone: "ask her son" })
    tab.click("Add to the book")
    expect tab.is_visible("Enter one phone number, such as 0812-3456-7890.")
    tab.type("Phone (optional)", "0812-555")
    tab.click("Add to the book")
    expect tab.address() == "/owners/W-001" and tab.is_visible("Not visited")
    expect tab.texts(css("address p")) == ["Gang Tuna 7", "0812-555"]

    tab.click("Edit")
    tab.click("Deep")
    tab.type("Depth in meters (optional)", "120")
    tab.click("Save")
    expect tab.is_visible("Deep, 120 m")
    tab.click("Pluit")
    expect tab.texts(css(".owners.deep .well-link")) == ["Ibu Ani"]
    expect tab.is_visible("No shallow wells are listed yet.")
  })
}

test "the book can be searched, and filtered to those who are waiting" with test_tabs {
  play(() => {
    tab = sample_study().budi.open_tab("/owners")
    expect tab.is_visible("17 wells are in the book.")
    tab.type(css("input[type=search]"), "nurhayati")
    expect becomes_true(2s, () => {
      tab.texts(css("tbody td"))
        == ["Ibu Nurhayati", "W-010", "Penjaringan", "Shallow", "Refused", "Sari"]
    })

    tab.visit("/owners?filter=standing:waiting")
    expect tab.texts(css("tbody a"))
      == ["CV Tekstil Makmur", "Pak Joko Susilo", "Masjid Nurul Bahri"]
  })
}

test "the lead removes a duplicate, and its code isn't used again" with test_tabs {
  play(() => {
    Study { lead, sari, pluit, .. } = start_study()
    for _ in 0..2 { _ = list_owner(sari, "Ani", pluit, :shallow) }
    expect not sari.open_tab("/owners/W-002").is_visible("Remove")
    tab = lead.open_tab("/owners/W-002")
    tab.click("Remove")
    tab.click("Remove entry")
    expect tab.texts(css(".owners small")) == ["W-001 · Sari"]
    expect not scenarios.stored_rows().any(row => row.key.contains("W-002"))
    expect list_owner(sari, "Joko", pluit, :shallow) == "W-003"
    tab.visit("/owners/W-002")
    expect tab.is_visible("That well isn't in the book.")
  })
}
