import server/scenarios { anonymous }
import ./main { play }
import ./people { id_of, invited }
import ./scenes { Study, add_place, card_of, details_of, list_owner, start_study }
import ./neighborhoods

with scenarios

test "only the assigned field worker and the lead get an owner's address" {
  play(() => {
    Study { lead, sari, budi, pluit } = start_study()
    asking = Server.owners.one(list_owner(sari, "Ani", pluit, :shallow))
    expect sari.send(asking).details?.address == "Jl. Ani 1"
    expect lead.send(asking).details?.address == "Jl. Ani 1"
    expect budi.send(asking).details is none and budi.send(asking).card.well.name == "Ani"
    expect anonymous().send(asking) fails e and e.kind is :signed_out

    lead.send(Server.people.set_role(id_of(lead, "Sari"), :researcher))
    expect sari.send(asking).details is none and sari.send(asking).card.well.name == "Well W-001"
  })
}

test "a researcher can't list an owner, and nobody can outside the study's neighborhoods" {
  play(() => {
    Study { sari, pluit, .. } = start_study()
    expect list_owner(invited("Rini", :researcher).0, "Ani", pluit, :deep) fails e
      and e.kind is :forbidden
    expect list_owner(sari, "Ani", "bandung", :deep) fails e
      and e.message == "Choose one of the study's neighborhoods."
  })
}

test "only its field worker and the lead correct an entry, and not from an old screen" {
  play(() => {
    Study { lead, sari, budi, pluit } = start_study()
    (code, ancol) = (list_owner(sari, "Ani", pluit, :shallow), add_place(lead, "Ancol", 1))
    was = details_of("Ani", pluit, :shallow)
    moving = Server.owners.correct(code, Edit.of(was, details_of("Anita", ancol, :deep)))
    expect budi.send(moving) fails e and e.kind is :forbidden

    _ = lead.send(moving)
    expect sari.send(Server.owners.one(code)).details == details_of("Anita", ancol, :deep)
    expect card_of(sari, code).worker == "Sari"
    expect sari.send(Server.owners.correct(code, Edit.of(was, Details {
      ..was,
      meters: 9,
    }))) fails e and e.code == "changed_elsewhere"
  })
}

test "a neighborhood that has owners can't be removed" {
  play(() => {
    Study { lead, sari, pluit, .. } = start_study()
    plan = lead.send(Server.neighborhoods.list())[0].plan
    _ = list_owner(sari, "Ani", pluit, :shallow)
    expect lead.send(Server.neighborhoods.remove(pluit, calls.Seen.of(plan))) fails e
      and e.message.starts_with("Owners are listed in this neighborhood.")
  })
}
