import calls { Edit }
import server/scenarios
import ./main { play }
import ./owners
import ./people { invited }
import ./scenes {
  Study, add_place, answer, card_of, confirming, details_of, list_owner, pairs_of, recruit,
  start_study,
}
import ./visits

with scenarios

test "a withdrawal dissolves the pair, and its partner can be paired again" {
  play(() => {
    Study { lead, sari, budi, pluit } = start_study()
    (ani, hotel) = (recruit(sari, "Ani", pluit, :shallow), recruit(budi, "Hotel", pluit, :deep))
    lead.send(confirming(lead, ani, hotel))
    expect pairs_of(lead) == ["Ani + Hotel"]

    answer(sari, ani, :withdrew)
    expect pairs_of(lead).is_empty() and card_of(budi, hotel).standing is :waiting
    expect budi.send(Server.visits.history(hotel)).map(line => line.what)
      == ["Free again, because W-001 withdrew", "Paired with W-001", "Agreed", "Listed"]

    joko = recruit(sari, "Joko", pluit, :shallow)
    lead.send(confirming(lead, joko, hotel))
    expect pairs_of(lead) == ["Joko + Hotel"]
    answer(budi, hotel, :withdrew)
    expect pairs_of(lead).is_empty() and card_of(sari, joko).standing is :waiting
  })
}

test "each kind of bad pair is refused, with the reason" {
  play(() => {
    Study { lead, sari, pluit, .. } = start_study()
    (ani, hotel) = (recruit(sari, "Ani", pluit, :shallow), recruit(sari, "Hotel", pluit, :deep))
    lead.send(confirming(lead, recruit(sari, "Joko", pluit, :shallow), hotel))
    mall = recruit(sari, "Mall", pluit, :deep)
    answer(sari, mall, :withdrew)
    for (other, reason) in [
      (hotel, "Hotel is already in a pair."),
      (mall, "Mall has withdrawn."),
      (list_owner(sari, "Factory", pluit, :deep), "Factory hasn't agreed."),
      (ani, "A pair needs one deep well and one shallow well."),
      (recruit(sari, "Wati", pluit, :shallow), "A pair needs one deep well and one shallow well."),
      (
        recruit(sari, "Marina", add_place(lead, "Ancol", 1), :deep),
        "Both wells have to be in the same neighborhood.",
      ),
    ] {
      expect lead.send(confirming(lead, ani, other)) fails e and e.message == reason
    }

    expect pairs_of(lead) == ["Joko + Hotel"]
  })
}

test "only the lead confirms or dissolves a pair" {
  play(() => {
    Study { lead, sari, pluit, .. } = start_study()
    (ani, hotel) = (recruit(sari, "Ani", pluit, :shallow), recruit(sari, "Hotel", pluit, :deep))
    others = [sari, invited("Rini", :researcher).0]
    for other in others {
      expect other.send(confirming(other, ani, hotel)) fails e and e.kind is :forbidden
    }

    lead.send(confirming(lead, ani, hotel))
    dissolving = Server.pairs.dissolve(Seen.of(lead.send(Server.pairs.of_well(ani))[0]))
    for other in others {
      expect other.send(dissolving) fails e and e.kind is :forbidden
    }

    lead.send(dissolving)
    expect [ani, hotel].all(code => card_of(lead, code).standing is :ready)
    expect lead.send(dissolving) fails e and e.message == "That pair has already been dissolved."

    // An old screen can't dissolve a newer pair, even of the same wells.
    lead.send(confirming(lead, ani, hotel))
    expect lead.send(dissolving) fails e and e.code == "changed_elsewhere"
  })
}

test "a paired well's owner can be renamed, but its depth and neighborhood stay" {
  play(() => {
    Study { lead, sari, pluit, .. } = start_study()
    ani = recruit(sari, "Ani", pluit, :shallow)
    lead.send(confirming(lead, ani, recruit(sari, "Hotel", pluit, :deep)))
    was = details_of("Ani", pluit, :shallow)
    for now in [
      details_of("Ani", pluit, :deep),
      details_of("Ani", add_place(lead, "Ancol", 1), :shallow),
    ] {
      expect sari.send(Server.owners.correct(ani, Edit.of(was, now))) fails e
        and e.message.starts_with("This well is in a pair")
    }

    _ = sari.send(Server.owners.correct(ani, Edit.of(was, details_of("Anita", pluit, :shallow))))
    expect pairs_of(lead) == ["Anita + Hotel"]
  })
}
