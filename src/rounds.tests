import server/scenarios { TestClient, wait }
import ./main { play }
import ./people { invited }
import ./scenes { Study, add_place, answer, confirming, list_owner, recruit, start_study, visiting }
import ./visits { Visit }

with scenarios

// Each stop in order, as in "Hotel completes_pair".
fn stops_of(worker: TestClient) -> List<Text> {
  worker.send(Server.rounds.mine()).stops
    .map(stop => Text("{stop.card.well.name} {stop.worth.name}"))
}

fn names_for(worker: TestClient) -> List<Text> {
  worker.send(Server.rounds.mine()).stops.map(stop => stop.card.well.name)
}

fn put_off(worker: TestClient, code: Str, day: Str) {
  visit = Visit { outcome: :thinking, return_on: time.Date.parse(day), note: "Ask for the manager" }
  worker.send(visiting(worker, code, visit))
}

test "a visit comes first just while it could complete a pair" {
  play(() => {
    Study { lead, sari, budi, pluit } = start_study()
    _ = list_owner(sari, "Marina", add_place(lead, "Warakas", 9), :deep)
    _ = list_owner(sari, "Ani", pluit, :shallow)
    _ = list_owner(sari, "Hotel", pluit, :deep)
    at_first: List<Text> = ["Marina starts_pair", "Ani starts_pair", "Hotel starts_pair"]
    expect stops_of(sari) == at_first

    joko = recruit(budi, "Joko", pluit, :shallow)
    expect stops_of(sari) == ["Hotel completes_pair", "Marina starts_pair", "Ani starts_pair"]
    mall = recruit(budi, "Mall", pluit, :deep)
    expect stops_of(sari) == at_first
    lead.send(confirming(lead, joko, mall))
    expect stops_of(sari) == at_first
    answer(budi, joko, :withdrew)
    expect stops_of(sari) == ["Ani completes_pair", "Marina starts_pair", "Hotel starts_pair"]
  })
}

test "a neighborhood that has its pairs comes last, even if someone there is waiting" {
  play(() => {
    Study { lead, sari, pluit, .. } = start_study()
    ancol = add_place(lead, "Ancol", 1)
    lead.send(
      confirming(lead, recruit(sari, "Joko", ancol, :shallow), recruit(sari, "Mall", ancol, :deep))
    )
    _ = recruit(sari, "Wati", ancol, :shallow)
    put_off(sari, list_owner(sari, "Marina", ancol, :deep), "2027-03-01")
    _ = list_owner(sari, "Ani", pluit, :shallow)
    expect stops_of(sari) == ["Ani starts_pair", "Marina spare"]
    expect sari.send(Server.rounds.waiting()).is_empty()
  })
}

test "a return visit is last until its day, and first from then on" {
  play(() => {
    Study { sari, pluit, .. } = start_study()
    answer(sari, list_owner(sari, "Tried", pluit, :shallow), :not_home)
    put_off(sari, list_owner(sari, "Tomorrow", pluit, :shallow), "2027-03-02")
    _ = list_owner(sari, "Fresh", pluit, :shallow)
    expect names_for(sari) == ["Fresh", "Tried", "Tomorrow"]
    for pause in [8h, 24h] {
      wait(pause)
      expect names_for(sari) == ["Tomorrow", "Fresh", "Tried"]
    }
  })
}

test "a round has only one's own owners who have yet to answer, and the lead's has everyone's" {
  play(() => {
    Study { lead, sari, budi, pluit } = start_study()
    _ = list_owner(sari, "Ani", pluit, :shallow)
    _ = list_owner(budi, "Joko", pluit, :shallow)
    _ = recruit(sari, "Agreed", pluit, :shallow)
    answer(sari, list_owner(sari, "Refused", pluit, :deep), :refused)
    answer(sari, recruit(sari, "Withdrew", pluit, :deep), :withdrew)
    expect names_for(sari) == ["Ani"] and names_for(lead) == ["Ani", "Joko"]
    expect names_for(invited("Rini", :researcher).0) fails e and e.kind is :forbidden
  })
}
