import calls { Seen }
import test_tabs { css }
import server/scenarios { TestClient, wait }
import ./main { play }
import ./neighborhoods
import ./owners { Details }
import ./people { invited }
import ./sample_study { sample_study }
import ./scenes {
  Study, add_place, answer, confirming, day_of, details_of, list_owner, recruit, start_study,
  stops_of, visiting,
}
import ./visits { Visit }

with scenarios

fn names_for(worker: TestClient) -> List<Text> {
  worker.send(Server.rounds.mine()).stops.map(stop => stop.card.well.name)
}

fn put_off(worker: TestClient, code: Str, day: Str) {
  visit = Visit { outcome: :thinking, return_on: time.Date.parse(day), note: "Ask for the manager" }
  worker.send(visiting(worker, code, visit))
}

test "a visit comes first just while it could complete a pair" {
  play(() => {
    Study { lead, sari, budi, pluit } = start_study()
    _ = list_owner(sari, "Marina", add_place(lead, "Warakas", 9), :deep)
    _ = list_owner(sari, "Ani", pluit, :shallow)
    _ = list_owner(sari, "Hotel", pluit, :deep)
    at_first: List<Text> = ["Marina starts_pair", "Ani starts_pair", "Hotel starts_pair"]
    expect stops_of(sari) == at_first

    joko = recruit(budi, "Joko", pluit, :shallow)
    expect stops_of(sari) == ["Hotel completes_pair", "Marina starts_pair", "Ani starts_pair"]
    mall = recruit(budi, "Mall", pluit, :deep)
    expect stops_of(sari) == at_first
    lead.send(confirming(lead, joko, mall))
    expect stops_of(sari) == at_first
    answer(budi, joko, :withdrew)
    expect stops_of(sari) == ["Ani completes_pair", "Marina starts_pair", "Hotel starts_pair"]
  })
}

test "a neighborhood that has its pairs comes last, even if someone there is waiting" {
  play(() => {
    Study { lead, sari, pluit, .. } = start_study()
    ancol = add_place(lead, "Ancol", 1)
    lead.send(
      confirming(lead, recruit(sari, "Joko", ancol, :shallow), recruit(sari, "Mall", ancol, :deep))
    )
    _ = recruit(sari, "Wati", ancol, :shallow)
    put_off(sari, list_owner(sari, "Marina", ancol, :deep), "2027-03-01")
    _ = list_owner(sari, "Ani", pluit, :shallow)
    expect stops_of(sari) == ["Ani starts_pair", "Marina spare"]
    expect sari.send(Server.rounds.waiting()).is_empty()
  })
}

test "a return visit is last until its day, and first from then on" {
  play(() => {
    Study { sari, pluit, .. } = start_study()
    answer(sari, list_owner(sari, "Tried", pluit, :shallow), :not_home)
    put_off(sari, list_owner(sari, "Tomorrow", pluit, :shallow), "2027-03-02")
    _ = list_owner(sari, "Fresh", pluit, :shallow)
    expect names_for(sari) == ["Fresh", "Tried", "Tomorrow"]
    for pause in [8h, 24h] {
      wait(pause)
      expect names_for(sari) == ["Tomorrow", "Fresh", "Tried"]
    }
  })
}

test "the neighborhood that lacks the most pairs is first, and its stops stay together" {
  play(() => {
    Study { lead, sari, budi, pluit } = start_study()
    (ancol, kapuk) = (add_place(lead, "Ancol", 3), add_place(lead, "Kapuk", 2))

    // Ancol needs the most pairs, but lacks only one. Kapuk and Pluit each lack two.
    for depth in [Depth.shallow, :shallow, :deep, :deep] {
      _ = recruit(budi, "Willing", ancol, depth)
    }

    for (name, place) in [("Ancol", ancol), ("Pluit", pluit), ("Kapuk", kapuk)] {
      answer(sari, list_owner(sari, "{name} tried", place, :deep), :not_home)
      _ = list_owner(sari, "{name} new", place, :deep)
    }

    expect names_for(sari)
      == ["Kapuk new", "Kapuk tried", "Pluit new", "Pluit tried", "Ancol new", "Ancol tried"]
  })
}

test "a round has only one's own owners who have yet to answer, and the lead's has everyone's" {
  play(() => {
    Study { lead, sari, budi, pluit } = start_study()
    _ = list_owner(sari, "Ani", pluit, :shallow)
    _ = list_owner(budi, "Joko", pluit, :shallow)
    _ = recruit(sari, "Agreed", pluit, :shallow)
    answer(sari, list_owner(sari, "Refused", pluit, :deep), :refused)
    answer(sari, recruit(sari, "Withdrew", pluit, :deep), :withdrew)
    expect names_for(sari) == ["Ani"] and names_for(lead) == ["Ani", "Joko"]
    expect names_for(invited("Rini", :researcher).0) fails e and e.kind is :forbidden
  })
}

// ## Through the page

test "a field worker starts at their visits, and a yes there reorders the rest" with test_tabs {
  play(() => {
    Study { lead, sari, budi, pluit } = start_study()
    _ = list_owner(sari, "Ani", add_place(lead, "Ancol", 1), :shallow)
    for name in ["Hotel", "Mall"] { _ = list_owner(sari, name, pluit, :deep) }
    _ = list_owner(budi, "Factory", pluit, :deep)
    _ = recruit(budi, "Joko", pluit, :shallow)

    tab = sari.open_tab("/")
    expect tab.is_visible("3 owners have yet to answer.")
    expect tab.texts(css("h2")) == ["Could complete a pair 2", "Could start a pair 1", "Waiting 1"]
    expect tab.texts(css(".stop address")) == ["Jl. Hotel 1", "Jl. Mall 1", "Jl. Ani 1"]
    expect tab.texts(css(".waiting article > *"))
      == ["Pluit needs a deep well", "Joko since Mar 1", "3 owners left for the team to ask."]

    tab.click("Record visit: Hotel")
    tab.click("Agreed")
    tab.click("Save")
    expect tab.is_visible("Hotel: agreed.")
    expect tab.texts(css("h2")) == ["Could start a pair 2", "Waiting 0"]
    tab.type("Neighborhood", "Ancol")
    expect tab.texts(css(".stop h3")) == ["Ani"]
  })
}

test "a visit that's being written down survives a colleague's change to the order" with test_tabs {
  play(() => {
    Study { sari, budi, pluit, .. } = start_study()
    hotel = list_owner(sari, "Hotel", pluit, :deep)
    tab = sari.open_tab("/visits")
    tab.click("Record visit: Hotel")
    tab.click("Agreed")
    tab.type("Note (optional)", "Mornings only")
    _ = recruit(budi, "Joko", pluit, :shallow)
    wait(10s)
    tab.click("Save")
    expect sari.send(Server.visits.history(hotel))[0].note == "Mornings only"
  })
}

test "a stop shows its last visit, and when to come back" with test_tabs {
  play(() => {
    Study { sari, pluit, .. } = start_study()
    for day in ["1", "2", "3"] {
      put_off(sari, list_owner(sari, day, pluit, :deep), "2027-03-0{day}")
    }

    wait(8h)
    tab = sari.open_tab("/visits")
    expect tab.texts(css(".stop .badge")) == ["Was due Mar 1", "Due today", "Come back Mar 3"]
    expect tab.texts(css(".last-visit"))[0] == "Mar 1: Thinking it over. Ask for the manager"
  })
}

test "a day to come back is shown without its year, but the order goes by it" with test_tabs {
  play(() => {
    Study { sari, pluit, .. } = start_study()
    codes = ["Ani", "Joko", "Wati"].map(name => list_owner(sari, name, pluit, :shallow))
    put_off(sari, codes[0], "2028-02-25")
    overdue = Visit { outcome: :thinking, day: day_of("02-20"), return_on: day_of("02-25") }
    sari.send(visiting(sari, codes[2], overdue))
    tab = sari.open_tab("/visits")
    expect tab.texts(css(".stop :is(h3, .badge)"))
      == ["Wati", "Was due Feb 25", "Joko", "Ani", "Come back Feb 25"]
  })
}

test "a stop shows all of how to reach its owner, and the latest of their visits" with test_tabs {
  play(() => {
    Study { sari, pluit, .. } = start_study()
    details = Details { ..details_of("Ani", pluit, :deep), phone: "0812", directions: "Green gate" }
    ani = sari.send(Server.owners.add(details))
    answer(sari, ani, :thinking)
    answer(sari, ani, :not_home)
    tab = sari.open_tab("/visits")
    expect tab.texts(css(".stop address p")) == ["Jl. Ani 1", "Green gate", "0812"]
    expect tab.texts(css(".last-visit")) == ["Mar 1: Nobody home."]
  })
}

test "with nobody left to ask, the screen says what kind of well to find" with test_tabs {
  play(() => {
    Study { sari, pluit, .. } = start_study()
    _ = recruit(sari, "Hotel", pluit, :deep)
    tab = sari.open_tab("/visits")
    expect tab.is_visible("Nobody to visit")
    tab.click("List a shallow well")
    expect tab.value("Neighborhood") == pluit
  })
}

test "the whole team's waiting owners are counted, and follow the chosen neighborhood"
    with test_tabs {
  play(() => {
    tab = sample_study().sari.open_tab("/visits")
    expect tab.texts(css(".waiting h2")) == ["Waiting 3"]
    tab.type("Neighborhood", "Pluit")
    expect tab.texts(css(".waiting .well-link")) == ["Pak Joko Susilo", "Masjid Nurul Bahri"]
  })
}

test "a long group shows its first twelve visits, and the rest on request" with test_tabs {
  play(() => {
    Study { sari, pluit, .. } = start_study()
    for number in 1..=13 { _ = list_owner(sari, "Owner {number}", pluit, :shallow) }
    tab = sari.open_tab("/visits")
    expect tab.count(css(".stop")) == 12
    tab.click("Show all 13")
    expect tab.count(css(".stop")) == 13
  })
}

test "the visits aren't hidden by a choice of neighborhood that has since been removed"
    with test_tabs {
  play(() => {
    Study { lead, sari, pluit, .. } = start_study()
    _ = list_owner(sari, "Ani", pluit, :shallow)
    _ = recruit(sari, "Hotel", pluit, :deep)
    ancol = add_place(lead, "Ancol", 1)
    tab = sari.open_tab("/visits?neighborhood={ancol}")
    expect tab.is_visible("Nobody to visit")
    lead.send(
      Server.neighborhoods.remove(ancol, Seen.of(lead.send(Server.neighborhoods.one(ancol)).plan))
    )
    if each(false, true) { tab.reload() } else { wait(10s) }
    expect tab.texts(css("h2")) == ["Could complete a pair 1", "Waiting 1"]
    expect tab.address() == "/visits"
  })
}

test "whatever the address says, the visits are those of the neighborhood in the picker"
    with test_tabs {
  play(() => {
    Study { lead, sari, pluit, .. } = start_study()
    ancol = add_place(lead, "Ancol", 1)
    _ = (list_owner(sari, "Ani", pluit, :shallow), list_owner(sari, "Joko", ancol, :shallow))
    choice = each(pluit, ancol, "", "Pluit", pluit.first_bytes(20), "{ancol}0")
    tab = sari.open_tab("/visits?neighborhood={choice}")
    picked = tab.value("Neighborhood")
    expect picked == if choice == pluit or choice == ancol { choice } else { "" }
    stops = sari.send(Server.rounds.mine()).stops.map(stop => stop.card.well)
    expect tab.texts(css(".stop h3"))
      == stops.filter(well => picked == "" or well.neighborhood_id == picked).map(well => well.name)
  })
}
