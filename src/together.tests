// What happens between people: races, screens that are behind, lost replies and restarts.
import tasks
import test_tabs { css }
import server/scenarios { becomes_true, kill, start, wait }
import ./main { play }
import ./owners
import ./scenes {
  Study, Typing, answer, card_of, confirming, correcting, day_of, details_at, details_of,
  fill_in_owner, history_of, list_owner, moving, pairs_of, recruit, spot, start_near_study,
  start_study, visiting,
}
import ./visits { Visit }

with scenarios

test "of three confirmations that race for one deep well, exactly one succeeds" {
  play(() => {
    Study { lead, sari, pluit, .. } = start_study()
    hotel = recruit(sari, "Hotel", pluit, :deep)
    racing = ["Ani", "Joko", "Wati"].map(
      name => confirming(lead, recruit(sari, name, pluit, :shallow), hotel)
    )
    replies = simulate(only: [], () => tasks.map_index(racing.size, i => lead.post_call(racing[i])))
    expect replies.count(reply => reply.status() == 200) == 1
    expect replies.count(reply => reply.contains("Hotel is already in a pair.")) == 2
    expect pairs_of(lead).size == 1
  })
}

test "a withdrawal that races with a confirmation always leaves no pair" {
  play(() => {
    Study { lead, sari, budi, pluit } = start_study()
    (ani, hotel) = (recruit(sari, "Ani", pluit, :shallow), recruit(budi, "Hotel", pluit, :deep))
    racing = [
      lead.new_call(confirming(lead, ani, hotel)),
      sari.new_call(visiting(sari, ani, Visit { outcome: :withdrew })),
    ]
    first = each(0, 1)
    _ = simulate(only: [], () => tasks.map_index(2, i => racing[(first + i) % 2].send()))
    expect pairs_of(lead).is_empty()
    expect card_of(lead, ani).standing is :withdrawn and card_of(lead, hotel).standing is :waiting
  })
}

test "a refusal that races with a yes of an earlier day is never undone by it" {
  play(() => {
    Study { lead, sari, pluit, .. } = start_study()
    ani = list_owner(sari, "Ani", pluit, :shallow)
    yes = Visit { outcome: :agreed, day: day_of("02-26") }
    racing = [
      lead.new_call(visiting(lead, ani, Visit { outcome: :refused, day: day_of("02-27") })),
      sari.new_call(visiting(sari, ani, yes)),
    ]
    first = each(0, 1)
    replies = simulate(only: [], () => tasks.map_index(2, i => racing[(first + i) % 2].send()))
    expect replies.count(reply => reply.status() == 200) == 1

    // Sari presses again, on a screen that's now up to date.
    is_refusal_saved = replies[first].status() == 200
    expect sari.send(visiting(sari, ani, yes)) fails _
    expect history_of(sari, ani) == [if is_refusal_saved { "Refused" } else { "Agreed" }, "Listed"]
  })
}

test "a field worker's new address that races with a yes is only saved if it came first" {
  play(() => {
    Study { lead, sari, pluit, .. } = start_study()
    ani = list_owner(sari, "Ani", pluit, :shallow)
    moved = owners.Details { ..details_at(sari, ani), address: "Gang Tuna 7" }
    racing = [
      sari.new_call(correcting(sari, ani, moved)),
      lead.new_call(visiting(lead, ani, Visit { outcome: :agreed })),
    ]
    first = each(0, 1)
    _ = simulate(only: [], () => tasks.map_index(2, i => racing[(first + i) % 2].send()))
    expect history_of(sari, ani)
      == if details_at(sari, ani) == moved {
        ["Agreed", "Entry corrected: address", "Listed"]
      } else {
        ["Agreed", "Listed"]
      }
  })
}

test "a confirmation that races with a move only counts if it came first" {
  play(() => {
    Study { lead, sari, pluit, .. } = start_near_study()
    ani = recruit(sari, "Ani", pluit, :shallow, position: spot(0))
    hotel = recruit(sari, "Hotel", pluit, :deep, position: spot(4))
    racing = [
      lead.new_call(confirming(lead, ani, hotel)),
      lead.new_call(moving(lead, hotel, spot(9))),
    ]
    first = each(0, 1)
    _ = simulate(only: [], () => tasks.map_index(2, i => racing[(first + i) % 2].send()))
    expect history_of(sari, hotel)[..2] == [
      "Entry corrected: position",
      if pairs_of(lead).is_empty() { "Agreed" } else { "Paired with W-001" },
    ]
  })
}

test "a lead whose press is overtaken by a withdrawal is told so" with test_tabs {
  play(() => {
    Study { lead, sari, pluit, .. } = start_study()
    (ani, _) = (recruit(sari, "Ani", pluit, :shallow), recruit(sari, "Hotel", pluit, :deep))
    tab = lead.open_tab("/pairs")
    tab.set_network(:late_request(2s))
    tab.click("Confirm pair: Ani and Hotel")
    answer(sari, ani, :withdrew)
    expect becomes_true(10s, () => tab.screen().contains("Ani has withdrawn."))
    expect pairs_of(lead).is_empty()
  })
}

test "a visit is refused if someone else has recorded an answer since the form opened"
    with test_tabs {
  play(() => {
    Study { lead, sari, pluit, .. } = start_study()
    ani = list_owner(sari, "Ani", pluit, :shallow)
    tab = sari.open_tab("/visits")
    tab.click("Record visit: Ani")
    tab.click("Agreed")
    answer(lead, ani, :refused)
    wait(10s)
    tab.click("Save")
    expect tab.has_text(css("dialog"), "Check their history")
      and card_of(sari, ani).standing is :refused
  })
}

test "a visit is recorded once, whatever the network does" with test_tabs {
  play(() => {
    Study { sari, pluit, .. } = start_study()
    ani = list_owner(sari, "Ani", pluit, :shallow)
    tab = sari.open_tab("/visits")
    tab.click("Record visit: Ani")
    tab.click("Nobody home")
    tab.set_network(each(:lost_request(1), :lost_reply(1), :repeat(5s)))
    tab.click("Save")
    wait(45s)
    expect card_of(sari, ani).well.visit_count == 1 and not tab.is_visible("Save")
  })
}

test "a visit that's written down with no signal can be saved when that's back" with test_tabs {
  play(() => {
    Study { sari, pluit, .. } = start_study()
    ani = list_owner(sari, "Ani", pluit, :shallow)
    tab = sari.open_tab("/visits")
    tab.set_network(:offline)
    tab.click("Record visit: Ani")
    tab.click("Agreed")
    tab.type("Note (optional)", "Mornings only")
    tab.click("Save")
    wait(1m)
    expect tab.screen().contains("can't be reached")
    tab.set_network(:ok)
    tab.click("Save")
    expect sari.send(Server.visits.history(ani))[0].note == "Mornings only"
  })
}

test "an owner who is written down with no signal can be listed when that's back" with test_tabs {
  play(() => {
    tab = start_study().sari.open_tab("/owners/new")
    tab.set_network(:offline)
    fill_in_owner(tab, Typing { neighborhood: "Pluit" })
    tab.click("Add to the book")
    wait(1m)
    expect tab.screen().contains("can't be reached")
    tab.set_network(:ok)
    tab.click("Add to the book")
    expect tab.address() == "/owners/W-001"
  })
}

test "an owner is listed once, even if that's sent again after a restart" {
  play(() => {
    Study { sari, pluit, .. } = start_study()
    repeater = sari.with_header("idempotency-key", "first-owner")
    expect list_owner(repeater, "Ani", pluit, :shallow) == "W-001"
    kill()
    start([])
    expect list_owner(repeater, "Ani", pluit, :shallow) == "W-001"
    expect list_owner(sari, "Joko", pluit, :shallow) == "W-002"
    expect sari.send(Server.owners.one("W-001")).details == details_of("Ani", pluit, :shallow)
  })
}

test "a withdrawal is saved whole or not at all, even if the server crashes or its disk fails" {
  set_time_limit(120s)
  play(() => {
    Study { lead, sari, budi, pluit } = start_study()
    (ani, hotel) = (recruit(sari, "Ani", pluit, :shallow), recruit(budi, "Hotel", pluit, :deep))
    lead.send(confirming(lead, ani, hotel))
    withdrawing = visiting(sari, ani, Visit { outcome: :withdrew })
    is_acknowledged = simulate(() => not (sari.send(withdrawing) fails _))
    standings = (card_of(lead, ani).standing, card_of(lead, hotel).standing)
    expect standings is (:withdrawn, :waiting)
      or (not is_acknowledged and standings is (:paired, :paired))
  })
}
