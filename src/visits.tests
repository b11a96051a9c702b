import test_tabs { css }
import server/scenarios { wait }
import ./main { play }
import ./people { id_of }
import ./scenes {
  Study, add_place, answer, card_of, confirming, list_owner, pairs_of, recruit, start_study,
  visiting,
}

with scenarios

test "an owner hesitates, agrees and withdraws, and their history says so" with test_tabs {
  play(() => {
    Study { sari, pluit, .. } = start_study()
    tab = sari.open_tab("/owners/{list_owner(sari, "Ani", pluit, :shallow)}")
    tab.click("Record visit: Ani")
    expect tab.texts(css(".choices label"))
      == ["Agreed", "Thinking it over", "Nobody home", "Refused"]
    tab.click("Thinking it over")
    tab.type("Note (optional)", "Will ask her husband")
    tab.type("Come back on (optional)", "2027-02-28")
    tab.click("Save")
    expect tab.is_visible("Choose a day from today to a year ahead.")
    tab.type("Come back on (optional)", "2027-03-01")
    tab.click("Save")
    expect tab.is_visible("Undecided")

    tab.click("Record visit: Ani")
    tab.click("Agreed")
    tab.click("Save")
    expect tab.is_visible("Waiting for a deep well")

    tab.click("Record withdrawal: Ani")
    tab.click("Withdrew")
    tab.click("Save")
    expect tab.is_visible("Withdrawn")
    expect tab.texts(css(".history strong")) == ["Withdrew", "Agreed", "Thinking it over", "Listed"]
    expect tab.texts(css(".history p")) == ["Will ask her husband"]
    expect tab.texts(css(".history small"))[3].starts_with("Sari · Mar 1, 2027, 4:00")
  })
}

test "an answer that can't follow the last one is refused, with the reason" {
  play(() => {
    Study { sari, pluit, .. } = start_study()
    code = list_owner(sari, "Ani", pluit, :shallow)
    expect answer(sari, code, :withdrew) fails e and e.message.contains("hasn't agreed")
    answer(sari, code, :refused)
    expect card_of(sari, code).standing is :refused
    expect answer(sari, code, :not_home) fails e and e.message.contains("already said no")
    answer(sari, code, :agreed)
    expect answer(sari, code, :refused) fails e and e.message.contains("record a withdrawal")
  })
}

test "a return visit goes by Jakarta's date, which changes before UTC's" {
  play(() => {
    Study { sari, pluit, .. } = start_study()
    code = list_owner(sari, "Ani", pluit, :shallow)
    wait(8h)  // It's now just after 17:00 UTC on March 1, which is midnight in Jakarta.
    for (day, is_allowed) in [
      ("2027-03-01", false), ("2027-03-02", true), ("2028-03-01", true), ("2028-03-02", true),
      ("2028-03-03", false), ("2207-03-02", false),
    ] {
      visit = Visit { outcome: :not_home, return_on: time.Date.parse(day) }
      expect (sari.post_call(visiting(sari, code, visit)).status() == 200) == is_allowed
    }

    needless = Visit { outcome: :refused, return_on: time.Date.parse("2027-03-05") }
    expect sari.send(visiting(sari, code, needless)) fails e
      and e.message.contains("needs no return visit")
  })
}

test "a colleague can't record a visit, or read the history" with test_tabs {
  play(() => {
    Study { lead, sari, budi, pluit } = start_study()
    code = list_owner(sari, "Ani", pluit, :shallow)
    expect not budi.open_tab("/owners/{code}").is_visible("Record visit: Ani")
    expect answer(budi, code, :agreed) fails e and e.kind is :forbidden
    answer(lead, code, :agreed)
    expect sari.send(Server.visits.history(code)).map(line => line.who) == ["Study lead", "Sari"]
    expect budi.send(Server.visits.history(code)).is_empty()
  })
}

test "an owner whose field worker has left can still withdraw, through the lead" {
  play(() => {
    Study { lead, sari, pluit, .. } = start_study()
    (ani, hotel) = (recruit(sari, "Ani", pluit, :shallow), recruit(sari, "Hotel", pluit, :deep))
    lead.send(confirming(lead, ani, hotel))
    id = id_of(lead, "Sari")
    lead.send(each(Server.people.set_disabled(id, true), Server.people.set_role(id, :researcher)))
    answer(lead, ani, :withdrew)
    expect card_of(lead, ani).standing is :withdrawn and card_of(lead, hotel).standing is :waiting
  })
}

test "a withdrawal isn't refused for anything that happened to the pair after its form opened" {
  play(() => {
    Study { lead, sari, budi, pluit } = start_study()
    (ani, hotel) = (recruit(sari, "Ani", pluit, :shallow), recruit(budi, "Hotel", pluit, :deep))
    withdrawing = visiting(sari, ani, Visit { outcome: :withdrew, note: "Moving away" })
    lead.send(confirming(lead, ani, hotel))
    if each(false, true) { answer(budi, hotel, :withdrew) }
    sari.send(withdrawing)
    expect card_of(sari, ani).standing is :withdrawn and pairs_of(lead).is_empty()
  })
}

test "a yes that arrives late doesn't undo a newer withdrawal" {
  play(() => {
    Study { sari, pluit, .. } = start_study()
    code = recruit(sari, "Ani", pluit, :shallow)
    answer(sari, code, :withdrew)
    late_yes = visiting(sari, code, Visit { outcome: :agreed })
    for outcome in [Outcome.agreed, Outcome.withdrew] { answer(sari, code, outcome) }
    expect sari.send(late_yes) fails e and e.code == "changed_elsewhere"
    expect card_of(sari, code).standing is :withdrawn
  })
}

test "an owner waits until a neighbor of the other depth agrees, and the first to agree is matched first" {
  play(() => {
    Study { lead, sari, budi, pluit } = start_study()
    ani = list_owner(sari, "Ani", pluit, :shallow)
    joko = recruit(sari, "Joko", pluit, :shallow)
    answer(sari, ani, :agreed)
    _ = recruit(budi, "Marina", add_place(lead, "Ancol", 1), :deep)
    hotel = list_owner(budi, "Hotel", pluit, :deep)
    expect [ani, joko, hotel].map(code => card_of(lead, code).standing)
      == [:waiting, :waiting, :not_visited]
    answer(budi, hotel, :agreed)
    expect [ani, joko, hotel].map(code => card_of(lead, code).standing)
      == [:waiting, :ready, :ready]
  })
}

test "an owner who withdraws and agrees again goes to the back of the line" {
  play(() => {
    Study { lead, sari, pluit, .. } = start_study()
    (ani, joko) = (recruit(sari, "Ani", pluit, :shallow), recruit(sari, "Joko", pluit, :shallow))
    _ = recruit(sari, "Hotel", pluit, :deep)
    for outcome in [Outcome.withdrew, Outcome.agreed] { answer(sari, ani, outcome) }
    expect [ani, joko].map(code => card_of(lead, code).standing) == [:waiting, :ready]
  })
}

test "an owner who has refused or withdrawn may think it over again" {
  play(() => {
    Study { sari, pluit, .. } = start_study()
    (ani, joko) = (recruit(sari, "Ani", pluit, :shallow), list_owner(sari, "Joko", pluit, :shallow))
    for (code, no) in [(ani, Outcome.withdrew), (joko, Outcome.refused)] {
      answer(sari, code, no)
      answer(sari, code, :thinking)
      expect card_of(sari, code).standing is :undecided
    }
  })
}

test "a long history shows its latest hundred lines, and the rest on request" with test_tabs {
  play(() => {
    Study { sari, pluit, .. } = start_study()
    code = list_owner(sari, "Ani", pluit, :shallow)
    for _ in 0..100 { answer(sari, code, :not_home) }
    answer(sari, code, :agreed)
    tab = sari.open_tab("/owners/{code}")
    latest = tab.texts(css(".history strong"))
    expect latest.size == 100 and latest[0] == "Agreed"
    tab.click("Show earlier")
    expect tab.texts(css(".history strong")) == latest + ["Nobody home", "Listed"]
    expect not tab.is_visible("Show earlier")
  })
}
