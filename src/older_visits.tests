// What a visit may change if it's saved after one of a later day. Scenes start on March 1.
import test_tabs { css }
import time
import server/scenarios { TestClient, move_clock, wait }
import ../share/terms { Consent, Outcome }
import ./main { play }
import ./owners { Details }
import ./rounds
import ./scenes {
  DaysAgo, Study, answer, card_of, confirming, correcting, day_of, details_at, history_of,
  list_owner, pairs_of, recruit, start_study, suggestions_in, visiting, waiting_names,
}
import ./visits { Visit }

with scenarios

// ## The last visit, and the day to come back

// The last visit on her one card, and then any day to come back.
fn card_lines(worker: TestClient) -> List<Text> {
  tab = worker.open_tab("/visits")
  tab.texts(css(".last-visit")) + tab.texts(css(".stop .badge"))
}

test "visits that are saved out of order stay in that order, and the card has the latest"
    with test_tabs {
  play(() => {
    Study { sari, pluit, .. } = start_study()
    code = list_owner(sari, "A", pluit, :shallow)
    answer(sari, code, :not_home, day: "02-28")
    answer(sari, code, :thinking, day: "02-24")
    tab = sari.open_tab("/visits")
    expect tab.texts(css(".last-visit")) == ["Feb 28: Nobody home."]
    tab.click("A")
    expect tab.texts(css(".history strong"))
      == ["Thinking it over, on Feb 24", "Nobody home, on Feb 28", "Listed"]
  })
}

test "an older visit leaves the last visit and its day to come back on the card" with test_tabs {
  play(() => {
    Study { sari, pluit, .. } = start_study()
    code = list_owner(sari, "A", pluit, :shallow)
    sari.send(visiting(sari, code, Visit {
      outcome: :thinking,
      day: day_of("02-28"),
      return_on: day_of("03-10"),
      note: "Ask for the manager",
    }))

    answer(sari, code, :not_home, day: "02-24")
    expect card_lines(sari) == ["Feb 28: Thinking it over. Ask for the manager", "Come back Mar 10"]
    expect history_of(sari, code) == ["Nobody home", "Thinking it over", "Listed"]
    expect card_of(sari, code).well.visit_count == 2

    answer(sari, code, :not_home, day: "02-28")
    expect card_lines(sari) == ["Feb 28: Nobody home."]
  })
}

test "an older visit adds no day to come back, and an older refusal still ends the visits"
    with test_tabs {
  play(() => {
    Study { sari, pluit, .. } = start_study()
    code = list_owner(sari, "A", pluit, :shallow)
    answer(sari, code, :not_home, day: "02-28")
    older = Visit { outcome: :thinking, day: day_of("02-24"), return_on: day_of("02-27") }
    sari.send(visiting(sari, code, older))
    expect card_lines(sari) == ["Feb 28: Nobody home."]

    answer(sari, code, :refused, day: "02-20")
    expect sari.send(Server.rounds.mine()).stops.is_empty()

    // The same visit now changes their answer, so it does set the day.
    sari.send(visiting(sari, code, older))
    expect card_lines(sari) == ["Feb 28: Nobody home.", "Was due Feb 27"]
  })
}

test "a later visit of the same day isn't older, so it replaces the day to come back" {
  play(() => {
    Study { sari, pluit, .. } = start_study()
    ani = list_owner(sari, "Ani", pluit, :shallow)
    sari.send(visiting(sari, ani, Visit { outcome: :thinking, return_on: day_of("03-01") }))
    answer(sari, ani, :not_home)
    expect sari.send(Server.rounds.mine()).stops[0].return_on is none
  })
}

type Step { outcome: Outcome, days_ago: DaysAgo, has_return: Bool, is_next_day: Bool }

// This keeps every visit, and looks through them all.
test "in any order of saving, a card has the latest visit, and only that or a new answer sets its day" (
  steps: [Step; 24],
) {
  set_time_limit(2m)
  play(() => {
    Study { sari, pluit, .. } = start_study()
    code = list_owner(sari, "A", pluit, :shallow)
    var today = day_of("03-01"), saved = List<(time.Date, Int)>(), return_on: time.Date? = none
    for i, step in steps {
      if step.is_next_day {
        move_clock(24h)
        today = plus(today, 1)

        // A history has other lines between its visits.
        _ = sari.send(correcting(sari, code, Details { ..details_at(sari, code), phone: "{i}" }))
      }

      was = card_of(sari, code).well
      outcome = if was.consent is :agreed { Outcome.withdrew } else { step.outcome }
      day = plus(today, -step.days_ago)
      var visit = Visit { outcome, day, note: "{i}" }
      if step.has_return and outcome is :thinking | :not_home { visit.return_on = plus(today, i) }
      if sari.post_call(visiting(sari, code, visit)).status() != 200 { continue }

      now = card_of(sari, code).well
      is_older = saved.any(it => it.0 > day)
      if not is_older or now.consent != was.consent { return_on = visit.return_on }
      saved.push((day, i))
      expect now.visit_count == saved.size

      stop = sari.send(Server.rounds.mine()).stops.first() else continue
      (last_day, last_step) = saved.max() else panic("one has been saved")
      expect stop.return_on == return_on
      expect stop.last_visit?.day == last_day and stop.last_visit?.note == "{last_step}"
    }
  })
}

fn plus(day: time.Date, days: Int) -> time.Date { day.plus_days(days) else panic("it's in 2027") }

// ## An older answer still counts

test "a yes stands, though a later visit found the owner thinking it over" {
  play(() => {
    Study { sari, pluit, .. } = start_study()
    code = list_owner(sari, "A", pluit, :shallow)
    answer(sari, code, :thinking, day: "02-28")
    answer(sari, code, :agreed, day: "02-24")
    well = card_of(sari, code).well
    expect (well.consent, well.since) == (:agreed, day_of("02-24"))
  })
}

test "an owner can withdraw on a day before that of their yes" {
  play(() => {
    Study { lead, sari, pluit, .. } = start_study()
    (a, x) = (recruit(sari, "A", pluit, :shallow), recruit(sari, "X", pluit, :deep))
    lead.send(confirming(lead, a, x))
    answer(sari, a, :withdrew, day: "02-15")
    expect card_of(sari, a).standing is :withdrawn and pairs_of(lead).is_empty()
  })
}

// ## Unless it would undo a later no

test "a yes from before a withdrawal doesn't put its well back in line" with test_tabs {
  play(() => {
    Study { lead, sari, pluit, .. } = start_study()
    (a, x) = (recruit(sari, "A", pluit, :shallow, day: "02-20"), recruit(sari, "X", pluit, :deep))
    answer(sari, a, :withdrew, day: "02-27")
    tab = sari.open_tab("/owners/{a}")
    tab.click("Record visit: A")
    tab.type("Day of the visit", "2027-02-26")
    tab.click(each("Agreed", "Thinking it over"))
    tab.type("Note (optional)", "From my notebook")
    tab.click("Save")
    expect tab.texts(css(".field-error"))
      == ["This owner said no on February 27, and a visit from before that can't undo it."]
    expect tab.value("Note (optional)") == "From my notebook"
    expect card_of(sari, a).standing is :withdrawn and lead.send(confirming(lead, a, x)) fails _

    tab.type("Day of the visit", "2027-02-27")
    tab.click("Save")
    expect card_of(sari, a).standing is :ready | :undecided
  })
}

test "nor does a yes from before a refusal, though the owner has thought it over since" {
  play(() => {
    Study { sari, pluit, .. } = start_study()
    code = list_owner(sari, "A", pluit, :shallow)
    answer(sari, code, :refused, day: "02-25")
    answer(sari, code, :thinking, day: "02-28")
    answer(sari, code, :not_home, day: "02-16")
    if each(false, true) { answer(sari, code, :refused, day: "02-17") }
    wait(24h)
    expect answer(sari, code, :agreed, day: "02-24") fails e
      and e.message.contains("said no on February 25")
    answer(sari, code, :agreed, day: "02-25")
  })
}

test "a yes of today is accepted, even if a refusal was saved while the clock was ahead" {
  play(() => {
    Study { sari, pluit, .. } = start_study()
    code = list_owner(sari, "A", pluit, :shallow)
    move_clock(24h)
    answer(sari, code, :refused)
    move_clock(-24h)
    answer(sari, code, :agreed, day: "03-01")
  })
}

test "in any order of saving, just those visits are refused that would undo a later no" (
  visits: [(Outcome, DaysAgo); 24],
) {
  set_time_limit(2m)
  play(() => {
    Study { sari, pluit, .. } = start_study()
    code = list_owner(sari, "A", pluit, :shallow)
    var consent = Consent.undecided, noes = List<time.Date>()
    for i, (outcome, days_ago) in visits {
      if i % 6 == 5 { move_clock(24h) }
      day = day_of("03-01").plus_days((i + 1) / 6 - days_ago) else panic("it's in 2027")
      next = consent.after(outcome) else continue
      would_undo = outcome is :agreed or (outcome is :thinking and consent is not :undecided)
      is_saved = sari.post_call(visiting(sari, code, Visit { outcome, day })).status() == 200
      expect is_saved != (would_undo and noes.any(no => no > day))
      if is_saved { consent = next }
      if outcome is :refused | :withdrew { noes.push(day) }
      expect card_of(sari, code).well.consent == consent
    }
  })
}

// ## That goes for a no that's repeated too

test "an owner who refuses twice isn't paired on a yes from between the two" with test_tabs {
  play(() => {
    Study { lead, sari, pluit, .. } = start_study()
    _ = recruit(sari, "X", pluit, :deep)
    a = list_owner(sari, "A", pluit, :shallow)
    answer(sari, a, :refused, day: "02-18")

    tab = lead.open_tab("/owners/{a}")
    tab.click("Record visit: A")
    expect tab.texts(css(".choices label")) == ["Agreed", "Thinking it over", "Refused"]
    tab.click("Refused")
    tab.type("Day of the visit", "2027-02-28")
    tab.click("Save")
    expect tab.texts(css(".history strong"))
      == ["Refused, on Feb 28", "Refused, on Feb 18", "Listed"]
    well = card_of(sari, a).well
    expect (well.consent, well.since, well.visit_count) == (:refused, day_of("02-18"), 2)

    for outcome in [Outcome.agreed, :thinking] {
      expect answer(sari, a, outcome, day: "02-24") fails e and e.message.contains("February 28")
    }

    expect history_of(sari, a) == ["Refused", "Refused", "Listed"] and waiting_names(lead) == ["X"]
    answer(sari, a, :agreed, day: "02-28")
    expect suggestions_in(lead, pluit) == ["A + X"]
  })
}

test "an owner who has withdrawn can refuse on any day, and stays withdrawn" with test_tabs {
  play(() => {
    Study { sari, budi, pluit, .. } = start_study()
    a = recruit(sari, "A", pluit, :shallow, day: "02-17")
    answer(sari, a, :withdrew, day: "02-18")
    for day in ["02-28", "02-20"] { answer(sari, a, :refused, day: day) }
    well = card_of(sari, a).well
    expect (well.consent, well.since) == (:withdrawn, day_of("02-18"))
    expect answer(sari, a, :agreed, day: "02-24") fails e and e.message.contains("February 28")
    for outcome in [Outcome.withdrew, :not_home] {
      expect answer(sari, a, outcome) fails e and e.message.contains("already said no")
    }

    expect answer(budi, a, :refused) fails e and e.kind is :forbidden
    tab = sari.open_tab("/owners/{a}")
    tab.click("Record visit: A")
    expect tab.texts(css(".choices label")) == ["Agreed", "Thinking it over", "Refused"]
  })
}

type Word = yes | maybe | no

// This goes by what the owner said, and never asks the program which answers may follow which.
test "in any order of saving, every no is taken, and no earlier word undoes it" (
  words: [(Word, DaysAgo); 24],
) {
  set_time_limit(2m)
  play(() => {
    Study { sari, pluit, .. } = start_study()
    code = list_owner(sari, "A", pluit, :shallow)
    var noes = List<time.Date>()
    for (word, days_ago) in words {
      day = day_of("03-01").plus_days(-days_ago) else panic("it's in 2027")
      was = card_of(sari, code).well
      outcome: Outcome = match word {
        :yes => :agreed
        :maybe => :thinking
        :no => if was.consent is :agreed { :withdrew } else { :refused }
      }

      is_saved = sari.post_call(visiting(sari, code, Visit { outcome, day })).status() == 200
      now = card_of(sari, code).well
      if word is :no {
        expect is_saved and now.consent is :refused | :withdrawn
        noes.push(day)
      } else if noes.any(no => no > day) {
        expect (now.consent, now.since) == (was.consent, was.since)
      }

      if now.consent is :agreed { expect noes.all(no => no <= now.since) }
    }
  })
}
