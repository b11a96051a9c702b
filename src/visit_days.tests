// A visit has the day on which it happened, which may be before it's saved. Scenes start on
// March 1. older_visits.tests has one owner's visits that are saved out of order.
import test_tabs { BrowserTab, css, open_blank_tab }
import time
import server/scenarios { wait }
import ../share/terms { Outcome }
import ./account { sign_in_by_form }
import ./main { play }
import ./scenes {
  Study, answer, card_of, confirming, day_of, history_of, list_owner, pairs_of, position_of,
  recruit, start_near_study, start_study, suggestions_in, visiting, waiting_names,
}
import ./pairs
import ./visits { Visit }

with scenarios

fn fill_in(tab: BrowserTab, name: Str, outcome: Str, day: Str) {
  tab.click("Record visit: {name}")
  tab.type("Day of the visit", "2027-{day}")
  tab.click(outcome)
}

test "a yes dates from its own day, and the history says when it was saved" with test_tabs {
  play(() => {
    Study { sari, pluit, .. } = start_study()
    for name in ["A", "B"] { _ = list_owner(sari, name, pluit, :shallow) }
    tab = sari.open_tab("/visits")
    fill_in(tab, "A", "Agreed", "02-26")
    tab.click("Save")
    tab.click("Record visit: B")
    expect tab.value("Day of the visit") == "2027-03-01"
    tab.click("Agreed")
    tab.click("Save")
    expect tab.texts(css(".waiting article p")) == ["A since Feb 26", "B since Mar 1"]

    tab.visit("/owners/W-001")
    expect tab.texts(css(".history strong")) == ["Agreed, on Feb 26", "Listed"]
    expect tab.texts(css(".history small"))[0].starts_with("Sari · Mar 1, 2027, 4:00")
    tab.visit("/owners/W-002")
    expect tab.texts(css(".history strong")) == ["Agreed", "Listed"]
  })
}

test "a day outside the range is refused, with the range, and the typing stays" with test_tabs {
  play(() => {
    Study { sari, pluit, .. } = start_study()
    code = list_owner(sari, "A", pluit, :shallow)
    tab = sari.open_tab("/owners/{code}")
    day = each("03-02", "02-14")
    fill_in(tab, "A", "Agreed", day)
    tab.type("Note (optional)", "From my notebook")
    tab.click("Save")
    expect tab.texts(css(".field-error")) == ["Choose a day from February 15 to March 1."]
    expect tab.value("Note (optional)") == "From my notebook"
    expect tab.value("Day of the visit") == "2027-{day}"
    expect history_of(sari, code) == ["Listed"] and card_of(sari, code).standing is :not_visited

    tab.type("Day of the visit", "2027-02-15")
    tab.click("Save")
    expect tab.texts(css(".history strong")) == ["Agreed, on Feb 15", "Listed"]
    expect tab.texts(css(".history p")) == ["From my notebook"]
  })
}

test "the range moves at midnight in Jakarta, and is the same for every outcome" {
  play(() => {
    Study { sari, pluit, .. } = start_study()
    wait(8h)
    for outcome in Outcome.all {
      for day in ["02-16", "03-02"] {
        code = list_owner(sari, "A", pluit, :shallow)
        if outcome is :withdrew { answer(sari, code, :agreed, day: "02-16") }
        for wrong in ["2027-02-15", "2027-03-03", "2026-03-01", "0000-01-01", "9999-12-31"] {
          expect sari.send(visiting(sari, code, Visit {
            outcome,
            day: time.Date.parse(wrong),
          })) fails e and e.message == "Choose a day from February 16 to March 2."
        }

        answer(sari, code, outcome, day: day)
        expect sari.send(Server.visits.history(code))[0].day
          == if day == "03-02" { none } else { some(day_of(day)) }
      }
    }
  })
}

test "the form starts at Jakarta's today, even abroad, on a screen that was offline at midnight"
    with test_tabs {
  play(() => {
    Study { sari, pluit, .. } = start_study()
    code = list_owner(sari, "A", pluit, :shallow)
    wait(8h - 1m)
    tab = open_blank_tab()
    tab.set_time_zone("America/New_York")
    tab.visit("/visits")
    sign_in_by_form(tab, "sari", "a-password")
    tab.set_network(:offline)

    // A form that's opened before midnight, and saved after it, keeps the day that it showed.
    is_opened_before = each(true, false)
    if not is_opened_before { wait(2m) }
    tab.click("Record visit: A")
    tab.click("Agreed")
    wait(2m)
    expect tab.value("Day of the visit")
      == if is_opened_before { "2027-03-01" } else { "2027-03-02" }
    tab.set_network(:ok)
    tab.click("Save")
    tab.visit("/owners/{code}")
    expect tab.texts(css(".history strong"))[0]
      == if is_opened_before { "Agreed, on Mar 1" } else { "Agreed" }
    expect tab.texts(css(".history small"))[0].starts_with("Sari · Mar 2, 2027, 12:0")
  })
}

test "a day that has been cleared isn't taken for today" with test_tabs {
  play(() => {
    Study { sari, pluit, .. } = start_study()
    code = list_owner(sari, "A", pluit, :shallow)
    tab = sari.open_tab("/visits")
    fill_in(tab, "A", "Agreed", "02-26")
    tab.type("Day of the visit", "")
    tab.click("Save")
    expect tab.count(css(".field-error")) == 1 and history_of(sari, code) == ["Listed"]
  })
}

test "a card gives the last visit's day, and a day to come back may be overdue at once"
    with test_tabs {
  play(() => {
    Study { sari, pluit, .. } = start_study()
    _ = list_owner(sari, "A", pluit, :shallow)
    tab = sari.open_tab("/visits")
    fill_in(tab, "A", "Thinking it over", "02-24")
    tab.type("Come back on (optional)", "2027-02-23")
    tab.click("Save")
    expect tab.is_visible("Choose a day from the day of the visit to a year from today.")
    tab.type("Come back on (optional)", "2027-02-27")
    tab.click("Save")
    expect tab.texts(css(".last-visit")) == ["Feb 24: Thinking it over."]
    expect tab.texts(css(".stop .badge")) == ["Was due Feb 27"]

    fill_in(tab, "A", "Nobody home", "02-28")
    tab.click("Save")
    expect tab.texts(css(".last-visit")) == ["Feb 28: Nobody home."]
    expect tab.count(css(".stop .badge")) == 0
  })
}

test "a day to come back runs from the visit's day to a year from today" {
  play(() => {
    Study { sari, pluit, .. } = start_study()
    code = list_owner(sari, "A", pluit, :shallow)
    for (day, is_allowed) in [
      ("2027-02-23", false), ("2027-02-24", true), ("2028-03-01", true), ("2028-03-02", false),
    ] {
      visit = Visit { outcome: :not_home, day: day_of("02-24"), return_on: time.Date.parse(day) }
      expect (sari.post_call(visiting(sari, code, visit)).status() == 200) == is_allowed
    }
  })
}

test "a withdrawal of an earlier day dissolves the pair at once" with test_tabs {
  play(() => {
    Study { lead, sari, pluit, .. } = start_study()
    (a, x) = (list_owner(sari, "A", pluit, :shallow), list_owner(sari, "X", pluit, :deep))
    for code in [a, x] { answer(sari, code, :agreed, day: "02-20") }
    lead.send(confirming(lead, a, x))
    tab = sari.open_tab("/owners/{x}")
    expect tab.texts(css(".pairs small > :last-child"))
      == ["W-001 · agreed Feb 20", "W-002 · agreed Feb 20"]
    tab.click("Record withdrawal: X")
    tab.type("Day of the visit", "2027-02-27")
    tab.click("Withdrew")
    tab.click("Save")
    expect pairs_of(lead).is_empty() and card_of(sari, x).well.since == day_of("02-27")

    tab.visit("/visits")
    expect tab.texts(css(".waiting article p")) == ["A since Feb 20"]
    tab.click("A")
    expect tab.texts(css(".history strong"))[0] == "Free again, because W-002 withdrew"
  })
}

test "an answer that's saved on its day doesn't inherit the lateness of the one before" {
  play(() => {
    Study { sari, pluit, .. } = start_study()
    code = list_owner(sari, "A", pluit, :shallow)
    answer(sari, code, :refused, day: "02-20")
    answer(sari, code, :agreed)
    expect card_of(sari, code).well.since == day_of("03-01")
  })
}

// ## Order of agreement

test "owners are in line by the day of their yes, and then by when it was saved" with test_tabs {
  play(() => {
    Study { lead, sari, pluit, .. } = start_study()
    _ = (recruit(sari, "A", pluit, :shallow), recruit(sari, "X", pluit, :deep))
    expect suggestions_in(lead, pluit) == ["A + X"]

    // C is listed first, so that the order of their codes can't be what puts B ahead.
    c = list_owner(sari, "C", pluit, :shallow)
    _ = recruit(sari, "B", pluit, :shallow, day: "02-27")
    answer(sari, c, :agreed, day: "02-27")
    expect suggestions_in(lead, pluit) == ["B + X"] and waiting_names(lead) == ["C", "A"]

    _ = recruit(sari, "D", pluit, :shallow, day: "02-26")
    expect lead.open_tab("/neighborhoods/{pluit}").texts(css(".suggested .well-link")) == ["D", "X"]
    expect sari.open_tab("/visits").texts(css(".waiting article p"))
      == ["B since Feb 27", "C since Feb 27", "A since Mar 1"]
  })
}

test "within a day, a yes that's saved days later is behind, whatever the hour" {
  play(() => {
    Study { lead, sari, pluit, .. } = start_study()
    _ = recruit(sari, "A", pluit, :shallow)
    wait(9h)  // It's 01:00 on March 2 in Jakarta, and A's yes was saved at 16:00.
    _ = recruit(sari, "B", pluit, :shallow, day: "03-01")
    _ = recruit(sari, "C", pluit, :shallow, day: "02-28")
    expect waiting_names(lead) == ["C", "A", "B"]
  })
}

test "an earlier yes doesn't rearrange a confirmed pair" {
  play(() => {
    Study { lead, sari, pluit, .. } = start_study()
    (a, x) = (recruit(sari, "A", pluit, :shallow), recruit(sari, "X", pluit, :deep))
    lead.send(confirming(lead, a, x))
    _ = recruit(sari, "B", pluit, :shallow, day: "02-20")
    expect pairs_of(lead) == ["A + X"] and waiting_names(lead) == ["B"]
  })
}

test "with a greatest distance, an earlier yes is ahead if it's near enough" {
  play(() => {
    Study { lead, sari, pluit, .. } = start_near_study()
    _ = recruit(sari, "A", pluit, :shallow, position: position_of("-6.1205, 106.7845"))
    _ = recruit(sari, "X", pluit, :deep, position: position_of("-6.1205, 106.7845"))
    b = list_owner(sari, "B", pluit, :shallow, position: position_of("-6.1205, 106.7805"))
    answer(sari, b, :agreed, day: "02-27")
    expect suggestions_in(lead, pluit) == ["B + X"] and waiting_names(lead) == ["A"]
    expect lead.send(Server.pairs.in_place(pluit)).suggested[0].meters_apart == 440

    c = list_owner(sari, "C", pluit, :shallow, position: position_of("-6.1205, 106.8005"))
    answer(sari, c, :agreed, day: "02-20")
    expect suggestions_in(lead, pluit) == ["B + X"] and waiting_names(lead) == ["C", "A"]
  })
}
