// A visit that's saved after one of a later day. Scenes start on March 1.
import test_tabs { css }
import time
import server/scenarios { TestClient, move_clock }
import ../share/terms { Outcome }
import ./main { play }
import ./owners { Details }
import ./rounds
import ./scenes {
  Study, answer, card_of, correcting, day_of, details_at, history_of, list_owner, start_study,
  visiting,
}
import ./visits { Visit }

with scenarios

// The last visit on her one card, and then any day to come back.
fn card_lines(worker: TestClient) -> List<Text> {
  tab = worker.open_tab("/visits")
  tab.texts(css(".last-visit")) + tab.texts(css(".stop .badge"))
}

test "an older visit leaves the last visit and its day to come back on the card" with test_tabs {
  play(() => {
    Study { sari, pluit, .. } = start_study()
    code = list_owner(sari, "A", pluit, :shallow)
    sari.send(visiting(sari, code, Visit {
      outcome: :thinking,
      day: day_of("02-28"),
      return_on: day_of("03-10"),
      note: "Ask for the manager",
    }))

    answer(sari, code, :not_home, day: "02-24")
    expect card_lines(sari) == ["Feb 28: Thinking it over. Ask for the manager", "Come back Mar 10"]
    expect history_of(sari, code) == ["Nobody home", "Thinking it over", "Listed"]
    expect card_of(sari, code).well.visit_count == 2

    answer(sari, code, :not_home, day: "02-28")
    expect card_lines(sari) == ["Feb 28: Nobody home."]
  })
}

test "an older visit adds no day to come back, and an older refusal still ends the visits"
    with test_tabs {
  play(() => {
    Study { sari, pluit, .. } = start_study()
    code = list_owner(sari, "A", pluit, :shallow)
    answer(sari, code, :not_home, day: "02-28")
    older = Visit { outcome: :thinking, day: day_of("02-24"), return_on: day_of("02-27") }
    sari.send(visiting(sari, code, older))
    expect card_lines(sari) == ["Feb 28: Nobody home."]

    answer(sari, code, :refused, day: "02-20")
    expect sari.send(Server.rounds.mine()).stops.is_empty()

    // The same visit now changes their answer, so it does set the day.
    sari.send(visiting(sari, code, older))
    expect card_lines(sari) == ["Feb 28: Nobody home.", "Was due Feb 27"]
  })
}

type DaysAgo = Int where 0 <= it <= 14
type Step { outcome: Outcome, days_ago: DaysAgo, has_return: Bool, is_next_day: Bool }

// This keeps every visit, and looks through them all.
test "in any order of saving, a card has the latest visit, and only that or a new answer sets its day" (
  steps: [Step; 24],
) {
  set_time_limit(2m)
  play(() => {
    Study { sari, pluit, .. } = start_study()
    code = list_owner(sari, "A", pluit, :shallow)
    var today = day_of("03-01"), saved = List<(time.Date, Int)>(), return_on: time.Date? = none
    for i, step in steps {
      if step.is_next_day {
        move_clock(24h)
        today = plus(today, 1)

        // A history has other lines between its visits.
        _ = sari.send(correcting(sari, code, Details { ..details_at(sari, code), phone: "{i}" }))
      }

      was = card_of(sari, code).well
      outcome = if was.consent is :agreed { Outcome.withdrew } else { step.outcome }
      day = plus(today, -step.days_ago)
      var visit = Visit { outcome, day, note: "{i}" }
      if step.has_return and outcome is :thinking | :not_home { visit.return_on = plus(today, i) }
      if sari.post_call(visiting(sari, code, visit)).status() != 200 { continue }

      now = card_of(sari, code).well
      is_older = saved.any(it => it.0 > day)
      if not is_older or now.consent != was.consent { return_on = visit.return_on }
      saved.push((day, i))
      expect now.visit_count == saved.size

      stop = sari.send(Server.rounds.mine()).stops.first() else continue
      (last_day, last_step) = saved.max() else panic("one has been saved")
      expect stop.return_on == return_on
      expect stop.last_visit?.day == last_day and stop.last_visit?.note == "{last_step}"
    }
  })
}

fn plus(day: time.Date, days: Int) -> time.Date { day.plus_days(days) else panic("it's in 2027") }
