// A visit that's saved after one of a later day. Scenes start on March 1.
import test_tabs { css }
import server/scenarios { TestClient }
import ./main { play }
import ./rounds
import ./scenes { Study, answer_on, card_of, day_of, history_of, list_owner, start_study, visiting }
import ./visits { Visit }

with scenarios

// The last visit on her one card, and then any day to come back.
fn card_lines(worker: TestClient) -> List<Text> {
  tab = worker.open_tab("/visits")
  tab.texts(css(".last-visit")) + tab.texts(css(".stop .badge"))
}

test "an older visit leaves the last visit and its day to come back on the card" with test_tabs {
  play(() => {
    Study { sari, pluit, .. } = start_study()
    code = list_owner(sari, "A", pluit, :shallow)
    sari.send(visiting(sari, code, Visit {
      outcome: :thinking,
      day: day_of("02-28"),
      return_on: day_of("03-10"),
      note: "Ask for the manager",
    }))

    answer_on(sari, code, :not_home, "02-24")
    expect card_lines(sari) == ["Feb 28: Thinking it over. Ask for the manager", "Come back Mar 10"]
    expect history_of(sari, code) == ["Nobody home", "Thinking it over", "Listed"]
    expect card_of(sari, code).well.visit_count == 2

    answer_on(sari, code, :not_home, "02-28")
    expect card_lines(sari) == ["Feb 28: Nobody home."]
  })
}

test "an older visit adds no day to come back, and an older refusal still ends the visits"
    with test_tabs {
  play(() => {
    Study { sari, pluit, .. } = start_study()
    code = list_owner(sari, "A", pluit, :shallow)
    answer_on(sari, code, :not_home, "02-28")
    older = Visit { outcome: :thinking, day: day_of("02-24"), return_on: day_of("02-27") }
    sari.send(visiting(sari, code, older))
    expect card_lines(sari) == ["Feb 28: Nobody home."]

    answer_on(sari, code, :refused, "02-20")
    expect sari.send(Server.rounds.mine()).stops.is_empty()

    // The same visit now changes their answer, so it does set the day.
    sari.send(visiting(sari, code, older))
    expect card_lines(sari) == ["Feb 28: Nobody home.", "Was due Feb 27"]
  })
}
