// An owner who has said no can say so again. Scenes start on March 1.
import test_tabs { css }
import time
import server/scenarios
import ../share/terms { Outcome }
import ./main { play }
import ./scenes {
  Study, answer, card_of, day_of, history_of, list_owner, recruit, start_study, suggestions_in,
  visiting, waiting_names,
}
import ./visits { Visit }

with scenarios

test "an owner who refuses twice isn't paired on a yes from between the two" with test_tabs {
  play(() => {
    Study { lead, sari, pluit, .. } = start_study()
    _ = recruit(sari, "X", pluit, :deep)
    a = list_owner(sari, "A", pluit, :shallow)
    answer(sari, a, :refused, day: "02-18")

    tab = lead.open_tab("/owners/{a}")
    tab.click("Record visit: A")
    expect tab.texts(css(".choices label")) == ["Agreed", "Thinking it over", "Refused"]
    tab.click("Refused")
    tab.type("Day of the visit", "2027-02-28")
    tab.click("Save")
    expect tab.texts(css(".history strong"))
      == ["Refused, on Feb 28", "Refused, on Feb 18", "Listed"]
    well = card_of(sari, a).well
    expect (well.consent, well.since, well.visit_count) == (:refused, day_of("02-18"), 2)

    for outcome in [Outcome.agreed, :thinking] {
      expect answer(sari, a, outcome, day: "02-24") fails e and e.message.contains("February 28")
    }

    expect history_of(sari, a) == ["Refused", "Refused", "Listed"] and waiting_names(lead) == ["X"]
    answer(sari, a, :agreed, day: "02-28")
    expect suggestions_in(lead, pluit) == ["A + X"]
  })
}

test "an owner who has withdrawn can refuse on any day, and stays withdrawn" with test_tabs {
  play(() => {
    Study { sari, budi, pluit, .. } = start_study()
    a = recruit(sari, "A", pluit, :shallow, day: "02-17")
    answer(sari, a, :withdrew, day: "02-18")
    for day in ["02-28", "02-20"] { answer(sari, a, :refused, day: day) }
    well = card_of(sari, a).well
    expect (well.consent, well.since) == (:withdrawn, day_of("02-18"))
    expect answer(sari, a, :agreed, day: "02-24") fails e and e.message.contains("February 28")
    for outcome in [Outcome.withdrew, :not_home] {
      expect answer(sari, a, outcome) fails e and e.message.contains("already said no")
    }

    expect answer(budi, a, :refused) fails e and e.kind is :forbidden
    tab = sari.open_tab("/owners/{a}")
    tab.click("Record visit: A")
    expect tab.texts(css(".choices label")) == ["Agreed", "Thinking it over", "Refused"]
  })
}

type Word = yes | maybe | no
type DaysAgo = Int where 0 <= it <= 14

// This goes by what the owner said, and never asks the program which answers may follow which.
test "in any order of saving, every no is taken, and no earlier word undoes it" (
  words: [(Word, DaysAgo); 24],
) {
  set_time_limit(2m)
  play(() => {
    Study { sari, pluit, .. } = start_study()
    code = list_owner(sari, "A", pluit, :shallow)
    var noes = List<time.Date>()
    for (word, days_ago) in words {
      day = day_of("03-01").plus_days(-days_ago) else panic("it's in 2027")
      was = card_of(sari, code).well
      outcome: Outcome = match word {
        :yes => :agreed
        :maybe => :thinking
        :no => if was.consent is :agreed { :withdrew } else { :refused }
      }

      is_saved = sari.post_call(visiting(sari, code, Visit { outcome, day })).status() == 200
      now = card_of(sari, code).well
      if word is :no {
        expect is_saved and now.consent is :refused | :withdrawn
        noes.push(day)
      } else if noes.any(no => no > day) {
        expect (now.consent, now.since) == (was.consent, was.since)
      }

      if now.consent is :agreed { expect noes.all(no => no <= now.since) }
    }
  })
}
