// Suggestions, waiting and visits, where there's a greatest distance.
import test_tabs { css }
import server/scenarios { TestClient }
import ../share/terms { Depth }
import ./main { play }
import ./owners
import ./pairs
import ./people { invited }
import ./scenes {
  Study, answer, card_of, list_owner, moving, recruit, set_greatest, spot, start_near_study,
  stops_of,
}

with scenarios

// Sari's owners agree in this order, each at a spot. Gives their codes.
fn agree(study: Study, listed: [(Str, Depth, Int)]) -> List<Text> {
  listed.map(
    ((name, depth, at)) => recruit(study.sari, name, study.pluit, depth, position: spot(at))
  )
}

// Each as in "A + X 440".
fn suggestions(study: Study) -> List<Text> {
  study.lead.send(Server.pairs.in_place(study.pluit)).suggested.map(pair => {
    Text("{pair.shallow.name} + {pair.deep.name} {pair.meters_apart else panic("no distance")}")
  })
}

fn waiting(study: Study) -> List<Text> {
  cards = study.sari.send(Server.owners.list())
  cards.filter(card => card.standing is :waiting).map(card => copy card.well.name)
}

test "the nearest counterpart is passed over if that makes one more pair" {
  play(() => {
    study = start_near_study()
    _ = agree(study, [("A", :shallow, 4), ("B", :shallow, 9), ("X", :deep, 5), ("Y", :deep, 0)])
    expect suggestions(study) == ["A + Y 440", "B + X 440"]
    set_greatest(study.lead, study.pluit, none)
    expect suggestions(study) == ["A + X 110", "B + Y 990"]
  })
}

test "an earlier yes is ready before a nearer one, and the suggestions follow each answer" {
  play(() => {
    study = start_near_study()
    codes =
      agree(study, [("A", :shallow, 0), ("B", :shallow, 4), ("C", :shallow, 20), ("X", :deep, 4)])
    expect suggestions(study) == ["A + X 440"] and waiting(study) == ["B", "C"]
    _ = agree(study, [("Y", :deep, 1)])
    expect suggestions(study) == ["A + Y 110", "B + X 0"] and waiting(study) == ["C"]
    answer(study.sari, codes[0], :withdrew)
    expect suggestions(study) == ["B + X 0"] and waiting(study) == ["C", "Y"]
  })
}

test "a visit comes first if its yes would add a pair by rearranging the suggestions" {
  play(() => {
    study = start_near_study()
    Study { sari, pluit, .. } = study
    _ = agree(study, [("A", :shallow, 4), ("B", :shallow, 9), ("X", :deep, 5)])
    _ = list_owner(sari, "Q", pluit, :deep, position: spot(20))
    p = list_owner(sari, "P", pluit, :deep, position: spot(0))
    _ = list_owner(sari, "S", pluit, :shallow, position: spot(5))
    _ = list_owner(sari, "R", pluit, :deep)
    expect waiting(study) == ["B"]
    expect stops_of(study.sari)
      == ["P completes_pair", "R completes_pair", "Q starts_pair", "S starts_pair"]

    answer(sari, p, :agreed)
    expect suggestions(study) == ["A + P 440", "B + X 440"]
    expect stops_of(study.sari) == ["Q spare", "S spare", "R spare"]
  })
}

// ## Through the page

test "two who are too far apart both wait, and the screens say that a pair is lacking"
    with test_tabs {
  play(() => {
    study = start_near_study()
    codes = agree(study, [("A", :shallow, 4), ("B", :shallow, 9), ("X", :deep, 5), ("Y", :deep, 0)])
    tab = study.lead.open_tab("/neighborhoods")
    expect tab.texts(css(".next-step > span")) == ["Enough owners have agreed.", "2 to confirm"]
    tab.visit("/owners/{codes[0]}")
    tab.click("Confirm pair: A and X")

    tab.click("Pluit")
    expect tab.texts(css(".owners .badge"))
      == ["Waiting for a deep well", "Paired", "Waiting for a shallow well", "Paired"]
    expect tab.texts(css(".next-step > span")) == ["Lacks 1 pair.", "2 waiting"]
    fills: [Str] = ["paired", "ready", "alone", "missing"]
    expect fills.map(fill => tab.count(css(".cross-section [data-fill={fill}]"))) == [2, 0, 1, 1]
    tab.visit("/neighborhoods")
    expect tab.texts(css(".stats dd")) == ["1 of 2", "0", "2", "0"]

    // Only the first of these is near enough to a waiting owner.
    _ = list_owner(study.sari, "P", study.pluit, :deep, position: spot(12))
    _ = list_owner(study.sari, "Q", study.pluit, :deep, position: spot(20))
    _ = list_owner(study.sari, "S", study.pluit, :shallow, position: spot(5))
    tab.visit("/visits")
    expect tab.texts(css(".waiting article > *")) == [
      "Pluit needs a deep well within 500 m",
      "B since Mar 1",
      "1 owner left for the team to ask.",
      "Pluit needs a shallow well within 500 m",
      "Y since Mar 1",
      "Nobody who's left to ask would complete a pair. List a shallow well",
    ]
    expect tab.texts(css(".starts_pair hgroup > *")) == [
      "Could start a pair 2",
      "The neighborhood lacks pairs, but this yes alone wouldn't add one.",
    ]
  })
}

test "the drawing gives each waiting well a pair's place of its own" with test_tabs {
  play(() => {
    study = start_near_study()
    _ = agree(study, [("B", :shallow, 9), ("Y", :deep, 0)])
    tab = study.sari.open_tab("/neighborhoods")
    expect tab.texts(css(".next-step > span")) == ["Lacks 2 pairs.", "2 waiting"]
    expect tab.count(css(".slot:first-child .shallow[data-fill=alone] + [data-fill=missing]")) == 1
    expect tab.count(css(".slot:last-child [data-fill=missing] + .deep[data-fill=alone]")) == 1
  })
}

test "a willing owner with no position waits, and only their worker and the lead are told why"
    with test_tabs {
  set_time_limit(120s)
  play(() => {
    study = start_near_study()
    Study { lead, sari, budi, pluit } = study
    a = recruit(sari, "A", pluit, :shallow)
    _ = agree(study, [("X", :deep, 0)])
    _ = list_owner(sari, "R", pluit, :deep)
    expect waiting(study) == ["A", "X"] and stops_of(study.sari) == ["R starts_pair"]
    tabs = [lead, sari, budi, invited("Rini", :researcher).0].map(it => it.open_tab("/"))
    for screen in ["/owners/{a}", "/owners", "/neighborhoods/{pluit}", "/visits"] {
      for i, tab in tabs {
        tab.visit(screen)
        expected: List<Text> = if i < 2 { ["Needs a position"] } else { [] }
        expect tab.texts(css(".needs-position")) == expected
      }
    }

    set_greatest(lead, pluit, none)
    expect not card_of(sari, a).needs_position
    set_greatest(lead, pluit, 500)
    _ = sari.send(moving(sari, a, spot(1)))
    expect suggestions(study) == ["A + X 110"] and not card_of(sari, a).needs_position
  })
}
