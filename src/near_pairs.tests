// Suggestions, waiting and visits, where there's a greatest distance.
import test_tabs { css }
import server/scenarios { TestClient }
import ../share/terms { Depth }
import ./main { play }
import ./owners
import ./pairs
import ./rounds
import ./scenes { Study, answer, list_near, recruit_near, set_greatest, spot, start_near_study }

with scenarios

// Sari's owners agree in this order, each at a spot. Gives their codes.
fn agree(study: Study, listed: [(Str, Depth, Int)]) -> List<Text> {
  listed.map(((name, depth, at)) => recruit_near(study.sari, name, study.pluit, depth, spot(at)))
}

// Each as in "A + X 440".
fn suggestions(study: Study) -> List<Text> {
  study.lead.send(Server.pairs.in_place(study.pluit)).suggested.map(pair => {
    Text("{pair.shallow.name} + {pair.deep.name} {pair.meters_apart else panic("no distance")}")
  })
}

fn waiting(study: Study) -> List<Text> {
  cards = study.sari.send(Server.owners.list())
  cards.filter(card => card.standing is :waiting).map(card => copy card.well.name)
}

fn stops(study: Study) -> List<Text> {
  study.sari.send(Server.rounds.mine()).stops
    .map(stop => Text("{stop.card.well.name} {stop.worth.name}"))
}

test "the nearest counterpart is passed over if that makes one more pair" {
  play(() => {
    study = start_near_study()
    _ = agree(study, [("A", :shallow, 4), ("B", :shallow, 9), ("X", :deep, 5), ("Y", :deep, 0)])
    expect suggestions(study) == ["A + Y 440", "B + X 440"]
    set_greatest(study.lead, study.pluit, none)
    expect suggestions(study) == ["A + X 110", "B + Y 990"]
  })
}

test "an earlier yes is ready before a nearer one, and the suggestions follow each answer" {
  play(() => {
    study = start_near_study()
    codes =
      agree(study, [("A", :shallow, 0), ("B", :shallow, 4), ("C", :shallow, 20), ("X", :deep, 4)])
    expect suggestions(study) == ["A + X 440"] and waiting(study) == ["B", "C"]
    _ = agree(study, [("Y", :deep, 1)])
    expect suggestions(study) == ["A + Y 110", "B + X 0"] and waiting(study) == ["C"]
    answer(study.sari, codes[0], :withdrew)
    expect suggestions(study) == ["B + X 0"] and waiting(study) == ["C", "Y"]
  })
}

test "a visit comes first if its yes would add a pair by rearranging the suggestions" {
  play(() => {
    study = start_near_study()
    Study { sari, pluit, .. } = study
    _ = agree(study, [("A", :shallow, 4), ("B", :shallow, 9), ("X", :deep, 5)])
    _ = list_near(sari, "Q", pluit, :deep, spot(20))
    p = list_near(sari, "P", pluit, :deep, spot(0))
    _ = list_near(sari, "S", pluit, :shallow, spot(5))
    _ = list_near(sari, "R", pluit, :deep, none)
    expect waiting(study) == ["B"]
    expect stops(study)
      == ["P completes_pair", "R completes_pair", "Q starts_pair", "S starts_pair"]

    answer(sari, p, :agreed)
    expect suggestions(study) == ["A + P 440", "B + X 440"]
    expect stops(study) == ["Q spare", "S spare", "R spare"]
  })
}
