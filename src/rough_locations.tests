// "Use my location" only takes a location that the phone says is accurate to 100 m.
import test_tabs { BrowserTab, css }
import server/scenarios
import ../site/src/phone { Phone, Reading }
import ./main { play }
import ./scenes { position_field, start_study }

with scenarios, test_tabs

// It gives these in turn, and then the last one again.
pub shared data FakePhone { readings: List<Reading> }

pub FakePhone is Phone {
  fn locate(edit self) -> Phone.locate {
    :found(if @readings.size > 1 { @readings.remove(0) } else { @readings[0] })
  }
}

pub fn in_pluit(accuracy: F64) -> Reading {
  Reading { latitude: -6.1175, longitude: 106.7906, accuracy }
}

// Gives the form's notice.
fn locate(tab: BrowserTab) -> Text {
  tab.click("Use my location")
  tab.texts(css(".locating")).join("")
}

test "a location that's too rough is refused, with its figure, and the position stays"
    with Phone = FakePhone { readings: [in_pluit(3_000.0), in_pluit(101.0), in_pluit(100.0)] } {
  play(() => {
    tab = start_study().sari.open_tab("/owners/new")
    tab.type(position_field, "-6.2, 106.8")
    for figure in ["3,000 m", "101 m"] {
      notice = locate(tab)
      expect tab.value(position_field) == "-6.2, 106.8"
      expect notice.contains("too rough") and notice.contains(figure)
    }

    expect locate(tab).is_empty() and tab.value(position_field) == "-6.1175, 106.7906"
  })
}

// Phones give fractions of a meter. The second case has the figures that are near the limit.
type Accuracy = anywhere(tenths: u32) | near_limit(tenths: NearLimit)
type NearLimit = Int where 990 <= it <= 1_010
type Answer { accuracy: Accuracy, is_in_study: Bool }

fn Answer.tenths(self) -> Int {
  match @accuracy {
    :anywhere(tenths) => tenths
    :near_limit(tenths) => tenths
  }
}

fn Answer.reading(self, turn: Int) -> Reading {
  latitude = if @is_in_study { -6.11 - F64(turn) / 100.0 } else { -6.9175 }
  Reading { latitude, longitude: 106.7906, accuracy: F64(@tenths()) / 10.0 }
}

test "only a location that's in the study, and accurate to 100 m, ever changes the position" (
  is_typed: Bool,
  answers: [Answer; 6],
) with Phone = FakePhone { readings: List.filled_by(6, i => answers[i].reading(i)) } {
  set_time_limit(2m)
  play(() => {
    tab = start_study().sari.open_tab("/owners/new")
    var position: Text = if is_typed { "-6.2, 106.8" } else { "" }
    tab.type(position_field, position)
    for turn, answer in answers {
      notice = locate(tab)
      if answer.tenths() > 1_000 {
        expect notice.contains("too rough")
          and notice.contains(" {answer.tenths().ceil_div(10).with_commas()} m")
      } else if answer.is_in_study {
        expect notice.is_empty()
        position = "-6.1{turn + 1}, 106.7906"
      } else {
        expect notice.contains("outside the study's area")
      }

      expect tab.value(position_field) == position
    }
  })
}
