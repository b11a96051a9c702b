// "Use my location" fills in a position, if the phone gives one in the study that's accurate to 100
// m.
import test_tabs { BrowserTab, css }
import server/scenarios
import ../share/positions { Position }
import ../site/src/phone { Phone, Reading }
import ./main { play }
import ./scenes {
  Study, Typing, details_at, fill_in_owner, list_owner, position_field, position_of, start_study,
}

with scenarios, test_tabs

pub fn in_pluit(accuracy: F64) -> Reading {
  Reading { latitude: -6.1175, longitude: 106.7906, accuracy }
}

// Gives the form's notice.
fn locate(tab: BrowserTab) -> Text {
  tab.click("Use my location")
  tab.texts(css(".locating")).join("")
}

test "the phone's location fills in the position" {
  play(() => {
    Study { sari, pluit, .. } = start_study()
    tab = sari.open_tab("/owners/new?neighborhood={pluit}")
    fill_in_owner(tab)
    tab.set_allowed(:geolocation, true)
    tab.set_position(-6.12345678, 106.78901234)
    for typed in ["", "-6.1", "-6.1175, 106.7906"] {
      tab.type(position_field, typed)
      tab.click("Use my location")
      expect tab.value(position_field) == "-6.123457, 106.789012"
    }

    if each(false, true) { tab.reload() }
    tab.click("Add to the book")
    expect details_at(sari, "W-001").position == position_of("-6.123457, 106.789012")
  })
}

test "if the phone won't say, or is elsewhere, the form says so and keeps its typing" {
  play(() => {
    Study { sari, pluit, .. } = start_study()
    (is_allowed, typed) = (each(false, true), each("", "-6.1175, 106.7906"))
    tab = sari.open_tab("/owners/new?neighborhood={pluit}")
    fill_in_owner(tab)
    tab.set_allowed(:geolocation, is_allowed)
    tab.set_position(-6.9175, 107.6191)
    tab.type(position_field, typed)
    tab.click("Use my location")
    reason = if is_allowed { "outside the study's area" } else { "didn't give its location" }
    expect tab.has_text(css(".locating"), reason)
    expect tab.value(position_field) == typed and tab.value("Address") == "Gang Tuna 7"
    tab.click("Add to the book")
    expect details_at(sari, "W-001").position == Position.read(typed)
  })
}

test "a location replaces a position that was refused, and its message goes" {
  play(() => {
    tab = start_study().sari.open_tab("/owners/new")
    fill_in_owner(tab, Typing { neighborhood: "Pluit", position: "-6.1" })
    tab.click("Add to the book")
    expect tab.count(css(".field-error")) == 1
    tab.set_allowed(:geolocation, true)
    tab.set_position(-6.1175, 106.7906)
    tab.click("Use my location")
    expect tab.count(css(".field-error")) == 0
    tab.click("Add to the book")
    expect tab.address() == "/owners/W-001"
  })
}

test "a correction keeps a location through a closed tab, though nothing was typed" {
  play(() => {
    Study { sari, pluit, .. } = start_study()
    ani = list_owner(sari, "Ani", pluit, :shallow)
    first = sari.open_tab("/owners/{ani}/edit")
    first.set_allowed(:geolocation, true)
    first.set_position(-6.1175, 106.7906)
    first.click("Use my location")
    first.close()
    sari.open_tab("/owners/{ani}/edit").click("Save")
    expect details_at(sari, ani).position == Position.read("-6.1175, 106.7906")
  })
}

// ## Rough locations

// It gives these in turn, and then the last one again.
pub shared data FakePhone { readings: List<Reading> }

pub FakePhone is Phone {
  fn locate(edit self) -> Phone.locate {
    :found(if @readings.size > 1 { @readings.remove(0) } else { @readings[0] })
  }
}

test "a location that's too rough is refused, with its figure, and the position stays"
    with Phone = FakePhone { readings: [in_pluit(3_000.0), in_pluit(101.0), in_pluit(100.0)] } {
  play(() => {
    tab = start_study().sari.open_tab("/owners/new")
    tab.type(position_field, "-6.2, 106.8")
    for figure in ["3,000 m", "101 m"] {
      notice = locate(tab)
      expect tab.value(position_field) == "-6.2, 106.8"
      expect notice.contains("too rough") and notice.contains(figure)
    }

    expect locate(tab).is_empty() and tab.value(position_field) == "-6.1175, 106.7906"
  })
}

// Phones give fractions of a meter. The second case has the figures that are near the limit.
type Accuracy = anywhere(tenths: u32) | near_limit(tenths: NearLimit)
type NearLimit = Int where 990 <= it <= 1_010
type Answer { accuracy: Accuracy, is_in_study: Bool }

fn Answer.tenths(self) -> Int {
  match @accuracy {
    :anywhere(tenths) => tenths
    :near_limit(tenths) => tenths
  }
}

fn Answer.reading(self, turn: Int) -> Reading {
  latitude = if @is_in_study { -6.11 - F64(turn) / 100.0 } else { -6.9175 }
  Reading { latitude, longitude: 106.7906, accuracy: F64(@tenths()) / 10.0 }
}

test "only a location that's in the study, and accurate to 100 m, ever changes the position" (
  is_typed: Bool,
  answers: [Answer; 6],
) with Phone = FakePhone { readings: List.filled_by(6, i => answers[i].reading(i)) } {
  set_time_limit(2m)
  play(() => {
    tab = start_study().sari.open_tab("/owners/new")
    var position: Text = if is_typed { "-6.2, 106.8" } else { "" }
    tab.type(position_field, position)
    for turn, answer in answers {
      notice = locate(tab)
      if answer.tenths() > 1_000 {
        expect notice.contains("too rough")
          and notice.contains(" {answer.tenths().ceil_div(10).with_commas()} m")
      } else if answer.is_in_study {
        expect notice.is_empty()
        position = "-6.1{turn + 1}, 106.7906"
      } else {
        expect notice.contains("outside the study's area")
      }

      expect tab.value(position_field) == position
    }
  })
}
