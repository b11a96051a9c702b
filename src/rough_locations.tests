// "Use my location" only takes a location that the phone says is accurate to 100 m.
import test_tabs { BrowserTab, css }
import server/scenarios
import ../site/src/phone { Phone, Reading }
import ./main { play }
import ./scenes { start_study }

with scenarios, test_tabs

const field = "Position (optional)"

// It gives these in turn, and then the last one again.
pub shared data FakePhone { readings: List<Reading> }

pub FakePhone is Phone {
  fn locate(edit self) -> Phone.locate {
    :found(if @readings.size > 1 { @readings.remove(0) } else { @readings[0] })
  }
}

pub fn in_pluit(accuracy: F64) -> Reading {
  Reading { latitude: -6.1175, longitude: 106.7906, accuracy }
}

// Gives the form's notice.
fn locate(tab: BrowserTab) -> Text {
  tab.click("Use my location")
  tab.texts(css(".locating")).join("")
}

test "a location that's too rough is refused, with its figure, and the position stays"
    with Phone = FakePhone { readings: [in_pluit(3_000.0), in_pluit(101.0), in_pluit(100.0)] } {
  play(() => {
    tab = start_study().sari.open_tab("/owners/new")
    tab.type(field, "-6.2, 106.8")
    for figure in ["3,000 m", "101 m"] {
      notice = locate(tab)
      expect tab.value(field) == "-6.2, 106.8"
      expect notice.contains("too rough") and notice.contains(figure)
    }

    expect locate(tab).is_empty() and tab.value(field) == "-6.1175, 106.7906"
  })
}
