// Asking the device where it is. That's a port, since a test's browser can't be made less accurate.
import browser

// The phone says that it's within `accuracy` meters of this point.
pub data Reading { latitude: F64, longitude: F64, accuracy: F64 }

pub port Phone {
  locate() within forever -> found(Reading) | no_answer
}

pub data BrowserPhone {}

const longest_wait = 30s

// The browser's callbacks run later, so they can't set a local, and a page's provider can't have
// fields. That leaves a var for them to put the answer in. Only `locate` uses it.
var answer: Phone.locate? = none

pub BrowserPhone is Phone {
  // `current_position` needs no callbacks, but can't ask for high accuracy or set a time limit.
  fn locate(self) -> Phone.locate {
    phone.answer = none
    navigator.geolocation.get_current_position(
      found => {
        at = found.coords
        phone.answer =
          :found(Reading { latitude: at.latitude, longitude: at.longitude, accuracy: at.accuracy })
      },
      _ => { phone.answer = :no_answer },
      enable_high_accuracy: true,
      timeout: longest_wait.ms(),
    ) catch _ {
      return :no_answer
    }

    await until phone.answer is not none
    phone.answer else :no_answer
  }
}
