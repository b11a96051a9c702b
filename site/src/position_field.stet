// An owner's position, which is typed or comes from the phone.
import editing { Draft }
import icons { Icon }
import ../../share/positions { Position }
import ./layout { Field }
import ./phone { Phone, Reading }

const roughest = 100  // in meters

type Notice = nothing | asking | no_answer | too_rough(accuracy: F64) | outside_study

fn Notice.words(self) -> Text {
  advice = "Type the position, or save without one."
  match self {
    :nothing => ""
    :asking => "Asking your phone…"
    :no_answer => "Your phone didn't give its location. {advice}"
    :outside_study => "Your phone says that you're outside the study's area. {advice}"
    // The figure is rounded up, so that it never reads as within the limit.
    :too_rough(accuracy) => {
      meters = accuracy.ceil().to_fixed(0).with_commas()
      "Your phone's location is too rough: it's only accurate to {meters} m, and has to be to {roughest} m. Try again, or type the position."
    }
  }
}

// Gives none outside the study's area, as for a position that's typed.
fn position_of(reading: Reading) -> Position? {
  Position.read("{reading.latitude.to_fixed(6)}, {reading.longitude.to_fixed(6)}")
}

pub view PositionField(edit position: Draft<Position?>) {
  var notice = Notice.nothing

  // This stops if a position is typed first. It's a task since an action would outlast the form,
  // which can be saved or left while the phone is being asked.
  task ask_phone {
    run while @notice is :asking

    answer = await Phone.locate()
    if answer is :found(reading) { hear(reading) } else { @notice = :no_answer }
  }

  fn hear(reading: Reading) {
    if reading.accuracy > F64(roughest) {
      @notice = :too_rough(reading.accuracy)
    } else if position_of(reading) is some(here) {
      @position.set(here)
      @notice = :nothing
    } else {
      @notice = :outside_study
    }
  }

  <Field
    label="Position (optional)"
    hint="Latitude and longitude, such as -6.1175, 106.7906."
    value={edit @position}
    autocomplete="off"
    on.input={@notice = :nothing}
  />
  <div class="row">
    <button
      type="button"
      on.click={
        @notice = :asking
        ask_phone.restart()
      }
    >
      <Icon name={icons.locate_fixed}/>"Use my location"
    </button>
    <small class="locating" class.danger={@notice is not :asking} role="status">
      {@notice.words()}
    </small>
  </div>
}
