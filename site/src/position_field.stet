// An owner's position, which is typed or comes from the phone.
import editing { Draft }
import form_state
import icons { Icon }
import ../../share/positions { Position }
import ./layout { Field }
import ./phone { Phone, Reading }

const roughest = 100  // in meters

type Notice = nothing | asking | no_answer | too_rough(accuracy: F64) | outside_study

fn Notice.words(self) -> Text {
  advice = "Type the position, or save without one."
  match self {
    :nothing => ""
    :asking => "Asking your phone…"
    :no_answer => "Your phone didn't give its location. {advice}"
    :outside_study => "Your phone says that you're outside the study's area. {advice}"
    // The figure is rounded up, so that it never reads as within the limit.
    :too_rough(accuracy) => {
      meters = accuracy.ceil().to_fixed(0).with_commas()
      "Your phone's location is too rough: it's only accurate to {meters} m, and has to be to {roughest} m. Try again, or type the position."
    }
  }
}

pub view PositionField(form_id: Text, edit position: Draft<Position?>) {
  var notice = Notice.nothing
  var located: Position? = none

  // The form can be saved meanwhile. If something is typed first, the phone's answer is dropped.
  action ask_phone() {
    restart if running

    @notice = :asking
    answer = await Phone.locate()
    if @notice is not :asking { return }
    if answer is :found(reading) { hear(reading) } else { @notice = :no_answer }
  }

  fn hear(reading: Reading) {
    if reading.accuracy > F64(roughest) {
      @notice = :too_rough(reading.accuracy)
      return
    }

    @located = Position.read("{reading.latitude.to_fixed(6)}, {reading.longitude.to_fixed(6)}")
    @notice = if @located is none { :outside_study } else { :nothing }
  }

  // A task ends with its form, so an answer that comes late can't go into the next owner's.
  task fill {
    restart on @located

    here = @located else return
    await form_state.enter(form_id, "position", "{here}")
    @located = none
  }

  <Field
    label="Position (optional)"
    hint="Latitude and longitude, such as -6.1175, 106.7906."
    name="position"
    value={edit @position}
    autocomplete="off"
    on.input={@notice = :nothing}
  />
  <div class="row">
    <button type="button" on.click={ask_phone()}>
      <Icon name={icons.locate_fixed}/>"Use my location"
    </button>
    <small class="locating" class.danger={@notice is not :asking} role="status">
      {@notice.words()}
    </small>
  </div>
}
