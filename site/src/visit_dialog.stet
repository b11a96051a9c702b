// The form that a field worker fills in at an owner's door.
import calls
import icons { Icon }
import widgets/dialog
import widgets/toasts
import ../../share/places
import ../../share/terms { Consent, Outcome }
import ../../src/cards { Card, Summary }
import ../../src/visits { Visit }
import ./layout { Field }

pub view RecordButton(well: Summary, is_primary: Bool, ...button) {
  live label = if well.consent is :agreed { "Record withdrawal" } else { "Record visit" }

  <button class.primary={is_primary} aria-label="{@label}: {well.name}" ...>
    <Icon name={icons.notebook_pen}/>{@label}
  </button>
}

// A screen draws this outside its list. A colleague's news can move an owner to another part of the
// list, and that mustn't close a form that's half filled in.
pub view VisitDialog(card: Card, on.close) {
  live well = card.well
  live decision = calls.deciding_on(@well)

  fn save(visit: Visit) {
    await Server.visits.record(@decision.seen, visit)
    toasts.show("{@well.name}: {visit.outcome.label.lower_ascii()}.", kind: :success)
    await on.close()
  }

  <dialog.AlertDialog aria-label="Visit to {@well.name}" on.close={on.close()}>
    // allow(unchecked-edit): This adds a visit, and none of its fields starts from a saved value.
    <form key={@well.code} on.submit={await save(form)}>
      <hgroup><h2>{@well.name}</h2><p>"{@well.code} in {card.neighborhood}"</p></hgroup>
      <OutcomeFields consent={@well.consent}/>
      if card.standing is :paired {
        <p class="alert warning">"This dissolves their pair, and frees the other well."</p>
      }
      <label>"Note (optional)" <textarea name="note"></textarea></label>
      <footer>
        <button class="primary">"Save"</button>
        <button type="button" on.click={on.close()}>"Cancel"</button>
      </footer>
    </form>
  </dialog.AlertDialog>
}

view OutcomeFields(consent: Consent) {
  var chosen: Outcome? = none

  // This goes by the device's clock, since the screen may have had no signal since yesterday.
  var today = places.jakarta_date(Clock.now())

  <fieldset name="outcome" class="choices two-up">
    <legend>"What happened?"</legend>
    for outcome in Outcome.all if consent.after(outcome) is not none {
      <label>
        <input
          type="radio"
          name="outcome"
          value={outcome.name}
          required
          on.change={@chosen = outcome}
        />
        {outcome.label}
      </label>
    }
  </fieldset>
  <Field label="Day of the visit" name="day" type="date" value={@today} required/>
  if @chosen is some(outcome) and consent.after(outcome) == :undecided {
    <Field label="Come back on (optional)" name="return_on" type="date"/>
  }
}
