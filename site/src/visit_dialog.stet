// The form that a field worker fills in at an owner's door.
import calls
import icons { Icon }
import widgets/dialog
import widgets/toasts
import ../../share/terms { Consent, Outcome }
import ../../src/cards { Card }
import ../../src/visits { Visit }
import ./layout { Field }

table button_label(consent: Consent) -> Str {
  :undecided             => "Record visit"
  :agreed                => "Record withdrawal"
  :refused or :withdrawn => "Record change of mind"
}

pub view RecordButton(card: Card, is_primary: Bool = false) {
  live decision = calls.deciding_on(card.well)
  live label = button_label(card.well.consent)
  var is_open = false

  fn save(visit: Visit) {
    news = "{card.well.name}: {visit.outcome.label.lower_ascii()}."
    await Server.visits.record(@decision.seen, visit)
    toasts.show(news, kind: :success)
    @is_open = false
  }

  <button
    class.primary={is_primary}
    aria-label="{@label}: {card.well.name}"
    on.click={@is_open = true}
  >
    <Icon name={icons.notebook_pen}/>{@label}
  </button>
  if @is_open {
    <VisitDialog card={card} on.save={await save(value)} on.close={@is_open = false}/>
  }
}

view VisitDialog(card: Card, on.save: Visit, on.close) {
  live consent = card.well.consent
  var chosen: Outcome? = none

  <dialog.AlertDialog aria-label="Visit to {card.well.name}" on.close={on.close()}>
    <form on.submit={await on.save(form)}>
      <hgroup><h2>{card.well.name}</h2><p>"{card.well.code} in {card.neighborhood}"</p></hgroup>
      <fieldset name="outcome" class="choices two-up">
        <legend>"What happened?"</legend>
        for outcome in Outcome.all if @consent.after(outcome) is not none {
          <label>
            <input
              type="radio"
              name="outcome"
              value={outcome.name}
              required
              on.change={@chosen = outcome}
            />
            {outcome.label}
          </label>
        }
      </fieldset>
      if card.standing is :paired {
        <p class="alert warning">"This dissolves their pair, and frees the other well."</p>
      }
      if @chosen is some(outcome) and @consent.after(outcome) == :undecided {
        <Field label="Come back on (optional)" name="return_on" type="date"/>
      }
      <label>"Note (optional)" <textarea name="note"></textarea></label>
      <footer>
        <button class="primary">"Save"</button>
        <button type="button" on.click={on.close()}>"Cancel"</button>
      </footer>
    </form>
  </dialog.AlertDialog>
}
