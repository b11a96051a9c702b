// The screens for listing an owner, and for correcting their entry. Their forms share the fields
// and the footer. Each has its own Autosave, which Stet only takes in the form's own markup.
import drafts
import editing { Draft }
import icons { Icon }
import router
import ../../share/terms { Depth }
import ../../src/account
import ../../src/cards { Card }
import ../../src/neighborhoods { Listed }
import ../../src/owners { Details }
import ./layout { Field, Shell }
import ./namesakes { Namesakes }
import ./position_field { PositionField }

view NewOwnerScreen(neighborhood: Text = "") at "/owners/new" in Shell {
  live me = await Server.account.me()
  live places = await Server.neighborhoods.list()
  live listed = await Server.owners.list()

  <title>"List an owner"</title>
  <h1>"List an owner"</h1>
  if not @me.does_field_work {
    <p>"Only field workers and the study lead list owners."</p>
  } else if @places.is_empty() {
    <p class="empty">"The study lead has to add a neighborhood before anyone can be listed."</p>
  } else {
    <NewOwnerForm places={@places} listed={@listed} suggested={neighborhood}/>
  }
}

view NewOwnerForm(places: List<Listed>, listed: List<Card>, suggested: Text) {
  var draft = Draft<Details>.blank().preset((edit new) => new.neighborhood_id.set(suggested))

  <form
    class="long-form"
    edits={edit @draft}
    key={1}
    on.submit={
      code = await Server.owners.add(form)
      router.replace("/owners/{code}")
    }
  >
    <drafts.Autosave name="owner"/>
    <OwnerFields details={edit @draft} places={places} listed={listed}/>
    <OwnerFooter save_label="Add to the book" on.cancel={router.push("/")}/>
  </form>
}

view EditOwnerScreen(code: Text) at "/owners/{code}/edit" in Shell {
  live page = await Server.owners.one(code)
  live places = await Server.neighborhoods.list()

  <title>"Edit {code}"</title>
  <h1>"Edit {code}"</h1>
  if @page.details is some(saved) {
    // The fields stay open, so that whatever was typed before the yes came can be put back.
    if @page.is_identity_locked {
      <div class="alert long-form stack">
        <p>{terms.locked_identity}</p>
        if saved.position is not none { <p>"The same goes for their position."</p> }
      </div>
    }
    <EditOwnerForm code={code} saved={saved} places={@places}/>
  } else {
    <p>"Only this owner's field worker and the study lead can edit their entry."</p>
  }
}

view EditOwnerForm(code: Text, saved: Details, places: List<Listed>) {
  var draft = Draft.of(saved)

  <form
    class="long-form"
    edits={edit @draft}
    key={code}
    on.submit={
      await Server.owners.correct(code, form)
      router.return_to("/owners/{code}")
    }
  >
    <drafts.Autosave name="owner"/>
    <OwnerFields details={edit @draft} places={places}/>
    <OwnerFooter save_label="Save" on.cancel={router.return_to("/owners/{code}")}/>
  </form>
}

view OwnerFields(edit details: Draft<Details>, places: List<Listed>, listed: List<Card> = []) {
  <label>
    "Neighborhood"
    <select value={edit @details.neighborhood_id} required>
      <option value="">"Choose…"</option>
      for place in places {
        <option value={place.id}>"{place.plan.name}, {place.plan.city.label}"</option>
      }
    </select>
  </label>
  <Field
    label="Owner's name"
    hint="All field workers can see this, so leave the address out of it."
    value={edit @details.owner}
    required
    autocomplete="off"
  />
  <Namesakes
    neighbors={listed.filter(card => card.well.neighborhood_id == @details.neighborhood_id.text())}
    typed={@details.owner.text()}
  />
  <fieldset class="choices two-up">
    <legend>"Their well"</legend>
    for depth in Depth.all {
      <label>
        <input type="radio" value={depth.name} checked={edit @details.depth}/>{depth.label}
      </label>
    }
  </fieldset>
  <Field
    label="Depth in meters (optional)"
    hint={terms.depth_boundary()}
    inputmode="numeric"
    value={edit @details.meters}
  />
  <div class="private stack">
    <p class="lock-note">
      <Icon name={icons.lock}/>"Only their field worker and the study lead see these."
    </p>
    <Field
      label="Address"
      placeholder="Street, number, RT/RW"
      value={edit @details.address}
      required
      autocomplete="off"
    />
    <PositionField position={edit @details.position}/>
    <Field label="Phone (optional)" inputmode="tel" value={edit @details.phone} autocomplete="off"/>
    <label>"Directions (optional)" <textarea value={edit @details.directions}></textarea></label>
  </div>
}

// Cancel resets the form, or else its typing would be back when it next opens.
view OwnerFooter(save_label: Str, on.cancel) {
  <footer>
    <button class="primary">{save_label}</button>
    <button
      type="button"
      on.click={
        form.reset()
        on.cancel()
      }
    >
      "Cancel"
    </button>
  </footer>
}
