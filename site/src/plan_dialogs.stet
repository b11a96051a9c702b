// The lead's forms for adding a neighborhood and changing one.
import editing { Draft }
import widgets/dialog
import ../../share/places { City }
import ../../src/neighborhoods { Plan }
import ./layout { Field }

pub view NewPlanDialog(on.close) {
  var draft = Draft<Plan>.blank()

  <dialog.AlertDialog aria-label="Add a neighborhood" on.close={on.close()}>
    <form
      edits={edit @draft}
      key={1}
      on.submit={
        _ = await Server.neighborhoods.add(form)
        await on.close()
      }
    >
      <h2>"Add a neighborhood"</h2>
      <PlanFields plan={edit @draft} on.cancel={on.close()}/>
    </form>
  </dialog.AlertDialog>
}

pub view EditPlanDialog(id: Str, plan: Plan, on.close) {
  var draft = Draft.of(plan)

  <dialog.AlertDialog aria-label="Edit {plan.name}" on.close={on.close()}>
    <form
      edits={edit @draft}
      key={id}
      on.submit={
        await Server.neighborhoods.update(id, form)
        await on.close()
      }
    >
      <h2>"Edit {plan.name}"</h2>
      <PlanFields plan={edit @draft} on.cancel={on.close()}/>
    </form>
  </dialog.AlertDialog>
}

view PlanFields(edit plan: Draft<Plan>, on.cancel) {
  <Field
    label="Name"
    placeholder="Its kelurahan"
    value={edit @plan.name}
    required
    autocomplete="off"
  />
  <label>
    "City"
    <select value={edit @plan.city} required>
      <option value="">"Choose…"</option>
      for city in City.all { <option value={city.name}>{city.label}</option> }
    </select>
  </label>
  <Field label="Pairs needed" inputmode="numeric" value={edit @plan.pairs_needed} required/>
  <Field
    label="Greatest distance in meters (optional)"
    hint="From 200 to 5,000. Only wells that have positions, and are this near, can then be paired."
    inputmode="numeric"
    value={edit @plan.greatest_distance}
  />
  <footer>
    <button class="primary">"Save"</button>
    <button type="button" on.click={on.cancel()}>"Cancel"</button>
  </footer>
}
