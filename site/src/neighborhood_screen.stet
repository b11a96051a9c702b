// One neighborhood, with its pairs and its owners.
import calls
import icons { Icon }
import router
import widgets/dialog
import ../../src/account
import ../../src/neighborhoods { Plan }
import ./layout { Shell }
import ./plan_dialogs { EditPlanDialog }

view NeighborhoodScreen(id: Text) at "/neighborhoods/{id}" in Shell {
  live me = await Server.account.me()
  live place = await Server.neighborhoods.one(id)
  live plan = @place.plan
  var is_editing = false

  <title>{@plan.name}</title>
  <header>
    <hgroup>
      <h1>{@plan.name}</h1>
      <p>"{@plan.city.label} · {@plan.pairs_needed.with_noun("pair", "pairs")} needed"</p>
    </hgroup>
    if @me.is_lead {
      <RemoveButton id={id} plan={@plan}/>
      <button on.click={@is_editing = true}><Icon name={icons.pencil}/>"Edit"</button>
    }
  </header>
  if @is_editing {
    <EditPlanDialog id={id} plan={@plan} on.close={@is_editing = false}/>
  }
}

view RemoveButton(id: Str, plan: Plan) {
  live decision = calls.deciding_on(plan)

  <button
    class="ghost"
    on.click={
      if await dialog.confirm(
        "Remove {plan.name} from the study?",
        accept: "Remove it",
        is_destructive: true,
      ) {
        await Server.neighborhoods.remove(id, @decision.seen)
        router.replace("/neighborhoods")
      }
    }
  >
    "Remove"
  </button>
}
