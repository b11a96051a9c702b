// One neighborhood, with its pairs and its owners.
import calls
import icons { Icon }
import router
import widgets/dialog
import ../../share/terms { Depth }
import ../../src/account
import ../../src/cards { Card }
import ../../src/neighborhoods { Plan }
import ../../src/pairs
import ../../src/twins
import ./cross_section { CrossSection, Legend, NextStep }
import ./layout { Shell }
import ./pair_parts { PairList }
import ./plan_dialogs { EditPlanDialog }
import ./well_parts { GreatestDistance, WellRow }

view NeighborhoodScreen(id: Text) at "/neighborhoods/{id}" in Shell {
  live me = await Server.account.me()
  live place = await Server.neighborhoods.one(id)
  live found = await Server.pairs.in_place(id)
  live all_twins = await Server.twins.in_place(id)
  live all_pairs = @found.suggested + @found.confirmed
  live plan = @place.plan
  var is_editing = false

  <title>{@plan.name}</title>
  <header>
    <hgroup>
      <h1>{@plan.name}</h1>
      <p>
        "{@plan.city.label} · {@plan.pairs_needed.with_noun("pair", "pairs")} needed"
        <GreatestDistance meters={@plan.greatest_distance}/>
      </p>
    </hgroup>
    if @me.is_lead {
      if @place.cards.is_empty() { <RemoveButton id={id} plan={@plan}/> }
      <button on.click={@is_editing = true}><Icon name={icons.pencil}/>"Edit"</button>
    }
    if @me.does_field_work {
      <a class="button primary" href="/owners/new?neighborhood={id}">
        <Icon name={icons.plus}/>"List an owner"
      </a>
    }
  </header>
  if @is_editing {
    <EditPlanDialog id={id} plan={@plan} on.close={@is_editing = false}/>
  }
  <div class="stack">
    <CrossSection tally={@place.tally}/>
    <div class="row caption"><NextStep tally={@place.tally}/><Legend/></div>
  </div>
  if not @all_pairs.is_empty() {
    <section>
      <h2>"Pairs"</h2><PairList pairs={@all_pairs} twins={@all_twins} may_decide={@me.is_lead}/>
    </section>
  }
  <div class="columns">
    for depth in Depth.all {
      <OwnerColumn depth={depth} cards={@place.cards.filter(card => card.well.depth == depth)}/>
    }
  </div>
}

view OwnerColumn(depth: Depth, cards: List<Card>) {
  <section class="owners {depth.name}">
    <h2>"{depth.label} wells " <span class="count">"{cards.size}"</span></h2>
    if cards.is_empty() { <p class="muted">"No {depth.name} wells are listed yet."</p> }
    <ul class="list">
      for card in cards key card.well.code { <WellRow card={card}/> }
    </ul>
  </section>
}

view RemoveButton(id: Str, plan: Plan) {
  live decision = calls.deciding_on(plan)

  <button
    class="ghost"
    on.click={
      if await dialog.confirm(
        "Remove {plan.name} from the study?",
        accept: "Remove it",
        is_destructive: true,
      ) {
        await Server.neighborhoods.remove(id, @decision.seen)
        router.replace("/neighborhoods")
      }
    }
  >
    "Remove"
  </button>
}
