// How recruiting stands in each neighborhood.
import icons { Icon }
import ../../share/tally { Tally }
import ../../src/account
import ../../src/neighborhoods { Listed }
import ./cross_section { CrossSection, Legend, NextStep }
import ./layout { Shell }
import ./plan_dialogs { NewPlanDialog }
import ./well_parts { GreatestDistance }

view ProgressScreen() at "/neighborhoods" in Shell {
  live me = await Server.account.me()
  live places = await Server.neighborhoods.list()
  var is_adding = false

  <title>"Progress"</title>
  <header>
    <hgroup>
      <h1>"Progress"</h1><p>"The pairs that each neighborhood has, and still needs."</p>
    </hgroup>
    if @me.is_lead {
      <button class="primary" on.click={@is_adding = true}>
        <Icon name={icons.plus}/>"Add neighborhood"
      </button>
    }
  </header>
  if @is_adding { <NewPlanDialog on.close={@is_adding = false}/> }
  if @places.is_empty() {
    <div class="empty">
      <Icon name={icons.map}/>
      <h2>"No neighborhoods yet"</h2>
      <p>
        "Recruiting starts when the study lead adds a neighborhood and says how many pairs it needs."
      </p>
    </div>
  } else {
    <Totals tallies={@places.map(place => place.tally)}/>
    <Legend/>
    <div class="cards">
      for place in @places { <PlaceCard place={place}/> }
    </div>
  }
}

view Totals(tallies: List<Tally>) {
  live spares = tallies.sum(it => it.spares())

  <dl class="stats">
    <div>
      <dt>"Pairs confirmed"</dt>
      <dd>"{tallies.sum(it => it.filled())} of {tallies.sum(it => it.needed)}"</dd>
      if @spares > 0 { <dd>"and {@spares} spare"</dd> }
    </div>
    <div><dt>"Ready to confirm"</dt><dd>"{tallies.sum(it => it.matches())}"</dd></div>
    <div><dt>"Owners waiting"</dt><dd>"{tallies.sum(it => it.waiting())}"</dd></div>
    <div>
      <dt>"Yet to answer"</dt>
      <dd>"{tallies.sum(it => it.shallow.undecided + it.deep.undecided)}"</dd>
    </div>
  </dl>
}

view PlaceCard(place: Listed) {
  live tally = place.tally

  <article class="card place">
    <header>
      <div>
        <h2><a href="/neighborhoods/{place.id}">{place.plan.name}</a></h2>
        <small class="muted">
          {place.plan.city.label}<GreatestDistance meters={place.plan.greatest_distance}/>
        </small>
      </div>
      <p class="score" class.success={@tally.filled() == @tally.needed}>
        "{@tally.filled()} of {@tally.needed}"
      </p>
    </header>
    <CrossSection tally={@tally}/>
    <NextStep tally={@tally}/>
  </article>
}
