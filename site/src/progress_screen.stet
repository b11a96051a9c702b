// How recruiting stands in each neighborhood.
import icons { Icon }
import ../../src/account
import ../../src/neighborhoods { Listed }
import ./layout { Shell }
import ./plan_dialogs { NewPlanDialog }

view ProgressScreen() at "/neighborhoods" in Shell {
  live me = await Server.account.me()
  live places = await Server.neighborhoods.list()
  var is_adding = false

  <title>"Progress"</title>
  <header>
    <hgroup>
      <h1>"Progress"</h1><p>"The pairs that each neighborhood has, and still needs."</p>
    </hgroup>
    if @me.is_lead {
      <button class="primary" on.click={@is_adding = true}>
        <Icon name={icons.plus}/>"Add neighborhood"
      </button>
    }
  </header>
  if @is_adding { <NewPlanDialog on.close={@is_adding = false}/> }
  if @places.is_empty() {
    <div class="empty">
      <Icon name={icons.map}/>
      <h2>"No neighborhoods yet"</h2>
      <p>
        "Recruiting starts when the study lead adds a neighborhood and says how many pairs it needs."
      </p>
    </div>
  } else {
    <div class="cards">
      for place in @places { <PlaceCard place={place}/> }
    </div>
  }
}

view PlaceCard(place: Listed) {
  <article class="card place">
    <h2><a href="/neighborhoods/{place.id}">{place.plan.name}</a></h2>
    <small>{place.plan.city.label}</small>
  </article>
}
