// A field worker's round, with the visits that could complete a pair on top.
import icons { Icon }
import time
import ../../share/tally { Worth }
import ../../src/account
import ../../src/cards { Card }
import ../../src/neighborhoods
import ../../src/rounds { Stop, Waiting }
import ./layout { Shell }
import ./stop_card { StopCard }
import ./visit_dialog { VisitDialog }
import ./well_parts { PositionMark, WellLink, short_date }

view VisitsScreen(edit neighborhood: Text = "") at "/visits" in Shell {
  live me = await Server.account.me()
  live round = await Server.rounds.mine()
  live all_waiting = await Server.rounds.waiting()
  live places = await Server.neighborhoods.list()
  live stops = @round.stops.filter(stop => is_chosen(stop.card.well.neighborhood_id, @neighborhood))
  var recording: Card? = none

  // The address may name a neighborhood that has been removed, which would hide every visit.
  task show_all {
    run while not @neighborhood.is_empty() and not @places.any(place => place.id == @neighborhood)

    @neighborhood = ""
  }

  <title>"Visits"</title>
  <header>
    <hgroup>
      <h1>
        if @me.is_lead { "The team's visits" } else { "Your visits" }
      </h1>
      <p>"{@stops.size.with_noun("owner has", "owners have")} yet to answer."</p>
    </hgroup>
    <div class="row">
      <select aria-label="Neighborhood" value={edit @neighborhood}>
        <option value="">"All neighborhoods"</option>
        for place in @places { <option value={place.id}>{place.plan.name}</option> }
      </select>
      <a class="button" href="/owners/new?neighborhood={@neighborhood}">
        <Icon name={icons.plus}/>"List an owner"
      </a>
    </div>
  </header>
  if @recording is some(opened) {
    latest = @round.stops.first_where(stop => stop.card.well.code == opened.well.code)
    <VisitDialog card={latest?.card else opened} on.close={@recording = none}/>
  }
  <div class="columns">
    <div class="wide stack round">
      if @stops.is_empty() { <NoStops/> }
      for worth in Worth.all {
        <StopGroup
          worth={worth}
          stops={@stops.filter(stop => stop.worth == worth)}
          today={@round.today}
          shows_worker={@me.is_lead}
          on.record={@recording = value}
        />
      }
    </div>
    <WaitingPanel groups={@all_waiting.filter(group => is_chosen(group.id, @neighborhood))}/>
  </div>
}

fn is_chosen(id: Str, choice: Str) -> Bool { choice.is_empty() or id == choice }

view NoStops() {
  <div class="empty">
    <Icon name={icons.footprints}/>
    <h2>"Nobody to visit"</h2>
    <p>"Owners appear here from when they're listed until they answer."</p>
  </div>
}

table heading(worth: Worth, goes_by_distance: Bool) -> (Str, Str) {
  :completes_pair | _     => ("Could complete a pair", "An owner of the other depth has already said yes.")
  :starts_pair    | false => ("Could start a pair", "The neighborhood needs more wells of both depths.")
  :starts_pair    | true  => ("Could start a pair", "The neighborhood lacks pairs, but this yes alone wouldn't add one.")
  :spare          | _     => ("Spares", "The neighborhood has enough willing owners of this depth.")
}

const stops_at_first = 12

view StopGroup(
  worth: Worth,
  stops: List<Stop>,
  today: time.Date,
  shows_worker: Bool,
  on.record: Card,
) {
  live words = heading(worth, stops.any(stop => stop.tally.has_greatest_distance()))
  var shows_all = false

  if stops.is_empty() { return }
  <section class={worth.name}>
    <hgroup>
      <h2>"{@words.0} " <span class="count">"{stops.size}"</span></h2>
      <p>{@words.1}</p>
    </hgroup>
    for i, stop in stops key stop.card.well.code {
      if @shows_all or i < stops_at_first {
        <StopCard
          stop={stop}
          today={today}
          shows_worker={shows_worker}
          on.record={on.record(stop.card)}
        />
      }
    }
    if not @shows_all and stops.size > stops_at_first {
      <button on.click={@shows_all = true}>"Show all {stops.size}"</button>
    }
  </section>
}

view WaitingPanel(groups: List<Waiting>) {
  <section class="waiting">
    <hgroup>
      <h2>"Waiting " <span class="count">"{groups.sum(group => group.owners.size)}"</span></h2>
      <p>"Willing owners who have no counterpart, where pairs are still needed."</p>
    </hgroup>
    for group in groups key "{group.id} {group.wanted.name}" { <WaitingGroup group={group}/> }
  </section>
}

view WaitingGroup(group: Waiting) {
  live wanted = group.wanted.name

  <article>
    <h3>
      <Icon name={icons.hourglass}/>"{group.neighborhood} needs a {@wanted} well"
      if group.greatest_distance is some(meters) { " within {meters.with_commas()} m" }
    </h3>
    for owner in group.owners key owner.well.code {
      <p>
        <WellLink well={owner.well}/><small>" since {short_date(owner.well.since)}"</small>
        <PositionMark is_needed={owner.needs_position}/>
      </p>
    }
    <footer>
      if group.left_to_ask == 0 {
        if group.greatest_distance is none {
          "Nobody is left to ask. "
        } else {
          "Nobody who's left to ask would complete a pair. "
        }
        <a href="/owners/new?neighborhood={group.id}">"List a {@wanted} well"</a>
      } else {
        "{group.left_to_ask.with_noun("owner", "owners")} left for the team to ask."
      }
    </footer>
  </article>
}
