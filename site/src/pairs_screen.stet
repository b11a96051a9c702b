// The pairs that are ready for the lead, and those that the study has.
import ../../src/account
import ../../src/pairs { PlacePairs }
import ../../src/twins { Twins }
import ./layout { Shell }
import ./pair_parts { PairList }
import ./pairs_table { PairsTable }
import ./well_parts { GreatestDistance }

view PairsScreen() at "/pairs" in Shell {
  live me = await Server.account.me()
  live places = await Server.pairs.list()
  live all_twins = await Server.twins.list()
  live goes_by_distance = @places.any(place => place.plan.greatest_distance is not none)
  live ready_count = @places.sum(place => place.suggested.size)

  <title>"Pairs"</title>
  <header>
    <hgroup>
      <h1>"Pairs"</h1><p>"One shallow well and one deep well, in the same neighborhood."</p>
    </hgroup>
  </header>
  <section>
    <hgroup>
      <h2>"Ready to confirm " <span class="count">"{@ready_count}"</span></h2>
      <p>
        if @ready_count == 0 {
          "A pair appears here once owners of both depths have agreed in one neighborhood."
        } else {
          "Those who agreed first are matched first. Open a well to see its other counterparts."
        }
        if @goes_by_distance {
          " Where there's a greatest distance, the wells have to be within it, and as many pairs as possible are suggested."
        }
      </p>
    </hgroup>
    for place in @places if not place.suggested.is_empty() {
      <Suggestions place={place} twins={@all_twins} may_decide={@me.is_lead}/>
    }
  </section>
  <PairsTable places={@places} twins={@all_twins}/>
}

view Suggestions(place: PlacePairs, twins: List<Twins>, may_decide: Bool) {
  live to_go = place.tally.needed - place.tally.filled()

  <h3>
    <a href="/neighborhoods/{place.id}">{place.plan.name}</a>
    <span class="count">
      if @to_go == 0 {
        " has all its pairs, so any more are spares"
      } else {
        " needs {@to_go} more"
      }
      <GreatestDistance meters={place.plan.greatest_distance}/>
    </span>
  </h3>
  <PairList pairs={place.suggested} twins={twins} may_decide={may_decide}/>
}
