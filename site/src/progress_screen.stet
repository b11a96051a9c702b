// How recruiting stands in each neighborhood.
import ../../src/neighborhoods
import ./layout { Layout }

view ProgressScreen() at "/" in Layout {
  live listed = await Server.neighborhoods.list()

  <button on.click={Server.sign_out("/")}>"Sign out"</button>
  if @listed.is_empty() { <h2>"No neighborhoods yet"</h2> }
  for place in @listed { <h2>{place.plan.name}</h2> }
}
