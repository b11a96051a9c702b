// How recruiting stands in each neighborhood.
import ../../src/neighborhoods
import ./layout { Shell }

view ProgressScreen() at "/neighborhoods" in Shell {
  live listed = await Server.neighborhoods.list()

  if @listed.is_empty() { <h2>"No neighborhoods yet"</h2> }
  for place in @listed { <h2>{place.plan.name}</h2> }
}
