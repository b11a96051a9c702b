// Warns that an owner may be in the book already. It goes by names alone, since comparing addresses
// would let a field worker test a guess at a colleague's.
import text_search
import ../../src/neighborhoods
import ./well_parts { WellRow }

const fewest_letters = 3
const most_shown = 4

pub view Namesakes(neighborhood_id: Text, typed: Text, own_code: Str) {
  live place = Server.neighborhoods.one(neighborhood_id)
  live alike = (@place?.cards else []).filter(card => {
    card.well.code != own_code
      and (text_search.contains(card.well.name, typed.trim())
        or text_search.contains(typed, card.well.name))
  })

  if typed.trim().char_count() >= fewest_letters and not @alike.is_empty() {
    <div class="namesakes" role="status">
      <strong>"Already listed in this neighborhood"</strong>
      <ul class="list">
        for i, card in @alike key card.well.code {
          if i < most_shown { <WellRow card={card}/> }
        }
      </ul>
    </div>
  }
}
