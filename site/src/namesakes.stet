// Warns that an owner may be in the book already. It goes by names alone, since comparing addresses
// would let a field worker test a guess at a colleague's.
import text_search
import ../../src/cards { Card }
import ./well_parts { WellRow }

const fewest_letters = 3
const most_shown = 4

fn is_alike(name: Str, typed: Str) -> Bool {
  typed.char_count() >= fewest_letters
    and (text_search.contains(name, typed) or text_search.contains(typed, name))
}

pub view Namesakes(neighbors: List<Card>, typed: Text) {
  live alike = neighbors.filter(card => is_alike(card.well.name.trim(), typed.trim()))

  if not @alike.is_empty() {
    <div class="namesakes" role="status">
      <strong>"Similar names in this neighborhood"</strong>
      <ul class="list">
        for i, card in @alike key card.well.code {
          if i < most_shown { <WellRow card={card}/> }
        }
      </ul>
    </div>
  }
}
