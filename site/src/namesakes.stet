// Warns that an owner may be in the book already. It goes by names alone, since comparing addresses
// would let a field worker test a guess at a colleague's.
import text_search
import ../../src/cards { Card }
import ./well_parts { WellRow }

const fewest_letters = 3
const shown_at_first = 4

fn plain(name: Str) -> Text { text_search.fold(name).words().list().join(" ") }

// The same name comes first, and then those who have said no, who mustn't be asked again.
fn alike(neighbors: [Card], typed: Str) -> List<Card> {
  wanted = plain(typed)
  if wanted.char_count() < fewest_letters { return [] }
  neighbors
    .filter(
      card => plain(card.well.name).contains(wanted) or wanted.contains(plain(card.well.name))
    )
    .sorted_by(card => (plain(card.well.name) != wanted, not has_said_no(card)))
}

fn has_said_no(card: Card) -> Bool { card.well.consent is :refused | :withdrawn }

pub view Namesakes(neighbors: List<Card>, typed: Text) {
  live found = alike(neighbors, typed)
  var shows_all = false

  if not @found.is_empty() {
    <div class="namesakes" role="status">
      <strong>"Similar names in this neighborhood"</strong>
      <ul class="list">
        for i, card in @found key card.well.code {
          if @shows_all or i < shown_at_first { <WellRow card={card}/> }
        }
      </ul>
      if not @shows_all and @found.size > shown_at_first {
        <button type="button" class="small" on.click={@shows_all = true}>
          "Show all {@found.size}"
        </button>
      }
    </div>
  }
}
