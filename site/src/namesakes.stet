// Warns that an owner may be in the book already. It goes by names alone, since comparing addresses
// would let a field worker test a guess at a colleague's.
import text_search
import ../../share/names
import ../../src/cards { Card }
import ./well_parts { WellRow }

const fewest_letters = 3
const shown_at_first = 4

// Owners' names are compared as addresses are, and without their accents.
fn plain(name: Str) -> Text { text_search.fold(names.loose_key(name)) }

data Namesake { card: Card, is_same: Bool }

// The same name comes first, and then those who have said no, who mustn't be asked again.
fn alike(neighbors: [Card], typed: Str) -> List<Namesake> {
  if typed.is_blank() { return [] }
  wanted = plain(typed)
  neighbors
    .filter_map(card => {
      name = plain(card.well.name)
      if name != wanted and not shares_a_part(wanted, name) { return none }
      Namesake { card, is_same: name == wanted }
    })
    .sorted_by(it => (not it.is_same, not has_said_no(it.card)))
}

// A name that's only full stops and commas is empty here, and isn't a part of every other.
fn shares_a_part(wanted: Str, name: Str) -> Bool {
  wanted.char_count() >= fewest_letters
    and not name.is_empty()
    and (name.contains(wanted) or wanted.contains(name))
}

fn has_said_no(card: Card) -> Bool { card.well.consent is :refused | :withdrawn }

pub view Namesakes(neighbors: List<Card>, typed: Text) {
  live found = alike(neighbors, typed)
  var shows_all = false
  live at_first = max(shown_at_first, @found.count(it => it.is_same))

  if not @found.is_empty() {
    <div class="namesakes" role="status">
      <strong>"Similar names in this neighborhood"</strong>
      <ul class="list">
        for i, it in @found key it.card.well.code {
          if @shows_all or i < @at_first { <WellRow card={it.card}/> }
        }
      </ul>
      if not @shows_all and @found.size > @at_first {
        <button type="button" class="small" on.click={@shows_all = true}>
          "Show all {@found.size}"
        </button>
      }
    </div>
  }
}
