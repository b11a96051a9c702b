// Compares the suggestions with a model that's written from NOTES.md, and tries every arrangement.
import random
import ../share/positions { Square }
import ../share/terms { Consent, Depth }
import ./rows { Well }

// A well's square, counted from a corner. The model has none for one with no position.
pub type Cell = (Int, Int)?

fn meters(one: Cell, other: Cell) -> Int? {
  (here, there) = (try one, try other)
  sides = F64((here.0 - there.0).pow(2) + (here.1 - there.1).pow(2)).sqrt()
  10 * try (sides * 11.0).round().to_int()
}

pub fn are_near(one: Cell, other: Cell, greatest: Int) -> Bool {
  meters(one, other) is some(apart) and apart <= greatest
}

// Whether all of these wells can have different counterparts at once.
fn are_pairable(wells: [Cell], others: [Cell], greatest: Int) -> Bool {
  first = wells.first() else return true
  for i, other in others {
    if are_near(first, other, greatest)
        and are_pairable(wells[1..], others[..i] + others[i + 1..], greatest) {
      return true
    }
  }

  false
}

fn ready_among(wells: [Cell], others: [Cell], greatest: Int) -> List<Int> {
  var ready = List<Int>()
  for i in 0..wells.size {
    if are_pairable((ready + [i]).map(it => wells[it]), others, greatest) { ready.push(i) }
  }

  ready
}

// Each pair is a place in the shallow line and one in the deep.
pub fn model_pairs(shallow: [Cell], deep: [Cell], greatest: Int) -> List<(Int, Int)> {
  ready = ready_among(shallow, deep, greatest)
  var free = ready_among(deep, shallow, greatest), pairs = List<(Int, Int)>()
  for done, i in ready {
    later = ready[done + 1..].map(it => shallow[it])
    choices = free.filter(j => {
      are_near(shallow[i], deep[j], greatest)
        and are_pairable(later, free.filter(it => it != j).map(it => deep[it]), greatest)
    })

    chosen =
      copy choices.min_by(j => (meters(shallow[i], deep[j]) else 0, j)) else panic("it's ready")
    free.retain(it => it != chosen)
    pairs.push((i, chosen))
  }

  pairs
}

// They're close enough to compete, and one in ten has no position.
pub fn scattered(edit rng: random.Rng, most: Int) -> List<Cell> {
  var cells = List<Cell>()
  for _ in 0..rng.below(most + 1) {
    cells.push(if rng.below(10) == 0 { none } else { (rng.below(4), rng.below(9)) })
  }

  cells
}

pub fn line_of(cells: [Cell], depth: Depth, consent: Consent = :agreed) -> List<Entry> {
  List.filled_by(cells.size, i => Entry {
    code: "{consent.name} {depth.name} {i}",
    well: Well {
      owner: "{i}",
      neighborhood_id: "pluit",
      depth,
      worker_id: "sari",
      consent,
      consent_since: Moment.epoch() + 1h * i,
      square: cells[i].map(it => Square { row: -6_120 + it.0, column: 106_780 + it.1 }),
    },
  })
}

fn suggested(shallow: [Cell], deep: [Cell], greatest: GreatestDistance) -> List<Text> {
  suggest(line_of(shallow, :shallow), line_of(deep, :deep), greatest)
    .map(it => Text("{it.0.well.owner} + {it.1.well.owner}"))
}

test "the suggestions are those of the model" (seed: u64) {
  var rng = random.new(seed)
  for greatest in [200, 220, 247, 250, 330, 500] {
    (shallow, deep) = (scattered(edit rng, 7), scattered(edit rng, 7))
    expect suggested(shallow, deep, greatest)
      == model_pairs(shallow, deep, greatest).map(it => Text("{it.0} + {it.1}"))
  }
}

test "a late well can move every earlier one along a long street" {
  deep: List<Cell> = List.filled_by(200, i => some((0, 2 * i + 2)))
  var shallow = deep[..199].map(it => it)
  shallow.push((0, 0))
  expect suggested(shallow, deep, 220) == List.filled_by(200, i => Text("{i} + {(i + 1) % 200}"))
}
