import random
import ./nearest { Cell, line_of, model_pairs, scattered, suggest }

// An owner with no position could be anywhere, so try them beside each shallow well in turn.
fn adds_pair(shallow: [Cell], deep: [Cell], hopeful: Cell, greatest: Int) -> Bool {
  places = if hopeful is none { shallow.map(it => it) } else { [hopeful] }
  before = model_pairs(shallow, deep, greatest).size
  places.any(place => model_pairs(shallow, deep + [place], greatest).size > before)
}

test "a yes completes a pair just if the model then has one more" (seed: u64) {
  var rng = random.new(seed)
  for greatest in [200, 247, 330] {
    (shallow, deep, hopefuls) =
      (scattered(edit rng, 6), scattered(edit rng, 5), scattered(edit rng, 5))
    (line, others) = (line_of(shallow, :shallow), line_of(deep, :deep))
    (pairs, room) = (suggest(line, others, greatest), rng.below(6) - 1)
    found = completing(line, others, pairs, line_of(hopefuls, :deep, :undecided), greatest, room)
    for i, hopeful in hopefuls {
      expect found.any(it => it.well.owner == "{i}")
        == (pairs.size < room and adds_pair(shallow, deep, hopeful, greatest))
    }
  }
}
