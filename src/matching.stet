// Checks the suggestions that nearest.stet makes, and finds the owners whose yes would add one.
// `line` has the willing, unpaired owners of one depth, and `others` those of the other. Each of
// `pairs` has one from each, in that order.
import ../share/places { GreatestDistance }
import ./survey { Entry }

// An owner who has yet to answer, and has no position, counts as near every well that has one.
fn is_near(willing: Entry, other: Entry, greatest: GreatestDistance) -> Bool {
  if other.well.consent is :undecided and other.well.square is none {
    return willing.well.square is not none
  }

  willing.well.is_within(greatest, other.well)
}

// Gives those of `hopefuls` whose yes would add to `others`, and so make one more pair, if there's
// room for that. It panics unless the pairs fit, and are as many as the two lines could make.
pub fn completing(
  line: [Entry],
  others: [Entry],
  pairs: [(Entry, Entry)],
  hopefuls: [Entry],
  greatest: GreatestDistance,
  room: Int,
) -> List<Entry> {
  check_pairs(line, others, pairs, greatest)
  spare = could_be_spared(line, pairs, greatest)
  unused = others.filter(other => not pairs.any(pair => pair.1 == other))
  if unused.any(other => is_near_any(spare, other, greatest)) { panic("a pair was missed") }

  if pairs.size >= room { return [] }
  hopefuls.filter(hopeful => is_near_any(spare, hopeful, greatest))
}

fn is_near_any(spare: [Entry], other: Entry, greatest: GreatestDistance) -> Bool {
  spare.any(willing => is_near(willing, other, greatest))
}

fn check_pairs(
  line: [Entry],
  others: [Entry],
  pairs: [(Entry, Entry)],
  greatest: GreatestDistance,
) {
  for i, pair in pairs {
    fits = line.has(pair.0) and others.has(pair.1) and is_near(pair.0, pair.1, greatest)
    if not fits or pairs[..i].any(earlier => earlier.0 == pair.0 or earlier.1 == pair.1) {
      panic("a suggestion doesn't fit, or has a well that's in another")
    }
  }
}

// Gives those who are in no pair, and those whose place one of them could take, and so on.
fn could_be_spared(
  line: [Entry],
  pairs: [(Entry, Entry)],
  greatest: GreatestDistance,
) -> List<Entry> {
  var spare = line.filter(entry => not pairs.any(pair => pair.0 == entry))
  var is_relieved = List.filled(pairs.size, false), done: Size = 0
  while done < spare.size {
    for i, pair in pairs {
      if not is_relieved[i] and is_near(spare[done], pair.1, greatest) {
        is_relieved[i] = true
        spare.push(pair.0)
      }
    }

    done += 1
  }

  spare
}
