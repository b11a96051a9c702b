// Checks the suggestions that nearest.stet makes, and finds the owners whose yes would add one.
// `line` has the willing, unpaired owners of one depth, and `others` those of the other. Each of
// `pairs` has one from each, in that order. An owner in `line` is dispensable if as many pairs
// could be made without them.
part matching_claims

import ../share/places { GreatestDistance }
import ./survey { Entry }

// An owner who has yet to answer, and has no position, counts as near every well that has one.
fn is_near(willing: Entry, other: Entry, greatest: GreatestDistance) -> Bool {
  claim result == are_near(willing, other, greatest)

  if other.well.consent is :undecided and other.well.square is none {
    return willing.well.square is not none
  }

  willing.well.is_within(greatest, other.well)
}

// Gives those of `hopefuls` whose yes would add to `others`, and so make one more pair, if there's
// room for that. It panics unless the pairs fit, and are as many as the two lines could make.
pub fn completing(
  line: [Entry],
  others: [Entry],
  pairs: [(Entry, Entry)],
  hopefuls: [Entry],
  greatest: GreatestDistance,
  room: Int,
) -> List<Entry> {
  proved require every it in hopefuls { not others.has(it) }
  claim is_pairing(pairs, line, others, greatest) and is_most(pairs.size, line, others, greatest)
  claim every it: Entry {
    result.has(it) == (hopefuls.has(it) and adds_pair(it, line, others, greatest, room))
  }

  claim result.is_empty() or pairs.size < room

  check_pairs(line, others, pairs, greatest)
  dispensable = all_dispensable(line, pairs, greatest)
  unused = others.filter(other => not pairs.any(pair => pair.1 == other))
  if unused.any(other => is_near_any(dispensable, other, greatest)) { panic("a pair was missed") }

  proof none_makes_more(dispensable, line, others, pairs, greatest)
  prove every it in hopefuls {
    adds_pair(it, line, others, greatest, room)
      == (pairs.size < room and any entry in dispensable { are_near(entry, it, greatest) })
  } by {
    adds_just_if_near(it, dispensable, line, others, pairs, greatest, room)
  }

  if pairs.size >= room { return [] }
  hopefuls.filter(hopeful => is_near_any(dispensable, hopeful, greatest))
}

fn is_near_any(dispensable: [Entry], other: Entry, greatest: GreatestDistance) -> Bool {
  claim result == any entry in dispensable { are_near(entry, other, greatest) }

  dispensable.any(willing => is_near(willing, other, greatest))
}

fn check_pairs(
  line: [Entry],
  others: [Entry],
  pairs: [(Entry, Entry)],
  greatest: GreatestDistance,
) {
  claim is_pairing(pairs, line, others, greatest)

  for i, pair in pairs {
    fits = line.has(pair.0) and others.has(pair.1) and is_near(pair.0, pair.1, greatest)
    if not fits or pairs[..i].any(earlier => earlier.0 == pair.0 or earlier.1 == pair.1) {
      panic("a suggestion doesn't fit, or has a well that's in another")
    }
  }
}

// Gives those who are in no pair, and those whose place one of them could take, and so on.
fn all_dispensable(
  line: [Entry],
  pairs: [(Entry, Entry)],
  greatest: GreatestDistance,
) -> List<Entry> {
  proved require pairs.all_distinct(it => it.0)
  proved require every it in pairs { line.has(it.0) and are_near(it.0, it.1, greatest) }
  claim has_all_dispensable(result, line, pairs, greatest)
  claim every entry in result { may_be_left_out(entry, line, pairs, greatest) }

  var dispensable = line.filter(entry => not pairs.any(pair => pair.0 == entry))
  var is_relieved = List.filled(pairs.size, false), done: Size = 0

  // At first, the pairs themselves show that each of these can be left out.
  prove every entry in dispensable {
    is_dispensable(entry, line, pairs, is_relieved, greatest)
  } by {
    is_shown_dispensable(Pairs { list: pairs }, entry, line, pairs, is_relieved, greatest)
  }

  while done < dispensable.size {
    invariant is_searched(dispensable, done, line, pairs, is_relieved, greatest)

    for i, pair in pairs {
      invariant done < dispensable.size
        and is_searched(dispensable, done, line, pairs, is_relieved, greatest)
      invariant every j in 0..i {
        is_relieved[j] or not are_near(dispensable[done], pairs[j].1, greatest)
      }

      if not is_relieved[i] and is_near(dispensable[done], pair.1, greatest) {
        proof relieves(dispensable[done], i, line, pairs, is_relieved, greatest)
        prove every entry in dispensable {
          is_dispensable(entry, line, pairs, is_relieved.with_item_at(i, true), greatest)
        } by {
          stays_dispensable(
            entry,
            line,
            pairs,
            is_relieved,
            is_relieved.with_item_at(i, true),
            greatest,
          )
        }

        is_relieved[i] = true
        dispensable.push(pair.0)
      }
    }

    done += 1
  }

  dispensable
}
