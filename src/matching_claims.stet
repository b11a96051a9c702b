// What it means to make as many pairs as possible, and why matching.stet's search shows that.
part of matching

// Any list of pairs, whether or not the program would think of it.
pub spec data Pairs { list: [(Entry, Entry)] }

// This doesn't ask `is_near`, or a mistake there would change the rule along with the code.
pub spec fn are_near(willing: Entry, other: Entry, greatest: GreatestDistance) -> Bool {
  opaque

  here = willing.well.square else return false
  there = other.well.square else return other.well.consent is :undecided
  here.meters_to(there) <= greatest
}

// Each pair is a near well from each line, and no well is in two.
pub spec fn is_pairing(
  pairs: [(Entry, Entry)],
  line: [Entry],
  others: [Entry],
  greatest: GreatestDistance,
) -> Bool {
  pairs.all_distinct(it => it.0) and pairs.all_distinct(it => it.1) and every it in pairs {
    line.has(it.0) and others.has(it.1) and are_near(it.0, it.1, greatest)
  }
}

pub spec fn is_most(
  count: Int,
  line: [Entry],
  others: [Entry],
  greatest: GreatestDistance,
) -> Bool {
  every rival: Pairs {
    if is_pairing(rival.list, line, others, greatest) { rival.list.size <= count }
  }
}

// With this yes, the lines could make more pairs than they can now, and there's room for those.
pub spec fn adds_pair(
  hopeful: Entry,
  line: [Entry],
  others: [Entry],
  greatest: GreatestDistance,
  room: Int,
) -> Bool {
  opaque

  any more: Pairs {
    is_pairing(more.list, line, others + [hopeful], greatest)
      and more.list.size <= room
      and is_most(more.list.size - 1, line, others, greatest)
  }
}

// ## Nobody could make more pairs

// Whoever in the line isn't dispensable is in a pair, and whoever a dispensable owner could replace
// is dispensable.
spec fn has_all_dispensable(
  dispensable: [Entry],
  line: [Entry],
  pairs: [(Entry, Entry)],
  greatest: GreatestDistance,
) -> Bool {
  (every entry in line { dispensable.has(entry) or pairs.any(it => it.0 == entry) })
    and every entry in dispensable {
      every it in pairs {
        if are_near(entry, it.1, greatest) { dispensable.has(it.0) }
      }
    }
}

// If every counterpart of a dispensable owner is in a pair, each of a rival's pairs takes a well
// from a different one of ours. This is half of König's theorem.
proof fn none_makes_more(
  dispensable: [Entry],
  line: [Entry],
  others: [Entry],
  pairs: [(Entry, Entry)],
  greatest: GreatestDistance,
) {
  require has_all_dispensable(dispensable, line, pairs, greatest)
  require every entry in dispensable {
    every other in others {
      if are_near(entry, other, greatest) { pairs.any(it => it.1 == other) }
    }
  }

  claim is_most(pairs.size, line, others, greatest)

  prove every rival: Pairs {
    if is_pairing(rival.list, line, others, greatest) { rival.list.size <= pairs.size }
  } by {
    pigeonhole(rival.list, it => displaced(it, dispensable, pairs), pairs)
  }
}

spec fn displaced(
  rival: (Entry, Entry),
  dispensable: [Entry],
  pairs: [(Entry, Entry)],
) -> (Entry, Entry) {
  if dispensable.has(rival.0) {
    pairs.first_where(it => it.1 == rival.1) else rival
  } else {
    pairs.first_where(it => it.0 == rival.0) else rival
  }
}

// ## A dispensable owner really can be left out

// `moved` has the same counterparts as `pairs`, and does without this owner. It differs from them
// only where `is_relieved` allows.
spec fn does_without(
  moved: [(Entry, Entry)],
  entry: Entry,
  line: [Entry],
  pairs: [(Entry, Entry)],
  is_relieved: [Bool],
  greatest: GreatestDistance,
) -> Bool {
  moved.size == pairs.size == is_relieved.size
    and moved.all_distinct(it => it.0)
    and every i, it in moved {
      line.has(it.0)
        and it.0 != entry
        and it.1 == pairs[i].1
        and are_near(it.0, it.1, greatest)
        and (is_relieved[i] or it.0 == pairs[i].0)
    }
}

spec fn is_dispensable(
  entry: Entry,
  line: [Entry],
  pairs: [(Entry, Entry)],
  is_relieved: [Bool],
  greatest: GreatestDistance,
) -> Bool {
  opaque

  line.has(entry) and any moved: Pairs {
    does_without(moved.list, entry, line, pairs, is_relieved, greatest)
  }
}

proof fn is_shown_dispensable(
  moved: Pairs,
  entry: Entry,
  line: [Entry],
  pairs: [(Entry, Entry)],
  is_relieved: [Bool],
  greatest: GreatestDistance,
) {
  require line.has(entry) and does_without(moved.list, entry, line, pairs, is_relieved, greatest)
  claim is_dispensable(entry, line, pairs, is_relieved, greatest)
}

proof fn stays_dispensable(
  entry: Entry,
  line: [Entry],
  pairs: [(Entry, Entry)],
  before: [Bool],
  after: [Bool],
  greatest: GreatestDistance,
) {
  require is_dispensable(entry, line, pairs, before, greatest)
  require after.size == before.size and every i, was in before { after[i] or not was }
  claim is_dispensable(entry, line, pairs, after, greatest)
}

// A dispensable owner takes a pair's place, and whoever had that is then dispensable.
proof fn relieves(
  entry: Entry,
  at: Int,
  line: [Entry],
  pairs: [(Entry, Entry)],
  before: [Bool],
  greatest: GreatestDistance,
) {
  require is_dispensable(entry, line, pairs, before, greatest)
  require 0 <= at < pairs.size == before.size
    and not before[at]
    and are_near(entry, pairs[at].1, greatest)
  claim is_dispensable(pairs[at].0, line, pairs, before.with_item_at(at, true), greatest)

  prove every moved: Pairs {
    if does_without(moved.list, entry, line, pairs, before, greatest) {
      is_dispensable(pairs[at].0, line, pairs, before.with_item_at(at, true), greatest)
    }
  } by {
    next = Pairs { list: moved.list.with_item_at(at, (entry, pairs[at].1)) }
    is_shown_dispensable(next, pairs[at].0, line, pairs, before.with_item_at(at, true), greatest)
  }
}

// The search has tried the first `done` of the dispensable owners in each pair's place.
spec fn is_searched(
  dispensable: [Entry],
  done: Int,
  line: [Entry],
  pairs: [(Entry, Entry)],
  is_relieved: [Bool],
  greatest: GreatestDistance,
) -> Bool {
  0 <= done <= dispensable.size
    and is_relieved.size == pairs.size
    and (every entry in line { dispensable.has(entry) or pairs.any(it => it.0 == entry) })
    and (every entry in dispensable { is_dispensable(entry, line, pairs, is_relieved, greatest) })
    and (every i, it in pairs { dispensable.has(it.0) or not is_relieved[i] })
    and every at in 0..done {
      every i, it in pairs {
        is_relieved[i] or not are_near(dispensable[at], it.1, greatest)
      }
    }
}

spec fn may_be_left_out(
  entry: Entry,
  line: [Entry],
  pairs: [(Entry, Entry)],
  greatest: GreatestDistance,
) -> Bool {
  is_dispensable(entry, line, pairs, pairs.map(_ => true), greatest)
}

// ## So a yes adds a pair just if it's near a dispensable owner

proof fn is_shown_to_add(
  more: Pairs,
  hopeful: Entry,
  line: [Entry],
  others: [Entry],
  greatest: GreatestDistance,
  room: Int,
) {
  require is_pairing(more.list, line, others + [hopeful], greatest) and more.list.size <= room
  require is_most(more.list.size - 1, line, others, greatest)
  claim adds_pair(hopeful, line, others, greatest, room)
}

proof fn near_yes_adds(
  entry: Entry,
  hopeful: Entry,
  line: [Entry],
  others: [Entry],
  pairs: [(Entry, Entry)],
  greatest: GreatestDistance,
  room: Int,
) {
  require is_pairing(pairs, line, others, greatest) and is_most(pairs.size, line, others, greatest)
  require may_be_left_out(entry, line, pairs, greatest) and are_near(entry, hopeful, greatest)
  require pairs.size < room and not others.has(hopeful)
  claim adds_pair(hopeful, line, others, greatest, room)

  prove every moved: Pairs {
    if does_without(moved.list, entry, line, pairs, pairs.map(_ => true), greatest) {
      adds_pair(hopeful, line, others, greatest, room)
    }
  } by {
    prove is_pairing(moved.list, line, others, greatest)
    is_shown_to_add(
      Pairs { list: moved.list + [(entry, hopeful)] },
      hopeful,
      line,
      others,
      greatest,
      room,
    )
  }
}

proof fn adds_just_if_near(
  hopeful: Entry,
  dispensable: [Entry],
  line: [Entry],
  others: [Entry],
  pairs: [(Entry, Entry)],
  greatest: GreatestDistance,
  room: Int,
) {
  require is_pairing(pairs, line, others, greatest) and not others.has(hopeful)
  require has_all_dispensable(dispensable, line, pairs, greatest)
  require every entry in dispensable { may_be_left_out(entry, line, pairs, greatest) }
  require every entry in dispensable {
    every other in others {
      if are_near(entry, other, greatest) { pairs.any(it => it.1 == other) }
    }
  }

  claim adds_pair(hopeful, line, others, greatest, room)
    == (pairs.size < room and any entry in dispensable { are_near(entry, hopeful, greatest) })

  if dispensable.first_where(it => are_near(it, hopeful, greatest)) is some(entry) {
    none_makes_more(dispensable, line, others, pairs, greatest)
    if pairs.size < room {
      near_yes_adds(entry, hopeful, line, others, pairs, greatest, room)
    }
  } else {
    none_makes_more(dispensable, line, others + [hopeful], pairs, greatest)
  }
}

// ## The order of the lines doesn't matter

pub proof fn order_adds_nothing(
  hopeful: Entry,
  line: [Entry],
  others: [Entry],
  same_line: [Entry],
  same_others: [Entry],
  greatest: GreatestDistance,
  room: Int,
) {
  require every it: Entry {
    line.has(it) == same_line.has(it) and others.has(it) == same_others.has(it)
  }

  claim adds_pair(hopeful, line, others, greatest, room)
    == adds_pair(hopeful, same_line, same_others, greatest, room)

  prove every it: Pairs {
    is_pairing(it.list, line, others + [hopeful], greatest)
      == is_pairing(it.list, same_line, same_others + [hopeful], greatest)
  }
}
