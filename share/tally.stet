// The arithmetic of recruiting in one neighborhood: what it has, what it lacks, and what one more
// yes would be worth.
import ./places { Target }
import ./terms { Depth }

// The owners of one depth who could still join a pair.
pub data Pool { willing: Size = 0, undecided: Size = 0 }

pub data Tally {
  needed: Target,
  confirmed: Size = 0,
  shallow: Pool = Pool {},
  deep: Pool = Pool {},

  // How many pairs its willing owners make within its greatest distance, if it has one.
  near_matches: Size? = none,
}

// What a yes would do for its neighborhood, from the most useful down.
pub type Worth = completes_pair | starts_pair | spare

pub fn Tally.pool(self, depth: Depth) -> Pool {
  if depth is :deep { @deep } else { @shallow }
}

pub fn Tally.has_greatest_distance(self) -> Bool { @near_matches is not none }

// How many pairs the lead could confirm now.
pub fn Tally.matches(self) -> Size { @near_matches else min(@shallow.willing, @deep.willing) }

// How many willing owners would then be left with no counterpart.
pub fn Tally.waiting(self) -> Int { @shallow.willing + @deep.willing - 2 * @matches() }

// The confirmed pairs that count toward the target. Any more are spares.
pub fn Tally.filled(self) -> Size { min(@confirmed, @needed) }
pub fn Tally.spares(self) -> Int { @confirmed - @filled() }

// How many more owners of this depth have to agree, if any two can be a pair.
pub fn Tally.shortfall(self, depth: Depth) -> Int {
  max(0, @needed - @confirmed - @pool(depth).willing)
}

// How many of the needed pairs can't be made yet.
pub fn Tally.missing(self) -> Int {
  claim result
    == @needed
      - if @near_matches is some(near) {
        min(@needed, @confirmed + near)
      } else {
        @pairs_with(0, 0)
      }

  max(0, @needed - @confirmed - @matches())
}

// With a greatest distance it depends on where the well is, so ask `Survey.worth`.
pub fn Tally.worth(self, depth: Depth) -> Worth {
  proved require not @has_greatest_distance()

  // A yes completes a pair if it adds a needed one all by itself. It's a spare if it would add
  // none, even with all the owners of the other depth that the neighborhood could use.
  claim if depth is :shallow {
    (result is :completes_pair) == (@pairs_with(1, 0) > @pairs_with(0, 0))
      and (result is :spare) == (@pairs_with(1, @needed) == @pairs_with(0, @needed))
  } else {
    (result is :completes_pair) == (@pairs_with(0, 1) > @pairs_with(0, 0))
      and (result is :spare) == (@pairs_with(@needed, 1) == @pairs_with(@needed, 0))
  }

  if @shortfall(depth) == 0 { return :spare }
  if @pool(depth.other()).willing > @pool(depth).willing { :completes_pair } else { :starts_pair }
}

// How many of the needed pairs could be made, if that many more owners agreed.
spec fn Tally.pairs_with(self, more_shallow: Int, more_deep: Int) -> Int {
  min(@needed, @confirmed + min(@shallow.willing + more_shallow, @deep.willing + more_deep))
}
