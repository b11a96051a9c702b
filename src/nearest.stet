// Chooses the pairs to suggest where there's a greatest distance. Each line is of willing, unpaired
// owners, in order of agreement.
import ../share/places { GreatestDistance }
import ./survey { Entry }

// Gives each suggestion as a shallow well and a deep one, in the order of the shallow line.
pub fn suggest(
  shallow: [Entry],
  deep: [Entry],
  greatest: GreatestDistance,
) -> List<(Entry, Entry)> {
  ready_deep = Seating(deep, shallow, greatest).seated().map(i => copy deep[i])

  // Leaving out the deep wells that wait makes no difference to which shallow ones are ready.
  var seating = Seating(shallow, ready_deep, greatest)
  var unsettled = all_of(ready_deep), pairs = List<(Entry, Entry)>()
  for well in seating.seated() {
    seating.holders[seating.holders.find(well) else panic("it's seated")] = none
    var untried = copy unsettled
    seat = seating.seat(well, edit untried) else panic("its own seat is free")
    unsettled.retain(it => it != seat)
    pairs.push((shallow[well], ready_deep[seat]))
  }

  pairs
}

// Each of `seats` is a counterpart for at most one of `wells`. Both go by their place in line.
type Seating { wells: [Entry], seats: [Entry], greatest: GreatestDistance, holders: List<Size?> }

// Seats each well in turn, if that can be done with every earlier one keeping some seat.
fn Seating.new(wells: [Entry], seats: [Entry], greatest: GreatestDistance) -> Seating {
  var seating = Seating { wells, seats, greatest, holders: seats.map(_ => none) }
  var untried = all_of(seats)
  for well in 0..wells.size {
    // A seat that couldn't be freed isn't worth trying again until someone has moved.
    if seating.seat(well, edit untried) is not none { untried = all_of(seats) }
  }

  seating
}

fn all_of(line: [Entry]) -> List<Size> { List.filled_by(line.size, i => i) }

fn Seating.seated(self) -> List<Size> { @holders.filter_map(it => it).sorted() }

fn Seating.fits(self, well: Size, seat: Size) -> Bool {
  @wells[well].well.is_within(@greatest, @seats[seat].well)
}

// Gives a well the nearest of the untried seats that can be freed, or the earlier of two as near.
fn Seating.seat(edit self, well: Size, edit untried: List<Size>) -> Size? {
  choices = untried
    .filter(seat => @fits(well, seat))
    .sorted_by(
      seat => (@wells[well].well.meters_to(@seats[seat].well) else panic("they fit"), seat)
    )
  for seat in choices {
    _ = untried.remove(untried.find(seat) else continue)
    if @free(seat, edit untried) {
      @holders[seat] = well
      return seat
    }
  }

  none
}

// A seat that the search has reached, and the step whose holder could move to it.
data Step { seat: Size, from: Size? }

// Frees a seat by moving its holder to an untried one, and that one's holder to another, and so on.
fn Seating.free(edit self, wanted: Size, edit untried: List<Size>) -> Bool {
  var steps: List<Step> = [Step { seat: wanted, from: none }], at: Size = 0
  while @holders[(steps.get(at) else return false).seat] is some(holder) {
    untried.retain(seat => {
      fits = @fits(holder, seat)
      if fits { steps.push(Step { seat, from: at }) }
      not fits
    })

    at += 1
  }

  while steps[at].from is some(earlier) {
    @holders[steps[at].seat] = @holders[steps[earlier].seat].take()
    at = earlier
  }

  true
}
