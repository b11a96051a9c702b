// The rows that the server saves. None of these types is sent to the page as it is.
import time
import ../share/places { City, GreatestDistance, PlaceName, Target }
import ../share/positions { Position, Square }
import ../share/terms { Address, Consent, Depth, Meters, Note, Outcome, OwnerName, Phone }

pub type UserName = Text
  where not it.is_blank() and it.char_count() <= 100, "Enter a name of up to 100 characters."

pub const most_days_late = 14

// How many of Jakarta's days passed between a visit and its saving. A row has this in place of a
// date, so that it can't hold one that's out of range, and an older row counts as saved on the day.
pub type DaysLate = Int where 0 <= it <= most_days_late

pub fn days_before(day: time.Date, days: DaysLate) -> time.Date {
  time.date(day.start_of_day() - 24h * days)
}

pub data Neighborhood {
  name: PlaceName,
  city: City,
  pairs_needed: Target,
  greatest_distance: GreatestDistance? = none,
}

// A pair is two wells that name each other. A well has room for only one partner.
pub data Pairing { partner: Text, confirmed_at: Moment }

pub data Well {
  owner: OwnerName,
  neighborhood_id: Text,
  depth: Depth,
  meters: Meters? = none,
  worker_id: Text,
  consent: Consent = :undecided,
  consent_since: Moment,  // This is when their answer was saved, or else when they were listed.
  consent_days_late: DaysLate = 0,
  visit_count: Int = 0,
  return_on: time.Date? = none,
  pairing: Pairing? = none,
  square: Square? = none,  // This is all of their position that isn't in the private Contact.
}

// The day on which they gave their answer.
pub fn Well.consent_day(self) -> time.Date {
  days_before(places.jakarta_date(@consent_since), @consent_days_late)
}

// Gives none unless both have positions.
pub fn Well.meters_to(self, other: Well) -> Int? { (try @square).meters_to(try other.square) }

pub fn Well.is_within(self, greatest: GreatestDistance, other: Well) -> Bool {
  @meters_to(other) is some(meters) and meters <= greatest
}

// How to reach an owner.
pub data Contact { address: Address, phone: Phone, directions: Note, position: Position? = none }

// The parts of an entry, by the names that a history gives them.
pub type EntryField = name | neighborhood | kind | meters | address | position | phone | directions

// A partner is a well's code, and a worker is a user's id.
pub type Happening =
  | listed
  | corrected
  | visited(outcome: Outcome)
  | assigned(worker: Text)
  | paired(partner: Text)
  | dissolved(partner: Text)
  | partner_withdrew(partner: Text)

// One line of an owner's history.
pub data Event {
  at: Moment,  // This is when it was saved.
  user_id: Text,
  what: Happening,
  note: Note = "",
  changed: List<EntryField> = [],  // A correction has these, unless an older release saved it.
  days_late: DaysLate = 0,         // Only a visit can be late.
}

// The day on which it happened.
pub fn Event.day(self) -> time.Date { days_before(places.jakarta_date(@at), @days_late) }
