// What the server and the page both know about a neighborhood.
import time

pub table City     | label: Str {
  north            | "North Jakarta"
  west             | "West Jakarta"
  central          | "Central Jakarta"
  east             | "East Jakarta"
  south            | "South Jakarta"
  thousand_islands | "Thousand Islands"
}

// A form shows the message that follows each `where`.
pub type PlaceName = Text
  where not it.is_blank() and it.char_count() <= 60, "Enter a name of up to 60 characters."

pub type Target = Int where 0 <= it <= 99, "Enter a number of pairs from 0 to 99."
pub type GreatestDistance = Int where 200 <= it <= 5_000, "Enter whole meters, from 200 to 5,000."

// Jakarta is seven hours ahead of UTC, all year round.
pub fn jakarta_date(at: Moment) -> time.Date { time.date(at + 7h) }

test "Jakarta's day begins at 17:00 UTC on the day before" {
  (before, day) =
    each(("2027-02-28", "2027-03-01"), ("2027-07-14", "2027-07-15"), ("2027-12-31", "2028-01-01"))
  midnight = time.parse("{before}T17:00:00Z") else panic("not a time")
  expect "{jakarta_date(midnight - 1ms)}" == before and "{jakarta_date(midnight)}" == day
}
