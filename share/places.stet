// What the server and the page both know about a neighborhood.
import time

pub table City     | label: Str {
  north            | "North Jakarta"
  west             | "West Jakarta"
  central          | "Central Jakarta"
  east             | "East Jakarta"
  south            | "South Jakarta"
  thousand_islands | "Thousand Islands"
}

// A form shows the message that follows each `where`.
pub type PlaceName = Text
  where not it.is_blank() and it.char_count() <= 60, "Enter a name of up to 60 characters."

pub type Target = Int where 0 <= it <= 99, "Enter a number of pairs from 0 to 99."

// Jakarta is seven hours ahead of UTC, all year round.
pub fn jakarta_date(at: Moment) -> time.Date { time.date(at + 7h) }
