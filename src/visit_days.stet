// The day of a visit, and the day to come back that it may give.
import calls
import time
import ../share/terms { Consent }
import ./rows { DaysLate }

// A visit happened on `day`, and is being saved `today`, which is `days_late` days after that.
pub data Timing { day: time.Date, today: time.Date, days_late: DaysLate }

// Refuses a day that's out of range. A visit with no day is today's.
pub fn check_day(chosen: time.Date?, today: time.Date) -> Timing {
  spec wanted = chosen else today
  claim succeeds == (0 <= time.days_between(wanted, today) <= 14)
  claim if succeeds {
    result.day == wanted
      and result.today == today
      and result.days_late == time.days_between(wanted, today)
      and rows.days_before(today, result.days_late) == wanted
  }

  day = chosen else today
  days_late = DaysLate.of(time.days_between(day, today)) else {
    earliest = rows.days_before(today, rows.most_days_late)
    fail calls.invalid("Choose a day from {in_words(earliest)} to {in_words(today)}.", field: "day")
  }

  Timing { day, today, days_late }
}

// The limit of a year catches a mistyped date, which would put the visit off for good.
pub fn check_return(return_on: time.Date, consent: Consent, timing: Timing) {
  if consent is not :undecided {
    fail calls.invalid("An owner who has answered needs no return visit.", field: "return_on")
  }

  Timing { day, today, .. } = timing
  if return_on < day or (today.plus_months(12) is some(latest) and return_on > latest) {
    range = if day == today {
      "today to a year ahead"
    } else {
      "the day of the visit to a year from today"
    }

    fail calls.invalid("Choose a day from {range}.", field: "return_on")
  }
}

pub fn in_words(day: time.Date) -> Text { "{time.month_names[day.month - 1]} {day.day}" }
