// What a visit may change, given those that are saved already. A visit can be saved days after it
// happened, so it may be older than one of those:
//
// - Its answer still counts, if it's a new one. But it can't undo a no of a later day.
// - If it has no new answer, it's only written down, and the day to come back stays as it is.
import calls
import time
import server/backend { User }
import ../share/places
import ../share/terms { Consent, Outcome }
import ./access
import ./rows { Event }
import ./state { State }
import ./survey { Entry }
import ./visit_days { Timing, in_words }

// What a visit sets. Every visit is also counted, and gets a line in the history.
pub type Effect = answer_and_return_day | return_day | nothing

// `answer` is what the owner's would be after this visit. Refuses one that would undo a later no.
pub fn effect_of(db: State, user: User, entry: Entry, answer: Consent, timing: Timing) -> Effect {
  // A visit that's saved on its own day is never older, even if the clock has been put back and an
  // earlier one seems to be from tomorrow. So most visits don't read the history at all.
  may_be_older = timing.days_late > 0

  if answer == entry.well.consent {
    is_older = may_be_older and has_visit_after(db, user, entry.code, timing.day)
    return if is_older { :nothing } else { :return_day }
  }

  if may_be_older and answer is :agreed | :undecided {
    refuse_if_said_no_after(db, user, entry, timing.day)
  }

  :answer_and_return_day
}

// An owner who has said no mustn't be paired, or visited again, for what they said before that. The
// history has to be read too, since they may have said no again, or been thinking it over since.
fn refuse_if_said_no_after(db: State, user: User, entry: Entry, day: time.Date) {
  Entry { code, well } = entry
  said_no_on = if well.consent is :refused | :withdrawn and well.consent_day() > day {
    well.consent_day()
  } else {
    day_of_no_after(db, user, code, day) else return
  }

  fail calls.invalid(
    "This owner said no on {in_words(said_no_on)}, and a visit from before that can't undo it.",
    field: "day",
  )
}

// Gives the day of a refusal or a withdrawal that came after `day`. No visit is dated after it was
// saved, so this only reads the lines that have been saved since then.
fn day_of_no_after(db: State, user: User, code: Str, day: time.Date) -> time.Date? {
  for line in db.history.all().under(code).reversed() {
    event = try access.open(db, user, line.value())
    if places.jakarta_date(event.at) <= day { return none }
    if event.what is :visited(:refused | :withdrew) and event.day() > day { return event.day() }
  }

  none
}

pub fn has_visit_after(db: State, user: User, code: Str, day: time.Date) -> Bool {
  last_visit(db, user, code) is some((_, last)) and last.day() > day
}

// Gives the visit of the latest day, and within that day the one that was saved last. No visit is
// dated after it was saved, so this only reads the lines that have been saved since that day.
pub fn last_visit(db: State, user: User, code: Str) -> (Outcome, Event)? {
  var last: (Outcome, Event)? = none
  for line in db.history.all().under(code).reversed() {
    event = try access.open(db, user, line.value())
    is_later = if last is some((_, found)) { event.day() > found.day() } else { true }
    if event.what is :visited(outcome) and is_later { last = (outcome, event) }
    if last is some((_, found)) and found.day() >= places.jakarta_date(event.at) { break }
  }

  last
}
