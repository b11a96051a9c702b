// Recording what an owner said, and reading it back.
import calls { Seen }
import time
import server/backend { Tx, User }
import ../share/places
import ../share/terms { Consent, Note, Outcome }
import ./access
import ./account
import ./cards { Summary }
import ./older_visits { has_visit_after }
import ./pairing
import ./rows { DaysLate, Event, Well }
import ./state { State }
import ./survey { Entry }
import ./visit_days { Timing }

pub data Visit {
  outcome: Outcome,
  day: time.Date? = none,  // It's today if this is none.
  return_on: time.Date? = none,
  note: Note = "",
}

export mutation record(user: User, edit db: State, edit tx: Tx, seen: Seen<Summary>, visit: Visit) {
  spec code = seen.value.code
  spec today = places.jakarta_date((old tx).now)
  spec day = visit.day else today
  spec days_ago = time.days_between(day, today)

  // No visit is dated after the day when it's saved, or more than 14 days before it.
  claim if succeeds { 0 <= days_ago <= 14 }

  // What's saved is what the owner said, though one who refuses after withdrawing stays withdrawn.
  // If it's new, it dates from the visit's day, and within that day from now.
  claim if succeeds {
    db.wells.row(code) is some(saved)
      and (old db.wells).row(code) is some(was)
      and (saved.consent is :agreed) == (visit.outcome is :agreed)
      and (saved.consent is :refused)
        == (visit.outcome is :refused and was.consent is not :withdrawn)
      and (saved.consent is :withdrawn)
        == (visit.outcome is :withdrew or (visit.outcome is :refused and was.consent is :withdrawn))
      and (saved.consent_day(), saved.consent_since)
        == if saved.consent == was.consent {
          (was.consent_day(), was.consent_since)
        } else {
          (day, tx.now)
        }
  }

  // An older visit that gives no new answer leaves the day to come back alone. Any other sets it.
  claim if succeeds {
    db.wells.row(code) is some(saved)
      and (old db.wells).row(code) is some(was)
      and saved.return_on
        == if saved.consent == was.consent
            and days_ago > 0
            and has_visit_after(old db, user, code, day) {
              was.return_on
            } else {
              visit.return_on
            }
  }

  // Their history says what was recorded, and for which day. A partner's says why it's free, and
  // doesn't get the note.
  claim if succeeds and (old db).is_valid() {
    DaysLate.of(days_ago) is some(late)
      and db.has_new_line(old db, tx, code, :visited(visit.outcome), visit.note, late)
      and if (old db.wells).row(code)?.pairing is some(ended) {
        db.has_new_line(old db, tx, ended.partner, :partner_withdrew(code), "", 0)
      }
  }

  // An owner's no can always be recorded, in a pair or not, whatever else is in the book.
  claim if (old db.wells).row(code) is some(well)
      and visit.outcome == (if well.consent is :agreed { Outcome.withdrew } else { :refused })
      and 0 <= days_ago <= 14
      and visit.return_on is none
      and access.is_entrusted(old db, user, code)
      and seen.value == Summary(user, Entry { code, well }) {
    succeeds
  }

  // That says nothing of a panic, and `free` has one for a partner that isn't in the book.
  claim before pairing.free(code: partner) {
    if (old db).is_valid() { (old db.wells).row(partner) is not none }
  }

  // Afterward, no pair uses their well.
  claim if succeeds and visit.outcome is :withdrew and (old db).is_valid() {
    db.wells.row(code)?.consent == :withdrawn
      and every other: Text { db.wells.row(other)?.pairing?.partner != code }
  }

  // Their partner loses only the pair, and so keeps their place in line. No other well changes.
  claim if succeeds and visit.outcome is :withdrew and (old db).is_valid() {
    every other: Text {
      if other != code and (old db.wells).row(other) is some(was) {
        db.wells.row(other)
          == if was.pairing?.partner == code { Well { ..was, pairing: none } } else { was }
      }
    }
  }

  entry = access.entry_to_work_on(db, user, seen.value.code)
  seen.check_unchanged(
    Summary(user, entry),
    "This owner's entry has changed since you saw it. Check their history before you record this.",
  )
  timing = visit_days.check_day(visit.day, places.jakarta_date(tx.now))
  save_visit(user, edit db, edit tx, entry, visit, timing)
}

fn save_visit(user: User, edit db: State, edit tx: Tx, entry: Entry, visit: Visit, timing: Timing) {
  // A withdrawal takes both wells out of their pair.
  claim if succeeds and visit.outcome is :withdrew {
    db.wells.row(entry.code) is some(own)
      and own.consent is :withdrawn
      and own.pairing is none
      and if entry.well.pairing is some(pair) {
        db.wells.row(pair.partner) is some(freed) and freed.pairing is none
      }
  }

  // Nobody else's answer changes, so a partner who is freed is still willing.
  claim every code: Text {
    code == entry.code or db.wells.row(code)?.consent == (old db.wells).row(code)?.consent
  }

  // Each history that it touches gains just its own line.
  claim if succeeds and entry.well.pairing?.partner != entry.code {
    db.has_new_line(old db, tx, entry.code, :visited(visit.outcome), visit.note, timing.days_late)
      and if visit.outcome is :withdrew and entry.well.pairing is some(pair) {
        db.has_new_line(old db, tx, pair.partner, :partner_withdrew(entry.code), "", 0)
      }
  }

  var well = copy entry.well
  consent = well.consent.after(visit.outcome) else fail calls.invalid(why_not(well.consent))
  if visit.return_on is some(return_on) { visit_days.check_return(return_on, consent, timing) }
  match older_visits.effect_of(db, user, entry, consent, timing) {
    :answer_and_return_day => {
      well.consent = consent
      well.consent_since = tx.now
      well.consent_days_late = timing.days_late
      well.return_on = visit.return_on
    }
    :return_day => well.return_on = visit.return_on
    :nothing => {}
  }

  if consent is :withdrawn and well.pairing.take() is some(ended) {
    pairing.free(edit db, edit tx, ended.partner, :partner_withdrew(entry.code))
    prove db.has_new_line(old db, tx, ended.partner, :partner_withdrew(entry.code), "", 0)
  }

  well.visit_count += 1
  db.wells.put(entry.code, well)
  db.add_to_history(
    edit tx,
    entry.code,
    :visited(visit.outcome),
    visit.note,
    days_late: timing.days_late,
  )
}

table why_not(consent: Consent) -> Str {
  :undecided             => "This owner hasn't agreed, so they can't withdraw. Record a refusal instead."
  :agreed                => "This owner has already agreed. If they've changed their mind, record a withdrawal."
  :refused or :withdrawn => "This owner has already said no, so only a change of mind or another refusal can be recorded."
}

pub data HistoryLine {
  at: Moment,
  what: Text,
  day: time.Date?,  // Only a visit that was saved on a later day has this.
  who: Text,
  note: Text,
}

export query history(
  user: User,
  db: State,
  code: Text,
  most: Size = terms.history_lines,
) -> List<HistoryLine> {
  claim if db.is_valid() and not access.is_entrusted(db, user, code) {
    succeeds and result.is_empty()
  }

  access.history(db, user, code, most).map(event => HistoryLine {
    at: event.at,
    what: describe(db, event),
    day: if event.days_late > 0 { event.day() } else { none },
    who: account.name_of(db, event.user_id),
    note: event.note,
  })
}

fn describe(db: State, event: Event) -> Text {
  match event.what {
    :listed => "Listed"
    :corrected if event.changed.is_empty() => "Entry corrected"
    :corrected => "Entry corrected: {event.changed.map(field => field.name).join(", ")}"
    :visited(outcome) => outcome.label
    :assigned(worker) => "Assigned to {account.name_of(db, worker)}"
    :paired(partner) => "Paired with {partner}"
    :dissolved(partner) => "Pair with {partner} dissolved"
    :partner_withdrew(partner) => "Free again, because {partner} withdrew"
  }
}
