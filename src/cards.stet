// A well as anyone on the team may see it. Nothing here comes from the private tables.
import time
import server/backend { User }
import ../share/terms { Consent, Depth, Standing }
import ./access
import ./account
import ./state { State }
import ./survey { Entry, Survey }

// What someone relies on when they act on a well. The page sends it back, and the server refuses if
// it has changed. Each answer adds to `visit_count`, so one that's changed and changed back counts.
pub data Summary {
  code: Text,
  name: Text,
  depth: Depth,
  meters: Int?,
  neighborhood_id: Text,
  consent: Consent,
  since: time.Date,
  visit_count: Int,
}

// A summary, with the things that can change harmlessly.
pub data Card {
  well: Summary,
  neighborhood: Text,
  standing: Standing,
  worker: Text,
  may_work_on: Bool,
  needs_position: Bool,  // Only their field worker and a lead are told.
}

pub fn Summary.new(user: User, entry: Entry) -> Summary {
  Entry { code, well } = entry
  Summary {
    code,
    name: access.owner_name(user, well) else "Well {code}",
    depth: well.depth,
    meters: well.meters,
    neighborhood_id: well.neighborhood_id,
    consent: well.consent,
    since: well.consent_day(),
    visit_count: well.visit_count,
  }
}

pub fn Card.new(db: State, user: User, survey: Survey, entry: Entry) -> Card {
  // So a card's standing is always worked out from its own neighbors, as the book has them now.
  proved require access.is_true_to_book(survey, db) and survey.entries.has(entry)
  claim result.well.code == entry.code and result.standing == survey.standing(entry)
  claim if result.needs_position { access.is_entrusted(db, user, entry.code) }

  may_work_on = access.may_work_on(user, entry.well)
  Card {
    well: Summary(user, entry),
    neighborhood: survey.neighborhood.name,
    standing: survey.standing(entry),
    worker: account.name_of(db, entry.well.worker_id),
    may_work_on,
    needs_position: may_work_on and survey.needs_position(entry.well),
  }
}

// Each well in this neighborhood has a card.
pub spec fn covers(cards: [Card], db: State, id: Str) -> Bool {
  every code: Text {
    if db.wells.row(code)?.neighborhood_id == id {
      any card in cards { card.well.code == code }
    }
  }
}

// Gives those who are waiting first, and those who have said no last.
pub fn all_in(db: State, user: User, survey: Survey) -> List<Card> {
  proved require access.is_true_to_book(survey, db)
  claim covers(result, db, survey.id)

  proof access.has_every_well(db, survey)
  survey.entries.map(entry => Card(db, user, survey, entry)).sorted_by(card => Int(card.standing))
}
