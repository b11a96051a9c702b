// Each line of a history says what happened, who did it and when.
import calls { Edit, Seen }
import test_tabs { css }
import server/scenarios { TestClient, wait }
import ../share/terms { Consent, Outcome }
import ./main { play }
import ./owners { Details }
import ./pairs
import ./people { id_of }
import ./rounds
import ./scenes {
  Study, answer, assigning, confirming, correcting, details_at, list_owner, recruit, start_study,
  visiting,
}
import ./visits { Visit }
import ./account

with scenarios

test "five visits are shown newest first, each with its own answer, note and visitor"
    with test_tabs {
  play(() => {
    Study { sari, pluit, .. } = start_study()
    code = list_owner(sari, "Ani", pluit, :shallow)
    for i, outcome in [Outcome.not_home, :thinking, :refused, :agreed, :withdrew] {
      sari.send(visiting(sari, code, Visit { outcome, note: "Note {i + 1}" }))
    }

    tab = sari.open_tab("/owners/{code}")
    expect tab.texts(css(".history strong"))
      == ["Withdrew", "Agreed", "Refused", "Thinking it over", "Nobody home", "Listed"]
    expect tab.texts(css(".history p")) == ["Note 5", "Note 4", "Note 3", "Note 2", "Note 1"]
    expect tab.texts(css(".history small")).count(it => it.starts_with("Sari · ")) == 6
  })
}

test "a history shows people's present names" {
  play(() => {
    Study { lead, sari, budi, pluit } = start_study()
    ani = recruit(sari, "Ani", pluit, :shallow)
    lead.send(assigning(lead, [ani], id_of(lead, "Budi")))
    _ = sari.send(Server.account.rename(Edit.of("Sari", "Sari Dewi")))
    _ = budi.send(Server.account.rename(Edit.of("Budi", "Budi Santoso")))
    expect lead.send(Server.visits.history(ani)).map(line => Text("{line.who}: {line.what}"))
      == ["Study lead: Assigned to Budi Santoso", "Sari Dewi: Agreed", "Sari Dewi: Listed"]
  })
}

table words_for(outcome: Outcome) -> Str {
  :agreed   => "Agreed"
  :thinking => "Thinking it over"
  :not_home => "Nobody home"
  :refused  => "Refused"
  :withdrew => "Withdrew"
}

table visits_until(consent: Consent) -> List<Outcome> {
  :undecided => []
  :agreed    => [:agreed]
  :refused   => [:refused]
  :withdrawn => [:agreed, :withdrew]
}

// Does something an hour later, and gives each history's new lines, as in "W-001 Sari: Agreed".
fn lines_from(lead: TestClient, act: fn()) -> List<Text> {
  wait(1h)
  since = Clock.now()
  act()
  until = Clock.now()
  var added = List<Text>()
  for code in lead.send(Server.owners.list()).map(card => copy card.well.code).sorted() {
    for line in lead.send(Server.visits.history(code)) {
      if line.at < since - 1m { continue }
      expect line.at <= until + 1m
      added.push(Text("{code} {line.who}: {line.what} {line.note}".trim()))
    }
  }

  added
}

test "whatever an owner said last, a visit adds one line, which says what was recorded" {
  play(() => {
    Study { lead, sari, pluit, .. } = start_study()
    (visitor, who) = if each(true, false) { (sari, "Sari") } else { (lead, "Study lead") }
    consent = each(Consent.undecided, :agreed, :refused, :withdrawn)
    for outcome in Outcome.all.filter(it => consent.after(it) is not none) {
      code = list_owner(sari, "Ani", pluit, :shallow)
      for earlier in visits_until(consent) { answer(sari, code, earlier) }
      visit = Visit { outcome, note: "about {outcome.name}" }
      expect lines_from(lead, () => visitor.send(visiting(visitor, code, visit)))
        == ["{code} {who}: {words_for(outcome)} {visit.note}"]

      // A round repeats the last visit to each owner who is still undecided.
      stops = sari.send(Server.rounds.mine()).stops
      if stops.first_where(it => it.card.well.code == code) is some(stop) {
        expect stop.last_visit?.outcome == words_for(outcome)
          and stop.last_visit?.note == visit.note
      }
    }
  })
}

test "every other change adds one line to each well that it's about, and none to the rest" {
  play(() => {
    Study { lead, sari, budi, pluit } = start_study()
    (ani, hotel) = (recruit(sari, "Ani", pluit, :shallow), recruit(budi, "Hotel", pluit, :deep))
    expect lines_from(lead, () => { _ = list_owner(lead, "Joko", pluit, :shallow) })
      == ["W-003 Study lead: Listed"]

    with_phone = correcting(lead, ani, Details { ..details_at(lead, ani), phone: "0812" })
    expect lines_from(lead, () => { _ = lead.send(with_phone) })
      == ["W-001 Study lead: Entry corrected: phone"]

    handover = assigning(lead, [ani, hotel, "W-003"], id_of(lead, "Sari"))
    expect lines_from(lead, () => lead.send(handover))
      == ["W-002 Study lead: Assigned to Sari", "W-003 Study lead: Assigned to Sari"]

    expect lines_from(lead, () => lead.send(confirming(lead, ani, hotel)))
      == ["W-001 Study lead: Paired with W-002", "W-002 Study lead: Paired with W-001"]

    dissolving = Server.pairs.dissolve(Seen.of(lead.send(Server.pairs.of_well(ani))[0]))
    expect lines_from(lead, () => lead.send(dissolving)) == [
      "W-001 Study lead: Pair with W-002 dissolved",
      "W-002 Study lead: Pair with W-001 dissolved",
    ]

    // The note is private to its own well, so the partner's line doesn't have it.
    lead.send(confirming(lead, ani, hotel))
    (leaver, partner) = if each(true, false) { (ani, hotel) } else { (hotel, ani) }
    withdrawing = visiting(sari, leaver, Visit { outcome: :withdrew, note: "Moving" })
    expect lines_from(lead, () => sari.send(withdrawing))
      == [
        Text("{leaver} Sari: Withdrew Moving"),
        "{partner} Sari: Free again, because {leaver} withdrew",
      ].sorted()
  })
}
