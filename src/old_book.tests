// Each book is a store that an earlier release saved, in a scene. Don't make one again, since no
// later build would save the same rows.
//
// book_of_first_release/ has wells that are all Sari's, in Pluit, and all have agreed:
//
//   W-001  Ani    shallow, 200 m
//   W-002  Hotel  deep, 90 m      its phone has been corrected
//   W-003  Joko   shallow, 200 m  paired with W-004
//   W-004  Mall   deep, 10 m      paired with W-003
//
// Dewi is a second lead. She has invited Tono as a lead, and he hasn't accepted.
//
// book_before_positions/ is the sample study, as the last release with no positions saved it.
// W-007's address, phone and directions were then corrected.
//
// book_before_days/ is from the last release in which a visit had no day of its own. Pluit needs 3
// pairs, and Sari listed all of these on February 24. February 27's visits were at 01:00, when it
// was still the 26th in UTC.
//
//   W-001  Ani     shallow  agreed on February 24, and paired with W-002
//   W-002  Hotel   deep     agreed on February 24
//   W-003  Joko    shallow  agreed on February 27
//   W-004  Mall    deep     agreed on February 27
//   W-005  Wati    shallow  agreed on February 27, after Joko
//   W-006  Pabrik  deep     not home on February 27, to come back on March 9
//   W-007  Dewi    shallow  refused on February 25, and was thinking it over on February 27
//
// book_before_second_noes/ is from the last release that refused a second no, and in which the last
// visit was the one that was saved last. Sari listed all of these in Pluit, and saved their visits,
// on March 1.
//
//   W-001  Ani     shallow  agreed on February 20, and paired with W-002
//   W-002  Hotel   deep     agreed on February 21
//   W-003  Joko    shallow  agreed on February 26
//   W-004  Mall    deep     agreed on February 27
//   W-005  Wati    shallow  refused on February 22
//   W-006  Dewi    shallow  agreed on February 19, and withdrew on February 23
//   W-007  Pabrik  deep     not home on February 28, and then saved as thinking it over on
//                           February 24, to come back on March 9
import test_tabs { css }
import server/scenarios
import ../share/terms { Outcome }
import ./account { signed_in }
import ./cards { Summary }
import ./invitations { accepts }
import ./main { play_on }
import ./owners { Details }
import ./people { id_of }
import ./rounds
import ./scenes {
  Study, answer, card_of, confirming, correcting, details_at, history_of, pairs_of, recruit,
  suggestions_in, waiting_names,
}
import ./visits
import ./pairs

with scenarios

const files_of_first_release: [(Str, [u8])] = embed "book_of_first_release/"
const files_before_positions: [(Str, [u8])] = embed "book_before_positions/"
const files_before_days: [(Str, [u8])] = embed "book_before_days/"
const files_before_second_noes: [(Str, [u8])] = embed "book_before_second_noes/"
const tonos_code = "18873c0285a2293b5dd98c304cba706n"

fn play_book(files: [(Str, [u8])], scene: fn(Study)) {
  paths = files.map(file => Text("data/{file.0}"))
  play_on(List.filled_by(paths.size, i => (paths[i][..], files[i].1)), () => {
    // A scene's calls have the same keys each time, so the server has to forget the old scene's.
    scenarios.wait(72h)
    (lead, sari, budi) = (signed_in("lead"), signed_in("sari"), signed_in("budi"))
    scene(Study { lead, sari, budi, pluit: card_of(lead, "W-001").well.neighborhood_id })
  })
}

test "the first release's book opens with its pair, and its histories read as they did" {
  play_book(files_of_first_release, study => {
    expect pairs_of(study.lead) == ["Joko + Mall"]
    expect card_of(study.sari, "W-001").well.meters == 200
    expect study.sari.send(Server.visits.history("W-002")).map(line => line.what)
      == ["Entry corrected", "Agreed", "Listed"]
  })
}

test "an old invitation outlasts its sender, unless she sends it again" {
  play_book(files_of_first_release, study => {
    is_sent_again = each(false, true)
    if is_sent_again {
      signed_in("dewi").send(Server.people.invite("Tono", "tono@example.com", :lead))
    }

    study.lead.send(Server.people.set_disabled(id_of(study.lead, "Dewi"), true))
    expect study.lead.send(Server.people.list()).any(it => it.name == "Tono") != is_sent_again
    expect accepts(tonos_code) != is_sent_again
  })
}

test "an old shallow well of 200 m isn't paired until its meters are corrected or cleared" {
  play_book(files_of_first_release, study => {
    Study { lead, sari, .. } = study
    was = details_at(sari, "W-001")
    _ = sari.send(correcting(sari, "W-001", Details { ..was, phone: "0812" }))
    expect lead.send(confirming(lead, "W-001", "W-002")) fails e
      and e.message
        == "Ani's well is listed as shallow, but as 200 m. Shallow is up to 40 m, and deep is 41 m or more. Correct the entry first."
    expect sari.send(correcting(sari, "W-001", Details { ..was, meters: 190 })) fails e
      and e.field == "meters"

    _ = sari.send(correcting(sari, "W-001", Details { ..was, meters: each(some(20), none) }))
    lead.send(confirming(lead, "W-001", "W-002"))
  })
}

test "an old pair whose meters disagree stays, and its wells take corrections, withdrawals and visits" {
  play_book(files_of_first_release, study => {
    Study { lead, sari, .. } = study
    _ = lead.send(correcting(lead, "W-004", Details {
      ..details_at(lead, "W-004"),
      owner: "Plaza",
    }))

    expect pairs_of(lead) == ["Joko + Plaza"]

    answer(sari, "W-004", :withdrew)
    expect pairs_of(lead).is_empty()
    for outcome in [Outcome.thinking, :agreed] { answer(sari, "W-004", outcome) }

    // It's a new pair now, and the deep well is enough to stop it.
    _ = sari.send(correcting(sari, "W-003", Details { ..details_at(sari, "W-003"), meters: 20 }))
    expect lead.send(confirming(lead, "W-003", "W-004")) fails e
      and e.message.starts_with("Plaza's well is listed as deep, but as 10 m.")
  })
}

test "a book from before positions has the same pairs, suggestions, waiting owners and visits" {
  play_book(files_before_positions, study => {
    lead = study.lead
    places = lead.send(Server.pairs.list())
    expect places.all(place => place.plan.greatest_distance is none)
    expect places.flat_map(place => place.confirmed.map(it => (it.shallow.code, it.deep.code)))
      == [("W-012", "W-013"), ("W-014", "W-015"), ("W-001", "W-002")]
    expect places.flat_map(place => place.suggested.map(it => (it.shallow.code, it.deep.code)))
      == [("W-008", "W-009")]
    expect lead.send(Server.rounds.waiting())
        .flat_map(group => group.owners.map(it => copy it.well.code))
      == ["W-016", "W-003", "W-004"]
    expect lead.send(Server.rounds.mine()).stops
        .map(it => Text("{it.card.well.code} {it.worth.name}"))
      == ["W-005 completes_pair", "W-006 completes_pair", "W-011 starts_pair", "W-007 spare"]
    expect lead.send(Server.owners.list())
      .all(it => details_at(lead, it.well.code).position is none)
    expect history_of(lead, "W-007")[0] == "Entry corrected: address, phone, directions"
  })
}

test "a book from before visits had days shows the same dates, histories, pairs and visits"
    with test_tabs {
  play_book(files_before_days, study => {
    tab = study.lead.open_tab("/visits")
    expect tab.texts(css(".stop h3")) == ["Pabrik", "Dewi"]
    expect tab.texts(css(".last-visit")) == ["Feb 27: Nobody home.", "Feb 27: Thinking it over."]
    expect tab.texts(css(".stop .badge")) == ["Come back Mar 9"]
    expect tab.texts(css(".waiting article p")) == ["Wati since Feb 27"]

    tab.visit("/neighborhoods/{study.pluit}")
    expect tab.texts(css(".pairs .confirmed small > :last-child"))
      == ["W-001 · agreed Feb 24", "W-002 · agreed Feb 24"]
    expect tab.texts(css(".pairs .suggested small > :last-child"))
      == ["W-003 · agreed Feb 27", "W-004 · agreed Feb 27"]

    tab.visit("/owners/W-007")
    expect tab.texts(css(".history strong")) == ["Thinking it over", "Refused", "Listed"]
    expect tab.texts(css(".history small"))[0].starts_with("Sari · Feb 27, 2027, 1:00")
  })
}

test "an old yes is ahead of a new one of the same day, and behind a new one of the day before" {
  play_book(files_before_days, study => {
    Study { lead, sari, pluit, .. } = study
    _ = recruit(sari, "Same day", pluit, :shallow, day: "02-27")
    expect suggestions_in(lead, pluit) == ["Joko + Mall"]
    expect waiting_names(lead) == ["Wati", "Same day"]

    _ = recruit(sari, "Day before", pluit, :shallow, day: "02-26")
    expect suggestions_in(lead, pluit) == ["Day before + Mall"]
    expect waiting_names(lead) == ["Joko", "Wati", "Same day"]
    expect pairs_of(lead) == ["Ani + Hotel"]
  })
}

test "an old refusal isn't undone by a new yes of the day before" {
  play_book(files_before_days, study => {
    expect answer(study.sari, "W-007", :agreed, day: "02-24") fails e
      and e.message.contains("said no on February 25")
    answer(study.sari, "W-007", :agreed, day: "02-25")
  })
}

test "a book from before second noes has the same answers, histories, pairs and days to come back"
    with test_tabs {
  play_book(files_before_second_noes, study => {
    Study { lead, pluit, .. } = study
    wells = lead.send(Server.owners.list()).map(card => copy card.well).sorted_by(it => it.code[..])
    expect wells.map(it => Text("{it.name} {it.consent.name} {it.since}")) == [
      "Ani agreed 2027-02-20", "Hotel agreed 2027-02-21", "Joko agreed 2027-02-26",
      "Mall agreed 2027-02-27", "Wati refused 2027-02-22", "Dewi withdrawn 2027-02-23",
      "Pabrik undecided 2027-03-01",
    ]
    expect pairs_of(lead) == ["Ani + Hotel"] and suggestions_in(lead, pluit) == ["Joko + Mall"]

    tab = lead.open_tab("/visits")
    expect tab.texts(css(".stop .badge")) == ["Come back Mar 9"]
    expect tab.texts(css(".last-visit")) == ["Feb 28: Nobody home."]
    tab.click("Pabrik")
    expect tab.texts(css(".history strong"))
      == ["Thinking it over, on Feb 24", "Nobody home, on Feb 28", "Listed"]
    tab.visit("/owners/W-006")
    expect tab.texts(css(".history strong"))
      == ["Withdrew, on Feb 23", "Agreed, on Feb 19", "Listed"]
  })
}

test "an owner who said no in an old book can say so again" {
  play_book(files_before_second_noes, study => {
    code = each("W-005", "W-006")
    was = card_of(study.sari, code).well
    answer(study.sari, code, :refused, day: "02-28")
    expect card_of(study.sari, code).well == Summary { ..was, visit_count: was.visit_count + 1 }
    expect answer(study.sari, code, :agreed, day: "02-24") fails e
      and e.message.contains("said no on February 28")
  })
}
