import calls { Edit }
import time
import server/access_test { Customer }
import server/scenarios { anonymous }
import server/two_worlds
import ../share/positions { Position }
import ../share/terms { Depth, Outcome }
import ./account { signed_in }
import ./main { play }
import ./owners { Details }
import ./people { invited }
import ./scenes {
  Study, add_place, answer, confirming, details_of, list_owner, moving, position_of, recruit, spot,
  start_near_study, start_study, visiting,
}
import ./visits { Visit }
import ./rounds

with scenarios

// Everyone on the team may read these. The tests below check what they leave out.
const for_the_team = """
  /_calls/neighborhoods/list /_calls/neighborhoods/one /_calls/owners/one /_calls/visits/history
  /_calls/pairs/list /_calls/pairs/in_place /_calls/pairs/of_well /_calls/rounds/waiting
  /_calls/owners/list /_calls/twins/*
  """

const for_the_lead = """
  /_calls/people/* /_calls/pairs/confirm /_calls/pairs/dissolve /_calls/assignments/*
  /_calls/owners/remove
  /_calls/neighborhoods/add /_calls/neighborhoods/update /_calls/neighborhoods/remove
  """

const for_own_account = "/_calls/account/* /_calls/reset/* /_calls/session /_calls/sign_out"

// This finds each export by itself, and fails if a field worker can see or change what's another's,
// or if anyone can use what's above their role.
test "each route keeps users apart" {
  set_time_limit(5m)
  access_test.run(play, set_up_users, [
    :shared("/_calls/reset/*"),
    :shared(for_the_team),
    // Any field worker may list an owner in any neighborhood.
    :shared_input("/_calls/owners/add /_calls/owners/correct", "neighborhood_id"),
  ])
}

// The test above lets a `:shared` route send anything. This one plays a scene twice, changing only
// a secret, and fails if any route then sends an outsider something different.
test "only the lead can tell what someone's email address is" {
  set_time_limit(5m)
  two_worlds.run(play, worlds => {
    (lead, (budi, _)) = (signed_in("lead"), invited("Budi"))
    _ = worlds.secretly_either(
      owner: lead,
      outsiders: [budi, anonymous()],
      () => lead.post_call(Server.people.invite("Ann", "ann@example.com", :researcher)),
      () => lead.post_call(Server.people.invite("Ann", "amy@example.com", :researcher)),
    )
  })
}

test "no route tells anyone else how to reach an owner" {
  set_time_limit(5m)
  two_worlds.run(play, worlds => {
    Study { sari, budi, pluit, .. } = start_study()
    outsiders = [budi, invited("Rini", :researcher).0, anonymous()]
    here = details_of("Ani", pluit, :shallow)
    there = Details {
      ..here,
      address: "Gang Tuna 7",
      position: spot(0),
      phone: "0812",
      directions: "Green gate",
    }

    _ = worlds.secretly_either(
      owner: sari,
      outsiders: outsiders,
      () => sari.post_call(Server.owners.add(here)),
      () => sari.post_call(Server.owners.add(there)),
    )

    // An edit says what it began from, which mustn't be a way to test a guess.
    for outsider in outsiders {
      _ = outsider.post_call(Server.owners.correct("W-001", Edit.of(here, there)))
    }
  })
}

test "no route tells anyone else what a visit's note says" {
  set_time_limit(5m)
  two_worlds.run(play, worlds => {
    Study { sari, budi, pluit, .. } = start_study()
    code = list_owner(sari, "Ani", pluit, :shallow)
    _ = worlds.secretly_either(
      owner: sari,
      outsiders: [budi, invited("Rini", :researcher).0],
      () => sari.post_call(visiting(sari, code, Visit {
        outcome: :thinking,
        note: "Behind the mosque",
      })),
      () => sari.post_call(visiting(sari, code, Visit { outcome: :thinking })),
    )
  })
}

test "no route tells a researcher an owner's name" {
  set_time_limit(5m)
  two_worlds.run(play, worlds => {
    Study { sari, pluit, .. } = start_study()
    rini = invited("Rini", :researcher).0
    _ = worlds.secretly_either(
      owner: sari,
      outsiders: [rini],
      () => sari.post_call(Server.owners.add(details_of("Ani", pluit, :shallow))),
      () => sari.post_call(Server.owners.add(details_of("Yanti", pluit, :shallow))),
    )

    // A list that was in order of names would give this one a different place in each world.
    _ = list_owner(sari, "Made", pluit, :shallow)

    guess = details_of("Ani", pluit, :shallow)
    _ = rini.post_call(Server.owners.correct("W-001", Edit.of(guess, guess)))
  })
}

// Those owners never agree, so the routes for pairs and for waiting have nothing to send about
// them.
test "no route gives away an owner who is paired, suggested or waiting" {
  set_time_limit(5m)
  two_worlds.run(play, worlds => {
    Study { lead, sari, .. } = start_study()
    (rini, ancol) = (invited("Rini", :researcher).0, add_place(lead, "Ancol", 3))
    for (name, other) in [("Ani", "Yanti"), ("Joko", "Bayu"), ("Wati", "Dewi")] {
      _ = worlds.secretly_either(
        owner: sari,
        outsiders: [rini],
        () => sari.post_call(Server.owners.add(details_of(name, ancol, :shallow))),
        () => sari.post_call(Server.owners.add(details_of(other, ancol, :shallow))),
      )
    }

    for code in ["W-001", "W-002", "W-003"] { answer(sari, code, :agreed) }
    lead.send(confirming(lead, "W-001", recruit(sari, "Hotel", ancol, :deep)))
    _ = recruit(sari, "Mall", ancol, :deep)
    expect lead.send(Server.rounds.waiting()).size == 1

    guess = details_of("Ani", ancol, :shallow)
    _ = rini.post_call(Server.owners.correct("W-001", Edit.of(guess, guess)))
  })
}

test "a field worker's own round doesn't depend on where a colleague's owner lives" {
  set_time_limit(5m)
  two_worlds.run(play, worlds => {
    Study { sari, budi, pluit, .. } = start_study()
    _ = list_owner(budi, "Hotel", pluit, :deep)
    far_off = details_of("Ani", pluit, :shallow)
    _ = worlds.secretly_either(
      owner: sari,
      outsiders: [budi],
      () => sari.post_call(Server.owners.add(far_off)),
      () => sari.post_call(Server.owners.add(Details { ..far_off, address: "Jl. Hotel 1" })),
    )

    // Listing someone at the same address mustn't be a way to test a guess either.
    _ = budi.post_call(Server.owners.add(far_off))
  })
}

test "no route tells a field worker or a researcher that a well has a twin" {
  set_time_limit(5m)
  two_worlds.run(play, worlds => {
    Study { lead, sari, budi, pluit } = start_study()
    rini = invited("Rini", :researcher).0
    (ani, hotel) = (recruit(budi, "Ani", pluit, :shallow), recruit(budi, "Hotel", pluit, :deep))
    lead.send(confirming(lead, ani, hotel))
    for (name, depth) in [("Joko", Depth.shallow), ("Mall", Depth.deep)] {
      _ = recruit(budi, name, pluit, depth)
    }

    // One of these wells is in a pair, and the other is suggested for one.
    for name in ["Hotel", "Mall"] {
      twin = details_of(name, pluit, :deep)
      _ = worlds.secretly_either(
        owner: sari,
        outsiders: [budi, rini],
        () => sari.post_call(Server.owners.add(twin)),
        () => sari.post_call(Server.owners.add(Details { ..twin, address: "Gang {name} 7" })),
      )
    }

    // Moving his own owner about mustn't be a way for Budi to test a guess.
    was = details_of("Factory", pluit, :deep)
    code = budi.send(Server.owners.add(was))
    guess = Details { ..was, address: "Gang Mall 7" }
    _ = budi.post_call(Server.owners.correct(code, Edit.of(was, guess)))
  })
}

test "nobody else gets more of a position than its square, or anything with no greatest distance" {
  set_time_limit(5m)
  (has_greatest, other) = each(
    (true, some(position_of("-6.1209, 106.7809"))),
    (false, some(spot(20))),
    (false, Position.read("")),
  )
  two_worlds.run(play, worlds => {
    Study { sari, budi, pluit, .. } = if has_greatest { start_near_study() } else { start_study() }
    outsiders = [sari, invited("Rini", :researcher).0]
    x = Details { ..details_of("X", pluit, :deep), position: position_of("-6.1201, 106.7801") }
    _ = worlds.secretly_either(
      owner: budi,
      outsiders: outsiders,
      () => budi.post_call(Server.owners.add(x)),
      () => budi.post_call(Server.owners.add(Details { ..x, position: other })),
    )

    answer(budi, "W-001", :agreed)
    _ = recruit(sari, "Ani", pluit, :shallow, position: spot(4))
    joko = list_owner(sari, "Joko", pluit, :shallow, position: spot(5))

    // Putting her own owner at the very spot mustn't be a way for Sari to test a guess.
    _ = sari.post_call(moving(sari, joko, x.position))
    _ = sari.post_call(moving(sari, joko, spot(5)))
  })
}

// This is called for each of two field workers, on one server.
fn set_up_users(name: Str) -> Customer {
  ((worker, _), (signed_out, _), lead) = (invited(name), invited("old-{name}"), signed_in("lead"))
  expect signed_out.post("/_calls/sign_out", "").status() == 204
  (leaver, leaver_id) = invited("left-{name}", :lead)
  (researcher, _) = invited("reader-{name}", :researcher)
  place = add_place(lead, "Kampung {name.size}", 2)
  code = list_owner(worker, "Owner {name}", place, :deep)
  details = details_of("Owner {name}", place, :deep)
  _ = worker.send(Server.owners.correct(code, Edit.of(details, Details {
    ..details,
    meters: 90,
    position: spot(0),
  })))

  worker.send(visiting(worker, code, Visit {
    outcome: :thinking,
    day: time.Date.parse("2027-02-26"),
    return_on: time.Date.parse("2027-04-01"),
  }))

  for outcome in [Outcome.not_home, :refused, :agreed, :withdrew] { answer(worker, code, outcome) }
  _ = recruit(worker, "Willing {name}", place, :deep)
  _ = list_owner(worker, "Unasked {name}", place, :shallow, position: spot(1))
  Customer {
    people: [worker],
    staff: [copy lead],
    staff_only: [for_the_lead],
    refused: [
      (signed_out, "/_calls/account/me"),
      (researcher, "/_calls/* except {for_the_team} {for_own_account}"),
    ],
    leavers: [(leaver, lead.new_call(Server.people.set_disabled(leaver_id, true)))],
  }
}
