import server/access_test { Customer }
import server/scenarios { anonymous }
import server/two_worlds
import ./account { signed_in }
import ./main { play }
import ./people { invited }
import ./scenes { add_place }

with scenarios

// This finds each export by itself, and fails if a field worker can see or change what's another's,
// or use what's only for the lead.
test "each route keeps users apart" {
  set_time_limit(5m)
  access_test.run(play, set_up_users, [
    :shared("/_calls/reset/*"),
    :shared("/_calls/neighborhoods/list /_calls/neighborhoods/one"),
  ])
}

// The test above lets a `:shared` route send anything. This one plays a scene twice, changing only
// a secret, and fails if any route then sends an outsider something different.
test "only the lead can tell what someone's email address is" {
  set_time_limit(5m)
  two_worlds.run(play, worlds => {
    (lead, (budi, _)) = (signed_in("lead"), invited("Budi"))
    _ = worlds.secretly_either(
      owner: lead,
      outsiders: [budi, anonymous()],
      () => lead.post_call(Server.people.invite("Ann", "ann@example.com", :researcher)),
      () => lead.post_call(Server.people.invite("Ann", "amy@example.com", :researcher)),
    )
  })
}

// This is called for each of two field workers, on one server.
fn set_up_users(name: Str) -> Customer {
  ((worker, _), (signed_out, _), lead) = (invited(name), invited("old-{name}"), signed_in("lead"))
  expect signed_out.post("/_calls/sign_out", "").status() == 204
  (leaver, leaver_id) = invited("left-{name}", :lead)
  _ = add_place(lead, "Kampung {name.size}", 2)
  Customer {
    people: [worker],
    staff: [copy lead],
    staff_only: [
      "/_calls/people/*",
      "/_calls/neighborhoods/* except /_calls/neighborhoods/list /_calls/neighborhoods/one",
    ],
    refused: [(signed_out, "/_calls/account/me")],
    leavers: [(leaver, lead.new_call(Server.people.set_disabled(leaver_id, true)))],
  }
}
