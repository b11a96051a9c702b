import test_tabs
import server/scenarios { anonymous }
import ./account { signed_in }
import ./main { play }

with scenarios

test "a new study has no neighborhoods, and a visitor can't ask for them" with test_tabs {
  play(() => {
    expect signed_in("lead").open_tab("/").is_visible("No neighborhoods yet")
    expect anonymous().send(Server.neighborhoods.list()) fails e and e.kind is :signed_out
  })
}
