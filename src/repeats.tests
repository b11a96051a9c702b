// The server keeps a mutation's reply, in case the call is sent again, and a correction's reply has
// the address. So whatever happens later, a repeat mustn't show more than the owner's page would.
import calls { Edit, ExportCall, Seen }
import server/scenarios { TestClient }
import ../share/team { Role }
import ./account { signed_in }
import ./main { play }
import ./owners { Details }
import ./people { invited }
import ./scenes { add_place, assigning, card_of, list_owner }

with scenarios

type Who = Int where 0 <= it < 2

type Step = correct(Who, changes_something: Bool) | hand_to(Who) | give_role(Who, Role)

data Sent { sender: TestClient, key: Text, call: ExportCall<Details> }

fn may_see_address(reader: TestClient) -> Bool {
  reader.post_call(Server.owners.one("W-001")).contains("Jl. Ani 1")
}

fn Sent.shows_address(self) -> Bool {
  @sender.with_header("idempotency-key", @key).post_call(@call).contains("Jl. Ani 1")
}

fn take_step(lead: TestClient, team: [(TestClient, Text)], edit sent: List<Sent>, step: Step) {
  match step {
    :correct(who, changes_something) => {
      was = lead.send(Server.owners.one("W-001")).details else panic("the lead sees every entry")
      now = if changes_something { Details { ..was, phone: "{sent.size}" } } else { was }
      call = Server.owners.correct("W-001", Edit.of(was, now))
      correction = Sent { sender: team[who].0, key: "correction-{sent.size}", call }
      expect correction.shows_address() == may_see_address(correction.sender)
      sent.push(correction)
    }
    // A researcher is refused.
    :hand_to(who) => _ = lead.post_call(assigning(lead, ["W-001"], team[who].1))
    :give_role(who, role) => lead.send(Server.people.set_role(team[who].1, role))
  }
}

test "no repeat shows an address to someone who can no longer see it" (steps: [Step; 6]) {
  set_time_limit(5m)
  play(() => {
    (lead, team) = (signed_in("lead"), [invited("Sari"), invited("Ann", :lead)])
    _ = list_owner(team[0].0, "Ani", add_place(lead, "Pluit", 2), :shallow)
    var sent = List<Sent>()
    for step in steps {
      take_step(lead, team, edit sent, step)
      for it in sent { expect may_see_address(it.sender) or not it.shows_address() }
    }

    lead.send(Server.owners.remove(Seen.of(card_of(lead, "W-001").well)))
    for it in sent { expect not it.shows_address() }
  })
}
