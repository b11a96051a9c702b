// What becomes of a lead's invitations when they stop being one.
import tasks
import test_tabs { css }
import server/scenarios { TestClient, anonymous, checkpoint }
import ../share/team { Role }
import ./account { mailed_code, signed_in }
import ./main { play }
import ./people { id_of, invited }
import ./reset

with scenarios

// Returns the code in their link.
fn send_invitation(lead: TestClient, name: Str, role: Role) -> Text {
  since = checkpoint()
  lead.send(Server.people.invite(name, "{name.lower_ascii()}@example.com", role))
  mailed_code(name, since)
}

// Opens a link, and says whether that worked.
pub fn accepts(code: Str) -> Bool {
  not (anonymous().send(Server.reset.set_password(code, "a-password")) fails _)
}

test "a lead's open invitations end for good when they're disabled or given another role"
    with test_tabs {
  play(() => {
    (lead, (dewi, dewi_id)) = (signed_in("lead"), invited("Dewi", :lead))
    to_tono = send_invitation(dewi, "Tono", :lead)
    _ = send_invitation(dewi, "Ani", :field_worker)
    expect accepts(send_invitation(dewi, "Eko", :field_worker))
    to_ani = send_invitation(lead, "Ani", :field_worker)

    (ending, restoring) = each(
      (Server.people.set_disabled(dewi_id, true), Server.people.set_disabled(dewi_id, false)),
      (Server.people.set_role(dewi_id, :field_worker), Server.people.set_role(dewi_id, :lead)),
    )
    for call in [ending, restoring] {
      lead.send(call)
      expect not accepts(to_tono)
      expect lead.open_tab("/people").texts(css(".people strong"))
        == ["Ani", "Dewi", "Eko", "Study lead"]
    }

    expect accepts(to_ani) and signed_in("eko").send(Server.account.me()).name == "Eko"

    // His name and his address are free again.
    expect accepts(send_invitation(lead, "Tono", :researcher))
  })
}

test "making a lead a lead, or enabling one who isn't disabled, ends no invitation" {
  play(() => {
    (lead, (dewi, dewi_id)) = (signed_in("lead"), invited("Dewi", :lead))
    to_tono = send_invitation(dewi, "Tono", :lead)
    lead.send(
      each(Server.people.set_role(dewi_id, :lead), Server.people.set_disabled(dewi_id, false))
    )
    expect accepts(to_tono)
  })
}

test "an invitation ends even if it has expired, or its account was disabled or given a new role" {
  play(() => {
    (lead, (dewi, dewi_id)) = (signed_in("lead"), invited("Dewi", :lead))
    _ = send_invitation(dewi, "Tono", :lead)
    id = id_of(lead, "Tono")
    lead.send(each(Server.people.set_disabled(id, true), Server.people.set_role(id, :researcher)))
    if each(false, true) { scenarios.wait(192h) }
    later = signed_in("lead")
    later.send(Server.people.set_disabled(dewi_id, true))
    expect later.send(Server.people.list()).map(it => it.name) == ["Study lead", "Dewi"]
  })
}

test "an invitation that races with its sender's leaving is never left open" {
  play(() => {
    (lead, (dewi, dewi_id)) = (signed_in("lead"), invited("Dewi", :lead))
    ending =
      each(Server.people.set_disabled(dewi_id, true), Server.people.set_role(dewi_id, :researcher))
    racing = [
      dewi.new_call(Server.people.invite("Tono", "tono@example.com", :lead)),
      lead.new_call(ending),
    ]
    first = each(0, 1)
    _ = simulate(only: [], () => tasks.map_index(2, i => racing[(first + i) % 2].send()))
    everyone = lead.send(Server.people.list())
    expect everyone.map(it => it.name) == ["Study lead", "Dewi"]
    expect everyone[1].is_disabled or everyone[1].role is :researcher
  })
}

type Who = Int where 0 <= it < 2

const senders = ["Dewi", "Ratna"]
const guests = ["Tono", "Ani"]

type Step =
  | invite(sender: Who, guest: Who, Role)
  | accept(guest: Who)
  | cancel(guest: Who)
  | give_role(sender: Who, Role)
  | set_disabled(sender: Who, Bool)

// A plain model of the team, written from NOTES.md.
data Sender { id: Text, role: Role = :lead, is_disabled: Bool = false }
data Guest { status: Status = :unknown, links: List<Text> = [] }
type Status = unknown | invited_by(Who) | joined

fn Sender.may_invite(self) -> Bool { @role is :lead and not @is_disabled }

fn take_step(lead: TestClient, edit team: List<Sender>, edit others: List<Guest>, step: Step) {
  match step {
    :invite(by, who, role) if team[by].may_invite() and others[who].status is not :joined => {
      others[who].links.push(send_invitation(signed_in(senders[by]), guests[who], role))
      others[who].status = :invited_by(by)
    }
    :accept(who) if others[who].status is :invited_by(_) => {
      expect accepts(others[who].links.last() else panic("they were invited"))
      others[who].status = :joined
    }
    :cancel(who) if others[who].status is :invited_by(_) => {
      lead.send(Server.people.withdraw(id_of(lead, guests[who])))
      others[who].status = :unknown
    }
    :give_role(who, role) => {
      lead.send(Server.people.set_role(team[who].id, role))
      team[who].role = role
    }
    :set_disabled(who, is_disabled) => {
      lead.send(Server.people.set_disabled(team[who].id, is_disabled))
      team[who].is_disabled = is_disabled
    }
    else => {}
  }

  for edit guest in others {
    if guest.status is :invited_by(by) and not team[by].may_invite() { guest.status = :unknown }
  }
}

test "an invitation lasts just while whoever sent it last is a lead" (steps: [Step; 8]) {
  set_time_limit(5m)
  play(() => {
    lead = signed_in("lead")
    var team = senders.map(name => Sender { id: invited(name, :lead).1 })
    var others = guests.map(_ => Guest {})

    // Each run opens with an invitation from each lead, and ends with the first lead's leaving.
    opening: List<Step> = [:invite(0, 0, :lead), :invite(1, 1, :field_worker)]
    for step in opening + steps + [Step.set_disabled(0, true)] {
      take_step(lead, edit team, edit others, step)
      everyone = lead.send(Server.people.list())
      for who, guest in others {
        shown = everyone.first_where(it => it.name == guests[who])
        expect (shown is none) == (guest.status is :unknown)
        expect (shown?.is_invited == true) == (guest.status is :invited_by(_))
      }
    }

    for guest in others {
      expect guest.links.count(code => accepts(code)) == Int(guest.status is :invited_by(_))
    }
  })
}
