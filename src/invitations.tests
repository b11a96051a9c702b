// What becomes of a lead's invitations when they stop being one.
import test_tabs { css }
import server/scenarios { TestClient, anonymous, checkpoint }
import ../share/team { Role }
import ./account { mailed_code, signed_in }
import ./main { play }
import ./people { invited }
import ./reset

with scenarios

// Returns the code in their link.
fn send_invitation(lead: TestClient, name: Str, role: Role) -> Text {
  since = checkpoint()
  lead.send(Server.people.invite(name, "{name.lower_ascii()}@example.com", role))
  mailed_code(name, since)
}

// Opens a link, and says whether that worked.
pub fn accepts(code: Str) -> Bool {
  not (anonymous().send(Server.reset.set_password(code, "a-password")) fails _)
}

test "a lead's open invitations end for good when they're disabled or given another role"
    with test_tabs {
  play(() => {
    (lead, (dewi, dewi_id)) = (signed_in("lead"), invited("Dewi", :lead))
    to_tono = send_invitation(dewi, "Tono", :lead)
    _ = send_invitation(dewi, "Ani", :field_worker)
    expect accepts(send_invitation(dewi, "Eko", :field_worker))
    to_ani = send_invitation(lead, "Ani", :field_worker)

    (ending, restoring) = each(
      (Server.people.set_disabled(dewi_id, true), Server.people.set_disabled(dewi_id, false)),
      (Server.people.set_role(dewi_id, :field_worker), Server.people.set_role(dewi_id, :lead)),
    )
    for call in [ending, restoring] {
      lead.send(call)
      expect not accepts(to_tono)
      expect lead.open_tab("/people").texts(css(".people strong"))
        == ["Ani", "Dewi", "Eko", "Study lead"]
    }

    expect accepts(to_ani) and signed_in("eko").send(Server.account.me()).name == "Eko"

    // His name and his address are free again.
    expect accepts(send_invitation(lead, "Tono", :researcher))
  })
}

test "making a lead a lead, or enabling one who isn't disabled, ends no invitation" {
  play(() => {
    (lead, (dewi, dewi_id)) = (signed_in("lead"), invited("Dewi", :lead))
    to_tono = send_invitation(dewi, "Tono", :lead)
    lead.send(
      each(Server.people.set_role(dewi_id, :lead), Server.people.set_disabled(dewi_id, false))
    )
    expect accepts(to_tono)
  })
}
