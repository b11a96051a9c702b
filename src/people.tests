import calls { Edit }
import test_tabs { css }
import server/scenarios { TestClient, anonymous, checkpoint, start }
import ./account { mailed_code, signed_in }
import ./main { play }
import ./people
import ./reset
import ./scenes { add_place, correction_shows_address, list_owner }

with scenarios

// Returns someone whom the lead has invited, and their account's id.
pub fn invited(name: Str, role: Role = :field_worker) -> (TestClient, Text) {
  (lead, since) = (signed_in("lead"), checkpoint())
  lead.send(Server.people.invite(name, "{name.lower_ascii()}@example.com", role))
  anonymous().send(Server.reset.set_password(mailed_code(name, since), "a-password"))
  (signed_in(name), id_of(lead, name))
}

pub fn id_of(lead: TestClient, name: Str) -> Text {
  everyone = lead.send(Server.people.list())
  copy (everyone.first_where(it => it.name == name) else panic("not listed")).id
}

test "the lead invites a field worker, makes them a researcher, and disables them" with test_tabs {
  play(() => {
    (office, since) = (signed_in("lead").open_tab("/people"), checkpoint())
    office.type("Their name", "Sari")
    office.type("Their email", "sari@example.com")
    office.click("Send invitation")
    anonymous().send(Server.reset.set_password(mailed_code("sari", since), "a-password"))

    sari = signed_in("sari")
    expect sari.send(Server.account.me()).role is :field_worker
    office.click("Change sari@example.com")
    office.click("Make researcher")
    office.click("Change role")
    expect sari.send(Server.account.me()).role is :researcher
    office.click("Change sari@example.com")
    office.click("Disable account")
    expect sari.send(Server.account.me()) fails e and e.kind is :signed_out
  })
}

test "only a lead sees the accounts, invites, gives roles or disables" {
  play(() => {
    ((sari, sari_id), (_, budi_id)) =
      (invited("Sari", each(:field_worker, :researcher)), invited("Budi", :researcher))
    expect sari.send(Server.people.list()) fails e and e.kind is :forbidden
    for call in [
      Server.people.invite("Cy", "cy@example.com", :researcher),
      Server.people.set_role(sari_id, :lead),
      Server.people.set_disabled(budi_id, true),
      Server.people.withdraw(budi_id),
    ] {
      expect sari.send(call) fails e and e.kind is :forbidden
    }
  })
}

test "a lead can disable another, even the first, but not themselves" {
  play(() => {
    ((ann, ann_id), first) = (invited("ann", :lead), signed_in("lead"))
    ann.send(Server.people.set_disabled(id_of(ann, "Study lead"), true))
    expect first.send(Server.people.list()) fails e and e.kind is :signed_out
    expect ann.send(Server.people.set_disabled(ann_id, true)) fails e and e.kind is :forbidden
  })
}

test "a disabled account works again once it's enabled" {
  play(() => {
    (lead, (_, sari_id)) = (signed_in("lead"), invited("Sari"))
    for is_disabled in [true, false] { lead.send(Server.people.set_disabled(sari_id, is_disabled)) }
    expect signed_in("sari").send(Server.account.me()).name == "Sari"
  })
}

test "canceling an invitation ends its link, and frees its name" {
  play(() => {
    (lead, since) = (signed_in("lead"), checkpoint())
    lead.send(Server.people.invite("Sari", "wrong@example.com", :field_worker))
    code = mailed_code("wrong", since)
    lead.send(Server.people.withdraw(id_of(lead, "Sari")))
    expect anonymous().send(Server.reset.set_password(code, "a-password")) fails _
    expect invited("Sari").0.send(Server.account.me()).name == "Sari"
  })
}

test "someone who is demoted can't get an address back by repeating a correction" {
  play(() => {
    (role, lower) = each(
      (Role.field_worker, Role.researcher),
      (Role.lead, Role.researcher),
      (Role.lead, Role.field_worker),
    )
    (lead, (sari, sari_id)) = (signed_in("lead"), invited("Sari", role))
    pluit = add_place(lead, "Pluit", 2)
    code = list_owner(if role is :lead { lead } else { sari }, "Ani", pluit, :shallow)
    for _ in 0..2 { expect correction_shows_address(sari, code, pluit) }

    lead.send(Server.people.set_role(sari_id, lower))
    expect not correction_shows_address(sari, code, pluit)

    // Stet refuses the repeat by itself while her role is lower. It's `set_role` that ends it for
    // good.
    lead.send(Server.people.set_role(sari_id, role))
    expect not correction_shows_address(sari, code, pluit)
  })
}

test "the first lead gives their real name" with test_tabs {
  play(() => {
    tab = signed_in("lead").open_tab("/account")
    tab.type("Your name", "Ratna Wulandari")
    tab.click("Save name")
    tab.visit("/people")
    expect tab.texts(css(".people strong")) == ["Ratna Wulandari"]
  })
}

test "only a lead is offered the team's screen" with test_tabs {
  play(() => {
    expect signed_in("lead").open_tab("/").is_visible("Team")
    expect not invited("Sari").0.open_tab("/").is_visible("Team")
  })
}

test "nobody gets a colleague's name, but an invitation can be sent again" {
  play(() => {
    (lead, (sari, _)) = (signed_in("lead"), invited("Sari"))
    for _ in 0..2 {
      lead.send(Server.people.invite("Budi", "budi@example.com", :field_worker))
    }

    expect sari.send(Server.account.rename(Edit.of("Sari", "budi"))) fails e and e.field == "name"
    expect lead.send(Server.people.invite("Sari", "other@example.com", :field_worker)) fails e
      and e.message.starts_with("Someone on the team has that name.")
    expect lead.send(Server.people.list()).size == 3
  })
}

test "a character that doesn't show is no way to get a colleague's name" {
  play(() => {
    (_, (budi, _)) = (invited("Sari"), invited("Budi"))
    posing: UserName = each("Sari\u{200b}", "Sa\u{ad}ri", "Study\u{a0}lead", "Study\tlead")
    expect budi.send(Server.account.rename(Edit.of("Budi", posing))) fails e and e.field == "name"
  })
}

test "a lead whom the settings add later doesn't get a colleague's name" {
  play(() => {
    for name in ["second", "third"] { start(["ADMIN_EMAIL={name}@example.com"]) }
    expect signed_in("third").send(Server.people.list()).map(person => person.name)
      == ["Study lead", "Study lead 2", "Study lead 3"]
  })
}
