// The lead's list of accounts. For anyone else the query is refused, and they get the error page.
import avatar { Avatar }
import icons { Icon }
import extra/data_table { Query }
import widgets/dialog
import widgets/menus
import ../../share/team { Role }
import ../../src/people { Person }
import ./layout { Field, Shell }

view PeopleScreen() at "/people" in Shell {
  live everyone = await Server.people.list()

  <title>"Team"</title>
  <header>
    <hgroup><h1>"Team"</h1><p>"Only people whom a lead has invited can sign in."</p></hgroup>
  </header>
  <div class="columns">
    <section class="wide">
      <h2>"People"</h2>
      <ul class="list people">
        for person in @everyone.sorted_by(it => copy it.name) { <PersonRow person={person}/> }
      </ul>
    </section>
    <section class="invite"><h2>"Invite someone"</h2><InviteForm/></section>
  </div>
}

view InviteForm() {
  // allow(unchecked-edit): The ticked role is only a suggestion.
  <form
    on.submit={
      await Server.people.invite(form)
      form.reset()
    }
  >
    <Field label="Their name" name="name" required autocomplete="off"/>
    <Field label="Their email" name="email" type="email" required autocomplete="off"/>
    <fieldset name="role" class="choices">
      <legend>"Their role"</legend>
      for role in Role.all {
        <label>
          <input type="radio" name="role" value={role.name} checked={role is :field_worker}/>
          <span>{role.label} <small>{role.duties}</small></span>
        </label>
      }
    </fieldset>
    <button class="primary">"Send invitation"</button>
  </form>
}

view PersonRow(person: Person) {
  <li tabindex="-1">
    <Avatar name={person.name}/>
    <div>
      <strong>{person.name}</strong>
      <small>{person.email}</small>
      <p class="row">
        <span class="badge">{person.role.label}</span>
        if person.is_invited { <span class="badge warning">"Invited"</span> }
        if person.is_disabled { <span class="badge danger">"Disabled"</span> }
        if person.owner_count > 0 { <OwnersLink person={person}/> }
      </p>
    </div>
    if person.may_change { <PersonMenu person={person}/> }
  </li>
}

view OwnersLink(person: Person) {
  live filter = Query {}.with_filter_value("worker", person.name).filter

  <a class.danger={not person.may_take_owners} href="/owners?filter={@filter}">
    {person.owner_count.with_noun("owner", "owners")}
    if not person.may_take_owners { " to reassign" }
  </a>
}

view PersonMenu(person: Person) {
  fn give(role: Role) {
    question = "Make {person.name} a {role.label.lower_ascii()}?"
    if await dialog.confirm(question, detail: role.duties, accept: "Change role") {
      await Server.people.set_role(person.id, role)
    }
  }

  <menus.Menu class="ghost icon" aria-label="Change {person.email}">
    view label() { <Icon name={icons.ellipsis}/> }
    for role in Role.all if role != person.role {
      <menus.MenuItem on.click={await give(role)}>"Make {role.label.lower_ascii()}"</menus.MenuItem>
    }
    <menus.MenuItem on.click={await Server.people.set_disabled(person.id, not person.is_disabled)}>
      if person.is_disabled { "Enable account" } else { "Disable account" }
    </menus.MenuItem>
    if person.is_invited {
      <menus.MenuItem on.click={await Server.people.withdraw(person.id)}>
        "Cancel invitation"
      </menus.MenuItem>
    }
  </menus.Menu>
}
