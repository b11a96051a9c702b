// Signing in, and a user's own account.
import calls { Edit }
import server/backend { Password, Session, User }
import ../share/team { Role }
import ./access
import ../share/names
import ./roles
import ./rows
import ./state { database, State }

pub type UserName = rows.UserName

pub fn name_of(db: State, user_id: Str) -> UserName { db.names.get(user_id) else "Someone" }

pub data Me { name: UserName, role: Role, does_field_work: Bool, is_lead: Bool }

export query me(user: User, db: State) -> Me {
  Me {
    name: name_of(db, user.id),
    role: roles.with_rank(user.role),
    does_field_work: access.does_field_work(user),
    is_lead: access.is_lead(user),
  }
}

export mutation sign_in(edit session: Session, email: Text, password: Password) by anyone {
  safe to repeat

  backend.sign_in(edit session, email, password, database)
}

export mutation change_password(
  edit session: Session,
  user: User,
  old_password: Password,
  new_password: Password,
) {
  backend.change_password(edit session, user, old_password, new_password, database, (_, _) => {})
}

// The first lead's account comes from the server's settings, which give it no real name.
export mutation rename(user: User, edit db: State, name: Edit<UserName>) -> UserName {
  new_name = name.over(name_of(db, user.id))
  set_name(edit db, user.id, new_name)
  new_name
}

// The lead assigns owners by name, so two people who shared one could get each other's addresses.
pub fn set_name(edit db: State, user_id: Str, name: UserName) {
  is_taken =
    db.names.all().to_list().any(((id, other)) => { id != user_id and names.are_same(other, name) })
  if is_taken {
    fail calls.invalid(
      "Someone on the team has that name. Add an initial or a second name.",
      field: "name",
    )
  }

  db.names.put(user_id, name)
}
