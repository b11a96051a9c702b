// What the server saves. Rows are held in memory, and each change is synced to a log on disk before
// the reply is sent.
part state_rules
part rules/answers
part rules/entries
part rules/pairs
part rules/team

import server/members
import server/private_rows { Private }
import server/saved_state { Tx }
import server/store
import ../share/terms { Note }
import ../share/names { are_same, loose_key }
import ./roles
import ./rows { Contact, DaysLate, EntryField, Event, Happening, Neighborhood, UserName, Well }

pub data WellIndexes { neighborhood: store.Index<Text>, worker: store.Index<Text> }

pub WellIndexes is store.Indexes<Text, Well> {
  fn add_keys(edit self, _code: Text, well: Well) {
    @neighborhood.add(well.neighborhood_id)
    @worker.add(well.worker_id)
  }
}

pub type State {
  pub names: store.Table<Text, UserName> = store.Table(),                           // by user id
  pub neighborhoods: store.Table<Text, Neighborhood> = store.Table(),               // by id
  pub wells: store.Table<Text, Well, store.InMemory, WellIndexes> = store.Table(),  // by code

  // These rows belong to a well's code, and only access.stet and the rules can look inside them. A
  // visit's note may say where someone lives, so the history is as private as the address.
  pub contacts: store.Table<Text, Private<Contact>> = store.Table(),       // by code
  pub history: store.Table<(Text, Text), Private<Event>> = store.Table(),  // by code and id

  // The id of the lead who last invited each person, unless an older release sent the invitation.
  pub inviters: store.Table<Text, Text> = store.Table(),  // by user id

  // This counts removed wells too, so that no code is used twice.
  pub wells_listed: Int = 0,
}

pub State is store.Tables

pub const database = saved_state.Database<State>.new()

// Users sign in with an email address that they've shown is theirs. Their session is in a cookie.
pub const store_options: saved_state.Options = saved_state.Options {
  members: members.Options {
    token_transport: :cookie,
    names: :confirmed_emails,
    // This lets a lead who leaves be removed by another.
    top_role: roles.rank(:lead),
  },
}

// How many people on the team go by this name.
pub fn State.bearers(self, name: Str) -> Int {
  @names.all().values().count(other => are_same(other, name))
}

pub fn State.add_to_history(
  edit self,
  edit tx: Tx,
  code: Str,
  take what: Happening,
  note: Note = "",
  take changed: List<EntryField> = [],
  days_late: DaysLate = 0,
) {
  event = Event { at: tx.now, user_id: tx.user_id, what, note, changed, days_late }
  @history.insert((code, tx.new_id()), Private(code, event))
}
