// Proves that a reply doesn't depend on an address, a position or a history that its caller may not
// see. Each proof asks, changes the secret, and asks again. Nothing calls this code.
import server/backend { User }
import server/private_rows { Private }
import ../share/terms { OwnerName }
import ./cards { Card, Summary }
import ./neighborhoods { Listed, PlacePage }
import ./owners { OwnerPage }
import ./pairs { Pair, PlacePairs }
import ./roles
import ./rounds { Waiting }
import ./rows { Contact, Event, Well }
import ./state { State }
import ./survey { Entry }
import ./twins { Twins }
import ./visits { HistoryLine }

// The queries about wells that the whole team may call. Add a case for each new one.
// `rounds.mine` reads addresses in a loop, which these proofs can't follow, so it has its own
// claims.
pub type Query =
  | places
  | place(id: Text)
  | owners
  | owner(code: Text)
  | pairs
  | pairs_in(id: Text)
  | pairs_of(code: Text)
  | twins
  | twins_in(id: Text)
  | twins_near(code: Text)
  | waiting
  | history(code: Text, most: Size)

type Reply =
  | places(List<Listed>)
  | place(PlacePage)
  | owners(List<Card>)
  | owner(OwnerPage)
  | pairs(List<PlacePairs>)
  | pairs_in(PlacePairs)
  | pairs_of(List<Pair>)
  | twins(List<Twins>)
  | waiting(List<Waiting>)
  | history(List<HistoryLine>)

fn reply_to(user: User, db: State, query: Query) -> Reply {
  match query {
    :places => :places(neighborhoods.list(user, db))
    :place(id) => :place(neighborhoods.one(user, db, id))
    :owners => :owners(owners.list(user, db))
    :owner(code) => :owner(owners.one(user, db, code))
    :pairs => :pairs(pairs.list(user, db))
    :pairs_in(id) => :pairs_in(pairs.in_place(user, db, id))
    :pairs_of(code) => :pairs_of(pairs.of_well(user, db, code))
    :twins => :twins(twins.list(user, db))
    :twins_in(id) => :twins(twins.in_place(user, db, id))
    :twins_near(code) => :twins(twins.near(user, db, code))
    :waiting => :waiting(rounds.waiting(user, db))
    :history(code, most) => :history(visits.history(user, db, code, most: most))
  }
}

// A refusal could give a secret away too.
type Outcome<T, E> = replied(T) | refused(E)

fn outcome<T, E>(ask: fn() -> T fails E) -> Outcome<T, E> {
  :replied(ask() catch refusal { return :refused(refusal) })
}

// This doesn't ask access.stet, or a mistake there would change the rule along with the code.
fn is_outsider(db: State, user: User, code: Str) -> Bool {
  match roles.with_rank(user.role) {
    :researcher => true
    :field_worker => db.wells.get(code)?.worker_id != user.id
    :lead => false
  }
}

// The store's rules see to it that an address is saved under its own well. This changes the
// position too, and leaves only the well's square as it was.
pub fn address_is_hidden(
  edit db: State,
  user: User,
  query: Query,
  code: Text,
  other: Contact,
) -> ProofOnly<Bool> fails nothing {
  claim result

  if not is_outsider(db, user, code) or db.contacts.get(code)?.owner != code {
    return proof_only(true)
  }

  before = outcome(() => reply_to(user, db, query))
  db.contacts.put(code, Private(code, other))
  after = outcome(() => reply_to(user, db, query))
  proof_only(identical(before, after))
}

// This adds or changes any line. `visits.history` has a claim of its own, that an outsider gets
// none.
pub fn history_is_hidden(
  edit db: State,
  user: User,
  query: Query,
  code: Text,
  id: Text,
  other: Event,
) -> ProofOnly<Bool> fails nothing {
  claim result

  if not is_outsider(db, user, code) or query is :history(_, _) { return proof_only(true) }
  before = outcome(() => reply_to(user, db, query))
  db.history.put((code, id), Private(code, other))
  after = outcome(() => reply_to(user, db, query))
  proof_only(identical(before, after))
}

// A name isn't a private row, so this doesn't stop a query from taking one straight from its well.
pub proof fn a_summary_tells_a_researcher_no_name(user: User, entry: Entry, other: OwnerName) {
  require roles.with_rank(user.role) is :researcher
  claim Summary(user, entry)
    == Summary(user, Entry { ..entry, well: Well { ..entry.well, owner: other } })
}
