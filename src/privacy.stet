// Proves that no query's answer depends on a secret that its caller may not see. Nothing calls this
// code. The mutations are left to the two-worlds tests in access.tests.
import extra/data_table
import server/backend { Now, User }
import server/private_rows { Private }
import ./account
import ./contest
import ./links
import ./networks
import ./records { TakenBack, Tip }
import ./rides
import ./standings
import ./state { State }
import ./stops
import ./teams
import ./trips
import ./undoing

// Every query that reads the store and doesn't take `Staff`. Add a case for each new one.
pub type Query =
  | my_name
  | schedule
  | waiting
  | search(data_table.Query)
  | network(team_id: Text)
  | refusal
  | outlook(from: Int, to: Int)
  | overview
  | stop_list
  | my_team
  | roster(team_id: Text)
  | membership(team_id: Text)
  | trip(stops: List<Int>, choices: List<trips.Choice>)
  | undo_question(link_id: Text)

// A team's code makes no difference to what's shown to anyone who isn't on that team.
pub fn code_stays_hidden(
  edit db: State,
  user: User,
  now: Now,
  query: Query,
  team_id: Text,
  other_code: Text,
) -> ProofOnly<Bool> fails nothing {
  claim result

  if db.riders.get(user.id)?.team_id == team_id { return proof_only(true) }
  before = copy db
  db.join_codes.put(team_id, Private(team_id, other_code))
  look_alike(before, db, user, now, query)
}

// Nor does adding, changing or removing anyone's tip.
pub fn tip_stays_hidden(
  edit db: State,
  user: User,
  now: Now,
  query: Query,
  id: Text,
  other_tip: Private<Tip>?,
) -> ProofOnly<Bool> fails nothing {
  claim result

  before = copy db
  if other_tip is some(tip) { db.tips.put(id, tip) } else { db.tips.remove(id) }
  look_alike(before, db, user, now, query)
}

// Nor does whether a link that was taken back is remembered, as it is if it was reported.
pub fn taken_back_stays_hidden(
  edit db: State,
  user: User,
  now: Now,
  query: Query,
  link_id: Text,
  other: TakenBack?,
) -> ProofOnly<Bool> fails nothing {
  claim result

  before = copy db
  if other is some(kept) { db.taken_back.put(link_id, kept) } else { db.taken_back.remove(link_id) }
  look_alike(before, db, user, now, query)
}

fn look_alike(a: State, b: State, user: User, now: Now, query: Query) -> ProofOnly<Bool> {
  match query {
    :my_name => agree(a, b, db => account.my_name(user, db))
    :schedule => agree(a, b, db => contest.schedule(user, now, db))
    :waiting => agree(a, b, db => links.waiting(user, now, db))
    :search(wanted) => agree(a, b, db => links.search(user, now, db, wanted))
    :network(id) => agree(a, b, db => networks.of_team(user, db, id))
    :refusal => agree(a, b, db => rides.refusal(user, now, db))
    :outlook(from, to) => agree(a, b, db => rides.outlook(user, now, db, from, to))
    :overview => agree(a, b, db => standings.overview(user, now, db))
    :stop_list => agree(a, b, db => stops.list(user, db))
    :my_team => agree(a, b, db => teams.mine(user, db))
    :roster(id) => agree(a, b, db => teams.roster(user, db, id))
    :membership(id) => agree(a, b, db => teams.membership(user, db, id))
    :trip(ids, choices) => agree(a, b, db => trips.preview(user, now, db, ids, choices))
    :undo_question(id) => agree(a, b, db => undoing.question(user, now, db, id))
  }
}

// A refusal can give a secret away too, so those are compared as well.
type Outcome<T, E> = answered(T) | refused(E)

fn agree<T, E>(a: State, b: State, ask: fn(State) -> T fails E) -> ProofOnly<Bool> {
  (first, second) = (outcome(() => ask(a)), outcome(() => ask(b)))
  proof_only(identical(first, second))
}

fn outcome<T, E>(ask: fn() -> T fails E) -> Outcome<T, E> {
  :answered(ask() catch refusal { return :refused(refusal) })
}
