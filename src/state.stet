// What the server saves, and the rules that every change has to follow. Rows are held in memory,
// and each change is synced to a log on disk before the reply is sent.
import server/members
import server/saved_state
import server/store
import ./records { Stop, StopIndexes, UserName }
import ./roles { Role }

pub type State {
  // By user id. Show these to others, and not email addresses.
  pub names: store.Table<Text, UserName> = store.Table(),
  pub stops: store.Table<Int, Stop, store.InMemory, StopIndexes> = store.Table(),
  pub last_stop_id: Int = 0,  // An id isn't used again, since an old screen may still have it.
}

pub State is store.Tables

pub const database = saved_state.Database<State>.new()

// Users sign in with an email address that they've shown is theirs. Their session is in a cookie.
pub const store_options: saved_state.Options = saved_state.Options {
  members: members.Options {
    token_transport: :cookie,
    names: :confirmed_emails,
    top_role: Role.admin.rank(),  // so that an admin who leaves can be removed by another
  },
}

pub State is saved_state.Stored {
  keeps_members = true
  keeps_jobs = true
  staff_role = Role.coordinator.rank()  // The lowest rank for an export that takes `Staff`.

  // This runs after every change, and nothing is saved if a rule is broken. Each `proved require`
  // says that no mutation can break that rule in the first place.
  fn rules(before: State, after: State, edit tx: saved_state.Tx) {
    State { names, stops, last_stop_id: _ } = after
    is_coordinator = tx.role >= Role.coordinator.rank()

    only_own_name = names.all_changes(before.names, (user_id, _, _) => user_id == tx.user_id)
    tx.guard_rule("only a coordinator sets someone else's name", only_own_name or is_coordinator)

    same_stops = stops.all_changes(before.stops, (_, _, _) => false)
    kept_stops = tx.keeps_rule("only a coordinator changes the stops", same_stops or is_coordinator)
    proved require kept_stops
  }
}
