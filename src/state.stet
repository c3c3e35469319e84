// What the server saves, and the rules that every change has to follow. Rows are held in memory,
// and each change is synced to a log on disk before the reply is sent.
import time
import server/members
import server/private_rows { Private }
import server/saved_state
import server/store
import ./records {
  Link, LinkIndexes, Ride, Rider, RiderIndexes, Stop, StopIndexes, Team, TeamIndexes, Tip,
  TipIndexes, UserName,
}
import ./roles { Role }

pub type State {
  // By user id. Show these to others, and not email addresses.
  pub names: store.Table<Text, UserName> = store.Table(),
  pub stops: store.Table<Int, Stop, store.InMemory, StopIndexes> = store.Table(),
  pub last_stop_id: Int = 0,  // An id isn't used again, since an old screen may still have it.
  pub teams: store.Table<Text, Team, store.InMemory, TeamIndexes> = store.Table(),
  pub riders: store.Table<Text, Rider, store.InMemory, RiderIndexes> = store.Table(),  // by user id
  // by their team, which owns them
  pub join_codes: store.Table<Text, Private<Text>> = store.Table(),
  pub links: store.Table<Text, Link, store.InMemory, LinkIndexes> = store.Table(),  // oldest first
  pub tips: store.Table<Text, Private<Tip>, store.InMemory, TipIndexes> = store.Table(),
  pub last_day: time.Date? = none,
}

pub State is store.Tables

pub const database = saved_state.Database<State>.new()

// Users sign in with an email address that they've shown is theirs. Their session is in a cookie.
pub const store_options: saved_state.Options = saved_state.Options {
  members: members.Options {
    token_transport: :cookie,
    names: :confirmed_emails,
    top_role: Role.admin.rank(),  // so that an admin who leaves can be removed by another
  },
}

pub State is saved_state.Stored {
  keeps_members = true
  keeps_jobs = true
  staff_role = Role.coordinator.rank()  // The lowest rank for an export that takes `Staff`.

  // This runs after every change, and nothing is saved if a rule is broken. Each `proved require`
  // says that no mutation can break that rule in the first place.
  fn rules(before: State, after: State, edit tx: saved_state.Tx) {
    State { names, stops, last_stop_id: _, teams, riders, join_codes, links, tips, last_day } =
      after
    is_coordinator = tx.role >= Role.coordinator.rank()

    only_own_name = names.all_changes(before.names, (user_id, _, _) => user_id == tx.user_id)
    tx.guard_rule("only a coordinator sets someone else's name", only_own_name or is_coordinator)

    same_stops = stops.all_changes(before.stops, (_, _, _) => false)
    kept_stops = tx.keeps_rule("only a coordinator changes the stops", same_stops or is_coordinator)
    proved require kept_stops

    only_own_place = riders.all_changes(before.riders, (user_id, _, rider) => {
      user_id == tx.user_id and (rider is none or not is_coordinator)
    })

    kept_places =
      tx.keeps_rule("a rider chooses their own team, and a coordinator joins none", only_own_place)
    proved require kept_places

    (old_team, new_team) = (before.team_of(tx.user_id), after.team_of(tx.user_id))
    only_own_team = teams.all_changes(before.teams, (id, _, _) => old_team == id or new_team == id)
      and join_codes.all_changes(before.join_codes, (id, _, _) => old_team == id or new_team == id)
    kept_teams = tx.keeps_rule(
      "only its riders or a coordinator change a team",
      only_own_team or is_coordinator,
    )
    proved require kept_teams

    stay_put = riders.all_changes(before.riders, (user_id, old_rider, _) => {
      old_rider is none or not before.has_ridden(user_id)
    })

    kept_riders = tx.keeps_rule("a rider who has ridden stays on their team", stay_put)
    proved require kept_riders

    own_rides = links.all_changes(before.links, (_, old_link, new_link) => {
      link = new_link else return true
      (old_link is not none or is_own_ride(before, tx, link.logged))
        and (link.confirmed == old_link?.confirmed
          or (link.confirmed is some(ride) and is_own_ride(before, tx, ride)))
    })

    kept_own_rides =
      tx.keeps_rule("a rider logs and confirms only as themselves, for their team", own_rides)
    proved require kept_own_rides

    stays_as_logged = links.all_changes(before.links, (_, old_link, new_link) => {
      (some(was), some(link)) = (old_link, new_link) else return true
      (link.from, link.to, link.logged) == (was.from, was.to, was.logged)
        and (was.status() is :waiting or link.confirmed == was.confirmed)
    })

    kept_links =
      tx.keeps_rule("a link keeps its stops, its team and its confirmation", stays_as_logged)
    proved require kept_links

    only_own_waiting = links.all_changes(before.links, (_, old_link, new_link) => {
      (some(was), none) = (old_link, new_link) else return true
      was.logged.rider_id == tx.user_id and was.status() is :waiting
    })

    kept_removals =
      tx.keeps_rule("only its rider takes a link back, while it's waiting", only_own_waiting)
    proved require kept_removals

    same_strikes = links.all_changes(before.links, (_, old_link, new_link) => {
      old_link?.struck == new_link?.struck
    })

    kept_strikes =
      tx.keeps_rule("only a coordinator strikes or restores a link", same_strikes or is_coordinator)
    proved require kept_strikes

    only_strikes = links.all_changes(before.links, (_, old_link, new_link) => {
      old_link?.logged == new_link?.logged and old_link?.confirmed == new_link?.confirmed
    })

    kept_result = tx.keeps_rule(
      "nothing is logged, confirmed or taken back after the last day",
      only_strikes or not before.is_over(tx.now),
    )
    proved require kept_result

    kept_last_day = tx.keeps_rule(
      "only a coordinator sets the last day",
      last_day == before.last_day or is_coordinator,
    )
    proved require kept_last_day

    own_tips = tips.all_changes(before.tips, (_, _, tip) => tip is none or tip?.owner == tx.user_id)
    kept_tips = tx.keeps_rule("nobody sends a tip in someone else's name", own_tips)
    proved require kept_tips
  }

  // These are true of all the rows, and a release tests them on the rows that it starts with.
  fn invariants(before: State, after: State, edit checks: saved_state.Checks) {
    State { stops, links, .. } = after

    one_link_per_pair = links.all_new_values(
      before.links,
      link => (records.pair_key(link.from, link.to), link.struck is none),
      ((pair, stands)) => not stands or links.count_by(it => it.pair, pair) <= 1,
    )
    kept_pairs =
      checks.keeps_rule("two stops have one link, in either direction", one_link_per_pair)
    proved require kept_pairs

    stops_are_listed = links.all_new_values(
      before.links,
      link => (link.from, link.to),
      ((from, to)) => stops.has(from) and stops.has(to),
    )
      and stops.all_changes(
        before.stops,
        (id, _, _) => stops.has(id) or links.count_by(it => it.stop, id) == 0,
      )
    kept_stops = checks.keeps_rule("a link's stops are on the list", stops_are_listed)
    proved require kept_stops
  }
}

fn is_own_ride(before: State, tx: saved_state.Tx, ride: Ride) -> Bool {
  ride.rider_id == tx.user_id
    and before.team_of(tx.user_id) == ride.team_id
    and tx.role < Role.coordinator.rank()
}

// Accra keeps UTC all year.
pub fn State.is_over(self, now: Moment) -> Bool { @last_day is some(day) and time.date(now) > day }

pub fn State.has_ridden(self, user_id: Str) -> Bool { @links.count_by(it => it.rider, user_id) > 0 }

// Returns the link that stands between two stops, whichever way it was ridden, and its id.
pub fn State.link_between(self, a: Int, b: Int) -> (Text, Link)? {
  @links.find(it => it.pair, records.pair_key(a, b))
}

pub fn State.team_of(self, user_id: Str) -> Text? {
  // The rules and the mutations both call this, so only this claim would notice a mistake in it.
  claim result == @riders.row(user_id)?.team_id

  @riders.get(user_id)?.team_id
}
