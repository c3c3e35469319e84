// The rules that every change has to follow. Each function says whether one change keeps one rule.
// state.stet names them, runs them and has all but the first proved.
import server/saved_state { Tx }
import ./names
import ./records { Link, Ride }
import ./roles { Role }
import ./state { State }

fn is_coordinator(tx: Tx) -> Bool { tx.role >= Role.coordinator.rank() }

// ## Names

pub fn new_names_are_plain(before: State, after: State) -> Bool {
  after.names.all_new_values(before.names, name => Text(name), name => names.is_plain(name))
    and after.stops.all_new_values(before.stops, stop => stop.name, name => names.is_plain(name))
    and after.teams.all_new_values(before.teams, team => team.name, name => names.is_plain(name))
}

// ## What coordinators keep

pub fn may_set_names(before: State, after: State, tx: Tx) -> Bool {
  is_coordinator(tx) or after.names.all_changes(before.names, (id, _, _) => id == tx.user_id)
}

pub fn may_change_stops(before: State, after: State, tx: Tx) -> Bool {
  is_coordinator(tx) or after.stops.all_changes(before.stops, (_, _, _) => false)
}

pub fn may_strike(before: State, after: State, tx: Tx) -> Bool {
  is_coordinator(tx)
    or after.links.all_changes(before.links, (_, was, link) => was?.struck == link?.struck)
}

pub fn may_set_last_day(before: State, after: State, tx: Tx) -> Bool {
  is_coordinator(tx) or after.last_day == before.last_day
}

// Otherwise the result could hold rides that were made after the end.
pub fn last_day_is_ahead(before: State, after: State, tx: Tx) -> Bool {
  after.last_day == before.last_day or not after.is_over(tx.now)
}

// ## Teams

// That joining takes the team's code is proved at `State.add_rider`.
pub fn chooses_own_team(before: State, after: State, tx: Tx) -> Bool {
  after.riders.all_changes(before.riders, (id, was, rider) => {
    id == tx.user_id and (rider is none or (was is none and not is_coordinator(tx)))
  })
}

pub fn may_change_teams(before: State, after: State, tx: Tx) -> Bool {
  is_coordinator(tx)
    or after.teams.all_changes(before.teams, (id, _, _) => is_own_team(before, after, tx, id))
}

// Whoever could set a team's code could join it.
pub fn may_change_codes(before: State, after: State, tx: Tx) -> Bool {
  after.join_codes.all_changes(before.join_codes, (id, _, _) => is_own_team(before, after, tx, id))
}

// The user was on this team before the change, or has just started it.
fn is_own_team(before: State, after: State, tx: Tx, id: Str) -> Bool {
  before.team_of(tx.user_id) == id or (after.team_of(tx.user_id) == id and not before.teams.has(id))
}

pub fn riders_stay(before: State, after: State) -> Bool {
  after.riders.all_changes(before.riders, (id, was, _) => was is none or not before.has_ridden(id))
}

// Only leaving a team makes someone a leaver, since that bars them from confirming its links.
pub fn leavers_are_remembered(before: State, after: State, tx: Tx) -> Bool {
  State { leavers, riders, teams, .. } = after
  riders.all_changes(before.riders, (id, old_rider, _) => {
    was = old_rider else return true
    after.has_left(id, was.team_id) or not teams.has(was.team_id)
  })
    and leavers.all_changes(before.leavers, ((team_id, id), _, leaver) => {
      if leaver is none { return not teams.has(team_id) }
      id == tx.user_id and before.team_of(id) == team_id and after.team_of(id) != team_id
    })
}

// This can be broken by saving a rider, or by removing a team.
pub fn teams_exist(before: State, after: State) -> Bool {
  State { riders, teams, .. } = after
  riders.all_new_values(before.riders, rider => rider.team_id, id => teams.has(id))
    and teams.all_changes(before.teams, (id, _, _) => teams.has(id) or not has_riders(after, id))
}

// This can be broken by adding a team, or by taking a rider off one.
pub fn teams_have_riders(before: State, after: State) -> Bool {
  State { riders, teams, .. } = after
  teams.all_changes(before.teams, (id, was, _) => was is not none or has_riders(after, id))
    and riders.all_old_rows(before.riders, was => {
      not teams.has(was.team_id) or has_riders(after, was.team_id)
    })
}

fn has_riders(db: State, team_id: Str) -> Bool { db.riders.count_by(it => it.team, team_id) > 0 }

pub fn codes_match_teams(before: State, after: State) -> Bool {
  State { join_codes, teams, .. } = after
  join_codes.all_changes(before.join_codes, (id, _, code) => {
    if code is some(stored) { teams.has(id) and stored.owner == id } else { not teams.has(id) }
  })
    and teams.all_changes(before.teams, (id, was, team) => {
      (was is none) == (team is none) or teams.has(id) == join_codes.has(id)
    })
}

// ## Links
// That no team or rider confirms their own link is part of the type Link.

pub fn rides_are_own(before: State, after: State, tx: Tx) -> Bool {
  after.links.all_changes(before.links, (_, was, new_link) => {
    link = new_link else return true
    if was is none and not is_own_ride(before, tx, link.logged) { return false }
    link.confirmed == was?.confirmed
      or (link.confirmed is some(ride) and is_own_ride(before, tx, ride))
  })
}

fn is_own_ride(before: State, tx: Tx, ride: Ride) -> Bool {
  ride.rider_id == tx.user_id
    and ride.at == tx.now
    and before.team_of(tx.user_id) == ride.team_id
    and not is_coordinator(tx)
}

pub fn confirmers_are_outsiders(before: State, after: State) -> Bool {
  after.links.all_changes(before.links, (_, was, new_link) => {
    link = new_link else return true
    ride = link.confirmed else return true
    was?.confirmed == ride
      or (before.team_of(ride.rider_id) != link.logged.team_id
        and not before.has_left(ride.rider_id, link.logged.team_id))
  })
}

// This can be broken by saving a ride, or by moving its rider. With `teams_exist`, it means that a
// link's teams exist.
pub fn rides_match_teams(before: State, after: State) -> Bool {
  State { links, riders, .. } = after
  links.all_new_values(before.links, link => link.logged, ride => is_on_its_team(after, ride))
    and links.all_new_values(
      before.links,
      link => link.confirmed,
      confirmed => { is_on_its_team(after, confirmed else return true) },
    )
    and riders.all_changes(before.riders, (id, was, _) => was is none or not after.has_ridden(id))
}

fn is_on_its_team(db: State, ride: Ride) -> Bool { db.team_of(ride.rider_id) == ride.team_id }

pub fn links_stay_as_logged(before: State, after: State) -> Bool {
  after.links.all_changes(before.links, (_, old_link, new_link) => {
    (some(was), some(link)) = (old_link, new_link) else return true
    (link.from, link.to, link.logged) == (was.from, was.to, was.logged)
      and (link.trip, link.trip_id) == (was.trip, was.trip_id)
      and (is_waiting(was) or link.confirmed == was.confirmed)
  })
}

pub fn may_take_back(before: State, after: State, tx: Tx) -> Bool {
  after.links.all_changes(before.links, (_, old_link, new_link) => {
    (some(was), none) = (old_link, new_link) else return true
    was.logged.rider_id == tx.user_id and is_waiting(was) and not is_coordinator(tx)
  })
}

// The mutations go by a link's status, so the rules don't.
fn is_waiting(link: Link) -> Bool { link.confirmed is none and link.struck is none }

pub fn rides_are_in_time(before: State, after: State, tx: Tx) -> Bool {
  not before.is_over(tx.now) or after.links.all_changes(before.links, (_, was, link) => {
    was?.logged == link?.logged and was?.confirmed == link?.confirmed
  })
}

pub fn new_links_are_in_play(before: State, after: State) -> Bool {
  after.links.all_changes(before.links, (_, was, new_link) => {
    (none, some(link)) = (was, new_link) else return true
    before.stops.get(link.from)?.is_retired != true
      and before.stops.get(link.to)?.is_retired != true
  })
}

// Only a new link is tested, since restoring one may take its rider over the limit.
pub fn logs_are_within_limit(before: State, after: State) -> Bool {
  after.links.all_changes(before.links, (_, was, new_link) => {
    (none, some(link)) = (was, new_link) else return true
    after.waiting_count(link.logged.rider_id) <= 30
  })
}

pub fn one_link_per_pair(before: State, after: State) -> Bool {
  after.links.all_new_values(
    before.links,
    link => (records.pair_key(link.from, link.to), link.struck is none),
    ((pair, stands)) => not stands or after.links.count_by(it => it.pair, pair) <= 1,
  )
}

// This can be broken by saving a link, or by deleting a stop.
pub fn stops_are_listed(before: State, after: State) -> Bool {
  State { links, stops, .. } = after
  ends_exist = links.all_new_values(
    before.links,
    link => (link.from, link.to),
    ((from, to)) => { stops.has(from) and stops.has(to) },
  )

  ends_exist and stops.all_changes(before.stops, (id, _, _) => {
    stops.has(id) or links.count_by(it => it.stop, id) == 0
  })
}

// ## Tips

pub fn tips_are_own(before: State, after: State, tx: Tx) -> Bool {
  after.tips.all_changes(before.tips, (_, _, tip) => tip is none or tip?.owner == tx.user_id)
}

pub fn may_remove_tips(before: State, after: State, tx: Tx) -> Bool {
  is_coordinator(tx) or after.tips.all_old_rows(before.tips, _ => false)
}

pub fn tips_go_with_strikes(before: State, after: State) -> Bool {
  after.links.all_changes(before.links, (id, _, link) => {
    link?.struck is none or after.tips.count_by(it => it.link, id) == 0
  })
}

// The coordinators' list of tips shows each one's link, so it couldn't be read if one were missing.
pub fn reported_links_are_remembered(before: State, after: State) -> Bool {
  State { links, taken_back, .. } = after
  links.all_changes(before.links, (id, _, _) => {
    links.has(id) or taken_back.has(id) or not after.is_reported(id)
  })
    and taken_back.all_changes(before.taken_back, (id, _, kept) => {
      if kept is none {
        not after.is_reported(id)
      } else {
        before.links.has(id) and not links.has(id)
      }
    })
}
