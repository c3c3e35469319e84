// What the server saves, and which rules every change has to follow. Rows are held in memory, and
// each change is synced to a log on disk before the reply is sent.
part validity

import time
import server/members
import server/private_rows { Private }
import server/saved_state
import server/store
import ./records {
  Leaver, Link, LinkIndexes, Rider, RiderIndexes, Stop, StopIndexes, TakenBack, Team, TeamIndexes,
  Tip, TipIndexes, UserName,
}
import ./roles { Role }
import ./rules

pub type State {
  // By user id. Show these to others, and not email addresses.
  pub names: store.Table<Text, UserName> = store.Table(),
  pub stops: store.Table<Int, Stop, store.InMemory, StopIndexes> = store.Table(),
  pub last_stop_id: Int = 0,  // An id isn't used again, since an old screen may still have it.
  pub teams: store.Table<Text, Team, store.InMemory, TeamIndexes> = store.Table(),

  // By user id. Other modules have to go through `add_rider`, which takes the team's code.
  pub readonly riders: store.Table<Text, Rider, store.InMemory, RiderIndexes> = store.Table(),
  pub join_codes: store.Table<Text, Private<Text>> = store.Table(),                 // by team id
  pub links: store.Table<Text, Link, store.InMemory, LinkIndexes> = store.Table(),  // oldest first
  pub tips: store.Table<Text, Private<Tip>, store.InMemory, TipIndexes> = store.Table(),
  pub last_day: time.Date? = none,

  // By team id and user id. Those who left before this table was added aren't known.
  pub leavers: store.Table<(Text, Text), Leaver> = store.Table(),

  // By link id. A row gives away that its link was reported, so it's as secret as a tip.
  pub taken_back: store.Table<Text, TakenBack> = store.Table(),
}

pub State is store.Tables

pub const database = saved_state.Database<State>.new()

// Users sign in with an email address that they've shown is theirs. Their session is in a cookie.
pub const store_options: saved_state.Options = saved_state.Options {
  members: members.Options {
    token_transport: :cookie,
    names: :confirmed_emails,
    top_role: Role.admin.rank(),  // so that an admin who leaves can be removed by another
  },
}

pub State is saved_state.Stored {
  keeps_members = true
  keeps_jobs = true
  staff_role = Role.coordinator.rank()  // The lowest rank for an export that takes `Staff`.

  // This runs after every change, and nothing is saved if a rule is broken. Each `proved require`
  // says that no mutation can break that rule in the first place.
  fn rules(before: State, after: State, edit tx: saved_state.Tx) {
    // A new table won't compile until it's listed here, so that it isn't left without a rule.
    State {
      names: _,
      stops: _,
      last_stop_id: _,
      teams: _,
      riders: _,
      join_codes: _,
      links: _,
      tips: _,
      last_day: _,
      leavers: _,
      taken_back: _,
    } = after

    kept_names = tx.keeps_rule(
      "only a coordinator sets someone else's name",
      rules.may_set_names(before, after, tx),
    )
    proved require kept_names

    kept_stops = tx.keeps_rule(
      "only a coordinator changes the stops",
      rules.may_change_stops(before, after, tx),
    )
    proved require kept_stops

    kept_strikes = tx.keeps_rule(
      "only a coordinator strikes or restores a link",
      rules.may_strike(before, after, tx),
    )
    proved require kept_strikes

    kept_last_day = tx.keeps_rule(
      "only a coordinator sets the last day",
      rules.may_set_last_day(before, after, tx),
    )
    proved require kept_last_day

    kept_notice = tx.keeps_rule(
      "the last day isn't set to one that has passed",
      rules.last_day_is_ahead(before, after, tx),
    )
    proved require kept_notice

    kept_riders =
      tx.keeps_rule("a rider who has ridden stays on their team", rules.riders_stay(before, after))
    proved require kept_riders

    kept_choices = tx.keeps_rule(
      "a rider chooses their own team, and a coordinator joins none",
      rules.chooses_own_team(before, after, tx),
    )
    proved require kept_choices

    kept_leavers = tx.keeps_rule(
      "whoever leaves a team is remembered for as long as it lasts",
      rules.leavers_are_remembered(before, after, tx),
    )
    proved require kept_leavers

    kept_teams = tx.keeps_rule(
      "only its riders or a coordinator change a team",
      rules.may_change_teams(before, after, tx),
    )
    proved require kept_teams

    kept_codes = tx.keeps_rule(
      "only its riders change a team's code",
      rules.may_change_codes(before, after, tx),
    )
    proved require kept_codes

    kept_result = tx.keeps_rule(
      "nothing is logged, confirmed or taken back after the last day",
      rules.rides_are_in_time(before, after, tx),
    )
    proved require kept_result

    kept_rides = tx.keeps_rule(
      "a rider logs and confirms only as themselves, for their team",
      rules.rides_are_own(before, after, tx),
    )
    proved require kept_rides

    kept_rivals = tx.keeps_rule(
      "nobody confirms a link of a team that they've been on",
      rules.confirmers_are_outsiders(before, after),
    )
    proved require kept_rivals

    kept_links = tx.keeps_rule(
      "a link keeps its stops, its team and its confirmation",
      rules.links_stay_as_logged(before, after),
    )
    proved require kept_links

    kept_removals = tx.keeps_rule(
      "only its rider takes a link back, while it's waiting",
      rules.may_take_back(before, after, tx),
    )
    proved require kept_removals

    kept_retired =
      tx.keeps_rule("a retired stop takes no new links", rules.new_links_are_in_play(before, after))
    proved require kept_retired

    kept_limit = tx.keeps_rule(
      "logging leaves a rider with at most 30 links waiting",
      rules.logs_are_within_limit(before, after),
    )
    proved require kept_limit

    kept_tips = tx.keeps_rule(
      "nobody sends a tip in someone else's name",
      rules.tips_are_own(before, after, tx),
    )
    proved require kept_tips

    kept_waiting_tips = tx.keeps_rule(
      "only a coordinator removes or changes a tip",
      rules.may_remove_tips(before, after, tx),
    )
    proved require kept_waiting_tips

    kept_reports =
      tx.keeps_rule("a link's tips go when it's struck", rules.tips_go_with_strikes(before, after))
    proved require kept_reports

    kept_reported_links = tx.keeps_rule(
      "a link that's taken back is remembered for as long as it has reports",
      rules.reported_links_are_remembered(before, after),
    )
    proved require kept_reported_links

    tx.guard_rule("a new name has nothing hidden in it", rules.new_names_are_plain(before, after))
  }

  // These are true of all the rows, and a release tests them on the rows that it starts with.
  fn invariants(before: State, after: State, edit checks: saved_state.Checks) {
    kept_pairs = checks.keeps_rule(
      "two stops have one link, in either direction",
      rules.one_link_per_pair(before, after),
    )
    proved require kept_pairs

    has_stops = rules.stops_are_listed(before, after)
    kept_stops = checks.keeps_rule("a link's stops are on the list", has_stops)
    proved require kept_stops
    prove if checks.have_passed() { has_stops }

    has_teams = rules.teams_exist(before, after)
    kept_teams = checks.keeps_rule("a rider's team exists", has_teams)
    proved require kept_teams
    prove if checks.have_passed() { has_stops and has_teams }

    has_riders = rules.rides_match_teams(before, after)
    kept_rides =
      checks.keeps_rule("whoever has ridden is on the team that they rode for", has_riders)
    proved require kept_rides
    prove if checks.have_passed() { has_stops and has_teams and has_riders }

    kept_riders = checks.keeps_rule("a team has a rider", rules.teams_have_riders(before, after))
    proved require kept_riders

    kept_codes = checks.keeps_rule(
      "each team has a join code of its own, and each code has a team",
      rules.codes_match_teams(before, after),
    )
    proved require kept_codes

    // Those rules only look at the rows that changed. The last line here says that they leave
    // nothing out. Without the steps that lead to it, the proof for a start is too long to find.
    prove if checks.have_passed() { has_stops and has_teams and has_riders }
    prove if checks.have_passed() and has_stops and before.links_have_stops() {
      after.links_have_stops()
    }

    prove if checks.have_passed() and has_teams and before.riders_have_teams() {
      after.riders_have_teams()
    }

    prove if checks.have_passed() and has_riders and before.links_have_riders() {
      after.links_have_riders()
    }

    proved require if before.is_valid() and checks.have_passed() { after.is_valid() }
  }
}

// The start of the year 10000, which no Date can reach.
const end_of_calendar = Moment.from_seconds(253_402_300_800)

// Accra keeps UTC all year.
pub fn State.is_over(self, now: Moment) -> Bool {
  // The rules and the mutations both call this, so only this claim would notice a mistake in it.
  claim if now < end_of_calendar {
    result == (@last_day is some(day) and now >= day.start_of_day() + 24h)
  }

  @last_day is some(day) and time.date(now) > day
}

pub fn State.has_ridden(self, user_id: Str) -> Bool { @links.count_by(it => it.rider, user_id) > 0 }

pub fn State.has_left(self, user_id: Str, team_id: Str) -> Bool {
  // The rules and the mutations both call this, so only this claim would notice a mistake in it.
  claim result == (@leavers.row((Text(team_id), Text(user_id))) is not none)

  @leavers.has((team_id, user_id))
}

// The number of links that this rider has logged, and that are neither confirmed nor struck.
pub fn State.waiting_count(self, user_id: Str) -> Int {
  // The rules and the mutations both call this, so only this claim would notice a mistake in it.
  spec counted = @links.rows_with(it => it.waiting, Text(user_id))
  claim result == min(counted.size(), 1 << 50)
  claim every id: Text {
    counted.has(id)
      == (@links.row(id) is some(link)
        and link.logged.rider_id == user_id
        and link.confirmed is none
        and link.struck is none)
  }

  @links.count_by(it => it.waiting, user_id)
}

// The same, for the claims about loops, which can't suppose that a call returns.
pub spec fn State.waiting_rows(self, user_id: Text) -> Int {
  min(@links.rows_with(it => it.waiting, user_id).size(), 1 << 50)
}

pub fn State.is_reported(self, link_id: Str) -> Bool { @tips.count_by(it => it.link, link_id) > 0 }

// Returns the link that stands between two stops, whichever way it was ridden, and its id.
pub fn State.link_between(self, a: Int, b: Int) -> (Text, Link)? {
  @links.find(it => it.pair, records.pair_key(a, b))
}

// Why a link between these stops was last struck, or none if they have no struck link. A link can
// be restored and struck again, so the latest strike needn't be the latest link's.
pub fn State.struck_before(self, a: Int, b: Int) -> Text? {
  claim (result is none) == every id: Text { @strike_between(id, a, b) is none }
  claim if result is some(reason) {
    any id: Text {
      @strike_between(id, a, b) is some(latest) and latest.reason == reason and every other: Text {
        if @strike_between(other, a, b) is some(strike) { strike.at <= latest.at }
      }
    }
  }

  strikes = @links
    .all_with_key(it => it.stop, a)
    .values()
    .filter(link => records.pair_key(link.from, link.to) == records.pair_key(a, b))
    .filter_map(link => link.struck)
  prove every id: Text {
    if @strike_between(id, a, b) is some(strike) { strikes.has(strike) }
  }

  prove every strike in strikes {
    any id: Text { @strike_between(id, a, b) == strike }
  }

  last = copy try strikes.reversed().max_by(strike => strike.at)
  prove strikes.has(last) and every strike in strikes { strike.at <= last.at }
  last.reason
}

spec fn State.strike_between(self, link_id: Text, a: Int, b: Int) -> records.Strike? {
  link = try @links.row(link_id)
  if (link.from, link.to) == (a, b) or (link.from, link.to) == (b, a) { link.struck } else { none }
}

// What the claims mean by two stops that a link can be logged between.
pub spec fn State.is_free(self, from: Int, to: Int) -> Bool {
  from != to
    and @stops.row(from)?.is_retired == false
    and @stops.row(to)?.is_retired == false
    and every id: Text {
      if @links.row(id) is some(link) { not holds_pair(link, from, to) }
    }
}

spec fn holds_pair(link: Link, a: Int, b: Int) -> Bool {
  link.struck is none and ((link.from, link.to) == (a, b) or (link.from, link.to) == (b, a))
}

pub fn State.team_of(self, user_id: Str) -> Text? {
  // The rules and the mutations both call this, so only this claim would notice a mistake in it.
  claim result == @riders.row(user_id)?.team_id

  @riders.get(user_id)?.team_id
}

// The only way onto a team. A rule can't see what code was typed, so each caller proves it instead.
pub fn State.add_rider(edit self, user_id: Str, team_id: Str, _code: Str) {
  proved require @has_code(team_id, _code)

  @riders.insert(user_id, Rider { team_id })
}

pub fn State.remove_rider(edit self, user_id: Str) { @riders.remove(user_id) }

pub spec fn State.has_code(self, team_id: Str, code: Str) -> Bool {
  @join_codes.row(team_id) == Private(team_id, Text(code))
}
