// A slow, plain model of the contest, written from SPEC.md and NOTES.md. It calls none of the
// server's code, so that one mistake can't be in both. Stops, teams and riders count from 0.

pub const stop_count = 9
pub const team_count = 3

// Stops are on a grid, so that many pairs are equally far apart. It's wider than it's tall.
pub fn grid_place(stop: Int) -> (Int, Int) { (stop / 3, stop % 3 * 2) }

pub fn squared_distance(a: Int, b: Int) -> Int {
  (start, end) = (grid_place(a), grid_place(b))
  (start.0 - end.0).pow(2) + (start.1 - end.1).pow(2)
}

pub data Trip { rider: Int, team: Int }

pub data PlainLink {
  id: Text,
  from: Int,
  to: Int,
  logged: Trip,
  confirmed: Trip? = none,
  is_struck: Bool = false,
  route: List<Int> = [],  // the stops of the trip that logged it
  save: Int? = none,      // which save of a trip that was
}

pub fn PlainLink.counts(self) -> Bool { @confirmed is not none and not @is_struck }
pub fn PlainLink.is_waiting(self) -> Bool { @confirmed is none and not @is_struck }

pub fn PlainLink.joins(self, a: Int, b: Int) -> Bool {
  (@from == a and @to == b) or (@from == b and @to == a)
}

// `link` is as it was when it was reported.
pub data PlainReport { sender: Int, link: PlainLink }

pub data Model {
  teams: List<Int> = [0, 1, 2, 0],                 // each rider's
  past_teams: List<List<Int>> = [[], [], [], []],  // those that each rider has left
  retired: List<Bool> = List.filled(stop_count, false),
  links: List<PlainLink> = [],
  reports: List<PlainReport> = [],
  strikes: List<(Text, Text)> = [],  // each one's link and reason, in the order that they were made
  saves: Int = 0,
  is_over: Bool = false,
}

// ## What's allowed

pub fn Model.trip(self, rider: Int) -> Trip { Trip { rider, team: @teams[rider] } }

pub fn Model.is_taken(self, a: Int, b: Int) -> Bool {
  @links.any(link => link.joins(a, b) and not link.is_struck)
}

pub fn Model.is_free(self, a: Int, b: Int) -> Bool {
  a != b and not @retired[a] and not @retired[b] and not @is_taken(a, b)
}

pub fn Model.may_log(self, rider: Int, a: Int, b: Int) -> Bool {
  waiting = @links.count(link => link.is_waiting() and link.logged.rider == rider)
  not @is_over and @is_free(a, b) and waiting < 30
}

pub fn Model.may_confirm(self, rider: Int, link: PlainLink) -> Bool {
  ever_on = @past_teams[rider] + [@teams[rider]]
  not @is_over and link.is_waiting() and not ever_on.has(link.logged.team)
}

pub fn Model.may_take_back(self, rider: Int, link: PlainLink) -> Bool {
  not @is_over and link.is_waiting() and link.logged.rider == rider
}

pub fn Model.may_report(self, rider: Int, link: PlainLink) -> Bool {
  not link.is_struck and @reports.count(report => report.sender == rider) < 10
}

pub fn Model.has_ridden(self, rider: Int) -> Bool {
  @links.any(link => link.logged.rider == rider or link.confirmed?.rider == rider)
}

pub fn Model.struck_before(self, a: Int, b: Int) -> Text? {
  latest = try @strikes.last_where(((id, _)) => {
    @links.any(link => link.id == id and link.is_struck and link.joins(a, b))
  })

  copy latest.1
}

// ## Trips

pub type Deed = log | confirm(Text) | skip
pub data PlainLine { from: Int, to: Int, deed: Deed, is_ticked: Bool }

// `ticks` has what the rider chose for some pairs of stops, with the lower stop first.
pub fn Model.preview(
  self,
  rider: Int,
  route: [Int],
  ticks: Map<(Int, Int), Bool>,
) -> List<PlainLine> {
  var lines = List<PlainLine>(), so_far = copy self
  for i in 1..route.size {
    (from, to) = (route[i - 1], route[i])
    tick = copy ticks.get((min(from, to), max(from, to)))
    if @links.first_where(it => it.joins(from, to) and @may_confirm(rider, it)) is some(link) {
      lines.push(PlainLine { from, to, deed: :confirm(link.id), is_ticked: tick != false })
    } else if so_far.may_log(rider, from, to) {
      is_ticked = tick == true or (tick is none and @struck_before(from, to) is none)
      lines.push(PlainLine { from, to, deed: :log, is_ticked })
      if is_ticked {
        so_far.links.push(PlainLink { id: "", from, to, logged: @trip(rider) })
      }
    } else {
      lines.push(PlainLine { from, to, deed: :skip, is_ticked: false })
    }
  }

  for link in @links {
    (some(start), some(end)) = (route.find(link.from), route.find(link.to)) else continue
    if (start - end).abs() > 1 and @may_confirm(rider, link) {
      is_ticked = ticks.get((min(link.from, link.to), max(link.from, link.to))) != false
      lines.push(PlainLine { from: link.from, to: link.to, deed: :confirm(link.id), is_ticked })
    }
  }

  lines
}

// The contest once the rider has done each ticked line by itself, or none if one is refused. The
// new links have no ids yet.
pub fn Model.after_trip(self, rider: Int, route: [Int], lines: [PlainLine]) -> Model? {
  if not lines.any(line => line.is_ticked) { return none }
  var later = Model { ..self, saves: @saves + 1 }
  for line in lines.filter(it => it.is_ticked) {
    if line.deed is :confirm(id) {
      at = try later.links.find_where(link => link.id == id)
      if not later.may_confirm(rider, later.links[at]) { return none }
      later.links[at].confirmed = @trip(rider)
    } else {
      if not later.may_log(rider, line.from, line.to) { return none }
      later.links.push(PlainLink {
        id: "",
        from: line.from,
        to: line.to,
        logged: @trip(rider),
        route,
        save: @saves,
      })
    }
  }

  later
}

// The links that an undo would take back, if it were pressed on this one. A trip logs its legs in
// riding order. It's empty if there's no undo.
pub fn Model.undoable(self, rider: Int, pressed: PlainLink) -> List<PlainLink> {
  @links
    .filter(link => link.save is not none and link.save == pressed.save)
    .filter(link => @may_take_back(rider, link))
}

// The contest once the rider has taken back each named link by itself, or none if one is refused.
pub fn Model.after_undo(self, rider: Int, named: [Text]) -> Model? {
  var later = copy self
  for id in named {
    at = try later.links.find_where(link => link.id == id and later.may_take_back(rider, link))
    _ = later.links.remove(at)
  }

  later
}

// ## Scores

// Each cluster's stops are in order, and so are the clusters.
pub fn Model.clusters(self, team: Int) -> List<List<Int>> {
  var labels = List.filled_by(stop_count, stop => stop)
  for link in @links {
    if link.counts() and link.logged.team == team {
      (kept, lost) = (labels[link.from], labels[link.to])
      labels = labels.map(label => if label == lost { kept } else { label })
    }
  }

  stops = List.filled_by(stop_count, stop => stop)
  groups = stops.map(label => stops.filter(stop => labels[stop] == label))
  groups.filter(group => group.size > 1).sorted()
}

pub fn Model.score(self, team: Int) -> Int { @clusters(team).map(stops => stops.size).max() else 0 }

pub fn Model.bonus(self, team: Int) -> Int {
  @links.count(link => link.counts() and link.confirmed?.team == team)
}

pub fn Model.place(self, team: Int) -> Int {
  var place = 1
  for other in 0..team_count {
    is_level = @score(other) == @score(team)
    if @score(other) > @score(team) or (is_level and @bonus(other) > @bonus(team)) { place += 1 }
  }

  place
}

// The contest as it would be if this team had one more confirmed link.
pub fn Model.with_link(self, team: Int, from: Int, to: Int) -> Model {
  trip = Trip { rider: -1, team }
  Model { ..self, links: @links + [PlainLink { id: "", from, to, logged: trip, confirmed: trip }] }
}
