// Plays drawn contests on the real server and on the plain model, and compares them at every step.
import calls { ExportCall, Edit, Seen }
import random
import time
import server/scenarios { TestClient, kill, move_clock, start }
import ../share/position { Degrees, Position }
import ./account { signed_in }
import ./clusters { Edge }
import ./contest { Dates }
import ./links
import ./main { play }
import ./model { Model, PlainLine, PlainLink, PlainReport, stop_count, team_count }
import ./networks { Cluster }
import ./rides { Gain }
import ./standings { Standing }
import ./stops { Details }
import ./strikes { Doubt }
import ./teams { code_of, founder, team_id, teammate }
import ./tips
import ./trips { Choice }
import ./undoing
import ./waiting_limit { too_many }

with scenarios

const rider_names: List<Text> = ["ama", "kofi", "esi", "abena"]
const team_names: List<Text> = ["Stars", "Lions", "Eagles"]

// The first three riders each start a team. Abena starts on Ama's, and may move.
data Game {
  admin: TestClient,
  riders: List<TestClient>,
  team_ids: List<Text>,
  model: Model = Model {},
  unsaved: List<UnsavedTrip> = [],
  unanswered: List<OpenQuestion> = [],
}

// A trip that's been previewed. Other steps may come before its save.
data UnsavedTrip { rider: Int, route: List<Int>, lines: List<PlainLine>, plan: trips.Plan }

// An undo that's been asked about. Other steps may come before it's accepted.
data OpenQuestion { rider: Int, route: List<Int>, named: List<Text> }

type Step =
  | log(rider: Int, from: Int, to: Int)
  | confirm(rider: Int, link: PlainLink)
  | take_back(rider: Int, link: PlainLink)
  | preview_trip(rider: Int, route: List<Int>, ticks: Map<(Int, Int), Bool>)
  | save_trip
  | press_undo(rider: Int, link: PlainLink)
  | accept_undo
  | strike(PlainLink)
  | restore(PlainLink)
  | report(rider: Int, link: PlainLink)
  | dismiss(position: Int)
  | retire_or_reopen(stop: Int)
  | move_abena(team: Int)
  | end_or_extend
  | crash

test "a drawn contest agrees with a plain model" (seed: u32) {
  set_time_limit(2m)
  play_drawn(seed, 80, draw_step)
}

test "so does one in which a rider logs all that they can" (seed: u32) {
  set_time_limit(2m)
  play_drawn(seed, 60, draw_greedy_step)
}

test "so does one in which a rider moves from team to team" (seed: u32) {
  set_time_limit(2m)
  play_drawn(seed, 40, draw_roaming_step)
}

test "so does one in which links are reported, taken back and logged again" (seed: u32) {
  set_time_limit(2m)
  play_drawn(seed, 50, draw_doubtful_step)
}

test "so does one in which trips are previewed, and saved a little later" (seed: u32) {
  set_time_limit(2m)
  play_drawn(seed, 80, draw_trip_step)
}

test "so does one in which a rider takes trips when they're near their limit" (seed: u32) {
  set_time_limit(2m)
  play_drawn(seed, 70, draw_crowded_trip_step)
}

test "so does one in which an undo is pressed, and accepted a little later" (seed: u32) {
  set_time_limit(2m)
  play_drawn(seed, 80, draw_undo_step)
}

fn play_drawn(seed: u32, step_count: Int, draw: fn(Model, edit random.Rng) -> Step) {
  play(() => {
    var game = new_game(), rng = random.new(seed)
    for _ in 0..step_count {
      game.take_step(draw(game.model, edit rng))
      game.check_standings()
      game.check_desk()
      game.check_network(rng.below(team_count))
      game.check_preview(rng.below(4), rng.below(stop_count), rng.below(stop_count))
    }

    game.check_lists()
  })
}

// The server numbers its stops from 1.
fn id_of(stop: Int) -> Int { stop + 1 }
fn stop_of(id: Int) -> Int { id - 1 }

fn new_game() -> Game {
  admin = signed_in("admin")
  for stop in 0..stop_count {
    (north, east) = model.grid_place(stop)
    position = Position {
      latitude: Degrees.units(560_000 + 1000 * north),
      longitude: Degrees.units(1000 * east - 2000),
    }

    admin.send(Server.stops.add(Details { name: "Stop {stop}", position }))
  }

  founders = List.filled_by(team_count, i => founder(rider_names[i], team_names[i]))
  Game {
    admin,
    riders: founders + [teammate("abena", founders[0])],
    team_ids: founders.map(team_id),
  }
}

// Most steps add links, so that teams get several clusters. A step is often one that's refused.
fn draw_step(model: Model, edit rng: random.Rng) -> Step {
  (rider, roll) = (rng.below(4), rng.below(100))
  if model.is_over and rng.below(4) == 0 { return :end_or_extend }
  if roll < 35 or model.links.is_empty() {
    return :log(rider, rng.below(stop_count), rng.below(stop_count))
  }

  link = model.links[rng.below(model.links.size)]
  match roll {
    35..=59 => :confirm(rider, model.links.last_where(it => it.is_waiting()) else link)
    60..=67 => :confirm(rider, link)
    68..=73 => :take_back(rider, link)
    74..=80 => :strike(link)
    81..=87 => :restore(model.links.first_where(it => it.is_struck) else link)
    88..=92 => :retire_or_reopen(rng.below(stop_count))
    93..=96 => :move_abena(rng.below(team_count))
    97..=98 => :end_or_extend
    else => :crash
  }
}

// Ama logs free pairs until she has 30, and then goes on trying between the other steps.
fn draw_greedy_step(model: Model, edit rng: random.Rng) -> Step {
  stops = List.filled_by(stop_count, stop => stop)
  free = stops.flat_map(a => stops.filter(b => model.is_free(a, b)).map(b => (a, b)))
  if free.is_empty() or (model.links.size >= 30 and rng.below(3) > 0) {
    return draw_step(model, edit rng)
  }

  (from, to) = free[rng.below(free.size)]
  :log(0, from, to)
}

// Abena often moves, or tries to confirm a link. She logs none, which would keep her on her team.
fn draw_roaming_step(model: Model, edit rng: random.Rng) -> Step {
  if rng.below(5) == 0 { return :move_abena(rng.below(team_count)) }
  match draw_step(model, edit rng) {
    :log(rider, from, to) => :log(rider % 3, from, to)
    :confirm(_, link) => :confirm(3, link)
    step => step
  }
}

// Most steps are about a link that has been reported.
fn draw_doubtful_step(model: Model, edit rng: random.Rng) -> Step {
  (rider, roll) = (rng.below(4), rng.below(100))
  if roll < 25 or model.links.is_empty() { return draw_step(model, edit rng) }
  if roll < 50 or model.reports.is_empty() {
    return :report(rider, model.links[rng.below(model.links.size)])
  }

  position = rng.below(model.reports.size)
  if roll < 60 { return :dismiss(position) }
  PlainLink { from, to, .. } = model.reports[position].link
  standing = model.links.first_where(link => link.joins(from, to) and not link.is_struck)
    else return :log(rider, to, from)
  if roll < 90 { :take_back(standing.logged.rider, standing) } else { :strike(standing) }
}

fn draw_trip_step(model: Model, edit rng: random.Rng) -> Step {
  match rng.below(8) {
    0 | 1 => draw_trip(rng.below(4), edit rng)
    2 | 3 => :save_trip
    else => draw_step(model, edit rng)
  }
}

// Ama logs until she has room for only a few more, and then takes trips.
fn draw_crowded_trip_step(model: Model, edit rng: random.Rng) -> Step {
  if model.links.size < 27 { return draw_greedy_step(model, edit rng) }
  if rng.below(3) == 0 { draw_trip(0, edit rng) } else { draw_trip_step(model, edit rng) }
}

// The rider who presses is usually the link's own.
fn draw_undo_step(model: Model, edit rng: random.Rng) -> Step {
  if model.links.is_empty() { return draw_trip_step(model, edit rng) }
  link = model.links[rng.below(model.links.size)]
  match rng.below(12) {
    0 | 1 => :press_undo(link.logged.rider, link)
    2 => :press_undo(rng.below(4), link)
    3 | 4 => :accept_undo
    5 => :report(rng.below(4), link)
    else => draw_trip_step(model, edit rng)
  }
}

fn draw_trip(rider: Int, edit rng: random.Rng) -> Step {
  var route = List.filled_by(stop_count, stop => stop), ticks = Map<(Int, Int), Bool>()
  rng.shuffle(edit route)
  route.truncate(2 + rng.below(stop_count - 1))
  for low in 0..stop_count {
    for high in low + 1..stop_count {
      if rng.below(3) == 0 { ticks[(low, high)] = rng.below(2) == 0 }
    }
  }

  :preview_trip(rider, route, ticks)
}

// A refusal has to be the server's own answer, and not a 500 from a broken rule or a panic.
fn is_accepted<R: Owned>(client: TestClient, call: ExportCall<R>) -> Bool {
  status = client.post_call(call).status()
  expect status == 200 or status == 400 or status == 403
  status == 200
}

fn Game.take_step(edit self, step: Step) {
  match step {
    :log(rider, from, to) => {
      logging = Server.rides.log(id_of(from), id_of(to), "")
      if not @model.may_log(rider, from, to) {
        expect not is_accepted(@riders[rider], logging)
      } else {
        id = @riders[rider].send(logging)
        @model.links.push(PlainLink { id, from, to, logged: @model.trip(rider) })
      }
    }
    :confirm(rider, link) => {
      is_allowed = @model.may_confirm(rider, link)
      expect is_accepted(@riders[rider], Server.rides.confirm(link.id)) == is_allowed
      if is_allowed { @put(PlainLink { ..link, confirmed: @model.trip(rider) }) }
    }
    :take_back(rider, link) => {
      is_allowed = @model.may_take_back(rider, link)
      expect is_accepted(@riders[rider], Server.rides.take_back(link.id)) == is_allowed
      if is_allowed { @model.links.retain(other => other.id != link.id) }
    }
    :preview_trip(rider, route, ticks) => @preview_trip(rider, route, ticks)
    :save_trip => @save_trip()
    :press_undo(rider, link) => @press_undo(rider, link)
    :accept_undo => @accept_undo()
    :strike(link) => {
      move_clock(1s)
      (seen, reason) =
        (Seen.of(Doubt { id: link.id, status: status_of(link) }), Text("No. {@model.strikes.size}"))
      expect is_accepted(@admin, Server.strikes.strike(seen, reason)) == not link.is_struck
      if not link.is_struck { @model.strikes.push((link.id, reason)) }
      @put(PlainLink { ..link, is_struck: true })
      @model.reports.retain(report => report.link.id != link.id)
    }
    :restore(link) => {
      is_allowed = not link.is_struck or not @model.is_taken(link.from, link.to)
      expect is_accepted(@admin, Server.strikes.restore(link.id)) == is_allowed
      if is_allowed { @put(PlainLink { ..link, is_struck: false }) }
    }
    :report(rider, link) => {
      is_allowed = @model.may_report(rider, link)
      expect is_accepted(@riders[rider], Server.tips.send(link.id, "Doubtful")) == is_allowed
      if is_allowed { @model.reports.push(PlainReport { sender: rider, link }) }
    }
    :dismiss(position) => {
      @admin.send(Server.tips.dismiss(@admin.send(Server.tips.list())[position].id))
      _ = @model.reports.remove(position)
    }
    :retire_or_reopen(stop) => {
      @model.retired[stop] = not @model.retired[stop]
      @admin.send(Server.stops.set_retired(id_of(stop), @model.retired[stop]))
    }
    :move_abena(team) => @move_abena(team)
    :end_or_extend => @end_or_extend()
    :crash => {
      kill()
      start([])
    }
  }
}

fn Game.preview_trip(edit self, rider: Int, route: [Int], ticks: Map<(Int, Int), Bool>) {
  choices = ticks.map(((a, b), is_ticked) => Choice {
    edge: Edge { from: id_of(a), to: id_of(b) },
    is_ticked,
  })

  previewing = Server.trips.preview(route.map(id_of), choices)
  if @model.is_over {
    expect not is_accepted(@riders[rider], previewing)
    return
  }

  (shown, lines) = (@riders[rider].send(previewing), @model.preview(rider, route, ticks))
  expect shown.lines.map(line => @plain_line(rider, line)) == lines
  team = @model.teams[rider]
  var promised = copy @model
  for line in lines {
    if line.is_ticked and line.deed is :log {
      promised = promised.with_link(team, line.from, line.to)
    }
  }

  expect (shown.score, shown.score_then) == (@model.score(team), promised.score(team))
  @unsaved.push(UnsavedTrip { rider, route, lines, plan: shown.plan })
}

// This also checks the line's warning, and its reason against one link's preview.
fn Game.plain_line(self, rider: Int, line: trips.Line) -> PlainLine {
  (from, to) = (stop_of(line.edge.from), stop_of(line.edge.to))
  deed: model.Deed = match line.offer {
    :confirm(id) => :confirm(id)
    :log(warning) => {
      expect warning == @model.struck_before(from, to)
      :log
    }
    :skip(reason) => {
      alone = @riders[rider].send(Server.rides.outlook(line.edge.from, line.edge.to))
      expect alone == :refused(reason) or (alone is :free(_, _) and reason == too_many)
      :skip
    }
  }

  PlainLine { from, to, deed, is_ticked: line.is_ticked }
}

fn Game.save_trip(edit self) {
  UnsavedTrip { rider, route, lines, plan } = @unsaved.pop() else return
  later = @model.after_trip(rider, route, lines)
  expect is_accepted(@riders[rider], Server.trips.save(route.map(id_of), plan, ""))
    == (later is not none)
  @model = later else return
  for shown in @admin.send(Server.links.waiting()) {
    for edit link in @model.links {
      if link.id == "" and (shown.from, shown.to) == ("Stop {link.from}", "Stop {link.to}") {
        link.id = shown.id
      }
    }
  }

  @check_lists()
}

fn Game.press_undo(edit self, rider: Int, pressed: PlainLink) {
  asking = Server.undoing.question(pressed.id)
  named = @model.undoable(rider, pressed).map(link => copy link.id)
  if named.is_empty() {
    expect not is_accepted(@riders[rider], asking)
    return
  }

  question = @riders[rider].send(asking)
  staying = @model.links.filter(link => link.save == pressed.save and not link.is_waiting())
  expect question.going.map(link => copy link.id) == named
  expect question.staying.map(link => copy link.id) == staying.map(link => copy link.id)
  @unanswered.push(OpenQuestion { rider, route: pressed.route, named })
}

fn Game.accept_undo(edit self) {
  OpenQuestion { rider, route, named } = @unanswered.pop() else return
  if @model.after_undo(rider, named) is some(later) {
    expect @riders[rider].send(Server.undoing.undo(named)).stops == route.map(id_of)
    @model = later
  } else {
    expect not is_accepted(@riders[rider], Server.undoing.undo(named))
  }

  @check_lists()
}

fn Game.put(edit self, link: PlainLink) {
  for edit saved in @model.links {
    if saved.id == link.id { saved = link }
  }
}

fn status_of(link: PlainLink) -> links.Status {
  if link.is_struck { :struck } else if link.is_waiting() { :waiting } else { :confirmed }
}

fn Game.move_abena(edit self, team: Int) {
  is_allowed = not @model.has_ridden(3)
  expect is_accepted(@riders[3], Server.teams.leave(@team_ids[@model.teams[3]])) == is_allowed
  expect is_accepted(@riders[3], Server.teams.join(code_of(@riders[team]))) == is_allowed
  if not is_allowed { return }
  @model.past_teams[3].push(@model.teams[3])
  @model.teams[3] = team
}

fn Game.end_or_extend(edit self) {
  @model.is_over = not @model.is_over
  today = time.date(Moment.from_ms(scenarios.checkpoint().at))
  dates = Dates { last_day: if @model.is_over { today } else { none } }
  _ = @admin.send(Server.contest.set_dates(Edit.of(@admin.send(Server.contest.dates()), dates)))
  if @model.is_over { move_clock(24h) }
}

// ## What the server shows

fn Game.check_standings(self) {
  overview = @admin.send(Server.standings.overview())
  expect overview.standings.map(row => row.team.id).sorted() == @team_ids.sorted()
  places = overview.standings.map(row => row.place)
  expect places == places.sorted()
  for row in overview.standings { @check_standing(row) }

  counted = @model.links.filter(link => link.counts())
  expect overview.map.map(line => (line.color, stop_of(line.from), stop_of(line.to))).sorted()
    == counted.map(link => (link.logged.team, link.from, link.to)).sorted()

  bonuses = List.filled_by(
    4,
    rider => (counted.count(link => link.confirmed?.rider == rider), copy rider_names[rider]),
  )
  shown = overview.top_confirmers.map(row => (row.bonus, copy row.name))
  expect shown.sorted() == bonuses.filter(it => it.0 > 0).sorted()
  expect shown.map(it => it.0) == shown.map(it => it.0).sorted().reversed()
}

fn Game.check_standing(self, row: Standing) {
  team = @team_ids.find(row.team.id) else panic("that isn't one of the teams")
  waiting = @model.links.count(link => link.is_waiting() and link.logged.team == team)
  expect (row.team.name, row.stops, row.bonus, row.place, row.waiting)
    == (team_names[team], @model.score(team), @model.bonus(team), @model.place(team), waiting)
}

fn Game.check_network(self, team: Int) {
  network = @admin.send(Server.networks.of_team(@team_ids[team]))
  expect network.standing.team.id == @team_ids[team]
  @check_standing(network.standing)
  groups = network.clusters.map(cluster => cluster.stops.map(stop_of).sorted())
  expect groups.sorted() == @model.clusters(team)

  largest = groups.first() else return
  expect largest.size == @model.score(team) and network.clusters[0].bridge is none
  for i in 1..groups.size {
    Cluster { bridge, struck_before, .. } = network.clusters[i]
    @check_hint(team, largest, groups[i], bridge)
    expect struck_before
      == if bridge is some(:to_ride(edge)) {
        @model.struck_before(stop_of(edge.from), stop_of(edge.to))
      } else {
        none
      }
  }
}

fn Game.check_hint(self, team: Int, largest: [Int], other: [Int], hint: networks.Bridge?) {
  pairs = largest.flat_map(from => other.map(to => (from, to)))
  free = pairs.filter(((from, to)) => @model.is_free(from, to))
  waiting = pairs.filter(((from, to)) => @model.links.any(link => {
    link.is_waiting() and link.logged.team == team and link.joins(from, to)
  }))

  is_shut = largest.all(stop => @model.retired[stop]) or other.all(stop => @model.retired[stop])
  match hint else panic("every cluster but the largest has a hint") {
    :waiting(edge) => expect waiting.has((stop_of(edge.from), stop_of(edge.to)))
    :to_ride(edge) => {
      (from, to) = (stop_of(edge.from), stop_of(edge.to))
      expect waiting.is_empty() and free.has((from, to))
      expect free.map(((a, b)) => model.squared_distance(a, b)).min()
        == model.squared_distance(from, to)
      expect @model.with_link(team, from, to).score(team) == largest.size + other.size
    }
    :roundabout => expect waiting.is_empty() and free.is_empty() and not is_shut
    :all_retired => expect waiting.is_empty() and is_shut
  }
}

fn Game.check_preview(self, rider: Int, from: Int, to: Int) {
  team = @model.teams[rider]
  is_free = @model.may_log(rider, from, to)
  offered =
    @model.links.first_where(link => link.joins(from, to) and @model.may_confirm(rider, link))
  match @riders[rider].send(Server.rides.outlook(id_of(from), id_of(to))) {
    :free(gain, warning) => {
      expect warning == @model.struck_before(from, to)
      later = @model.with_link(team, from, to)
      expect is_free
        and gain == Gain {
          score: @model.score(team),
          score_then: later.score(team),
          merges_clusters: later.clusters(team).size < @model.clusters(team).size,
        }
    }
    :confirmable(link) => expect offered?.id == link.id
    :refused(_) => expect not is_free and offered is none
  }
}

fn Game.check_desk(self) {
  shown = @admin.send(Server.tips.list())
  expect shown.size == @model.reports.size
  for i, report in @model.reports {
    PlainLink { id, from, to, logged, .. } = report.link
    standing = @model.links.first_where(link => link.joins(from, to) and not link.is_struck)
    expect shown[i].sender == rider_names[report.sender] and shown[i].link?.id == standing?.id
    if @model.links.any(link => link.id == id) {
      expect shown[i].taken_back is none
    } else {
      expect shown[i].taken_back is some(gone)
        and (gone.from, gone.to, gone.team, gone.rider)
          == ("Stop {from}", "Stop {to}", team_names[logged.team], rider_names[logged.rider])
    }
  }
}

// The queue of links to confirm, as each rider sees it, and the spreadsheet.
fn Game.check_lists(self) {
  waiting = @model.links.filter(link => link.is_waiting())
  for rider, client in @riders {
    shown = client.send(Server.links.waiting())
    expect shown.map(link => link.trip.map(stop_of))
      == waiting.map(link => if @model.may_confirm(rider, link) { copy link.route } else { [] })
    expect shown.map(link => link.may_undo_trip)
      == waiting.map(link => not @model.undoable(rider, link).is_empty())
    expect shown.map(link => (copy link.id, link.may_confirm, link.may_take_back)) == waiting.map(
      link => (copy link.id, @model.may_confirm(rider, link), @model.may_take_back(rider, link))
    )
  }

  rows = @admin.get("/links.csv").body.replace("\"", "").lines()[1..].map(line => {
    cells = line.split(',').list()
    "{cells[0]} to {cells[3]}, by {cells[6]}"
  })

  expect rows == @model.links.filter(link => link.counts()).map(link => {
    "Stop {link.from} to Stop {link.to}, by {team_names[link.logged.team]}"
  })
}
