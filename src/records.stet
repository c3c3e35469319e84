// The rows that the server saves. A form shows the message that follows each `where`.
import server/private_rows { Private }
import server/store
import ../share/position { Position }
import ../share/spelling { name_key }

pub type UserName = Text
  where not it.is_blank() and it.char_count() <= 100, "Enter a name of up to 100 characters."

pub type Name = Text
  where not it.is_blank() and it.char_count() <= 40, "Enter a name of up to 40 characters."

// ## Stops

// A retired stop takes no new links.
pub data Stop { name: Name, position: Position, is_retired: Bool = false }

pub data StopIndexes { name: store.Index<Text> }

pub StopIndexes is store.Indexes<Int, Stop> {
  fn add_keys(edit self, _id: Int, stop: Stop) { @name.add_unique(name_key(stop.name)) }
}

// ## Teams

// `color` is a number that the page turns into one.
pub data Team { name: Name, color: Int }

pub data TeamIndexes { name: store.Index<Text> }

pub TeamIndexes is store.Indexes<Text, Team> {
  fn add_keys(edit self, _id: Text, team: Team) { @name.add_unique(name_key(team.name)) }
}

// Someone who is on a team.
pub data Rider { team_id: Text }

pub data RiderIndexes { team: store.Index<Text> }

pub RiderIndexes is store.Indexes<Text, Rider> {
  fn add_keys(edit self, _user_id: Text, rider: Rider) { @team.add(rider.team_id) }
}

// Someone who has left a team. They may have joined it again since.
pub data Leaver {}

// ## Links

pub type Note = Text where it.char_count() <= 200, "Keep the note to 200 characters."

// One rider's trip along a link, and the team that they made it for.
pub data Ride { rider_id: Text, team_id: Text, at: Moment }

pub type Reason = Text
  where not it.is_blank() and it.char_count() <= 200, "Say why, in up to 200 characters."

pub data Strike { coordinator_id: Text, reason: Reason, at: Moment }

// `from` and `to` are stops, in the direction that the link was first ridden. If a trip logged it,
// `trip` has all of that trip's stops, in order. The others may have been deleted since. `trip_id`
// is new for each save of a trip, but the earliest trips were saved without one.
pub data Link {
  from: Int,
  to: Int,
  note: Note = "",
  logged: Ride,
  confirmed: Ride? = none,
  struck: Strike? = none,
  trip: List<Int> = [],
  trip_id: Text? = none,
}
  where from != to
    and confirmed?.team_id != logged.team_id
    and confirmed?.rider_id != logged.rider_id

pub type Status = waiting | confirmed | struck

pub fn Link.status(self) -> Status {
  if @struck is not none { return :struck }
  if @confirmed is none { :waiting } else { :confirmed }
}

// One save logged both links. If it gave them no id, the rest has to tell it from other saves.
pub fn Link.shares_trip(self, other: Link) -> Bool {
  not @trip.is_empty()
    and (@trip_id, @trip, @logged, @note) == (other.trip_id, other.trip, other.logged, other.note)
}

test "trips that were saved without an id are told apart by their rider, time, stops and note" {
  ride = Ride { rider_id: "ama", team_id: "red", at: Moment.epoch() }
  first = Link { from: 1, to: 2, logged: ride, trip: [1, 2, 3] }
  second = Link { ..first, from: 2, to: 3 }
  expect first.shares_trip(second)
  for other in [
    Link { ..second, logged: Ride { ..ride, rider_id: "abena" } },
    Link { ..second, logged: Ride { ..ride, at: ride.at + 1ms } },
    Link { ..second, trip: [1, 2, 3, 4] },
    Link { ..second, note: "5 cedis" },
    Link { ..second, trip_id: "newer" },
  ] {
    expect not first.shares_trip(other)
  }

  expect not Link { ..first, trip: [] }.shares_trip(Link { ..second, trip: [] })
}

// The same for both directions.
pub fn pair_key(a: Int, b: Int) -> (Int, Int) {
  claim result == (a, b) or result == (b, a)
  claim result.0 <= result.1

  (min(a, b), max(a, b))
}

pub data LinkIndexes {
  pair: store.Index<(Int, Int)>,  // A struck link gives up its pair.
  stop: store.Index<Int>,
  rider: store.Index<Text>,    // whoever logged it, and whoever confirmed it
  waiting: store.Index<Text>,  // whoever logged it, while it's waiting
}

pub LinkIndexes is store.Indexes<Text, Link> {
  fn add_keys(edit self, _id: Text, link: Link) {
    // The rules count by these keys, so they'd all pass if one were left out.
    claim if link.struck is none { @pair.has(pair_key(link.from, link.to)) }
    claim @stop.has(link.from) and @stop.has(link.to) and @rider.has(link.logged.rider_id)
    claim if link.confirmed is some(ride) { @rider.has(ride.rider_id) }
    claim every id: Text {
      @waiting.has(id)
        == ((old @waiting).has(id)
          or (id == link.logged.rider_id and link.confirmed is none and link.struck is none))
    }

    if link.struck is none { @pair.add_unique(pair_key(link.from, link.to)) }
    @stop.add(link.from)
    @stop.add(link.to)
    @rider.add(link.logged.rider_id)
    if link.confirmed is some(ride) { @rider.add(ride.rider_id) }
    if link.status() is :waiting { @waiting.add(link.logged.rider_id) }
  }
}

// ## Tips

pub type TipText = Text
  where not it.is_blank() and it.char_count() <= 300, "Write up to 300 characters."

// It's saved as a private row, which its sender owns.
pub data Tip { link_id: Text?, text: TipText, at: Moment }

pub data TipIndexes { sender: store.Index<Text>, link: store.Index<Text> }

pub TipIndexes is store.Indexes<Text, Private<Tip>> {
  fn add_keys(edit self, _id: Text, stored: Private<Tip>) {
    @sender.add(stored.owner)
    if copy stored.read_for_index(@link).link_id is some(id) { @link.add(id) }
  }
}

// What's kept of a reported link once it's taken back. Its stops and its team may be renamed or
// removed after that, so it has the names that they had then.
pub data TakenBack {
  from: Int,
  to: Int,
  from_name: Name,
  to_name: Name,
  team_name: Name,
  rider_id: Text,
  rider_name: Text,
}
