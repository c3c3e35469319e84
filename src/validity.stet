// What's true of all the saved rows at once. `State.invariants` is proved to keep it true.
part of state

// No rider or link refers to something that isn't there. The queries count on that.
pub spec fn State.is_valid(self) -> Bool {
  @riders_have_teams() and @links_have_stops() and @links_have_riders()
}

// This link's stops, riders and teams are all saved.
pub spec fn State.knows(self, link: Link) -> Bool {
  @stops.row(link.from) is not none
    and @stops.row(link.to) is not none
    and @knows_ride(link.logged)
    and if link.confirmed is some(ride) { @knows_ride(ride) }
}

spec fn State.knows_ride(self, ride: records.Ride) -> Bool {
  @riders.row(ride.rider_id) is not none and @teams.row(ride.team_id) is not none
}

pub proof fn new_state_is_valid() { claim State {}.is_valid() }

spec fn State.riders_have_teams(self) -> Bool {
  every user_id: Text {
    if @riders.row(user_id) is some(rider) { @teams.row(rider.team_id) is not none }
  }
}

spec fn State.links_have_stops(self) -> Bool {
  every id: Text {
    if @links.row(id) is some(link) {
      @stops.row(link.from) is not none and @stops.row(link.to) is not none
    }
  }
}

// Whoever logged or confirmed a link is on the team that they did it for.
spec fn State.links_have_riders(self) -> Bool {
  every id: Text {
    if @links.row(id) is some(link) {
      @riders.row(link.logged.rider_id)?.team_id == link.logged.team_id
        and if link.confirmed is some(ride) { @riders.row(ride.rider_id)?.team_id == ride.team_id }
    }
  }
}
