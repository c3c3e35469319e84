// What a rider has ticked or unticked in a trip, in a form that the address can hold.
import ../../src/clusters { Edge }
import ../../src/trips { Choice }

// It's written as "12-25-off".
pub data Tick { edge: Edge, is_on: Bool }

pub Tick is Shown {
  fn text(self) -> Text {
    "{@edge.from}-{@edge.to}-{if @is_on { "on" } else { "off" }}"
  }
}

pub Tick is FromText {
  fn read(text: Str) -> Tick? {
    [from, to, state] = text.split('-').list() else return none
    Tick { edge: Edge { from: try from.to_int(), to: try to.to_int() }, is_on: state == "on" }
  }
}

// The other ticks are kept in case their stops come back, but a preview doesn't need them.
pub fn choices_along(trip: [Int], ticks: [Tick]) -> List<Choice> {
  ticks
    .filter(tick => trip.has(tick.edge.from) and trip.has(tick.edge.to))
    .map(tick => Choice { edge: tick.edge, is_ticked: tick.is_on })
}
