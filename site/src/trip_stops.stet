// The stops of a trip, which a rider lists in riding order.
import icons { Icon }
import widgets/combobox { Combobox }
import ../../src/stops { Stop }
import ./ride_form { Suggestion, stop_named, suggestions }

// A stop can be deleted while it's in the form.
pub fn stop_name(all_stops: [Stop], id: Int) -> Text {
  all_stops.first_where(stop => stop.id == id)?.name else "A deleted stop"
}

// `typed` is what's in the field that adds a stop. That's at the end, unless one is being inserted.
pub view TripStops(all_stops: List<Stop>, edit trip: List<Int>, edit typed: Text) {
  var gap: Int? = none
  live position = min(@gap else @trip.size, @trip.size)

  fn move_field(to: Int?) {
    @gap = to
    Window.focus("next-stop")
  }

  fn add(stop: Stop) {
    at = @position
    @trip.insert(at, stop.id)
    @typed = ""
    move_field(none)
  }

  fn remove(at: Int) {
    _ = @trip.remove(at)
    @gap = none
  }

  fn turn_around() {
    @trip.reverse()
    @gap = none
  }

  <ol class="trip-stops">
    // The server refuses a stop that's listed twice, and the rider can then remove either.
    for at, id in @trip key (id, @trip[..at].count(other => other == id)) {
      name = stop_name(all_stops, id)
      <li>
        if at == @position {
          <NextStop
            label="Stop before {name}"
            all_stops={all_stops}
            typed={edit @typed}
            on.pick={add(value)}
          />
        }
        <div class="row">
          <span>{name}</span>
          <button
            class="ghost icon"
            aria-label="Insert a stop before {name}"
            aria-expanded={at == @position}
            on.click={move_field(if at == @position { none } else { at })}
          >
            <Icon name={icons.plus}/>
          </button>
          <button class="ghost icon" aria-label="Remove {name}" on.click={remove(at)}>
            <Icon name={icons.x}/>
          </button>
        </div>
      </li>
    }
  </ol>
  if @position == @trip.size {
    <NextStop
      label={if @trip.is_empty() { "First stop" } else { "Next stop" }}
      all_stops={all_stops}
      typed={edit @typed}
      on.pick={add(value)}
    />
  }
  if @trip.size > 1 {
    <button on.click={turn_around()}><Icon name={icons.arrow_down_up}/>"Reverse"</button>
  }
}

view NextStop(label: Str, all_stops: List<Stop>, edit typed: Text, on.pick: Stop) {
  live named = stop_named(all_stops, @typed)
  live options = suggestions(all_stops, @typed, @named)

  // Enter only gets past the field if its list is closed.
  <label on.keydown.enter={if @named is some(stop) { on.pick(stop) }}>
    {label}
    <Combobox
      id="next-stop"
      text={@typed}
      options={@options}
      mode={:auto_highlight}
      placeholder="Type a stop's name"
      no_options="No stop has that name."
      on.input={@typed = value}
      on.pick={on.pick(value)}
    >
      view row(stop) { <Suggestion stop={stop}/> }
    </Combobox>
  </label>
}
