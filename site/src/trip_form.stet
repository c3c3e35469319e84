// The form that logs a whole trip, and confirms the links along it.
import calls
import widgets/dialog
import widgets/toasts
import ../../src/clusters { Edge }
import ../../src/rides
import ../../src/stops { Stop }
import ../../src/trips { Line, Preview }
import ./layout { Field }
import ./link_parts { StrikeWarning }
import ./presses { new_press }
import ./ticks { Tick, choices_along }
import ./trip_stops { TripStops, stop_name }

// `trip` has the ids of its stops.
pub view TripForm(
  all_stops: List<Stop>,
  edit trip: List<Int>,
  edit ticks: List<Tick>,
  edit note: Text,
) {
  var typed = ""

  // `shown` is the preview at the press. The screen may follow a change while the question is open.
  fn save(shown: Preview) {
    if not @typed.is_blank() {
      fail calls.invalid("Choose “{@typed.trim()}” from the list of stops, or clear it.")
    }

    checked_note =
      rides.Note.of(copy @note) else fail calls.invalid("Keep the note to 200 characters.")
    stop_ids = copy @trip
    if not await has_ridden(all_stops, shown.lines) { return }
    await Server.trips.save(stop_ids, shown.plan, checked_note, _press: new_press())
    toasts.show(
      "Logged {shown.plan.logs.size}, confirmed {shown.plan.confirms.size}.",
      kind: :success,
    )
    if @trip == stop_ids { (@trip, @ticks, @note) = ([], [], "") }
  }

  <div id="trip" class="card stack" tabindex="-1">
    <h2>"Log a trip"</h2>
    if @trip.is_empty() {
      <p class="muted">"List the stops that you passed, in riding order."</p>
    }

    // This is outside the form, so that Enter adds a stop, and never saves the trip.
    <TripStops all_stops={all_stops} trip={edit @trip} typed={edit @typed}/>
    if not @trip.is_empty() {
      <TripPreview
        all_stops={all_stops}
        trip={@trip}
        ticks={edit @ticks}
        note={edit @note}
        on.save={await save(value)}
      />
    }
  </div>
}

// Asks about the ticked Confirm lines, if there are any.
fn has_ridden(all_stops: [Stop], lines: [Line]) -> Bool {
  names = lines
    .filter(line => line.is_ticked and line.offer is :confirm(_))
    .map(line => edge_name(all_stops, line.edge))
  if names.is_empty() { return true }
  await dialog.confirm(
    if names.size == 1 { "Did you ride this link?" } else { "Did you ride these links?" },
    detail: "{names.join("; ")}. Confirm only what you rode yourself, in either direction. This can't be undone.",
    accept: if names.size == 1 { "Yes, I rode it" } else { "Yes, I rode them" },
  )
}

fn edge_name(all_stops: [Stop], edge: Edge) -> Text {
  "{stop_name(all_stops, edge.from)} – {stop_name(all_stops, edge.to)}"
}

view TripPreview(
  all_stops: List<Stop>,
  trip: List<Int>,
  edit ticks: List<Tick>,
  edit note: Text,
  on.save: Preview,
) {
  live preview = Server.trips.preview(trip, choices_along(trip, @ticks))
  live latest = calls.keep_previous(@preview)

  // A plain tick isn't kept, so that a leg which is struck later still starts unticked.
  fn choose(line: Line, is_ticked: Bool) {
    @ticks.retain(tick => not is_about(tick, line))
    if not is_ticked or line.offer is :log(some(_)) {
      @ticks.push(Tick { edge: line.edge, is_on: is_ticked })
    }
  }

  <form key={1} on.submit={if @preview is some(shown) { await on.save(shown) }}>
    if trip.size == 1 {
      <p class="muted" role="status">"Add the next stop."</p>
    } else if @preview.failure is some(refusal) {
      <p class="alert warning" role="status">{refusal.message}</p>
    } else if @latest.value is some(shown) {
      <ul class="trip-lines" aria-busy={@latest.is_stale}>
        for line in shown.lines key (line.edge.from, line.edge.to) {
          <TripLine
            line={line}
            name={edge_name(all_stops, line.edge)}
            is_ticked={if @latest.is_stale { will_be_ticked(line, @ticks) } else { line.is_ticked }}
            on.choose={choose(line, value)}
          />
        }
      </ul>
      <p class="alert" role="status" aria-busy={@latest.is_stale}>{describe(shown)}</p>
    }
    <Field
      label="Note for each new link (optional)"
      value={edit @note}
      maxlength="200"
      placeholder="The fare, or where to board"
    />

    // Until the new preview has come, its ticked lines haven't been shown.
    <button class="primary" disabled={@preview is none}>"Save the trip"</button>
  </form>
}

fn is_about(tick: Tick, line: Line) -> Bool {
  tick.edge == line.edge or (tick.edge.to, tick.edge.from) == (line.edge.from, line.edge.to)
}

// A tick has to show at once, before the new preview has come.
fn will_be_ticked(line: Line, ticks: [Tick]) -> Bool {
  ticks.first_where(tick => is_about(tick, line))?.is_on else (line.offer is not :log(some(_)))
}

view TripLine(line: Line, name: Str, is_ticked: Bool, on.choose: Bool) {
  <li>
    if line.offer is :skip(reason) {
      <div class="muted"><b>"Skip"</b> " {name}" <small>{reason}</small></div>
    } else {
      <label>
        <input type="checkbox" checked={is_ticked} on.change={on.choose(checked)}/>
        <span>
          <b>
            {if line.offer is :log(_) { "Log" } else { "Confirm" }}
          </b>
          " {name}"
        </span>
      </label>
      if line.offer is :log(struck_before) { <StrikeWarning reason={struck_before}/> }
    }
  </li>
}

fn describe(shown: Preview) -> Text {
  bonus = shown.plan.confirms.size
  earned: Text = if bonus == 0 {
    "You'd earn no bonus points."
  } else {
    "You'd earn {bonus.with_noun("bonus point", "bonus points")}."
  }

  if shown.score_then > shown.score {
    "{earned} Once your new links are confirmed, your score goes from {shown.score} to {shown.score_then} stops."
  } else {
    "{earned} Your score would stay at {shown.score} stops for now."
  }
}
