// The stop list. Coordinators also get the buttons that change it.
import calls
import fields
import icons { Icon }
import extra/data_table
import widgets/dialog
import ../../share/spelling { without_hidden }
import ../../src/account
import ../../src/stops { Stop }
import ./city_map { CityMap, dot_for }
import ./layout { Shell }
import ./presses { new_press }
import ./stop_forms { NewStopDialog, StopEditor }
import ./tip_button { MissingStopButton }

view StopsScreen() at "/stops" in Shell {
  live all_stops = await Server.stops.list()
  live is_coordinator = await Server.account.is_coordinator()
  var is_adding = false
  var editing_id: Int? = none

  <title>"Stops"</title>
  <header>
    <hgroup>
      <h1>"Stops"</h1>
      <p>"{@all_stops.count(stop => not stop.is_retired).with_noun("stop", "stops")} in play"</p>
    </hgroup>
    if @is_coordinator {
      <button class="primary" on.click={@is_adding = true}>
        <Icon name={icons.plus}/>
        "Add a stop"
      </button>
    } else {
      <MissingStopButton/>
    }
  </header>
  if @all_stops.is_empty() {
    <NoStops is_coordinator={@is_coordinator}/>
  } else {
    <div class="beside">
      <CityMap
        label="Map of the stops"
        dots={@all_stops.map(stop => dot_for(stop, if stop.is_retired { none } else { 0 }))}
        focus={@all_stops.map(stop => stop.position)}
      />
      <StopTable
        all_stops={@all_stops}
        is_coordinator={@is_coordinator}
        on.edit={@editing_id = value}
      />
    </div>
  }
  if @is_adding {
    <NewStopDialog others={@all_stops} on.close={@is_adding = false}/>
  }
  if @all_stops.first_where(stop => @editing_id == stop.id) is some(stop) {
    <StopEditor
      stop={stop}
      others={@all_stops.filter(other => other.id != stop.id)}
      on.close={@editing_id = none}
    />
  }
}

view NoStops(is_coordinator: Bool) {
  <div class="empty">
    <Icon name={icons.map_pin}/>
    <p>"There are no stops yet."</p>
    if is_coordinator {
      <button on.click={await Server.stops.add_well_known(_press: new_press())}>
        "Load Accra's main stops"
      </button>
    } else {
      <p>"A coordinator will add them soon."</p>
    }
  </div>
}

// The table's search reads these fields, and an old stop's own name may have a hidden character.
data Row { plain_name: Text, stop: Stop }
Row is fields.Fields

view StopTable(all_stops: List<Stop>, is_coordinator: Bool, on.edit: Int) {
  live rows = all_stops.map(stop => Row { plain_name: without_hidden(stop.name), stop })
  live columns = stop_columns(is_coordinator)
  live table = data_table.table(@rows, row => "{row.stop.id}", @columns, is_paged: false)

  <div class="stack">
    <data_table.Search table={@table}/>
    <data_table.Table table={@table} label="Stops" cards={false} class="stop-table">
      view cell(row, field) {
        stop = row.stop
        match field {
          "plain_name" => {
            <strong>{stop.name}</strong>
            if stop.is_retired { " " <span class="badge">"Retired"</span> }
          }
          "actions" => <StopButtons stop={stop} on.edit={on.edit(stop.id)}/>
          else => "{@table.cell_text(row, field)}"
        }
      }
    </data_table.Table>
  </div>
}

fn stop_columns(is_coordinator: Bool) -> List<data_table.Column> {
  var columns: List<data_table.Column> = [
    data_table.column("plain_name", "Stop", cell_class: "wrap", also_shows: ["stop.name"]),
  ]
  if is_coordinator {
    columns.push(data_table.actions_column("Changes", width: 200))
  }

  columns
}

view StopButtons(stop: Stop, on.edit) {
  live decision = calls.deciding_on(stop)
  live verb = if stop.is_retired { "Reopen" } else { "Retire" }

  <div class="row-buttons">
    <button class="ghost small" aria-label="Edit {stop.name}" on.click={on.edit()}>"Edit"</button>
    <button
      class="ghost small"
      aria-label="{@verb} {stop.name}"
      on.click={await Server.stops.set_retired(stop.id, not stop.is_retired, _press: new_press())}
    >
      {@verb}
    </button>
    <button
      class="ghost small"
      aria-label="Delete {stop.name}"
      on.click={
        if await dialog.confirm("Delete {stop.name}?", accept: "Delete", is_destructive: true) {
          await Server.stops.delete(@decision.seen)
        }
      }
    >
      "Delete"
    </button>
  </div>
}
