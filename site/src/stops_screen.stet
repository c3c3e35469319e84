// The stop list.
import ../../src/stops
import ./layout { Shell }

view StopsScreen() at "/" in Shell {
  live all_stops = await Server.stops.list()

  <h1>"Stops"</h1>
  if @all_stops.is_empty() { <p class="empty">"There are no stops yet."</p> }
  <ul class="list">
    for stop in @all_stops { <li>{stop.name}</li> }
  </ul>
}
