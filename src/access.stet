// Who may do what. Queries and mutations get their rows from these functions, and don't test the
// user themselves. An export that takes `Staff` is for coordinators.
import calls
import ./records { Stop }
import ./state { State }

pub fn stop(db: State, id: Int, field: Str? = none) -> Stop {
  db.stops.get(id) else fail calls.invalid("That stop is no longer on the list.", field: field)
}
