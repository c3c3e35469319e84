// The stop list, which coordinators keep and everyone reads.
import extra/text_order
import server/backend { User }
import ../share/position { Position }
import ./records
import ./state { State }

pub data Stop { key id: Int, name: Text, position: Position, is_retired: Bool }

// Gives every stop, in order of name.
export query list(_user: User, db: State) -> List<Stop> {
  var found = db.stops.all().map(row => shown(row.key(), row.value()))
  text_order.sort_by(edit found, stop => stop.name)
  found
}

fn shown(id: Int, saved: records.Stop) -> Stop {
  Stop { id, name: saved.name, position: saved.position, is_retired: saved.is_retired }
}
