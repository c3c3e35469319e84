// The stop list, which coordinators keep and everyone reads.
import calls { Edit, Seen }
import fields
import extra/text_order
import server/backend { Staff, User }
import ../share/position { Position }
import ../share/spelling { name_key }
import ./access
import ./names
import ./records { Name }
import ./state { State }
import ./well_known_stops { well_known_stops }

pub data Stop { key id: Int, name: Name, position: Position, is_retired: Bool }
pub Stop is fields.Fields

// What a coordinator types.
pub data Details { name: Name, position: Position }

// Gives every stop, in order of name.
export query list(_user: User, db: State) -> List<Stop> {
  var found = db.stops.all().map(row => shown(row.key(), row.value()))
  text_order.sort_by(edit found, stop => stop.name)
  found
}

fn shown(id: Int, saved: records.Stop) -> Stop {
  Stop { id, name: saved.name, position: saved.position, is_retired: saved.is_retired }
}

export mutation add(_: Staff, edit db: State, details: Details, _press: Text = "") {
  name = names.tidy(details.name)
  check_name_is_free(db, name)
  insert(edit db, records.Stop { name, position: details.position })
}

// Adds whichever of Accra's best-known stops aren't listed yet.
export mutation add_well_known(_: Staff, edit db: State, _press: Text = "") {
  for stop in well_known_stops {
    invariant every id: Int {
      (old db).stops.row(id) is none or db.stops.row(id) is not none
    }

    if id_named(db, stop.name) is none { insert(edit db, stop) }
  }
}

export mutation update(
  _: Staff,
  edit db: State,
  id: Int,
  change: Edit<Details>,
  _press: Text = "",
) -> Details {
  saved = access.stop(db, id)
  typed = change.over(Details { name: saved.name, position: saved.position })
  name = names.tidy(typed.name)
  check_name_is_free(db, name, own_id: id)
  db.stops.put(id, records.Stop { ..saved, name, position: typed.position })
  Details { name, position: typed.position }
}

export mutation set_retired(
  _: Staff,
  edit db: State,
  id: Int,
  is_retired: Bool,
  _press: Text = "",
) {
  db.stops.put(id, records.Stop { ..access.stop(db, id), is_retired })
}

export mutation delete(_: Staff, edit db: State, seen: Seen<Stop>) {
  id = seen.value.id
  seen.check_unchanged(shown(id, access.stop(db, id)))
  if db.links.count_by(it => it.stop, id) > 0 {
    fail calls.invalid("Links use that stop, so it can't be deleted. You can retire it instead.")
  }

  db.stops.remove(id)
}

fn insert(edit db: State, take stop: records.Stop) {
  db.last_stop_id += 1
  db.stops.insert(db.last_stop_id, stop)
}

fn id_named(db: State, name: Str) -> Int? {
  db.stops.find(it => it.name, name_key(name)).map(found => found.0)
}

fn check_name_is_free(db: State, name: Str, own_id: Int? = none) {
  if id_named(db, name) is some(id) and own_id != id {
    fail calls.invalid("There's already a stop with that name.", field: "name")
  }
}
