// The depots along the highway, which a fleet manager lists in order.
import calls { Edit, Seen }
import server/backend { Staff, Tx, User }
import ../share/spelling
import ./access
import ./records
import ./state { State }

pub type DepotName = records.DepotName

// Closing a depot that `is_between` two others shortens the road, so that's part of what was seen.
pub data Depot { key id: Text, name: DepotName, is_between: Bool }

pub data CountedDepot { depot: Depot, based: Int, standing: Int }

pub fn shown(db: State, id: Str) -> Depot {
  is_at_an_end = db.highway.first() == id or db.highway.last() == id
  Depot { id, name: db.depot_name(id), is_between: not is_at_an_end }
}

export query list(_: User, db: State) -> List<Depot> { db.highway.map(id => shown(db, id)) }

export query with_counts(_: Staff, db: State) -> List<CountedDepot> {
  db.highway.map(id => CountedDepot {
    depot: shown(db, id),
    based: db.trailers.count_by(it => it.home, id),
    standing: db.trailers.count_by(it => it.yard, id),
  })
}

// Adds a depot at the end of the highway, and returns its id.
export mutation add(_: Staff, edit db: State, edit tx: Tx, name: DepotName) -> Text {
  id = tx.new_id()
  check_name(db, id, name)
  db.depot_names.insert(id, name)
  db.highway.push(id)
  id
}

export mutation rename(_: Staff, edit db: State, id: Text, name: Edit<DepotName>) -> DepotName {
  _ = access.depot(db, id)
  new_name = name.over(db.depot_name(id))
  check_name(db, id, new_name)
  db.depot_names.put(id, new_name)
  new_name
}

// Puts a depot just before another, or else at the end.
export mutation move(_: Staff, edit db: State, id: Text, before: Text?) {
  if before == id { return }
  moved = db.highway.remove(access.depot(db, id))
  position = if before is some(next) { access.depot(db, next) } else { db.highway.size }
  db.highway.insert(position, moved)
}

export mutation close(_: Staff, edit db: State, seen: Seen<Depot>) {
  id = seen.value.id
  position = access.depot(db, id)
  seen.check_unchanged(shown(db, id))
  if db.has_waiting_load(id) {
    fail calls.invalid("{db.depot_name(id)} can't close while a load waits to go from or to it.")
  }

  if db.is_depot_in_use(id) {
    fail calls.invalid(
      "{db.depot_name(id)} can't close while a trailer is based there, stands there, or is on a run to or from it."
    )
  }

  _ = db.highway.remove(position)
  for person in db.desks.all().keys() {
    if db.desks.get(person) == id { db.desks.remove(person) }
  }
}

fn check_name(db: State, id: Str, name: Str) {
  if spelling.is_invisible(name) {
    fail calls.invalid("Enter a name that can be seen.", field: "name")
  }

  wanted = spelling.key(name)
  if db.highway.any(other => other != id and spelling.key(db.depot_name(other)) == wanted) {
    fail calls.invalid("There's already a depot with that name.", field: "name")
  }
}
