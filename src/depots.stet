// The depots along the highway, which a fleet manager lists in order.
import calls
import server/backend { Staff, Tx, User }
import ./records
import ./spelling
import ./state { State }

pub type DepotName = records.DepotName

pub data Depot { key id: Text, name: DepotName }

export query list(_: User, db: State) -> List<Depot> {
  db.highway.map(id => Depot { id, name: db.depot_name(id) })
}

// Adds a depot at the end of the highway, and returns its id.
export mutation add(_: Staff, edit db: State, edit tx: Tx, name: DepotName) -> Text {
  id = tx.new_id()
  check_name_is_free(db, id, name)
  db.depot_names.insert(id, name)
  db.highway.push(id)
  id
}

fn check_name_is_free(db: State, id: Str, name: Str) {
  wanted = spelling.key(name)
  if db.highway.any(other => other != id and spelling.key(db.depot_name(other)) == wanted) {
    fail calls.invalid("There's already a depot with that name.", field: "name")
  }
}
