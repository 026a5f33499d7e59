// A made-up fleet between Tokyo and Fukuoka, for a fleet manager who wants to try the board.
import calls
import server/backend { Staff, Tx }
import ./calendar
import ./records { DepotName, Details, Trailer, TrailerNumber }
import ./state { State }

const depot_names: List<DepotName> = [
  "Tokyo", "Shizuoka", "Nagoya", "Kyoto", "Osaka", "Okayama", "Hiroshima", "Fukuoka",
]

// Each trailer's home, where it stands, and the days until its inspection.
const fleet: List<(Int, Int, Int)> = [
  (0, 0, 2), (0, 2, 2), (0, 4, 7), (0, 1, 45), (0, 6, 31), (0, 0, 83),
  (1, 0, 24), (1, 2, 5), (1, 3, 58), (1, 7, 4),
  (2, 2, 67), (2, 0, 4), (2, 4, 38), (2, 5, 16),
  (3, 2, 41), (3, 3, 12), (3, 6, 73),
  (4, 2, 19), (4, 4, 1), (4, 0, 52), (4, 7, 27),
  (5, 1, 9), (5, 4, 61), (5, 5, 35),
  (6, 2, 6), (6, 3, 22), (6, 7, 88),
  (7, 4, 3), (7, 0, 29), (7, 5, 48), (7, 7, 76),
]

export mutation load(_: Staff, edit db: State, edit tx: Tx) {
  if not db.highway.is_empty() {
    fail calls.invalid("The sample only goes on a highway that has no depots.")
  }

  for name in depot_names {
    id = tx.new_id()
    db.depot_names.insert(id, name)
    db.highway.push(id)
  }

  for index, (home, at, days_left) in fleet {
    details = Details {
      number: TrailerNumber.of("TR-{101 + index}") else panic("that's short enough"),
      home: db.highway[home],
      inspection: calendar.days_after(calendar.day_of(tx.now), days_left),
    }

    db.trailers.insert(tx.new_id(), Trailer { details, place: :standing(db.highway[at]) })
  }
}
