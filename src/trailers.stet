// The fleet, which a fleet manager lists.
import calls { Edit, Seen }
import server/backend { Now, Staff, Tx, User }
import ./access
import ./calendar
import ./outlook { Outlook, Trailer }
import ./records { Details }
import ./spelling
import ./state { State }

export query list(_: User, db: State, now: Now) -> List<Outlook> {
  outlook.of_fleet(db, calendar.day_of(now))
}

// `standing_at` is none for a trailer that's at home. Returns its id.
export mutation add(
  _: Staff,
  edit db: State,
  edit tx: Tx,
  details: Details,
  standing_at: Text?,
) -> Text {
  id = tx.new_id()
  check_details(db, id, details)
  depot = standing_at else details.home
  _ = access.depot(db, depot)
  db.trailers.insert(id, records.Trailer { details, place: :standing(depot) })
  id
}

fn check_details(db: State, id: Str, details: Details) {
  _ = access.depot(db, details.home)
  if db.trailers.find(it => it.number, spelling.key(details.number)) is some((other, _))
      and other != id {
    fail calls.invalid("Another trailer has that number.", field: "number")
  }
}
