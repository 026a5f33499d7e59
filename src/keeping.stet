// Keeping a trailer for a booked load, so that the yard crew can get it ready.
import calls { Seen }
import server/backend { Tx }
import ./access
import ./state { State }

// A load and the trailer that's kept for it, as a dispatcher saw them.
pub data Keeping { key load: Text, trailer: Text? }

// This lets go of any other trailer that's kept for the load. It doesn't ask whether the run would
// leave this one time to get home, since that can change by the day. The plan does.
export mutation keep(edit db: State, edit tx: Tx, seen: Seen<Keeping>, trailer: Text) {
  load = seen.value.load
  from = access.load_to_keep_for(db, tx.user_id, load).from
  (saved, yard) = access.standing_trailer(db, trailer)
  if yard != from {
    fail calls.invalid("{saved.details.number} isn't in the yard at {db.depot_name(from)}.")
  }

  if db.keepings.get(trailer) is some(other) and other != load {
    fail calls.invalid("{saved.details.number} is already kept for another load.")
  }

  check_unchanged(db, seen)
  db.end_keeping_for(load)
  db.keepings.put(trailer, load)
}

export mutation let_go(edit db: State, edit tx: Tx, seen: Seen<Keeping>) {
  _ = access.load_to_keep_for(db, tx.user_id, seen.value.load)
  check_unchanged(db, seen)
  db.end_keeping_for(seen.value.load)
}

fn check_unchanged(db: State, seen: Seen<Keeping>) {
  load = seen.value.load
  seen.check_unchanged(
    Keeping { load, trailer: db.kept_trailer(load) },
    message: "This load's kept trailer has just changed. Check it, and try again.",
  )
}
