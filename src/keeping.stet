// Keeping a trailer for a booked load, so that the yard crew can get it ready.
import calls { Seen }
import server/backend { Tx }
import ./access
import ./reckoning
import ./state { State }

// A load and the trailer that's kept for it, as a dispatcher saw them.
pub data Keeping { key load: Text, trailer: Text? }

// This lets go of any other trailer that's kept for the load. It doesn't ask whether the run would
// leave this one time to get home, since that can change by the day. The plan does.
export mutation keep(edit db: State, edit tx: Tx, seen: Seen<Keeping>, trailer: Text) {
  claim succeeds
    == (may_change(old db, old tx.user_id, seen.value)
      and old db.desks.row(old tx.user_id) is some(desk)
      and reckoning.stands_at(old db, trailer, desk)
      and (old db.keepings.row(trailer) else seen.value.load) == seen.value.load)
  claim if succeeds { keeps_only(old db, db, seen.value.load, trailer) }
  claim identical(db.entries, old db.entries)

  load = seen.value.load
  from = access.load_to_keep_for(db, tx.user_id, load).from
  (saved, yard) = access.standing_trailer(db, trailer)
  if yard != from {
    fail calls.invalid("{saved.details.number} isn't in the yard at {db.depot_name(from)}.")
  }

  if db.keepings.get(trailer) is some(other) and other != load {
    fail calls.invalid("{saved.details.number} is already kept for another load.")
  }

  check_unchanged(db, seen)
  db.end_keeping_for(load)
  db.keepings.put(trailer, load)
}

export mutation let_go(edit db: State, edit tx: Tx, seen: Seen<Keeping>) {
  claim succeeds == may_change(old db, old tx.user_id, seen.value)
  claim if succeeds { keeps_only(old db, db, seen.value.load, none) }
  claim identical(db.entries, old db.entries)

  _ = access.load_to_keep_for(db, tx.user_id, seen.value.load)
  check_unchanged(db, seen)
  db.end_keeping_for(seen.value.load)
}

fn check_unchanged(db: State, seen: Seen<Keeping>) {
  load = seen.value.load
  seen.check_unchanged(
    Keeping { load, trailer: db.kept_trailer(load) },
    message: "This load's kept trailer has just changed. Check it, and try again.",
  )
}

// ## What the claims mean

// The load waits at the user's depot, and its kept trailer is the one that they saw.
spec fn may_change(db: State, user_id: Str, seen: Keeping) -> Bool {
  is_as_seen = match seen.trailer {
    some(id) => db.keepings.row(id) == seen.load
    none => every id: Text { db.keepings.row(id) != seen.load }
  }

  is_as_seen and reckoning.waits_at_own_depot(db, user_id, seen.load)
}

// Just this trailer is now kept for the load, and every other load's is as it was.
spec fn keeps_only(before: State, after: State, load: Str, trailer: Text?) -> Bool {
  every id: Text {
    if trailer == id {
      after.keepings.row(id) == load
    } else if before.keepings.row(id) == load {
      after.keepings.row(id) is none
    } else {
      after.keepings.row(id) == before.keepings.row(id)
    }
  }
}
