// The coming loads, as dispatchers book them.
import calls
import time { Date }
import server/backend { Tx }
import ./access
import ./calendar
import ./reckoning
import ./records { Booking, Load, Note }
import ./state { State }

pub const max_days_ahead = 14

// The page names the depot, in case the user's desk has moved since. Returns the booking's id.
export mutation book(
  edit db: State,
  edit tx: Tx,
  from: Text,
  to: Text,
  day: Date,
  cargo: Note = "",
) -> Text {
  claim if (old db).is_valid() {
    succeeds
      == (old db.desks.row(old tx.user_id) == from
        and old db.highway.has(to)
        and to != from
        and 0 <= time.epoch_day(day) - time.epoch_day(calendar.day_of(old tx.now)) <= 14)
  }

  claim if succeeds {
    old db.bookings.row(result) is none
      and db.bookings.row(result) == Booking { load: Load { from, to, day, cargo } }
  }

  access.check_may_book(db, tx.user_id, from)
  _ = access.depot(db, to)
  if to == from {
    fail calls.invalid("A load has to go to another depot.", field: "to")
  }

  days_ahead = time.days_between(calendar.day_of(tx.now), day)
  if days_ahead < 0 or days_ahead > max_days_ahead {
    fail calls.invalid("Choose a day from today to {max_days_ahead} days ahead.", field: "day")
  }

  id = tx.new_id()
  db.bookings.insert(id, Booking { load: Load { from, to, day, cargo } })
  id
}

// A booking's load never changes, so its id says all that the dispatcher saw.
export mutation cancel(edit db: State, edit tx: Tx, id: Text) {
  claim succeeds == reckoning.waits_at_own_depot(old db, old tx.user_id, id)
  claim if succeeds { db.bookings.row(id)?.progress == some(:canceled) }

  load = access.load_to_send_or_cancel(db, tx.user_id, id)
  db.bookings.put(id, Booking { load, progress: :canceled })
  db.end_keeping_for(id)
}
