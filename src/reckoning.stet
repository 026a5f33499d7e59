// What the claims on queries and mutations mean, in terms of the saved rows. None of this is built,
// and it shares nothing with the code that it judges.
import time { Date }
import ./ranking { Position, Situation }
import ./records { Trailer }
import ./state { State }

// In a valid state, every depot that a trailer or an open run names has a position.
pub spec fn position(db: State, depot: Str) -> Position { db.highway.find(depot) else 0 }

// Where a trailer stands, or else where its run ends.
pub spec fn depot_of(db: State, trailer: Trailer) -> Text {
  match trailer.place {
    :standing(yard) => yard
    :on_run(id) => db.runs.row(id)?.departure.to else ""
  }
}

// One on the road can't start for home before it's expected, nor before today.
pub spec fn free_on(db: State, today: Date, trailer: Trailer) -> Date {
  if trailer.place is :on_run(id)
      and db.runs.row(id) is some(run)
      and run.departure.expected > today {
    return run.departure.expected
  }

  today
}

pub spec fn situation(db: State, today: Date, trailer: Trailer) -> Situation {
  Situation {
    at: position(db, depot_of(db, trailer)),
    home: position(db, trailer.details.home),
    days_left: time.days_between(free_on(db, today, trailer), trailer.details.inspection),
  }
}

pub spec fn stands_at(db: State, id: Str, depot: Str) -> Bool {
  db.trailers.row(id) is some(trailer) and trailer.place == :standing(depot)
}

// If it left today, and went home from there at one depot a day, it would be in time.
pub spec fn has_time_for(db: State, today: Date, id: Str, to: Str) -> Bool {
  db.trailers.row(id) is some(trailer)
    and trailer.place is :standing(yard)
    and days_apart(db, yard, to) + days_apart(db, to, trailer.details.home)
      <= time.epoch_day(trailer.details.inspection) - time.epoch_day(today)
}

pub spec fn days_apart(db: State, one: Str, other: Str) -> Int {
  (position(db, one) - position(db, other)).abs()
}

pub spec fn waits_at_own_depot(db: State, user_id: Str, booking: Str) -> Bool {
  db.bookings.row(booking) is some(it)
    and it.progress is :waiting
    and db.desks.row(user_id) == it.load.from
}
