// Every run that has left, as the screens show it.
import time { Date }
import server/backend { Now, User }
import ./account
import ./calendar
import ./records { Outcome, Purpose, Run }
import ./state { State }

// Depots and people are given by name. `trailer_id` is none if the trailer has been removed.
pub data LoggedRun {
  key id: Text,
  trailer_id: Text?,
  number: Text,
  from: Text,
  to: Text,
  purpose: Purpose,
  cargo: Text,
  sent: Stamp,
  expected: Date,
  days_to_go: Int,
  ended: (Outcome, Stamp)?,
}

// `day` is the date in Japan.
pub data Stamp { by: Text, at: Moment, day: Date }

// `next` is what to pass as `before` for the following page, if there is one.
pub data RunPage { runs: List<LoggedRun>, next: Text? }

const page_size = 30

// Gives the newest runs first, either of one trailer or of them all.
export query page(_: User, db: State, now: Now, trailer: Text?, before: Text?) -> RunPage {
  (today, cursor) = (calendar.day_of(now), before else "")
  found = if trailer is some(only) {
    own_runs = db.runs.all_with_key(it => it.trailer, only).reversed()
    own_runs.page(cursor, page_size, (id, run) => shown(db, today, id, run))
  } else {
    db.runs.all().reversed().page(cursor, page_size, (id, run) => shown(db, today, id, run))
  }

  RunPage { runs: found.items, next: found.next }
}

pub fn shown(db: State, today: Date, id: Str, run: Run) -> LoggedRun {
  departure = run.departure
  trailer = db.trailers.get(departure.trailer)
  LoggedRun {
    id,
    trailer_id: if trailer is none { none } else { departure.trailer },
    number: trailer?.details.number else departure.trailer_number,
    from: db.depot_name(departure.from),
    to: db.depot_name(departure.to),
    purpose: departure.purpose,
    cargo: departure.cargo,
    sent: stamp(db, departure.by, departure.at),
    expected: departure.expected,
    days_to_go: time.days_between(today, departure.expected),
    ended: run.ending.map(it => (it.outcome, stamp(db, it.by, it.at))),
  }
}

pub fn stamp(db: State, user_id: Str, at: Moment) -> Stamp {
  Stamp { by: account.name_of(db, user_id), at, day: calendar.day_of(at) }
}
