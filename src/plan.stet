// The plan for the waiting loads, as things stand now. This turns saved rows into scheduling's
// numbers, and its itineraries into what the screens show. None of it is saved.
import time { Date }
import server/backend { Now, User }
import ../share/spelling
import ./calendar
import ./outlook { Stop, Trailer }
import ./reckoning
import ./records { Booking }
import ./scheduling { Itinerary, Leg }
import ./state { State }

pub data Plan {
  loads: List<WaitingLoad>,
  empty_runs: List<EmptyRun>,
  next_runs: Map<Text, NextRun>,  // by trailer
}

// The `kept` trailer is the `planned` one, unless the load would leave it too few days to get home.
pub data WaitingLoad {
  key id: Text,
  from: Stop,
  to: Stop,
  day: Date,
  cargo: Text,
  planned: PlannedTrailer?,
  kept: Trailer?,
}

// `coming_from` is the start of the run that brings it for this load. One that's in the yard has
// such a run only if it's planned to leave and come back first.
pub data PlannedTrailer { trailer: Trailer, is_in_yard: Bool, coming_from: Text? }

// It `is_ready` if the trailer is in that yard, and has no earlier planned run.
pub data EmptyRun {
  load: Text,
  trailer: Trailer,
  from: Stop,
  to: Stop,
  leave_by: Date,
  is_ready: Bool,
}

// `cargo` is none for an empty run, whose day is the last to leave.
pub data NextRun { to: Text, day: Date, cargo: Text? }

// The whole highway is always planned. With a depot, this gives only what leaves from there.
export query current(_: User, db: State, now: Now, depot: Text?) -> Plan {
  claim succeeds and every it in result.loads { waits_at(db, it.id, depot) }
  claim succeeds and every id: Text {
    if waits_at(db, id, depot) {
      any it in result.loads { it.id == id }
    }
  }

  claim succeeds and every it in result.loads {
    every id: Text { (it.kept?.id == id) == (db.keepings.row(id) == it.id) }
  }

  today = calendar.day_of(now)
  waiting = db.bookings.all_by(it => it.waiting_for).to_list()
  var trailers = Map<Text, PlannedTrailer>(), empty_runs = Map<Text, EmptyRun>()  // by load
  var next_runs = Map<Text, NextRun>()
  for it in itineraries(db, today, waiting) {
    for index, leg in it.legs {
      if depot is some(only) and db.highway[leg.from] != only { continue }
      if index == 0 { next_runs[it.trailer.id] = next_run(db, today, leg) }
      if leg.is_empty {
        empty_runs[leg.load] = empty_run(db, today, it, index)
      } else {
        trailers[leg.load] = planned_trailer(db, it, index)
      }
    }
  }

  shown = waiting.filter(((_, it)) => depot is none or depot == it.load.from)
  Plan {
    loads: shown.map(((id, it)) => WaitingLoad {
      id,
      from: outlook.stop(db, it.load.from),
      to: outlook.stop(db, it.load.to),
      day: it.load.day,
      cargo: it.load.cargo,
      planned: trailers.get(id),
      kept: db.kept_trailer(id).map(trailer => trailer_of(db, trailer)),
    }),
    empty_runs: waiting.filter_map(((id, _)) => empty_runs.get(id)).sorted_by(it => it.leave_by),
    next_runs,
  }
}

fn itineraries(db: State, today: Date, waiting: [(Text, Booking)]) -> List<Itinerary> {
  // With an Itinerary's own claims, no planned run leaves a saved trailer too few days, or starts
  // from a depot where it wouldn't be.
  claim every it in result {
    db.trailers.row(it.trailer.id) is some(saved) and starts_as_saved(db, today, saved, it.trailer)
  }

  // Each trailer has one itinerary, so none is overlooked or in two places.
  claim waiting.is_empty() or every id: Text {
    if db.trailers.row(id) is not none {
      any it in result { it.trailer.id == id }
    }
  }

  claim every i in 0..result.size {
    every j in i + 1..result.size { result[i].trailer.id != result[j].trailer.id }
  }

  claim every it in result {
    every leg in it.legs {
      leg.is_empty or any row in waiting { takes_as_booked(db, today, row.0, row.1, leg) }
    }
  }

  if waiting.is_empty() { return [] }
  fleet = db.trailers.all().to_list().map(((id, saved)) => first_free(db, today, id, saved))
  loads = waiting.map(((id, it)) => scheduling.Load {
    id,
    from: outlook.position(db, it.load.from),
    to: outlook.position(db, it.load.to),
    day: max(0, time.days_between(today, it.load.day)),  // An overdue load is planned for today.
  })

  scheduling.schedule(fleet, loads)
}

fn first_free(db: State, today: Date, id: Str, saved: records.Trailer) -> scheduling.Trailer {
  claim result.id == id and starts_as_saved(db, today, saved, result)

  situation = outlook.situation(db, today, saved)
  due = time.days_between(today, saved.details.inspection)
  scheduling.Trailer {
    id,
    number: spelling.order_key(saved.details.number),
    at: situation.at,
    free_on: due - situation.days_left,
    home: situation.home,
    due,
    kept_for: db.keepings.get(id),
  }
}

fn planned_trailer(db: State, it: Itinerary, index: Size) -> PlannedTrailer {
  trailer = trailer_of(db, it.trailer.id)
  coming_from: Text? = if index > 0 {
    db.depot_name(db.highway[it.legs[index - 1].from])
  } else if trailer.place is :on_run(run) {
    db.depot_name(db.run(run).departure.from)
  } else {
    none
  }

  is_in_yard = trailer.place == :standing(db.highway[it.legs[index].from])
  PlannedTrailer { trailer, is_in_yard, coming_from }
}

fn empty_run(db: State, today: Date, it: Itinerary, index: Size) -> EmptyRun {
  (trailer, leg) = (trailer_of(db, it.trailer.id), it.legs[index])
  EmptyRun {
    load: leg.load,
    trailer,
    from: outlook.stop(db, db.highway[leg.from]),
    to: outlook.stop(db, db.highway[leg.to]),
    leave_by: calendar.days_after(today, leg.day),
    is_ready: index == 0 and trailer.place is :standing(_),
  }
}

fn next_run(db: State, today: Date, leg: Leg) -> NextRun {
  booking = db.bookings.get(leg.load) else panic("it has just been found waiting")
  NextRun {
    to: db.depot_name(db.highway[leg.to]),
    day: calendar.days_after(today, leg.day),
    cargo: if leg.is_empty { none } else { booking.load.cargo },
  }
}

fn trailer_of(db: State, id: Str) -> Trailer {
  outlook.shown(id, db.trailers.get(id) else panic("a planned or kept trailer is in the fleet"))
}

// ## What the claims mean

spec fn waits_at(db: State, id: Str, depot: Text?) -> Bool {
  db.bookings.row(id) is some(it)
    and it.progress is :waiting
    and (depot is none or depot == it.load.from)
}

spec fn starts_as_saved(
  db: State,
  today: Date,
  saved: records.Trailer,
  it: scheduling.Trailer,
) -> Bool {
  it.at == reckoning.position(db, reckoning.depot_of(db, saved))
    and it.free_on == time.days_between(today, reckoning.free_on(db, today, saved))
    and it.number == spelling.order_key(saved.details.number)
    and it.home == reckoning.position(db, saved.details.home)
    and it.due == time.days_between(today, saved.details.inspection)
    and it.kept_for == db.keepings.row(it.id)
}

spec fn takes_as_booked(db: State, today: Date, id: Str, booking: Booking, leg: Leg) -> Bool {
  leg.load == id
    and leg.from == reckoning.position(db, booking.load.from)
    and leg.to == reckoning.position(db, booking.load.to)
    and leg.day
      == if booking.load.day < today { 0 } else { time.days_between(today, booking.load.day) }
}
