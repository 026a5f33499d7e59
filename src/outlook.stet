// How each trailer stands today. This turns saved rows into the ranking's numbers, and those into
// what the screens show.
import time { Date }
import ../share/spelling
import ./ranking { Position, Situation }
import ./reckoning
import ./records { Details, Place }
import ./state { State }

// A trailer as someone saw it when they decided to do something with it.
pub data Trailer { key id: Text, details: Details, place: Place }

pub type Status =
  | late        // It can't be home in time, or its inspection is overdue.
  | must_leave  // It's away, and has no days to spare.
  | urgent      // It's away, and has only a few.
  | due_soon    // It's home or on its way there, and has only a few.
  | on_track

// `depot` is where the trailer stands, or else where its run ends. The days are reckoned from
// there.
pub data Outlook {
  trailer: Trailer,
  number_order: Text,  // Compare these with `<` to put trailers in order of number.
  depot: Stop,
  home: Stop,
  days_from_home: Int,
  spare_days: Int,
  status: Status,
  needs_special_trip: Bool,
  last_inspected: Date?,
  kept_for: KeptLoad?,
}

// `to` is its destination's name.
pub data KeptLoad { id: Text, to: Text, day: Date, cargo: Text }

pub data Stop { key id: Text, name: Text, position: Int }

// With this many days to spare or fewer, a trailer is picked out on the screens.
pub const few_days = 3

pub fn shown(id: Str, saved: records.Trailer) -> Trailer {
  Trailer { id, details: saved.details, place: saved.place }
}

pub fn of(db: State, today: Date, id: Str, saved: records.Trailer) -> Outlook {
  claim result.trailer.id == id
  claim is_outlook_of(db, today, saved, result)

  now = situation(db, today, saved)
  Outlook {
    trailer: shown(id, saved),
    number_order: spelling.order_key(saved.details.number),
    depot: stop(db, db.highway[now.at]),
    home: stop(db, saved.details.home),
    days_from_home: now.days_from_home(),
    spare_days: now.spare_days(),
    status: status(now),
    needs_special_trip: now.needs_special_trip(),
    last_inspected: saved.last_inspected,
    kept_for: kept_load(db, id),
  }
}

pub fn kept_load(db: State, trailer: Str) -> KeptLoad? {
  id = try db.keepings.get(trailer)
  load = db.bookings.get(id)?.load else panic("a booking is never removed")
  KeptLoad { id, to: db.depot_name(load.to), day: load.day, cargo: load.cargo }
}

// Those with the fewest days to spare come first.
pub fn of_fleet(db: State, today: Date) -> List<Outlook> {
  claim every it in result { is_true(db, today, it) }
  claim every id: Text {
    if db.trailers.row(id) is not none {
      any it in result { it.trailer.id == id }
    }
  }

  var fleet = db.trailers.all().map(row => of(db, today, row.key(), row.value()))
  fleet.sort_by(it => (it.spare_days, it.number_order[..]))
  fleet
}

pub fn situation(db: State, today: Date, saved: records.Trailer) -> Situation {
  claim result == reckoning.situation(db, today, saved)
  claim db.highway.get(result.at) == reckoning.depot_of(db, saved)

  (depot, free_on) = match saved.place {
    :standing(yard) => (copy yard, today)
    :on_run(id) => {
      run = db.run(id)
      (copy run.departure.to, max(today, run.departure.expected))
    }
  }

  Situation {
    at: position(db, depot),
    home: position(db, saved.details.home),
    days_left: time.days_between(free_on, saved.details.inspection),
  }
}

pub fn stop(db: State, id: Str) -> Stop {
  Stop { id, name: db.depot_name(id), position: position(db, id) }
}

pub fn position(db: State, depot: Str) -> Position {
  db.highway.find(depot) else panic("every depot in use is on the highway")
}

fn status(now: Situation) -> Status {
  if now.spare_days() < 0 { return :late }
  if now.needs_special_trip() { return :must_leave }
  if now.spare_days() > few_days { return :on_track }
  if now.days_from_home() > 0 { :urgent } else { :due_soon }
}

// ## What the claims mean

// It's the outlook of a trailer that's saved, as that's saved now.
pub spec fn is_true(db: State, today: Date, it: Outlook) -> Bool {
  db.trailers.row(it.trailer.id) is some(saved) and is_outlook_of(db, today, saved, it)
}

spec fn is_outlook_of(db: State, today: Date, saved: records.Trailer, it: Outlook) -> Bool {
  depot = reckoning.depot_of(db, saved)
  days_away = reckoning.days_apart(db, depot, saved.details.home)
  days_left = reckoning.situation(db, today, saved).days_left
  it.trailer.details == saved.details
    and it.trailer.place == saved.place
    and it.kept_for?.id == db.keepings.row(it.trailer.id)
    and it.depot.id == depot
    and it.home.id == saved.details.home
    and it.days_from_home == days_away
    and it.spare_days == days_left - days_away
    and it.needs_special_trip == (depot != saved.details.home and 1 + days_away > days_left)
    and (it.status is :late) == (days_away > days_left)
}
