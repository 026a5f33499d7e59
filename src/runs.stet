// Departures and arrivals, as dispatchers record them. In each departure, `seen_kept_for` is the
// load that the sender's screen showed the trailer kept for.
import calls { Seen }
import server/backend { Tx }
import server/store
import ../share/spelling
import ./access
import ./calendar
import ./outlook { Trailer }
import ./ranking
import ./reckoning
import ./records { Booking, Departure, Ending, Load, Note, Outcome, Purpose, Run }
import ./state { State }

type Errand = load | empty_run | special_trip

// What a dispatcher asks for, however it's sent. `reason` is only needed, and only saved, if the
// run would leave the trailer too few days.
data Request {
  errand: Errand,
  seen: Seen<Trailer>,
  seen_kept_for: Text?,
  to: Text,
  cargo: Note = "",
  reason: Note = "",
  booking: Text? = none,
}

// ## The ways to send

export mutation send_load(
  edit db: State,
  edit tx: Tx,
  seen: Seen<Trailer>,
  seen_kept_for: Text?,
  to: Text,
  cargo: Note = "",
  reason: Note = "",
) {
  // The rules would all hold if every call were refused, so each mutation says just when it isn't,
  // and what it saves.
  spec is_in_time_today =
    reckoning.has_time_for(old db, calendar.day_of(old tx.now), seen.value.id, to)
  claim if (old db).is_valid() {
    succeeds
      == (may_send_to(old db, old tx.user_id, old tx.now, seen.value, to, reason)
        and knows_of_keeping(old db, seen.value.id, seen_kept_for, none))
  }

  claim if succeeds {
    has_left(
      db,
      seen.value.id,
      to,
      if is_in_time_today { :load } else { :load_against_advice(reason) },
      cargo,
    )
  }

  depart(edit db, edit tx, Request { errand: :load, seen, seen_kept_for, to, cargo, reason })
}

// Any trailer in the yard may take a booked load, whichever the plan has for it.
export mutation send_booked(
  edit db: State,
  edit tx: Tx,
  booking: Text,
  seen: Seen<Trailer>,
  seen_kept_for: Text?,
  reason: Note = "",
) {
  spec today = calendar.day_of(old tx.now)
  claim if (old db).is_valid() {
    succeeds
      == (reckoning.waits_at_own_depot(old db, old tx.user_id, booking)
        and old db.bookings.row(booking) is some(it)
        and it.load.day <= today
        and may_send_to(old db, old tx.user_id, old tx.now, seen.value, it.load.to, reason)
        and knows_of_keeping(old db, seen.value.id, seen_kept_for, booking))
  }

  claim if succeeds and old db.bookings.row(booking) is some(it) {
    is_in_time_today = reckoning.has_time_for(old db, today, seen.value.id, it.load.to)
    has_left(
      db,
      seen.value.id,
      it.load.to,
      if is_in_time_today { :load } else { :load_against_advice(reason) },
      it.load.cargo,
    )
  }

  claim if succeeds {
    db.trailers.row(seen.value.id)?.place is some(:on_run(run))
      and db.bookings.row(booking)?.progress == some(:sent(run))
  }

  load = access.load_to_send_or_cancel(db, tx.user_id, booking)
  if load.day > calendar.day_of(tx.now) {
    fail calls.invalid("That load can't be sent before its day.")
  }

  Load { to, cargo, .. } = load
  request = Request { errand: :load, seen, seen_kept_for, to, cargo, reason, booking }
  run_id = depart(edit db, edit tx, request)
  db.bookings.put(booking, Booking { load, progress: :sent(run_id) })
  db.end_keeping_for(booking)
}

// A load's rules apply, whether or not the plan wants this run.
export mutation send_empty(
  edit db: State,
  edit tx: Tx,
  seen: Seen<Trailer>,
  seen_kept_for: Text?,
  to: Text,
  reason: Note = "",
) {
  spec is_in_time_today =
    reckoning.has_time_for(old db, calendar.day_of(old tx.now), seen.value.id, to)
  claim if (old db).is_valid() {
    succeeds
      == (may_send_to(old db, old tx.user_id, old tx.now, seen.value, to, reason)
        and knows_of_keeping(old db, seen.value.id, seen_kept_for, none))
  }

  claim if succeeds {
    has_left(
      db,
      seen.value.id,
      to,
      if is_in_time_today { :empty_run } else { :empty_run_against_advice(reason) },
      "",
    )
  }

  depart(edit db, edit tx, Request { errand: :empty_run, seen, seen_kept_for, to, reason })
}

export mutation send_home(edit db: State, edit tx: Tx, seen: Seen<Trailer>, seen_kept_for: Text?) {
  spec home = seen.value.details.home
  claim if (old db).is_valid() {
    succeeds
      == (may_send(old db, old tx.user_id, seen.value)
        and seen.value.place != :standing(home)
        and knows_of_keeping(old db, seen.value.id, seen_kept_for, none))
  }

  claim if succeeds { has_left(db, seen.value.id, home, :special_trip, "") }

  to = seen.value.details.home
  depart(edit db, edit tx, Request { errand: :special_trip, seen, seen_kept_for, to })
}

// ## What they all do

// Saves the run, puts the trailer on it, and ends any keeping of it. Returns the run's id.
fn depart(edit db: State, edit tx: Tx, request: Request) -> ignorable Text {
  // Every run starts here, so no kept trailer leaves on another unless its sender was shown that.
  claim if succeeds
      and old db.keepings.row(request.seen.value.id) is some(load)
      and request.booking != load {
    request.seen_kept_for == load
  }

  departure = checked_departure(db, tx, request)
  id = request.seen.value.id
  trailer = access.trailer(db, id)
  run_id = tx.new_id()
  db.runs.insert(run_id, Run { departure })
  db.trailers.put(id, records.Trailer { ..trailer, place: :on_run(run_id) })
  db.keepings.remove(id)
  run_id
}

// Has all that refuses a departure, in order, apart from what `send_booked` first asks of its load.
inline fn checked_departure(db: State, tx: Tx, request: Request) -> Departure {
  Request { errand, seen, seen_kept_for, to, cargo, reason, booking } = request
  (id, today) = (seen.value.id, calendar.day_of(tx.now))

  // The trailer stands at the sender's depot, as they saw it.
  (trailer, from) = access.trailer_to_send(db, tx.user_id, id)
  seen.check_unchanged(outlook.shown(id, trailer))
  number = trailer.details.number

  // It's going to another depot on the highway.
  if to == from and errand is :special_trip { fail calls.invalid("{number} is already home.") }
  if to == from { fail calls.invalid("A run has to go to another depot.") }
  destination = access.depot(db, to)

  // It could get home in time afterward, or there's a reason. One that's going home needs none.
  situation = outlook.situation(db, today, trailer)
  is_in_time = situation.can_afford_run(destination)
  if not is_in_time and errand is not :special_trip and spelling.is_invisible(reason) {
    fail calls.invalid(
      "This run would leave {number} too few days to get home. Choose another trailer, or send it anyway and say why."
    )
  }

  // If it's kept for another load, the sender was shown that.
  if outlook.kept_load(db, id) is some(load) and seen_kept_for != load.id and booking != load.id {
    fail calls.invalid("{number} has just been kept for a load to {load.to}, so it wasn't sent.")
  }

  Departure {
    trailer: id,
    trailer_number: number,
    from,
    to,
    purpose: purpose_of(errand, is_in_time, reason),
    cargo,
    by: tx.user_id,
    at: tx.now,
    expected: calendar.days_after(today, ranking.days_between(situation.at, destination)),
    booking,
  }
}

fn purpose_of(errand: Errand, is_in_time: Bool, reason: Note) -> Purpose {
  match errand {
    :load => if is_in_time { :load } else { :load_against_advice(reason) }
    :empty_run => if is_in_time { :empty_run } else { :empty_run_against_advice(reason) }
    :special_trip => :special_trip
  }
}

// ## Ending a run

// A run never changes while it's open, so its id says all that the dispatcher saw.
export mutation end(edit db: State, edit tx: Tx, id: Text, outcome: Outcome) {
  claim if (old db).is_valid() { succeeds == may_end(old db, old tx.user_id, id, outcome) }
  claim if succeeds { db.runs.row(id)?.ending?.outcome == outcome }
  claim if succeeds
      and outcome is :canceled
      and old db.runs.row(id)?.departure.booking is some(it) {
    db.bookings.row(it)?.progress == some(:waiting)
  }

  claim identical(db.keepings, old db.keepings)

  (run, depot) = access.run_to_end(db, tx.user_id, id, outcome)
  trailer = access.trailer(db, run.departure.trailer)
  if trailer.place != :on_run(id) { panic("an open run has its trailer") }
  db.runs.put(id, Run { ..run, ending: Ending { outcome, by: tx.user_id, at: tx.now } })
  db.trailers.put(run.departure.trailer, records.Trailer { ..trailer, place: :standing(depot) })
  if outcome is :canceled and run.departure.booking is some(booking) {
    sent = db.bookings.get(booking) else panic("a booking is never removed")
    if sent.progress != :sent(id) or sent.load.from != depot { panic("an open run has its load") }
    db.bookings.put(booking, Booking { ..sent, progress: :waiting })
  }
}

// A claim only covers calls that return, and `end` has a panic that could refuse every arrival. So
// this proves that it's never reached. Nothing calls this, and the exception is the store's own.
pub fn ending_never_panics(edit db: State, edit tx: Tx, id: Text, outcome: Outcome) {
  proved require db.is_valid()
  claim never panics except [store.panic_key_has_wrong_type]

  end(edit db, edit tx, id, outcome)
}

// ## What the claims mean

// The trailer stands at the user's depot, and hasn't changed since they saw it.
spec fn may_send(db: State, user_id: Str, seen: Trailer) -> Bool {
  db.trailers.row(seen.id) is some(saved)
    and saved.details == seen.details
    and saved.place == seen.place
    and saved.place is :standing(yard)
    and db.desks.row(user_id) == yard
}

spec fn may_send_to(
  db: State,
  user_id: Str,
  now: Moment,
  seen: Trailer,
  to: Str,
  reason: Str,
) -> Bool {
  may_send(db, user_id, seen)
    and db.highway.has(to)
    and seen.place != :standing(to)
    and (reckoning.has_time_for(db, calendar.day_of(now), seen.id, to)
      or not spelling.is_invisible(reason))
}

// The trailer isn't kept now, or the sender saw which load it's for, or is sending that very load.
spec fn knows_of_keeping(db: State, trailer: Str, seen_kept_for: Text?, sending: Text?) -> Bool {
  kept_for = db.keepings.row(trailer)
  kept_for is none or kept_for == seen_kept_for or kept_for == sending
}

spec fn has_left(db: State, id: Str, to: Str, purpose: Purpose, cargo: Str) -> Bool {
  db.trailers.row(id) is some(trailer)
    and trailer.place is :on_run(run_id)
    and db.runs.row(run_id) is some(run)
    and run.departure.to == to
    and run.departure.purpose == purpose
    and run.departure.cargo == cargo
}

spec fn may_end(db: State, user_id: Str, id: Str, outcome: Outcome) -> Bool {
  db.runs.row(id) is some(run)
    and run.ending is none
    and db.desks.row(user_id)
      == if outcome is :arrived { run.departure.to } else { run.departure.from }
}
