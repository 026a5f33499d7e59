// Who may do what. Everyone who is signed in may read the whole board, and an export that takes
// `Staff` is for fleet managers. Mutations get their rows here, and don't test the user themselves.
import calls
import ./records { Load, Outcome, Run, Trailer }
import ./state { State }

// Returns an open depot's position along the highway.
pub fn depot(db: State, id: Str) -> Size {
  db.highway.find(id) else fail calls.not_found("That depot isn't on the highway any more.")
}

pub fn trailer(db: State, id: Str) -> Trailer {
  db.trailers.get(id) else fail calls.not_found("That trailer isn't in the fleet any more.")
}

// Returns a trailer that isn't on the road, and the depot where it stands.
pub fn standing_trailer(db: State, id: Str) -> (Trailer, Text) {
  saved = trailer(db, id)
  match saved.place {
    :standing(yard) => (copy saved, yard)
    :on_run(run_id) => {
      to = db.depot_name(db.run(run_id).departure.to)
      fail calls.invalid("{saved.details.number} has already left for {to}.")
    }
  }
}

pub fn trailer_to_send(db: State, user_id: Str, id: Str) -> (Trailer, Text) {
  // The rules would all hold if nobody could send anything, so this says exactly who can.
  claim succeeds
    == (db.trailers.row(id) is some(it)
      and it.place is :standing(at)
      and db.desks.row(user_id) == at)

  (saved, yard) = standing_trailer(db, id)
  if not works_at(db, user_id, yard) {
    fail calls.forbidden(
      "{saved.details.number} is at {db.depot_name(yard)}, so only a dispatcher there can send it."
    )
  }

  (saved, yard)
}

// Returns an open run, and the depot where this outcome leaves its trailer.
pub inline fn run_to_end(db: State, user_id: Str, id: Str, outcome: Outcome) -> (Run, Text) {
  run = db.runs.get(id) else fail calls.not_found("There's no such run.")
  (yard, deed) = match outcome {
    :arrived => (copy run.departure.to, "record this arrival")
    :canceled => (copy run.departure.from, "cancel this run")
  }

  if not works_at(db, user_id, yard) {
    fail calls.forbidden("Only a dispatcher at {db.depot_name(yard)} can {deed}.")
  }

  (number, to) = (run.departure.trailer_number, db.depot_name(run.departure.to))
  match run.ending?.outcome {
    some(:arrived) => fail calls.invalid("{number} has already arrived at {to}.")
    some(:canceled) => fail calls.invalid("{number}'s run to {to} has been canceled.")
    none => (run, yard)
  }
}

pub fn check_may_book(db: State, user_id: Str, from: Str) {
  _ = depot(db, from)
  if not works_at(db, user_id, from) {
    fail calls.forbidden("Only a dispatcher at {db.depot_name(from)} can book a load from there.")
  }
}

pub inline fn load_to_send_or_cancel(db: State, user_id: Str, id: Str) -> Load {
  own_waiting_load(db, user_id, id, "cancel or send this load")
}

pub inline fn load_to_keep_for(db: State, user_id: Str, id: Str) -> Load {
  own_waiting_load(db, user_id, id, "keep a trailer for this load, or let it go")
}

// Returns a load that's still waiting at the user's depot.
inline fn own_waiting_load(db: State, user_id: Str, id: Str, deed: Str) -> Load {
  booking = db.bookings.get(id) else fail calls.not_found("There's no such load.")
  if not works_at(db, user_id, booking.load.from) {
    from = db.depot_name(booking.load.from)
    fail calls.forbidden("Only a dispatcher at {from} can {deed}.")
  }

  match booking.progress {
    :sent(run_id) => {
      number = db.runs.get(run_id)?.departure.trailer_number else panic("a sent load has a run")
      fail calls.invalid("That load has already left on {number}.")
    }
    :canceled => fail calls.invalid("That load has been canceled.")
    :waiting => booking.load
  }
}

pub fn works_at(db: State, user_id: Str, depot_id: Str) -> Bool {
  db.desks.get(user_id) == depot_id
}
