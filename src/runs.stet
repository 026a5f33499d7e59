// Departures and arrivals, as dispatchers record them.
import calls { Seen }
import server/backend { Tx }
import ./access
import ./calendar
import ./outlook { Trailer }
import ./planning
import ./records { Departure, Ending, Note, Outcome, Purpose, Run }
import ./state { State }

// `reason` is only needed, and only kept, if the run would leave the trailer too few days.
export mutation send_load(
  edit db: State,
  edit tx: Tx,
  seen: Seen<Trailer>,
  to: Text,
  cargo: Note = "",
  reason: Note = "",
) {
  id = seen.value.id
  (saved, from) = access.trailer_to_send(db, tx.user_id, id)
  seen.check_unchanged(outlook.shown(id, saved))
  if to == from { fail calls.invalid("A run has to go to another depot.") }

  situation = outlook.situation(db, calendar.day_of(tx.now), saved)
  is_in_time = situation.can_afford_run(access.depot(db, to))
  if not is_in_time and reason.is_blank() {
    fail calls.invalid(
      "This run would leave {saved.details.number} too few days to get home. Choose another trailer, or send it anyway and say why."
    )
  }

  purpose: Purpose = if is_in_time { :load } else { :load_against_advice(reason) }
  depart(edit db, edit tx, id, saved, from, to, purpose, cargo)
}

export mutation send_home(edit db: State, edit tx: Tx, seen: Seen<Trailer>) {
  id = seen.value.id
  (saved, from) = access.trailer_to_send(db, tx.user_id, id)
  seen.check_unchanged(outlook.shown(id, saved))
  if saved.details.home == from {
    fail calls.invalid("{saved.details.number} is already home.")
  }

  depart(edit db, edit tx, id, saved, from, saved.details.home, :special_trip, "")
}

fn depart(
  edit db: State,
  edit tx: Tx,
  id: Str,
  trailer: records.Trailer,
  from: Str,
  to: Str,
  purpose: Purpose,
  cargo: Note,
) {
  days = planning.days_between(access.depot(db, from), access.depot(db, to))
  departure = Departure {
    trailer: id,
    trailer_number: trailer.details.number,
    from,
    to,
    purpose,
    cargo,
    by: tx.user_id,
    at: tx.now,
    expected: calendar.days_after(calendar.day_of(tx.now), days),
  }

  run_id = tx.new_id()
  db.runs.insert(run_id, Run { departure })
  db.trailers.put(id, records.Trailer { ..trailer, place: :on_run(run_id) })
}

// A run never changes while it's open, so its id says all that the dispatcher saw.
export mutation end(edit db: State, edit tx: Tx, id: Text, outcome: Outcome) {
  (run, depot) = access.run_to_end(db, tx.user_id, id, outcome)
  trailer = access.trailer(db, run.departure.trailer)
  if trailer.place != :on_run(id) { panic("an open run has its trailer") }
  db.runs.put(id, Run { ..run, ending: Ending { outcome, by: tx.user_id, at: tx.now } })
  db.trailers.put(run.departure.trailer, records.Trailer { ..trailer, place: :standing(depot) })
}
