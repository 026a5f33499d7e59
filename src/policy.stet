// What each rule in change_rules.stet and valid_state.stet asks of one changed row. A row is none
// before it's added and after it's removed. The mutations never call these, so a slip in one of
// them can't loosen its rule.
import time
import unicode
import ../share/spelling
import ./calendar
import ./records { Booking, Departure, Details, Entry, Load, Run, Trailer }
import ./state { State }

pub fn leaves_own_depot(before: State, user_id: Str, departure: Departure) -> Bool {
  departure.by == user_id
    and before.desks.get(user_id) == departure.from
    and before.trailers.get(departure.trailer)?.place == some(:standing(departure.from))
}

// A load or an empty run has to leave its trailer time to get home, unless there's a reason, and a
// special trip has to go there.
pub fn respects_inspection(before: State, now: Moment, departure: Departure) -> Bool {
  details = before.trailers.get(departure.trailer)?.details else return false
  match departure.purpose {
    :load | :empty_run => {
      from = before.highway.find(departure.from) else return false
      to = before.highway.find(departure.to) else return false
      home = before.highway.find(details.home) else return false
      days_left = time.days_between(calendar.day_of(now), details.inspection)
      (to - from).abs() + (home - to).abs() <= days_left
    }
    :load_against_advice(reason) | :empty_run_against_advice(reason) =>
      not spelling.is_invisible(reason)
    :special_trip => departure.to == details.home
  }
}

// So a reason that's only spaces of any kind, such as a Japanese keyboard's, is no reason.
pub proof fn only_spaces_is_blank(reason: Str) {
  claim if unicode.trim(reason).is_empty() { spelling.is_invisible(reason) }
}

// A run goes to another depot, and is expected a day later for each depot along the way.
pub fn takes_a_day_a_depot(after: State, now: Moment, departure: Departure) -> Bool {
  // An invariant refuses a depot that isn't on the highway.
  from = after.highway.find(departure.from) else return true
  to = after.highway.find(departure.to) else return true
  from != to and time.days_between(calendar.day_of(now), departure.expected) == (to - from).abs()
}

// The log gives the time of each departure or ending, and the number that the trailer left under.
pub fn is_logged_truly(before: State, now: Moment, old_run: Run?, new_run: Run?) -> Bool {
  run = new_run else return true
  if old_run is not none { return run.ending?.at == now }
  run.departure.at == now
    and before.trailers.get(run.departure.trailer)?.details.number == run.departure.trailer_number
}

// All that can happen to a run is that it ends, once.
pub fn only_ends(old_run: Run?, new_run: Run?) -> Bool {
  run = new_run else return false
  earlier = old_run else return run.is_open()
  earlier.is_open() and run.departure == earlier.departure
}

// A run that ends leaves its trailer at the right end, and someone who works there recorded it.
pub fn ends_at_own_depot(after: State, user_id: Str, run: Run) -> Bool {
  ending = run.ending else return true
  depot = if ending.outcome is :arrived { run.departure.to } else { run.departure.from }
  ending.by == user_id
    and after.desks.get(user_id) == depot
    and after.trailers.get(run.departure.trailer)?.place == some(:standing(depot))
}

// All that a dispatcher does to a trailer is put it on a run, or take it off one.
pub fn only_travels(old_trailer: Trailer?, new_trailer: Trailer?) -> Bool {
  earlier = old_trailer else return false
  trailer = new_trailer else return false
  trailer.details == earlier.details
    and trailer.last_inspected == earlier.last_inspected
    and (trailer.place is :on_run(_)) != (earlier.place is :on_run(_))
}

// A trailer leaves on a run that starts in this change, and comes off one that ends in it, at the
// right end. Only a fleet manager moves one from yard to yard. None is added or removed on the
// road.
pub fn moves_properly(before: State, after: State, is_manager: Bool, id: Str) -> Bool {
  match (before.trailers.get(id)?.place, after.trailers.get(id)?.place) {
    (some(:standing(yard)), some(:on_run(run_id))) => {
      departure = after.runs.get(run_id)?.departure else return false
      not before.runs.has(run_id) and departure.trailer == id and departure.from == yard
    }
    (some(:on_run(run_id)), some(:standing(yard))) => {
      run = after.runs.get(run_id) else return false
      ending = run.ending else return false
      depot = if ending.outcome is :arrived { run.departure.to } else { run.departure.from }
      before.runs.get(run_id)?.is_open() == true and yard == depot
    }
    (some(:standing(was)), some(:standing(now))) => was == now or is_manager
    (some(:on_run(was)), some(:on_run(now))) => was == now
    (none, some(:on_run(_))) | (some(:on_run(_)), none) => false
    (none, _) | (_, none) => true
  }
}

// An inspection is recorded on its day, while the trailer stands at home, with a later date for the
// next.
pub fn is_inspected_at_home(now: Moment, old_trailer: Trailer?, new_trailer: Trailer?) -> Bool {
  trailer = new_trailer else return true
  earlier = old_trailer else return trailer.last_inspected is none
  if trailer.last_inspected == earlier.last_inspected { return true }
  today = calendar.day_of(now)
  earlier.place == :standing(earlier.details.home)
    and trailer.last_inspected == today
    and trailer.details.inspection > today
}

// Whatever happens to a listed trailer adds its next entry, unless it only starts or ends a run.
pub fn is_on_record(before: State, after: State, id: Str) -> Bool {
  earlier = before.trailers.get(id) else return true
  trailer = after.trailers.get(id) else return true
  next = (Text(id), before.entries.count_under(id))
  trailer == earlier
    or only_travels(earlier, trailer)
    or (after.entries.has(next) and not before.entries.has(next))
}

// A new entry is its trailer's next, so one save makes one at most. It tells all that the save did
// to the trailer, and only an inspection may have done nothing.
pub fn is_entered_truly(
  before: State,
  after: State,
  user_id: Str,
  now: Moment,
  key: (Text, Int),
  new_entry: Entry?,
) -> Bool {
  (id, number) = key
  entry = new_entry else return true
  earlier = before.trailers.get(id) else return false
  trailer = after.trailers.get(id) else return false
  tells_all = match entry.change {
    :edited(from, to) => from != to
      and earlier.details == from
      and trailer == Trailer { ..earlier, details: to }
    :corrected(from, to) => from != to
      and earlier.place == :standing(from)
      and trailer == Trailer { ..earlier, place: :standing(to) }
    :inspected(from, to) => earlier.details.inspection == from
      and earlier.place == :standing(earlier.details.home)
      and trailer.place == earlier.place
      and trailer.details == Details { ..earlier.details, inspection: to }
      and trailer.last_inspected == calendar.day_of(now)
  }

  tells_all and entry.by == user_id and entry.at == now and number == before.entries.count_under(id)
}

// A booking starts out waiting, and only its progress changes, until it's canceled.
pub fn only_progresses(old_booking: Booking?, new_booking: Booking?) -> Bool {
  booking = new_booking else return false
  earlier = old_booking else return booking.progress is :waiting
  booking.load == earlier.load and earlier.progress is not :canceled
}

pub fn is_bookable(now: Moment, load: Load) -> Bool {
  load.from != load.to and 0 <= time.days_between(calendar.day_of(now), load.day) <= 14
}

pub fn leaves_on_its_day(before: State, now: Moment, departure: Departure) -> Bool {
  id = departure.booking else return true
  before.bookings.get(id) is some(booking) and booking.load.day <= calendar.day_of(now)
}

// Anyone else ends a keeping only by taking its trailer out of the yard, as a fleet manager does
// who corrects its place or removes it.
pub fn is_kept_by_own_depot(
  before: State,
  after: State,
  user_id: Str,
  trailer: Str,
  old_booking: Text?,
  new_booking: Text?,
) -> Bool {
  if new_booking is some(id) { return is_own_load(before, user_id, id) }
  id = old_booking else return true
  is_own_load(before, user_id, id)
    or after.trailers.get(trailer)?.place != before.trailers.get(trailer)?.place
}

fn is_own_load(db: State, user_id: Str, id: Str) -> Bool {
  db.bookings.get(id) is some(booking) and db.desks.get(user_id) == booking.load.from
}

pub fn stands_by_its_load(db: State, trailer: Str) -> Bool {
  id = db.keepings.get(trailer) else return true
  db.bookings.get(id) is some(booking)
    and booking.progress is :waiting
    and db.trailers.get(trailer)?.place == some(:standing(booking.load.from))
}

// A booking names one run, so if each run that isn't canceled is its booking's, it can't have two.
pub fn holds_its_load(db: State, run_id: Str) -> Bool {
  run = db.runs.get(run_id) else return true
  id = run.departure.booking else return true
  run.ending?.outcome == some(:canceled) or db.bookings.get(id)?.progress == some(:sent(run_id))
}

// A load that's sent has a run which isn't canceled, and which takes it as it was booked.
pub fn has_its_run(db: State, id: Str) -> Bool {
  booking = db.bookings.get(id) else return true
  :sent(run_id) = booking.progress else return true
  run = db.runs.get(run_id) else return false
  run.ending?.outcome != some(:canceled)
    and run.departure.booking == id
    and run.departure.from == booking.load.from
    and run.departure.to == booking.load.to
    and run.departure.cargo == booking.load.cargo
    and run.departure.purpose is :load | :load_against_advice(_)
}

// A trailer has one place, so if each open run is its trailer's place, it can't have two.
pub fn holds_its_trailer(db: State, run_id: Str) -> Bool {
  run = db.runs.get(run_id) else return true
  not run.is_open() or db.trailers.get(run.departure.trailer)?.place == some(:on_run(run_id))
}

pub fn is_on_its_own_run(db: State, trailer_id: Str, run_id: Str) -> Bool {
  db.runs.get(run_id) is some(run) and run.is_open() and run.departure.trailer == trailer_id
}

pub fn is_on_highway(db: State, new_trailer: Trailer?) -> Bool {
  trailer = new_trailer else return true
  if trailer.place is :standing(yard) and not db.highway.has(yard) { return false }
  db.highway.has(trailer.details.home)
}

// A depot may close once the run has ended.
pub fn has_open_ends(db: State, new_run: Run?) -> Bool {
  run = new_run else return true
  not run.is_open() or (db.highway.has(run.departure.from) and db.highway.has(run.departure.to))
}

// Or once the load has stopped waiting.
pub fn waits_on_highway(db: State, new_booking: Booking?) -> Bool {
  booking = new_booking else return true
  booking.progress is not :waiting
    or (db.highway.has(booking.load.from) and db.highway.has(booking.load.to))
}
