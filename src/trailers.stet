// The fleet, which a fleet manager lists.
import calls { Edit, Seen }
import time { Date }
import server/backend { Now, Staff, Tx, User }
import ../share/spelling
import ./access
import ./calendar
import ./outlook { Outlook, Trailer }
import ./records { Change, Details, Entry }
import ./state { State }

export query list(_: User, db: State, now: Now) -> List<Outlook> {
  // The highway's special trips are picked from this list, so it has every trailer, and no other.
  claim succeeds and every it in result { outlook.is_true(db, calendar.day_of(now), it) }
  claim succeeds and every id: Text {
    if db.trailers.row(id) is not none {
      any it in result { it.trailer.id == id }
    }
  }

  outlook.of_fleet(db, calendar.day_of(now))
}

export query one(_: User, db: State, now: Now, id: Text) -> Outlook {
  claim if succeeds {
    result.trailer.id == id and outlook.is_true(db, calendar.day_of(now), result)
  }

  outlook.of(db, calendar.day_of(now), id, access.trailer(db, id))
}

// `standing_at` is none for a trailer that's at home. Returns its id.
export mutation add(
  _: Staff,
  edit db: State,
  edit tx: Tx,
  details: Details,
  standing_at: Text?,
) -> Text {
  id = tx.new_id()
  check_details(db, id, details)
  depot = standing_at else details.home
  _ = access.depot(db, depot)
  db.trailers.insert(id, records.Trailer { details, place: :standing(depot) })
  id
}

export mutation update(
  _: Staff,
  edit db: State,
  edit tx: Tx,
  id: Text,
  change: Edit<Details>,
) -> Details {
  // The rules can't tell an edit of the date from a second inspection on one day.
  claim if succeeds and old db.trailers.row(id) is some(was) {
    if result == was.details {
      identical(db.entries, old db.entries)
    } else {
      has_entered(old db, db, id, :edited(was.details, result))
    }
  }

  saved = access.trailer(db, id)
  details = change.over(saved.details)
  check_details(db, id, details)
  if details != saved.details {
    db.trailers.put(id, records.Trailer { ..saved, details })
    enter(edit db, tx, id, :edited(saved.details, details))
  }

  details
}

export mutation record_inspection(
  _: Staff,
  edit db: State,
  edit tx: Tx,
  now: Now,
  seen: Seen<Trailer>,
  next: Date,
) {
  // The rules can't see a second inspection on one day, which looks like an edit of the date.
  spec id = seen.value.id
  claim succeeds
    == (old db.trailers.row(id) is some(it)
      and it.details == seen.value.details
      and it.place == seen.value.place
      and it.place == :standing(it.details.home)
      and next > calendar.day_of(now))
  claim if succeeds {
    db.trailers.row(id) is some(it)
      and it.last_inspected == calendar.day_of(now)
      and it.details.inspection == next
      and has_entered(old db, db, id, :inspected(seen.value.details.inspection, next))
  }

  var saved = standing_as_seen(db, seen)
  today = calendar.day_of(now)
  if saved.place != :standing(saved.details.home) {
    fail calls.invalid("{saved.details.number} has to be at its home workshop to be inspected.")
  }

  if next <= today {
    fail calls.invalid("Choose a day after today.", field: "next")
  }

  enter(edit db, tx, seen.value.id, :inspected(saved.details.inspection, next))
  saved.details.inspection = next
  saved.last_inspected = today
  db.trailers.put(seen.value.id, saved)
}

export mutation correct_place(
  _: Staff,
  edit db: State,
  edit tx: Tx,
  seen: Seen<Trailer>,
  depot: Text,
) {
  saved = standing_as_seen(db, seen)
  _ = access.depot(db, depot)
  if saved.place is :standing(yard) and yard != depot {
    db.trailers.put(seen.value.id, records.Trailer { ..saved, place: :standing(depot) })
    db.keepings.remove(seen.value.id)
    enter(edit db, tx, seen.value.id, :corrected(yard, depot))
  }
}

export mutation remove(_: Staff, edit db: State, seen: Seen<Trailer>) {
  _ = standing_as_seen(db, seen)
  db.trailers.remove(seen.value.id)
  db.keepings.remove(seen.value.id)
}

fn enter(edit db: State, tx: Tx, id: Str, change: Change) {
  db.entries.insert((id, db.entries.count_under(id)), Entry { change, by: tx.user_id, at: tx.now })
}

fn standing_as_seen(db: State, seen: Seen<Trailer>) -> records.Trailer {
  (saved, _) = access.standing_trailer(db, seen.value.id)
  seen.check_unchanged(outlook.shown(seen.value.id, saved))
  saved
}

fn check_details(db: State, id: Str, details: Details) {
  _ = access.depot(db, details.home)
  if spelling.is_invisible(details.number) {
    fail calls.invalid("Enter a number that can be seen.", field: "number")
  }

  if db.trailers.find(it => it.number, spelling.number_key(details.number)) is some((other, _))
      and other != id {
    fail calls.invalid("Another trailer has that number.", field: "number")
  }
}

// ## What the claims mean

spec fn has_entered(before: State, after: State, id: Str, change: Change) -> Bool {
  next = (Text(id), before.entries.count_under(id))
  before.entries.row(next) is none and after.entries.row(next)?.change == change
}
