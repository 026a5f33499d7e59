// How the saved rows have to agree with one another: first as `State.invariants` tests it, and then
// as the proofs state it.
part of state

fn has_one_run_each(before: State, after: State) -> Bool {
  after.runs.all_changes(before.runs, (id, _, _) => policy.holds_its_trailer(after, id))
    and after.trailers.all_changes(before.trailers, (_, was, now) => {
      some(:on_run(run)) = was?.place else return true
      now?.place == was?.place or policy.holds_its_trailer(after, run)
    })
}

fn has_runs_on_road(before: State, after: State) -> Bool {
  after.trailers.all_changes(before.trailers, (id, _, trailer) => {
    some(:on_run(run)) = trailer?.place else return true
    policy.is_on_its_own_run(after, id, run)
  })
}

fn are_loads_sent_once(before: State, after: State) -> Bool {
  after.runs.all_changes(before.runs, (id, _, _) => policy.holds_its_load(after, id))
    and after.bookings.all_changes(before.bookings, (_, was, _) => {
      some(:sent(run)) = was?.progress else return true
      policy.holds_its_load(after, run)
    })
}

fn have_sent_loads_runs(before: State, after: State) -> Bool {
  after.bookings.all_changes(before.bookings, (id, _, _) => policy.has_its_run(after, id))
    and after.runs.all_changes(before.runs, (_, was, _) => {
      booking = was?.departure.booking else return true
      policy.has_its_run(after, booking)
    })
}

fn are_keepings_in_force(before: State, after: State) -> Bool {
  State { trailers, bookings, keepings, .. } = after
  keepings.all_changes(before.keepings, (id, _, _) => policy.stands_by_its_load(after, id))
    and trailers.all_changes(before.trailers, (id, _, _) => policy.stands_by_its_load(after, id))
    and bookings.all_changes(before.bookings, (id, _, _) => {
      trailer = after.kept_trailer(id) else return true
      policy.stands_by_its_load(after, trailer)
    })
}

fn stays_on_highway(before: State, after: State) -> Bool {
  State { highway, depot_names, desks, trailers, runs, bookings, .. } = after
  desks.all().values().all(depot => highway.has(depot))
    and depot_names.all().keys().all(id => highway.has(id) or not after.is_depot_in_use(id))
    and trailers.all_changes(before.trailers, (_, _, now) => policy.is_on_highway(after, now))
    and runs.all_changes(before.runs, (_, _, now) => policy.has_open_ends(after, now))
    and bookings.all_changes(before.bookings, (_, _, now) => policy.waits_on_highway(after, now))
}

// The log needs the names of depots that have closed.
fn are_depots_named(before: State, after: State) -> Bool {
  State { highway, depot_names, runs, .. } = after
  highway.all(id => depot_names.has(id))
    and depot_names.all_changes(before.depot_names, (_, _, name) => name is not none)
    and runs.all_new_values(
      before.runs,
      run => run.departure,
      it => depot_names.has(it.from) and depot_names.has(it.to),
    )
}

fn are_names_distinct(before: State, after: State) -> Bool {
  if has_same_depots(before, after) { return true }
  names = after.highway.map(id => spelling.key(after.depot_names.get(id) else ""))
  Set.of(names).size == names.size
}

fn has_same_depots(before: State, after: State) -> Bool {
  after.highway == before.highway
    and after.depot_names.all_changes(before.depot_names, (_, _, _) => false)
}

// The invariants only look at rows that change. This says the same of every row there is.
pub spec fn State.is_valid(self) -> Bool {
  @runs_hold_trailers()
    and @trailers_have_runs()
    and @runs_hold_loads()
    and @sent_loads_have_runs()
    and @kept_trailers_stand_by_loads()
    and @depots_are_on_highway()
    and @depots_have_names()
}

spec fn State.runs_hold_trailers(self) -> Bool {
  every id: Text {
    if @runs.row(id) is some(run) and run.ending is none {
      @trailers.row(run.departure.trailer) is some(trailer)
        and trailer.place is :on_run(on)
        and on == id
    }
  }
}

spec fn State.trailers_have_runs(self) -> Bool {
  every id: Text {
    if @trailers.row(id) is some(trailer) and trailer.place is :on_run(on) {
      @runs.row(on) is some(run) and run.ending is none and run.departure.trailer == id
    }
  }
}

spec fn State.runs_hold_loads(self) -> Bool {
  every id: Text {
    if @runs.row(id) is some(run)
        and run.ending?.outcome != some(:canceled)
        and run.departure.booking is some(booked) {
      @bookings.row(booked) is some(booking) and booking.progress is :sent(on) and on == id
    }
  }
}

spec fn State.sent_loads_have_runs(self) -> Bool {
  every id: Text {
    if @bookings.row(id) is some(booking) and booking.progress is :sent(on) {
      @runs.row(on) is some(run)
        and run.ending?.outcome != some(:canceled)
        and run.departure.booking == id
        and run.departure.from == booking.load.from
        and run.departure.to == booking.load.to
        and run.departure.cargo == booking.load.cargo
    }
  }
}

spec fn State.kept_trailers_stand_by_loads(self) -> Bool {
  every id: Text {
    if @keepings.row(id) is some(booked) {
      @bookings.row(booked) is some(booking)
        and booking.progress is :waiting
        and @trailers.row(id)?.place == some(:standing(booking.load.from))
    }
  }
}

spec fn State.depots_are_on_highway(self) -> Bool {
  homes = every id: Text {
    if @trailers.row(id) is some(it) { @highway.has(it.details.home) }
  }

  yards = every id: Text {
    if @trailers.row(id) is some(it) and it.place is :standing(yard) { @highway.has(yard) }
  }

  ends = every id: Text {
    if @runs.row(id) is some(it) and it.ending is none {
      @highway.has(it.departure.from) and @highway.has(it.departure.to)
    }
  }

  desks = every id: Text {
    if @desks.row(id) is some(depot) { @highway.has(depot) }
  }

  loads = every id: Text {
    if @bookings.row(id) is some(it) and it.progress is :waiting {
      @highway.has(it.load.from) and @highway.has(it.load.to)
    }
  }

  homes and yards and ends and desks and loads
}

spec fn State.depots_have_names(self) -> Bool {
  in_log = every id: Text {
    if @runs.row(id) is some(it) {
      @depot_names.row(it.departure.from) is not none
        and @depot_names.row(it.departure.to) is not none
    }
  }

  in_log and every id in @highway { @depot_names.row(id) is not none }
}

pub proof fn new_state_is_valid() { claim State {}.is_valid() }

pub proof fn open_runs_have_different_trailers(db: State, one: Text, other: Text) {
  require db.is_valid() and one != other
  claim if db.runs.row(one) is some(a)
      and db.runs.row(other) is some(b)
      and a.ending is none
      and b.ending is none {
    a.departure.trailer != b.departure.trailer
  }
}

// A booked load is waiting or canceled with no run to speak of, or else has just one.
pub proof fn load_is_never_lost_or_sent_twice(db: State, id: Text, one: Text, other: Text) {
  require db.is_valid()
  claim if carries(db, one, id) and carries(db, other, id) { one == other }
  claim if db.bookings.row(id) is some(booking) {
    match booking.progress {
      :waiting | :canceled => not carries(db, one, id)
      :sent(run) => carries(db, run, id)
    }
  }
}

spec fn carries(db: State, run_id: Str, booking: Str) -> Bool {
  db.runs.row(run_id) is some(run)
    and run.departure.booking == booking
    and run.ending?.outcome != some(:canceled)
}
