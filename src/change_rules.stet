// How the saved rows may change, by subject. `State.rules` runs all of these after every change.
// `keeps_rule` tests a rule on each save, and the `proved require` after it has the prover show
// that no mutation can break it.
part of state

fn is_by_manager(tx: Tx) -> Bool { tx.role >= Role.manager.rank() }

inline fn guard_people(before: State, after: State, edit tx: Tx) {
  // The first manager's own name is saved as their account is made.
  only_own_name = after.names.all_changes(before.names, (id, _, _) => id == tx.user_id)
  tx.guard_rule("only a fleet manager names people", is_by_manager(tx) or only_own_name)

  same_desks = after.desks.all_changes(before.desks, (_, _, _) => false)
  passed_desks =
    tx.keeps_rule("only a fleet manager says who works where", is_by_manager(tx) or same_desks)
  proved require passed_desks
}

inline fn guard_depots(before: State, after: State, edit tx: Tx) {
  same_depots = has_same_depots(before, after)
  passed_depots =
    tx.keeps_rule("only a fleet manager lists the depots", is_by_manager(tx) or same_depots)
  proved require passed_depots

  only_open = after.depot_names.all_changes(before.depot_names, (id, _, _) => after.highway.has(id))
  passed_closed_names = tx.keeps_rule("a closed depot keeps its name", only_open)
  proved require passed_closed_names
}

inline fn guard_runs(before: State, after: State, edit tx: Tx) {
  only_ends = after.runs.all_changes(before.runs, (_, was, now) => policy.only_ends(was, now))
  passed_log = tx.keeps_rule("a run ends once, and is never rewritten", only_ends)
  proved require passed_log

  from_own_depot = after.runs.all_new_values(
    before.runs,
    run => run.departure,
    departure => policy.leaves_own_depot(before, tx.user_id, departure),
  )
  passed_own_depot =
    tx.keeps_rule("a dispatcher sends only what stands at their depot", from_own_depot)
  proved require passed_own_depot

  in_time = after.runs.all_new_values(
    before.runs,
    run => run.departure,
    departure => policy.respects_inspection(before, tx.now, departure),
  )
  passed_in_time = tx.keeps_rule("no run makes a trailer late without a reason", in_time)
  proved require passed_in_time

  on_schedule = after.runs.all_new_values(
    before.runs,
    run => run.departure,
    departure => policy.takes_a_day_a_depot(after, tx.now, departure),
  )
  passed_schedule = tx.keeps_rule("a run goes to another depot, at one depot a day", on_schedule)
  proved require passed_schedule

  logged_truly = after.runs.all_changes(before.runs, (_, was, now) => {
    policy.is_logged_truly(before, tx.now, was, now)
  })

  passed_stamps = tx.keeps_rule("the log has each run's times and trailer number", logged_truly)
  proved require passed_stamps

  ended_there = after.runs.all_new_values(
    before.runs,
    run => run,
    run => policy.ends_at_own_depot(after, tx.user_id, run),
  )
  passed_endings = tx.keeps_rule("a run is ended by the depot that has its trailer", ended_there)
  proved require passed_endings
}

inline fn guard_trailers(before: State, after: State, edit tx: Tx) {
  is_manager = is_by_manager(tx)
  same_fleet =
    after.trailers.all_changes(before.trailers, (_, was, now) => policy.only_travels(was, now))
  passed_fleet = tx.keeps_rule("only a fleet manager lists the trailers", is_manager or same_fleet)
  proved require passed_fleet

  moved_properly = after.trailers.all_changes(before.trailers, (id, _, _) => {
    policy.moves_properly(before, after, is_manager, id)
  })

  passed_moves = tx.keeps_rule("a trailer moves only by a run or a correction", moved_properly)
  proved require passed_moves

  inspected_at_home = after.trailers.all_changes(before.trailers, (_, was, now) => {
    policy.is_inspected_at_home(tx.now, was, now)
  })

  passed_inspections = tx.keeps_rule("a trailer is inspected at home", inspected_at_home)
  proved require passed_inspections
}

inline fn guard_entries(before: State, after: State, edit tx: Tx) {
  only_added = after.entries.all_old_rows(before.entries, _ => false)
  passed_entries = tx.keeps_rule("an entry is never changed or removed", only_added)
  proved require passed_entries

  on_record = after.trailers.all_changes(before.trailers, (id, _, _) => {
    policy.is_on_record(before, after, id)
  })

  passed_record = tx.keeps_rule("an edit, a correction or an inspection has an entry", on_record)
  proved require passed_record

  entered_truly = after.entries.all_changes(before.entries, (key, _, entry) => {
    policy.is_entered_truly(before, after, tx.user_id, tx.now, key, entry)
  })

  passed_truth = tx.keeps_rule("an entry says who changed what, and when", entered_truly)
  proved require passed_truth
}

inline fn guard_bookings(before: State, after: State, edit tx: Tx) {
  never_lost =
    after.bookings.all_changes(before.bookings, (_, was, now) => policy.only_progresses(was, now))
  passed_bookings = tx.keeps_rule("a booking is never rewritten or removed", never_lost)
  proved require passed_bookings

  by_own_depot = after.bookings.all_new_values(
    before.bookings,
    booking => booking,
    booking => before.desks.get(tx.user_id) == booking.load.from,
  )
  passed_own_loads =
    tx.keeps_rule("only its own depot books, cancels or sends a load", by_own_depot)
  proved require passed_own_loads

  bookable = after.bookings.all_new_values(
    before.bookings,
    booking => booking.load,
    load => policy.is_bookable(tx.now, load),
  )
  passed_notice = tx.keeps_rule("a load is booked to another depot, up to 14 days ahead", bookable)
  proved require passed_notice

  on_its_day = after.runs.all_new_values(
    before.runs,
    run => run.departure,
    departure => policy.leaves_on_its_day(before, tx.now, departure),
  )
  passed_day = tx.keeps_rule("a booked load leaves on its day or later", on_its_day)
  proved require passed_day
}

inline fn guard_keepings(before: State, after: State, edit tx: Tx) {
  by_own_depot = after.keepings.all_changes(before.keepings, (id, was, now) => {
    policy.is_kept_by_own_depot(before, after, tx.user_id, id, was, now)
  })

  passed_own_yard =
    tx.keeps_rule("only a load's own depot keeps a trailer for it, or lets it go", by_own_depot)
  proved require passed_own_yard

  never_taken =
    after.keepings.all_changes(before.keepings, (_, was, now) => was is none or now is none)
  passed_one_load = tx.keeps_rule("a trailer that's kept isn't kept for another load", never_taken)
  proved require passed_one_load
}
