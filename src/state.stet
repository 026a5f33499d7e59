// What the server saves, and the rules that it follows. Rows are held in memory, and each change is
// synced to a log on disk before the reply is sent.
part valid_state

import time { Date }
import server/members
import server/saved_state { Checks, Tx }
import server/store
import ../share/spelling
import ./policy
import ./records { Booking, DepotName, Entry, Run, Trailer, UserName }
import ./roles { Role }

// Everyone who has been invited may see all of these rows.
pub type State {
  // By user id. Show these to others, and not email addresses.
  pub names: store.Table<Text, UserName> = store.Table(),

  // The ids of the open depots, in order. A closed depot keeps its name, for the log.
  pub highway: List<Text> = [],
  pub depot_names: store.Table<Text, DepotName> = store.Table(),

  pub desks: store.Table<Text, Text> = store.Table(),  // the depot where each person works
  pub trailers: store.Table<Text, Trailer, store.InMemory, TrailerIndexes> = store.Table(),
  pub runs: store.Table<Text, Run, store.InMemory, RunIndexes> = store.Table(),  // oldest first

  // Each trailer's changes, by its id and the number of its entries that came before.
  pub entries: store.Table<(Text, Int), Entry> = store.Table(),

  // In the order that they were booked.
  pub bookings: store.Table<Text, Booking, store.InMemory, BookingIndexes> = store.Table(),

  // The booking that each kept trailer is kept for, by the trailer's id.
  pub keepings: store.Table<Text, Text, store.InMemory, KeepingIndexes> = store.Table(),
}

pub data TrailerIndexes {
  number: store.Index<Text>,
  home: store.Index<Text>,
  yard: store.Index<Text>,
}

pub TrailerIndexes is store.Indexes<Text, Trailer> {
  fn add_keys(edit self, _id: Text, trailer: Trailer) {
    @number.add_unique(spelling.number_key(trailer.details.number))
    @home.add(trailer.details.home)
    if trailer.place is :standing(depot) { @yard.add(depot) }
  }
}

pub data RunIndexes {
  trailer: store.Index<Text>,
  open_from: store.Index<Text>,
  open_to: store.Index<Text>,
}

pub RunIndexes is store.Indexes<Text, Run> {
  fn add_keys(edit self, _id: Text, run: Run) {
    @trailer.add(run.departure.trailer)
    if run.is_open() {
      @open_from.add(run.departure.from)
      @open_to.add(run.departure.to)
    }
  }
}

pub data BookingIndexes { waiting_for: store.Index<Date>, waiting_end: store.Index<Text> }

pub BookingIndexes is store.Indexes<Text, Booking> {
  fn add_keys(edit self, _id: Text, booking: Booking) {
    if booking.progress is :waiting {
      @waiting_for.add(booking.load.day)
      @waiting_end.add(booking.load.from)
      @waiting_end.add(booking.load.to)
    }
  }
}

pub data KeepingIndexes { load: store.Index<Text> }

pub KeepingIndexes is store.Indexes<Text, Text> {
  fn add_keys(edit self, _trailer: Text, booking: Text) { @load.add_unique(booking) }
}

pub fn State.kept_trailer(self, booking: Str) -> Text? {
  claim every id: Text { (result == id) == (@keepings.row(id) == booking) }

  @keepings.find(it => it.load, booking).map(((trailer, _)) => copy trailer)
}

pub fn State.end_keeping_for(edit self, booking: Str) {
  if @kept_trailer(booking) is some(trailer) { @keepings.remove(trailer) }
}

// Whether a load waits to go from or to this depot.
pub fn State.has_waiting_load(self, id: Str) -> Bool {
  @bookings.count_by(it => it.waiting_end, id) > 0
}

pub fn State.is_depot_in_use(self, id: Str) -> Bool {
  claim result or every key: Text {
    if @trailers.row(key) is some(it) { it.details.home != id and it.place != :standing(id) }
  }

  claim result or every key: Text {
    if @runs.row(key) is some(it) and it.ending is none {
      it.departure.from != id and it.departure.to != id
    }
  }

  claim result or every key: Text {
    if @bookings.row(key) is some(it) and it.progress is :waiting {
      it.load.from != id and it.load.to != id
    }
  }

  @trailers.count_by(it => it.home, id) > 0
    or @trailers.count_by(it => it.yard, id) > 0
    or @runs.count_by(it => it.open_from, id) > 0
    or @runs.count_by(it => it.open_to, id) > 0
    or @has_waiting_load(id)
}

pub inline fn State.depot_name(self, id: Str) -> DepotName {
  @depot_names.get(id) else panic("a depot's name is never removed")
}

// For the run that a trailer is on.
pub fn State.run(self, id: Str) -> Run {
  @runs.get(id) else panic("a trailer on the road has a run")
}

pub State is store.Tables

pub const database = saved_state.Database<State>.new()

// Users sign in with an email address that they've shown is theirs. Their session is in a cookie.
pub const store_options: saved_state.Options = saved_state.Options {
  members: members.Options {
    token_transport: :cookie,
    names: :confirmed_emails,
    // So that a fleet manager who leaves can be removed by another.
    top_role: Role.manager.rank(),
  },
}

pub State is saved_state.Stored {
  keeps_members = true
  keeps_jobs = true
  staff_role = Role.manager.rank()  // The lowest rank for an export that takes `Staff`.

  // This runs after every change, whichever mutation, job or sign-up made it. If a rule is broken,
  // nothing is saved.
  fn rules(before: State, after: State, edit tx: Tx) {
    // A new table won't compile until it's listed here.
    State { names, highway, depot_names, desks, trailers, runs, entries, bookings, keepings } =
      after
    is_manager = tx.role >= Role.manager.rank()

    // The first manager's own name is saved as their account is made.
    only_own_name = names.all_changes(before.names, (id, _, _) => id == tx.user_id)
    tx.guard_rule("only a fleet manager names people", is_manager or only_own_name)

    same_depots = has_same_depots(before, after)
    kept_depots = tx.keeps_rule("only a fleet manager lists the depots", is_manager or same_depots)
    proved require kept_depots

    only_open = depot_names.all_changes(before.depot_names, (id, _, _) => highway.has(id))
    kept_closed_names = tx.keeps_rule("a closed depot keeps its name", only_open)
    proved require kept_closed_names

    same_desks = desks.all_changes(before.desks, (_, _, _) => false)
    kept_desks =
      tx.keeps_rule("only a fleet manager says who works where", is_manager or same_desks)
    proved require kept_desks

    same_fleet =
      trailers.all_changes(before.trailers, (_, was, now) => policy.only_travels(was, now))
    kept_fleet = tx.keeps_rule("only a fleet manager lists the trailers", is_manager or same_fleet)
    proved require kept_fleet

    only_ends = runs.all_changes(before.runs, (_, was, now) => policy.only_ends(was, now))
    kept_log = tx.keeps_rule("a run ends once, and is never rewritten", only_ends)
    proved require kept_log

    from_own_depot = runs.all_new_values(
      before.runs,
      run => run.departure,
      departure => policy.leaves_own_depot(before, tx.user_id, departure),
    )
    kept_own_depot =
      tx.keeps_rule("a dispatcher sends only what stands at their depot", from_own_depot)
    proved require kept_own_depot

    in_time = runs.all_new_values(
      before.runs,
      run => run.departure,
      departure => policy.respects_inspection(before, tx.now, departure),
    )
    kept_in_time = tx.keeps_rule("no run makes a trailer late without a reason", in_time)
    proved require kept_in_time

    on_schedule = runs.all_new_values(
      before.runs,
      run => run.departure,
      departure => policy.takes_a_day_a_depot(after, tx.now, departure),
    )
    kept_schedule = tx.keeps_rule("a run goes to another depot, at one depot a day", on_schedule)
    proved require kept_schedule

    logged_truly = runs.all_changes(before.runs, (_, was, now) => {
      policy.is_logged_truly(before, tx.now, was, now)
    })

    kept_stamps = tx.keeps_rule("the log has each run's times and trailer number", logged_truly)
    proved require kept_stamps

    ended_there = runs.all_new_values(
      before.runs,
      run => run,
      run => policy.ends_at_own_depot(after, tx.user_id, run),
    )
    kept_endings = tx.keeps_rule("a run is ended by the depot that has its trailer", ended_there)
    proved require kept_endings

    moved_properly = trailers.all_changes(before.trailers, (id, _, _) => {
      policy.moves_properly(before, after, is_manager, id)
    })

    kept_moves = tx.keeps_rule("a trailer moves only by a run or a correction", moved_properly)
    proved require kept_moves

    inspected_at_home = trailers.all_changes(before.trailers, (_, was, now) => {
      policy.is_inspected_at_home(tx.now, was, now)
    })

    kept_inspections = tx.keeps_rule("a trailer is inspected at home", inspected_at_home)
    proved require kept_inspections

    only_added = entries.all_old_rows(before.entries, _ => false)
    kept_entries = tx.keeps_rule("an entry is never changed or removed", only_added)
    proved require kept_entries

    on_record = trailers.all_changes(before.trailers, (id, _, _) => {
      policy.is_on_record(before, after, id)
    })

    kept_record = tx.keeps_rule("an edit, a correction or an inspection has an entry", on_record)
    proved require kept_record

    entered_truly = entries.all_changes(before.entries, (key, _, entry) => {
      policy.is_entered_truly(before, after, tx.user_id, tx.now, key, entry)
    })

    kept_truth = tx.keeps_rule("an entry says who changed what, and when", entered_truly)
    proved require kept_truth

    never_lost = bookings.all_changes(before.bookings, (_, was, now) => policy.is_kept(was, now))
    kept_bookings = tx.keeps_rule("a booking is never rewritten or removed", never_lost)
    proved require kept_bookings

    by_own_depot = bookings.all_new_values(
      before.bookings,
      booking => booking,
      booking => before.desks.get(tx.user_id) == booking.load.from,
    )
    kept_own_loads =
      tx.keeps_rule("only its own depot books, cancels or sends a load", by_own_depot)
    proved require kept_own_loads

    bookable = bookings.all_new_values(
      before.bookings,
      booking => booking.load,
      load => policy.is_bookable(tx.now, load),
    )
    kept_notice = tx.keeps_rule("a load is booked to another depot, up to 14 days ahead", bookable)
    proved require kept_notice

    on_its_day = runs.all_new_values(
      before.runs,
      run => run.departure,
      departure => policy.leaves_on_its_day(before, tx.now, departure),
    )
    kept_day = tx.keeps_rule("a booked load leaves on its day or later", on_its_day)
    proved require kept_day

    by_its_depot = keepings.all_changes(before.keepings, (id, was, now) => {
      policy.is_kept_by_own_depot(before, after, tx.user_id, id, was, now)
    })

    kept_own_yard =
      tx.keeps_rule("only a load's own depot keeps a trailer for it, or lets it go", by_its_depot)
    proved require kept_own_yard

    never_taken = keepings.all_changes(before.keepings, (_, was, now) => was is none or now is none)
    kept_first = tx.keeps_rule("a trailer that's kept isn't kept for another load", never_taken)
    proved require kept_first

    if not tx.skips_proof {
      proved require if before.is_valid() { after.is_valid() }
    }
  }

  // A release also tests these on the rows that it starts with.
  fn invariants(before: State, after: State, edit checks: Checks) {
    one_run_each = has_one_run_each(before, after)
    kept_one_run = checks.keeps_rule("a trailer is never on two runs", one_run_each)
    proved require kept_one_run

    runs_exist = has_runs_on_road(before, after)
    checks.guard_rule("a trailer on the road has a run", runs_exist)

    sent_once = are_loads_sent_once(before, after)
    checks.guard_rule("a booked load is never sent twice", sent_once)

    none_lost = have_sent_loads_runs(before, after)
    checks.guard_rule("a load that has stopped waiting is canceled, or has a run", none_lost)

    are_in_force = are_keepings_in_force(before, after)
    checks.guard_rule("a kept trailer stands where its load waits", are_in_force)

    on_highway = stays_on_highway(before, after)
    checks.guard_rule("every depot in use is on the highway", on_highway)

    are_named = are_depots_named(before, after)
    checks.guard_rule("every depot has a name", are_named)
    checks.guard_rule(
      "no two depots on the highway share a name",
      are_names_distinct(before, after),
    )

    // So the rows that a release starts with are valid, and `rules` proves that they stay so. The
    // prover doesn't get these seven from `have_passed`, so they're named.
    all_hold = one_run_each
      and runs_exist
      and sent_once
      and none_lost
      and are_in_force
      and on_highway
      and are_named
    proved require if before.is_valid() and checks.have_passed() and all_hold { after.is_valid() }
  }
}
