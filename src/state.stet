// What the server saves, and the rules that it follows. Rows are held in memory, and each change is
// synced to a log on disk before the reply is sent.
part change_rules
part valid_state

import time { Date }
import server/members
import server/saved_state { Checks, Tx }
import server/store
import ../share/spelling
import ./policy
import ./records { Booking, DepotName, Entry, Run, Trailer, UserName }
import ./roles { Role }

// Everyone who has been invited may see all of these rows.
pub type State {
  // By user id. Show these to others, and not email addresses.
  pub names: store.Table<Text, UserName> = store.Table(),

  // The ids of the open depots, in order. A closed depot keeps its name, for the log.
  pub highway: List<Text> = [],
  pub depot_names: store.Table<Text, DepotName> = store.Table(),

  pub desks: store.Table<Text, Text> = store.Table(),  // the depot where each person works
  pub trailers: store.Table<Text, Trailer, store.InMemory, TrailerIndexes> = store.Table(),
  pub runs: store.Table<Text, Run, store.InMemory, RunIndexes> = store.Table(),  // oldest first

  // Each trailer's changes, by its id and the number of its entries that came before.
  pub entries: store.Table<(Text, Int), Entry> = store.Table(),

  // In the order that they were booked.
  pub bookings: store.Table<Text, Booking, store.InMemory, BookingIndexes> = store.Table(),

  // The booking that each kept trailer is kept for, by the trailer's id.
  pub keepings: store.Table<Text, Text, store.InMemory, KeepingIndexes> = store.Table(),
}

pub data TrailerIndexes {
  number: store.Index<Text>,
  home: store.Index<Text>,
  yard: store.Index<Text>,
}

pub TrailerIndexes is store.Indexes<Text, Trailer> {
  fn add_keys(edit self, _id: Text, trailer: Trailer) {
    @number.add_unique(spelling.number_key(trailer.details.number))
    @home.add(trailer.details.home)
    if trailer.place is :standing(depot) { @yard.add(depot) }
  }
}

pub data RunIndexes {
  trailer: store.Index<Text>,
  open_from: store.Index<Text>,
  open_to: store.Index<Text>,
}

pub RunIndexes is store.Indexes<Text, Run> {
  fn add_keys(edit self, _id: Text, run: Run) {
    @trailer.add(run.departure.trailer)
    if run.is_open() {
      @open_from.add(run.departure.from)
      @open_to.add(run.departure.to)
    }
  }
}

pub data BookingIndexes { waiting_for: store.Index<Date>, waiting_end: store.Index<Text> }

pub BookingIndexes is store.Indexes<Text, Booking> {
  fn add_keys(edit self, _id: Text, booking: Booking) {
    if booking.progress is :waiting {
      @waiting_for.add(booking.load.day)
      @waiting_end.add(booking.load.from)
      @waiting_end.add(booking.load.to)
    }
  }
}

pub data KeepingIndexes { load: store.Index<Text> }

pub KeepingIndexes is store.Indexes<Text, Text> {
  fn add_keys(edit self, _trailer: Text, booking: Text) { @load.add_unique(booking) }
}

pub fn State.kept_trailer(self, booking: Str) -> Text? {
  claim every id: Text { (result == id) == (@keepings.row(id) == booking) }

  @keepings.find(it => it.load, booking).map(((trailer, _)) => copy trailer)
}

pub fn State.end_keeping_for(edit self, booking: Str) {
  if @kept_trailer(booking) is some(trailer) { @keepings.remove(trailer) }
}

// Whether a load waits to go from or to this depot.
pub fn State.has_waiting_load(self, id: Str) -> Bool {
  @bookings.count_by(it => it.waiting_end, id) > 0
}

pub fn State.is_depot_in_use(self, id: Str) -> Bool {
  claim result or every key: Text {
    if @trailers.row(key) is some(it) { it.details.home != id and it.place != :standing(id) }
  }

  claim result or every key: Text {
    if @runs.row(key) is some(it) and it.ending is none {
      it.departure.from != id and it.departure.to != id
    }
  }

  claim result or every key: Text {
    if @bookings.row(key) is some(it) and it.progress is :waiting {
      it.load.from != id and it.load.to != id
    }
  }

  @trailers.count_by(it => it.home, id) > 0
    or @trailers.count_by(it => it.yard, id) > 0
    or @runs.count_by(it => it.open_from, id) > 0
    or @runs.count_by(it => it.open_to, id) > 0
    or @has_waiting_load(id)
}

pub inline fn State.depot_name(self, id: Str) -> DepotName {
  @depot_names.get(id) else panic("a depot's name is never removed")
}

// For the run that a trailer is on.
pub fn State.run(self, id: Str) -> Run {
  @runs.get(id) else panic("a trailer on the road has a run")
}

pub State is store.Tables

pub const database = saved_state.Database<State>.new()

// Users sign in with an email address that they've shown is theirs. Their session is in a cookie.
pub const store_options: saved_state.Options = saved_state.Options {
  members: members.Options {
    token_transport: :cookie,
    names: :confirmed_emails,
    // So that a fleet manager who leaves can be removed by another.
    top_role: Role.manager.rank(),
  },
}

pub State is saved_state.Stored {
  keeps_members = true
  keeps_jobs = true
  staff_role = Role.manager.rank()  // The lowest rank for an export that takes `Staff`.

  // This runs after every change, whichever mutation, job or sign-up made it. If a rule is broken,
  // nothing is saved.
  fn rules(before: State, after: State, edit tx: Tx) {
    // A new table won't compile until it's listed here.
    State {
      names: _,
      highway: _,
      depot_names: _,
      desks: _,
      trailers: _,
      runs: _,
      entries: _,
      bookings: _,
      keepings: _,
    } = after

    guard_people(before, after, edit tx)
    guard_depots(before, after, edit tx)
    guard_runs(before, after, edit tx)
    guard_trailers(before, after, edit tx)
    guard_entries(before, after, edit tx)
    guard_bookings(before, after, edit tx)
    guard_keepings(before, after, edit tx)

    if not tx.skips_proof {
      proved require if before.is_valid() { after.is_valid() }
    }
  }

  // A release also tests these on the rows that it starts with.
  fn invariants(before: State, after: State, edit checks: Checks) {
    one_run_each = has_one_run_each(before, after)
    passed_one_run = checks.keeps_rule("a trailer is never on two runs", one_run_each)
    proved require passed_one_run

    runs_exist = has_runs_on_road(before, after)
    checks.guard_rule("a trailer on the road has a run", runs_exist)

    sent_once = are_loads_sent_once(before, after)
    checks.guard_rule("a booked load is never sent twice", sent_once)

    none_lost = have_sent_loads_runs(before, after)
    checks.guard_rule("a load that has stopped waiting is canceled, or has a run", none_lost)

    are_in_force = are_keepings_in_force(before, after)
    checks.guard_rule("a kept trailer stands where its load waits", are_in_force)

    on_highway = stays_on_highway(before, after)
    checks.guard_rule("every depot in use is on the highway", on_highway)

    are_named = are_depots_named(before, after)
    checks.guard_rule("every depot has a name", are_named)
    checks.guard_rule(
      "no two depots on the highway share a name",
      are_names_distinct(before, after),
    )

    // So the rows that a release starts with are valid, and `rules` proves that they stay so. The
    // prover doesn't get these seven from `have_passed`, so they're named.
    all_hold = one_run_each
      and runs_exist
      and sent_once
      and none_lost
      and are_in_force
      and on_highway
      and are_named
    proved require if before.is_valid() and checks.have_passed() and all_hold { after.is_valid() }
  }
}
