// These tests break each rule on purpose. The mutations never do, so nothing else would notice if a
// rule were weakened or removed.
import time { Date }
import ./calendar
import ./records {
  Change, Departure, Details, Ending, Load, Outcome, Place, Progress, Purpose, TrailerNumber,
}

// Ann works at Tokyo and Bo at Nagoya. Both trailers are due at Tokyo in three days. One stands
// there, and the other is on run 1, to Nagoya.
fn sample_state() -> State {
  var db = State { highway: ["tokyo", "nagoya", "osaka"] }
  for id in copy db.highway {
    db.depot_names.put(id, DepotName.of(id) else panic("that's short enough"))
  }

  db.desks.put("ann", "tokyo")
  db.desks.put("bo", "nagoya")
  inspection = calendar.day_of(Moment.epoch() + 72h)
  for number in ["parked", "moving"] {
    details = Details { number, home: "tokyo", inspection }
    db.trailers.put(number, Trailer { details, place: :standing("tokyo") })
  }

  force_run(edit db, "1", "moving", "ann", "nagoya")
  db
}

fn force_place(edit db: State, trailer: Str, place: Place) {
  _ = db.trailers.update(trailer, it => { it.place = place })
}

fn force_run(
  edit db: State,
  id: Str,
  trailer: Str,
  by: Str,
  to: Str,
  from: Str = "tokyo",
  purpose: Purpose = :load,
) {
  at = Moment.epoch()
  days = ((db.highway.find(to) else 0) - (db.highway.find(from) else 0)).abs()
  expected = calendar.day_of(at + 24h * days)
  departure = Departure {
    trailer,
    trailer_number: TrailerNumber.of(trailer) else panic("that's short enough"),
    from,
    to,
    purpose,
    cargo: "",
    by,
    at,
    expected,
  }

  db.runs.put(id, Run { departure })
  force_place(edit db, trailer, :on_run(id))
}

fn force_ending(edit db: State, outcome: Outcome, by: Str, depot: Str) {
  _ = db.runs.update("1", it => { it.ending = Ending { outcome, by, at: Moment.epoch() } })
  force_place(edit db, "moving", :standing(depot))
}

// Adds the parked trailer's next entry, as Mia's.
fn force_entry(edit db: State, change: Change) {
  next = db.entries.count_under("parked")
  db.entries.put(("parked", next), Entry { change, by: "mia", at: Moment.epoch() })
}

// These two change the parked trailer, with the entry that that needs.
fn correct(edit db: State, depot: Str) {
  force_place(edit db, "parked", :standing(depot))
  force_entry(edit db, :corrected("tokyo", depot))
}

fn edit_details(edit db: State, make_edit: fn(edit Details)) {
  was = parked(db)
  _ = db.trailers.update("parked", it => make_edit(edit it.details))
  force_entry(edit db, :edited(was, parked(db)))
}

fn parked(db: State) -> Details { db.trailers.get("parked")?.details else panic("it's listed") }

// Returns the name of the first rule that this edit breaks, or "". Mia is the fleet manager.
fn broken_by(user_id: Str, make_edit: fn(edit State)) -> Text {
  broken_from(sample_state(), user_id, make_edit)
}

fn broken_from(before: State, user_id: Str, make_edit: fn(edit State)) -> Text {
  role = if user_id == "mia" { Role.manager } else { Role.dispatcher }
  var after = copy before, tx = saved_state.fake_tx(user_id, Moment.epoch(), role.rank())
  make_edit(edit after)
  saved_state.run_rules(before, after, edit tx)
  if tx.broken_rule is some(rule) { "{rule.text()}" } else { "" }
}

test "only a fleet manager names people" {
  expect broken_by("mia", db => db.names.put("ann", "Ann")) == ""
  expect broken_by("bo", db => db.names.put("ann", "Ann")) == "only a fleet manager names people"
}

test "only a fleet manager lists the depots" {
  rule = "only a fleet manager lists the depots"
  expect broken_by("mia", db => db.highway.reverse()) == ""
  expect broken_by("ann", db => db.highway.reverse()) == rule
  expect broken_by("ann", db => db.depot_names.put("tokyo", "Edo")) == rule
}

test "only a fleet manager says who works where" {
  rule = "only a fleet manager says who works where"
  expect broken_by("mia", db => db.desks.put("ann", "osaka")) == ""
  expect broken_by("ann", db => db.desks.put("ann", "osaka")) == rule
}

test "only a fleet manager lists the trailers" {
  rule = "only a fleet manager lists the trailers"
  expect broken_by("mia", db => correct(edit db, "osaka")) == ""
  expect broken_by("ann", db => force_place(edit db, "parked", :standing("osaka"))) == rule
  expect broken_by("ann", db => db.trailers.remove("parked")) == rule
  expect broken_by("bo", db => {
    force_ending(edit db, :arrived, "bo", "nagoya")
    _ = db.trailers.update("moving", it => { it.details.home = "nagoya" })
  }) == rule

  expect broken_by("ann", db => {
    force_run(edit db, "2", "parked", "ann", "nagoya")
    _ = db.trailers.update("parked", it => { it.last_inspected = day(0) })
  }) == rule
}

test "a run ends once, and is never rewritten" {
  rule = "a run ends once, and is never rewritten"
  var ended = sample_state()
  force_ending(edit ended, :arrived, "bo", "nagoya")
  expect broken_from(ended, "mia", db => db.runs.remove("1")) == rule
  expect broken_from(ended, "mia", db => force_ending(edit db, :canceled, "mia", "tokyo")) == rule
  expect broken_by("ann", db => force_run(edit db, "1", "moving", "ann", "osaka")) == rule

  // Nor is one added that has already ended.
  first = ended.run("1")
  expect broken_from(ended, "mia", db => db.runs.put("2", first)) == rule
}

test "a dispatcher sends only what stands at their depot" {
  rule = "a dispatcher sends only what stands at their depot"
  expect broken_by("ann", db => force_run(edit db, "2", "parked", "ann", "nagoya")) == ""
  expect broken_by("ann", db => force_run(edit db, "2", "parked", "bo", "nagoya")) == rule
  (user, from) = (each("bo", "mia"), each("tokyo", "nagoya"))
  expect broken_by(user, db => force_run(edit db, "2", "parked", user, "nagoya", from: from))
    == rule
}

test "no run makes a trailer late without a reason" {
  purpose: Purpose = each(
    :load,
    :special_trip,
    :load_against_advice(" "),
    :load_against_advice("\u{3000}\u{FEFF}"),
    :load_against_advice("\u{200E}\u{3164}"),
    :load_against_advice("Rush"),
    :empty_run,
    :empty_run_against_advice(" "),
    :empty_run_against_advice("Rush"),
  )
  broken =
    broken_by("ann", db => force_run(edit db, "2", "parked", "ann", "osaka", purpose: purpose))
  has_reason = purpose is :load_against_advice("Rush") | :empty_run_against_advice("Rush")
  expect broken == if has_reason { "" } else { "no run makes a trailer late without a reason" }
}

// Ann sends the parked trailer to Nagoya, and the run is saved with a slip in it.
fn broken_by_slip(slip: fn(edit Departure)) -> Text {
  broken_by("ann", db => {
    force_run(edit db, "2", "parked", "ann", "nagoya")
    _ = db.runs.update("2", it => slip(edit it.departure))
  })
}

test "a run goes to another depot, at one depot a day" {
  rule = "a run goes to another depot, at one depot a day"
  expect broken_by("ann", db => force_run(edit db, "2", "parked", "ann", "tokyo")) == rule
  days = each(-1, 0, 1, 2)
  expect broken_by_slip(it => { it.expected = day(days) }) == if days == 1 { "" } else { rule }
}

test "the log has each run's times and trailer number" {
  rule = "the log has each run's times and trailer number"
  expect broken_by_slip(it => { it.at += 1s }) == rule
  expect broken_by_slip(it => { it.trailer_number = "moving" }) == rule
  expect broken_by("bo", db => {
    force_ending(edit db, :arrived, "bo", "nagoya")
    late = Ending { outcome: :arrived, by: "bo", at: Moment.epoch() + 1s }
    _ = db.runs.update("1", it => { it.ending = late })
  }) == rule
}

test "a run is ended by the depot that has its trailer" {
  rule = "a run is ended by the depot that has its trailer"
  expect broken_by("bo", db => force_ending(edit db, :arrived, "bo", "nagoya")) == ""
  expect broken_by("ann", db => force_ending(edit db, :canceled, "ann", "tokyo")) == ""
  expect broken_by("ann", db => force_ending(edit db, :arrived, "ann", "nagoya")) == rule
  expect broken_by("bo", db => force_ending(edit db, :canceled, "bo", "tokyo")) == rule
  expect broken_by("bo", db => force_ending(edit db, :arrived, "bo", "osaka")) == rule
  expect broken_by("bo", db => force_ending(edit db, :arrived, "ann", "nagoya")) == rule
}

test "a trailer moves only by a run or a correction" {
  rule = "a trailer moves only by a run or a correction"
  expect broken_by("mia", db => force_place(edit db, "moving", :standing("tokyo"))) == rule
  expect broken_by("mia", db => force_place(edit db, "moving", :on_run("2"))) == rule
  expect broken_by("mia", db => db.trailers.remove("moving")) == rule
  expect broken_by("mia", db => db.trailers.remove("parked")) == ""
  expect broken_by("ann", db => force_place(edit db, "parked", :on_run("1"))) == rule
  expect broken_by("ann", db => force_place(edit db, "parked", :on_run("none such"))) == rule
  expect broken_by("mia", db => force_new_trailer(edit db, :on_run("1"), none)) == rule

  // It can't leave on one of its own old runs, or on another trailer's new one.
  var back = sample_state()
  force_ending(edit back, :canceled, "ann", "tokyo")
  expect broken_from(back, "ann", db => force_place(edit db, "moving", :on_run("1"))) == rule
  expect broken_from(back, "ann", db => {
    force_run(edit db, "2", "parked", "ann", "nagoya")
    force_place(edit db, "moving", :on_run("2"))
  }) == rule
}

fn force_new_trailer(edit db: State, place: Place, last_inspected: Date?) {
  details = Details { number: "new", home: "tokyo", inspection: day(9) }
  db.trailers.put("new", Trailer { details, place, last_inspected })
}

// Today is day 0.
fn day(days: Int) -> Date { calendar.day_of(Moment.epoch() + 24h * days) }

fn force_inspection(edit db: State, trailer: Str, on: Int, next: Int) {
  _ = db.trailers.update(trailer, it => {
    it.last_inspected = day(on)
    it.details.inspection = day(next)
  })
}

test "a trailer is inspected at home" {
  rule = "a trailer is inspected at home"
  expect broken_by("mia", db => {
    force_inspection(edit db, "parked", 0, 1)
    force_entry(edit db, :inspected(day(3), day(1)))
  }) == ""

  expect broken_by("mia", db => force_inspection(edit db, "parked", 0, 0)) == rule
  expect broken_by("mia", db => force_inspection(edit db, "parked", -1, 1)) == rule
  expect broken_by("mia", db => force_inspection(edit db, "moving", 0, 1)) == rule
  expect broken_by("mia", db => force_new_trailer(edit db, :standing("tokyo"), none)) == ""
  expect broken_by("mia", db => force_new_trailer(edit db, :standing("tokyo"), day(0))) == rule
  var away = sample_state()
  force_place(edit away, "parked", :standing("osaka"))
  expect broken_from(away, "mia", db => force_inspection(edit db, "parked", 0, 1)) == rule
}

test "an entry is never changed or removed" {
  rule = "an entry is never changed or removed"
  var corrected = sample_state()
  correct(edit corrected, "osaka")
  expect broken_from(corrected, "mia", db => db.trailers.remove("parked")) == ""
  expect broken_from(corrected, "mia", db => db.entries.remove(("parked", 0))) == rule
  expect broken_from(corrected, "mia", db => {
    _ = db.entries.update(("parked", 0), it => { it.by = "ann" })
  }) == rule
}

type Part = number | home | date | place | last_inspected

fn force_part(edit db: State, part: Part) {
  _ = db.trailers.update("parked", it => match part {
    :number => { it.details.number = "found" }
    :home => { it.details.home = "osaka" }
    :date => { it.details.inspection = day(9) }
    :place => { it.place = :standing("osaka") }
    :last_inspected => { it.last_inspected = day(0) }
  })
}

test "an edit, a correction or an inspection has an entry" {
  rule = "an edit, a correction or an inspection has an entry"
  expect broken_by("mia", db => force_part(edit db, each(Part.all))) == rule

  // An earlier entry won't do, and nor will another trailer's.
  var edited = sample_state()
  edit_details(edit edited, it => { it.inspection = day(5) })
  expect broken_from(edited, "mia", db => force_part(edit db, :date)) == rule
  expect broken_by("mia", db => {
    correct(edit db, "osaka")
    _ = db.trailers.update("moving", it => { it.details.inspection = day(9) })
  }) == rule
}

const entry_rule = "an entry says who changed what, and when"

test "an entry has the true person and time, and is its save's only one" {
  expect broken_by("mia", db => {
    correct(edit db, "osaka")
    _ = db.entries.update(("parked", 0), it => {
      if each(true, false) { it.by = "ann" } else { it.at += 1s }
    })
  }) == entry_rule

  expect broken_by("mia", db => {
    correct(edit db, "osaka")
    correct(edit db, "osaka")
  }) == entry_rule
}

test "an entry passes just if it tells all that happened, and nothing else" {
  was = parked(sample_state())
  later = Details { ..was, inspection: day(9) }
  true_entries: List<(List<Part>, Change)> = [
    ([:date], :edited(was, later)),
    ([:number, :home], :edited(was, Details { ..was, number: "found", home: "osaka" })),
    ([:place], :corrected("tokyo", "osaka")),
    ([:date, :last_inspected], :inspected(day(3), day(9))),
    ([:last_inspected], :inspected(day(3), day(3))),
  ]

  false_entries: List<Change> = [
    :edited(was, was),
    :edited(Details { ..was, inspection: day(4) }, later),
    :corrected("tokyo", "tokyo"),
    :corrected("nagoya", "osaka"),
    :inspected(day(4), day(9)),
  ]

  for chosen in 0..32 {
    parts = Part.all.filter(part => (chosen >> Int(part)) & 1 == 1)
    for change in true_entries.map(it => it.1) + false_entries {
      broken = broken_by("mia", db => {
        for part in parts { force_part(edit db, part) }
        force_entry(edit db, change)
      })

      expect broken == if true_entries.has((parts, change)) { "" } else { entry_rule }
    }
  }
}

fn force_booking(edit db: State, to: Str = "nagoya", on: Int = 0, progress: Progress = :waiting) {
  load = Load { from: "tokyo", to, day: day(on), cargo: "" }
  db.bookings.put("rice", Booking { load, progress })
}

fn with_booking(to: Str = "nagoya", on: Int = 0, progress: Progress = :waiting) -> State {
  var db = sample_state()
  force_booking(edit db, to: to, on: on, progress: progress)
  db
}

test "a booking is never rewritten or removed" {
  rule = "a booking is never rewritten or removed"
  (waiting, canceled) = (with_booking(), with_booking(progress: :canceled))
  expect broken_from(waiting, "ann", db => force_booking(edit db, progress: :canceled)) == ""
  expect broken_from(waiting, "ann", db => force_booking(edit db, on: 1)) == rule
  expect broken_from(waiting, "ann", db => db.bookings.remove("rice")) == rule
  expect broken_from(canceled, "ann", db => force_booking(edit db)) == rule
  expect broken_by("ann", db => force_booking(edit db, progress: :canceled)) == rule
}

test "only its own depot books, cancels or sends a load" {
  (rule, user) = ("only its own depot books, cancels or sends a load", each("bo", "mia"))
  expect broken_by(user, db => force_booking(edit db)) == rule
  expect broken_from(with_booking(), user, db => force_booking(edit db, progress: :canceled))
    == rule
}

test "a load is booked to another depot, up to 14 days ahead" {
  rule = "a load is booked to another depot, up to 14 days ahead"
  expect broken_by("ann", db => force_booking(edit db, to: "tokyo")) == rule
  for on in [0, 14] {
    expect broken_by("ann", db => force_booking(edit db, on: on)) == ""
  }

  for on in [-1, 15] {
    expect broken_by("ann", db => force_booking(edit db, on: on)) == rule
  }
}

fn force_booked_run(edit db: State, id: Str, trailer: Str) {
  force_run(edit db, id, trailer, "ann", "nagoya")
  _ = db.runs.update(id, it => { it.departure.booking = "rice" })
  _ = db.bookings.update("rice", it => { it.progress = :sent(id) })
}

// The rice is on run 1.
fn with_sent_load() -> State {
  var db = with_booking()
  force_booked_run(edit db, "1", "moving")
  db
}

test "a booked load leaves on its day or later" {
  (rule, on) = ("a booked load leaves on its day or later", each(-1, 0, 1))
  expect broken_from(with_booking(on: on), "ann", db => force_booked_run(edit db, "2", "parked"))
    == if on > 0 { rule } else { "" }
}

test "a booked load is never sent twice" {
  rule = "a booked load is never sent twice"
  expect broken_from(with_sent_load(), "ann", db => force_booked_run(edit db, "2", "parked"))
    == rule

  // Nor does it wait, or get canceled, while it has a run.
  progress = each(Progress.waiting, Progress.canceled)
  expect broken_from(with_sent_load(), "ann", db => force_booking(edit db, progress: progress))
    == rule
  expect broken_from(with_booking(), "ann", db => {
    force_booked_run(edit db, "2", "parked")
    force_booking(edit db, progress: progress)
  }) == rule
}

test "a load that has stopped waiting is canceled, or has a run" {
  rule = "a load that has stopped waiting is canceled, or has a run"
  for run in ["1", "none such"] {
    expect broken_from(with_booking(), "ann", db => force_booking(edit db, progress: :sent(run)))
      == rule
  }

  expect broken_from(
    with_sent_load(),
    "ann",
    db => force_ending(edit db, :canceled, "ann", "tokyo"),
  ) == rule
  expect broken_from(with_sent_load(), "ann", db => {
    force_ending(edit db, :canceled, "ann", "tokyo")
    force_booking(edit db)
  }) == ""

  // The run has to take the load as it was booked.
  expect broken_from(
    with_booking(to: "osaka"),
    "ann",
    db => force_booked_run(edit db, "2", "parked"),
  ) == rule
  expect broken_from(with_booking(), "ann", db => {
    force_booked_run(edit db, "2", "parked")
    _ = db.runs.update("2", it => {
      if each(true, false) { it.departure.cargo = "tea" } else { it.departure.purpose = :empty_run }
    })
  }) == rule
}

// The parked trailer is kept for the rice, and the tea waits too.
fn with_keeping() -> State {
  var db = with_booking()
  db.bookings.put("tea", db.bookings.get("rice") else panic("it's booked"))
  db.keepings.put("parked", "rice")
  db
}

test "only a load's own depot keeps a trailer for it, or lets it go" {
  user = each("ann", "bo", "mia")
  rule = "only a load's own depot keeps a trailer for it, or lets it go"
  broken = if user == "ann" { "" } else { rule }
  expect broken_from(with_booking(), user, db => db.keepings.put("parked", "rice")) == broken
  expect broken_from(with_keeping(), user, db => db.keepings.remove("parked")) == broken

  // A fleet manager's edit doesn't end a keeping, but taking the trailer out of the yard does.
  for part in [Part.date, Part.place] {
    expect broken_from(with_keeping(), "mia", db => {
      if part is :place {
        correct(edit db, "osaka")
      } else {
        edit_details(edit db, it => { it.inspection = day(9) })
      }

      db.keepings.remove("parked")
    }) == if part is :place { "" } else { rule }
  }
}

test "a trailer that's kept isn't kept for another load" {
  expect broken_from(with_keeping(), "ann", db => db.keepings.put("parked", "tea"))
    == "a trailer that's kept isn't kept for another load"
}

test "a load has one kept trailer at most" {
  expect with_keeping().keepings.has_conflict("moving", "rice")
  expect not with_keeping().keepings.has_conflict("moving", "tea")
}

test "a kept trailer stands where its load waits" {
  rule = "a kept trailer stands where its load waits"
  for trailer in ["moving", "none such"] {
    expect broken_from(with_booking(), "ann", db => db.keepings.put(trailer, "rice")) == rule
  }

  canceled = with_booking(progress: :canceled)
  expect broken_from(canceled, "ann", db => db.keepings.put("parked", "rice")) == rule

  // Nor does a keeping outlast either of those.
  kept = with_keeping()
  expect broken_from(kept, "ann", db => force_booking(edit db, progress: :canceled)) == rule
  expect broken_from(kept, "ann", db => force_run(edit db, "2", "parked", "ann", "nagoya")) == rule
  expect broken_from(kept, "mia", db => correct(edit db, "osaka")) == rule
  expect broken_from(kept, "mia", db => db.trailers.remove("parked")) == rule
}

// The rules refuse most bad changes before the invariants see them. A release's first rows only
// meet the invariants, so these tests ask one directly.
fn passes(invariant_holds: fn(State, State) -> Bool, make_edit: fn(edit State)) -> Bool {
  before = sample_state()
  var after = copy before
  make_edit(edit after)
  invariant_holds(before, after)
}

test "a trailer is never on two runs" {
  expect passes(has_one_run_each, db => force_run(edit db, "2", "parked", "ann", "nagoya"))
  expect broken_by("ann", db => force_run(edit db, "2", "moving", "ann", "nagoya")) != ""
  expect not passes(has_one_run_each, db => force_run(edit db, "2", "moving", "ann", "nagoya"))
  expect not passes(has_one_run_each, db => force_place(edit db, "moving", :standing("tokyo")))
  expect not passes(has_one_run_each, db => db.trailers.remove("moving"))
  expect broken_by("ann", db => {
    force_run(edit db, "2", "parked", "ann", "nagoya")
    force_place(edit db, "parked", :standing("tokyo"))
  }) == "a trailer is never on two runs"
}

test "a trailer on the road has a run" {
  expect passes(has_runs_on_road, db => force_run(edit db, "2", "parked", "ann", "nagoya"))
  run = each("1", "none such")
  expect not passes(has_runs_on_road, db => force_place(edit db, "parked", :on_run(run)))
  var lost = sample_state()
  force_place(edit lost, "parked", :on_run(run))
  expect broken_from(lost, "mia", db => edit_details(edit db, it => { it.number = "found" }))
    == "a trailer on the road has a run"
}

test "every depot in use is on the highway" {
  rule = "every depot in use is on the highway"
  expect broken_by("mia", db => db.highway.truncate(2)) == ""
  expect broken_by("mia", db => db.desks.put("ann", "kobe")) == rule
  expect broken_by("mia", db => correct(edit db, "kobe")) == rule
  expect broken_by("mia", db => edit_details(edit db, it => { it.home = "kobe" })) == rule

  rush = Purpose.load_against_advice("Rush")
  expect broken_by("ann", db => force_run(edit db, "2", "parked", "ann", "kobe", purpose: rush))
    == rule
  expect broken_by("mia", db => {
    db.desks.remove("bo")
    db.highway.truncate(1)
  }) == rule

  expect broken_by("ann", db => force_booking(edit db, to: "kobe")) == rule
  expect broken_from(with_booking(to: "osaka"), "mia", db => db.highway.truncate(2)) == rule
}

test "a closed depot keeps its name" {
  rule = "a closed depot keeps its name"
  var closed = sample_state()
  closed.highway.truncate(2)
  expect broken_from(closed, "mia", db => db.depot_names.put("tokyo", "Edo")) == ""
  expect broken_from(closed, "mia", db => db.depot_names.put("osaka", "Naniwa")) == rule
  expect broken_from(closed, "mia", db => db.depot_names.remove("osaka")) == rule
}

test "every depot has a name" {
  expect broken_by("mia", db => db.highway.push("kobe")) == "every depot has a name"
  expect broken_by("mia", db => db.depot_names.remove("osaka")) == "every depot has a name"
}

test "no two depots on the highway share a name" {
  rule = "no two depots on the highway share a name"
  expect broken_by("mia", db => db.depot_names.put("osaka", "ＴＯＫＹＯ")) == rule
  expect broken_by("mia", db => db.highway.push("tokyo")) == rule

  // A closed depot's name is free again.
  expect broken_by("mia", db => {
    db.highway[2] = "new"
    db.depot_names.put("new", "osaka")
  }) == ""
}
