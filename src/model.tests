// Plays a few weeks of random work on the real server, beside a plain model that's written from
// NOTES.md. The model finds out whether a trailer would be in time by driving it, a depot a day.
import calls { Edit, ExportCall, Seen }
import random
import time { Date }
import server/scenarios { TestClient, kill, start, wait }
import ./board { Choice }
import ./bookings
import ./calendar
import ./changes { Difference, Kind }
import ./depots
import ./keeping { Keeping }
import ./main { play }
import ./outlook { Outlook }
import ./people { invited }
import ./plan
import ./records { Details, Outcome, TrailerNumber }
import ./runs
import ./scene { Company, company, march }
import ./trailers

// ## The model, its fleet and its boards

// Depots go by name, and a day is its date in March. `at` is where its last trip left from.
data ModelTrailer {
  number: Text,
  at: Text,
  home: Text,
  due: Int,
  trip: Trip? = none,
  entries: List<ModelEntry> = [],  // newest first
}

data ModelEntry { day: Date, kind: Kind, differences: List<Difference> }
data Trip { to: Text, expected: Int, load: Text? = none }

// Its id is the server's.
data ModelLoad {
  id: Text,
  from: Text,
  to: Text,
  day: Int,
  note: Text,
  is_waiting: Bool = true,
  kept: Int? = none,  // its trailer's place in the fleet
}

data Model {
  today: Int = 1,
  highway: List<Text>,
  fleet: List<ModelTrailer> = [],
  loads: List<ModelLoad> = [],  // in order of booking
}

fn Model.drive(self, from: Str, to: Str) -> Int {
  var at = @highway.find(from) else panic("no such depot"), days = 0
  while @highway[at] != to {
    at += if @highway[at..].has(to) { 1 } else { -1 }
    days += 1
  }

  days
}

// The days that it could wait, if it went home by way of this depot.
fn Model.spare(self, it: ModelTrailer, by_way_of: Str) -> Int {
  (depot, day) = if it.trip is some(trip) {
    (trip.to, max(trip.expected, @today))
  } else {
    (it.at, @today)
  }

  it.due - day - @drive(depot, by_way_of) - @drive(by_way_of, it.home)
}

// Its number, its days from home and to spare, and whether it needs a special trip.
fn Model.outlook(self, it: ModelTrailer) -> (Text, Int, Int, Bool) {
  away = @drive(it.trip?.to else it.at, it.home)
  spare = @spare(it, it.home)
  (it.number, away, spare, away > 0 and spare < 1)
}

fn figures(it: Outlook) -> (Text, Int, Int, Bool) {
  (it.trailer.details.number, it.days_from_home, it.spare_days, it.needs_special_trip)
}

fn Model.compare_fleet(self, firm: Company) {
  shown = firm.manager.send(Server.trailers.list())
  expect shown.map(figures) == @fleet.map(it => @outlook(it)).sorted_by(it => it.2)
  for it in shown {
    expect it.kept_for?.id == @kept_for(it.trailer.details.number)?.id
  }
}

fn compare_entries(firm: Company, it: ModelTrailer) {
  shown = firm.manager.send(Server.changes.of_trailer(firm.seen(it.number).value.id))
  expect it.entries == shown.map(one => ModelEntry {
    day: one.made.day,
    kind: one.kind,
    differences: one.differences,
  })
}

// The trailers to suggest, and then those to hold back.
fn Model.ranking(self, yard: [ModelTrailer], to: Str) -> (List<ModelTrailer>, List<ModelTrailer>) {
  var closer = List<ModelTrailer>(), rest = List<ModelTrailer>(), last = List<ModelTrailer>()
  for it in yard.sorted_by(one => @drive(to, one.home)) {
    if @spare(it, to) < 0 { continue }
    if @spare(it, to) == 0 and @spare(it, it.home) > 0 {
      last.push(it)
    } else if @drive(to, it.home) < @drive(it.at, it.home) {
      closer.push(it)
    } else {
      rest.push(it)
    }
  }

  closer.sort_by(it => @spare(it, it.home))
  rest.sort_by(it => -@spare(it, to))
  (closer + rest + last, yard.filter(it => @spare(it, to) < 0).sorted_by(it => -@spare(it, to)))
}

fn Model.compare_board(self, firm: Company, depot: Str, to: Str) {
  shown = firm.manager.send(Server.board.of_depot(firm.depot(depot), firm.depot(to)))
  yard = @fleet.filter(it => it.trip is none and it.at == depot)
  expect shown.highway.map(it => it.name) == @highway
  expect shown.yard.map(figures) == yard.map(it => @outlook(it)).sorted_by(it => it.2)

  on_road = @fleet.filter_map(
    it => it.trip.map(trip => (trip.expected - @today, it.number, it.at, trip.to))
  )
  for (listed, wanted) in [
    (shown.inbound, on_road.filter(it => it.3 == depot)),
    (shown.outbound, on_road.filter(it => it.2 == depot)),
  ] {
    expect listed.map(it => (it.days_to_go, it.number, it.from, it.to)).sorted() == wanted.sorted()
  }

  expect (shown.ranking is none) == (to == depot)
  ranking = shown.ranking else return
  (suggested, held_back) = @ranking(yard, to)
  for (listed, wanted) in [(ranking.suggested, suggested), (ranking.held_back, held_back)] {
    expect listed.map(it => (figures(it.now), it.days_from_home, it.spare_days))
      == wanted.map(it => (@outlook(it), @drive(to, it.home), @spare(it, to)))
  }
}

// ## Its plan

data ModelRun { number: Text, load: ModelLoad, from: Text, to: Text, day: Int, is_empty: Bool }

fn Model.waiting(self) -> List<ModelLoad> {
  @loads.filter(it => it.is_waiting).sorted_by(it => it.day)
}

// Plays out the coming days on a copy of the fleet. For each load, it parks the trailers that could
// be there in a yard, and asks that day's board.
fn Model.planned_runs(self) -> List<ModelRun> {
  var future = copy self, planned = List<ModelRun>()
  for day in @today..=@today + 14 {
    future.today = day
    for distances in [(0, 1), (1, @highway.size)] {
      for load in @waiting().filter(it => max(it.day, @today) == day) {
        // Its kept trailer is the only one that it may have, if that day's board would suggest it.
        own = load.kept.map(index => copy @fleet[index].number)
        has_own = load.kept is some(index) and future.spare(@fleet[index], load.to) >= 0
        for distance in distances.0..distances.1 {
          if planned.any(it => it.load == load) { break }
          able = future.fleet.filter(it => {
            @drive(it.trip?.to else it.at, load.from) == distance
              and max(it.trip?.expected else 0, @today) + distance <= day
          })

          allowed = able.filter(it => if has_own {
            own == it.number
          } else {
            @kept_for(it.number) is none or planned.any(run => run.number == it.number)
          })

          yard = allowed.map(it => ModelTrailer { ..it, at: load.from, trip: none })
          number = future.ranking(yard, load.to).0.first()?.number else continue
          edit it = future.fleet[
            future.fleet.find_where(one => one.number == number) else panic("it's listed")
          ]
          if distance > 0 {
            from = it.trip?.to else it.at
            planned.push(ModelRun {
              number,
              load,
              from,
              to: load.from,
              day: day - distance,
              is_empty: true,
            })
          }

          planned.push(ModelRun {
            number,
            load,
            from: load.from,
            to: load.to,
            day,
            is_empty: false,
          })

          it.trip = Trip { to: load.to, expected: day + @drive(load.from, load.to) }
        }
      }
    }
  }

  planned
}

fn Model.trailer(self, number: Str) -> ModelTrailer {
  @fleet.first_where(it => it.number == number) else panic("no such trailer")
}

fn Model.kept_for(self, number: Str) -> ModelLoad? {
  @loads.first_where(it => it.kept is some(index) and @fleet[index].number == number)
}

fn Model.stands_at(self, number: Str, depot: Str) -> Bool {
  @trailer(number).trip is none and @trailer(number).at == depot
}

// With no depot, it's the whole highway's.
fn Model.compare_plan(self, firm: Company, depot: Text?) {
  shown = firm.manager.send(Server.plan.current(depot.map(it => firm.depot(it))))
  planned = @planned_runs()
  from_here = planned.filter(it => depot is none or depot == it.from)
  waiting = @waiting().filter(it => depot is none or depot == it.from)
  expect shown.loads.map(it => (it.id, it.from.name, it.to.name, it.day, it.cargo))
    == waiting.map(it => (it.id, it.from, it.to, march(it.day), it.note))

  for index, load in waiting {
    expect shown.loads[index].kept.map(it => Text(it.details.number))
      == load.kept.map(kept => copy @fleet[kept].number)
    wanted = planned.find_where(it => it.load == load and not it.is_empty).map(at => {
      it = @trailer(planned[at].number)
      earlier = planned[..at].last_where(run => run.number == it.number)
      coming_from: Text? = if earlier is some(run) { run.from } else { it.trip.map(_ => it.at) }
      (it.number, @stands_at(it.number, load.from), coming_from)
    })

    expect wanted == shown.loads[index].planned.map(
      it => (it.trailer.details.number, it.is_in_yard, it.coming_from)
    )
  }

  first_runs = from_here.filter(run => planned.first_where(it => it.number == run.number) == run)
  empty_runs =
    from_here.filter(it => it.is_empty).sorted_by(it => (it.day, @waiting().find(it.load) else 0))
  expect shown.empty_runs.map(
    it => (Text(it.trailer.details.number), it.from.name, it.to.name, it.leave_by, it.is_ready)
  )
    == empty_runs.map(
      it => (
        it.number,
        it.from,
        it.to,
        march(it.day),
        first_runs.has(it) and @stands_at(it.number, it.from),
      )
    )

  expect shown.next_runs.size == first_runs.size
  for run in first_runs {
    cargo: Text? = if run.is_empty { none } else { run.load.note }
    expect shown.next_runs.get(firm.seen(run.number).value.id)
      == plan.NextRun { to: run.to, day: march(run.day), cargo }
  }
}

// ## Taking a turn, on the server and in the model

type Step =
  | booking
  | booked_load
  | canceled_booking
  | keeping
  | letting_go
  | load
  | empty_run
  | special_trip
  | arrival
  | cancellation
  | correction
  | inspection
  | new_home
  | new_number
  | new_order
  | next_day
  | crash

// `trailer` and `load` are places in the model's lists, and `desk` is where Ann works for this
// turn.
data Turn {
  step: Step,
  trailer: Int,
  load: Int,
  depot: Text,
  desk: Text,
  has_reason: Bool,
  days: Int,
}

// A refusal has to be one that's meant, and not a broken rule or a panic.
fn is_accepted(client: TestClient, call: ExportCall<()>) -> Bool {
  client.send(call) catch e {
    expect e.kind is :invalid | :forbidden
    return false
  }

  true
}

fn Model.take_turn(edit self, firm: Company, ann: TestClient, turn: Turn) {
  match turn.step {
    :booking => @book(firm, ann, turn)
    :booked_load => @send_booked(firm, ann, turn)
    :canceled_booking => @cancel_booking(ann, turn)
    :keeping => @keep(firm, ann, turn)
    :letting_go => @let_go(firm, ann, turn)
    :load | :empty_run => @send(firm, ann, turn)
    :special_trip => @send_home(firm, ann, turn)
    :arrival => @end_run(firm, ann, turn, :arrived)
    :cancellation => @end_run(firm, ann, turn, :canceled)
    :correction => @correct(firm, turn)
    :inspection => @inspect(firm, turn)
    :new_home | :new_number => @edit_details(firm, turn)
    :new_order => {
      firm.manager.send(Server.depots.move(firm.depot(turn.depot), none))
      @highway = @highway.filter(name => name != turn.depot) + [turn.depot]
    }
    :next_day => {
      wait(24h)
      @today += 1
    }
    :crash => {
      kill()
      start([])
    }
  }

  // Whatever the step, a keeping ends once its trailer has left or its load has stopped waiting.
  it = copy @fleet[turn.trailer]
  for edit load in @loads {
    has_left = load.kept == turn.trailer and (it.trip is not none or it.at != load.from)
    if has_left or not load.is_waiting { load.kept = none }
  }
}

fn Turn.reason(self) -> Text {
  if @has_reason { "Rush" } else { "" }
}

fn ModelLoad.waits_at(self, depot: Str) -> Bool { @is_waiting and @from == depot }

fn Model.may_send_to(self, turn: Turn, to: Str) -> Bool {
  it = @fleet[turn.trailer]
  @stands_at(it.number, turn.desk) and to != it.at and (turn.has_reason or @spare(it, to) >= 0)
}

fn Model.set_off(edit self, turn: Turn, to: Str, load: Text? = none) {
  expected = @today + @drive(@fleet[turn.trailer].at, to)
  @fleet[turn.trailer].trip = Trip { to, expected, load }
}

fn Model.book(edit self, firm: Company, ann: TestClient, turn: Turn) {
  (day, note) = (@today + turn.days - 1, "Load {@loads.size}")
  date = calendar.days_after(march(1), day - 1)
  call = Server.bookings.book(firm.depot(turn.desk), firm.depot(turn.depot), date, note)
  if turn.depot != turn.desk and day >= @today {
    @loads.push(ModelLoad { id: ann.send(call), from: turn.desk, to: turn.depot, day, note })
  } else {
    expect ann.send(call) fails e and e.kind is :invalid
  }
}

fn Model.send_booked(edit self, firm: Company, ann: TestClient, turn: Turn) {
  (it, load) = (copy @fleet[turn.trailer], copy @loads[turn.load])
  is_allowed = load.waits_at(turn.desk) and load.day <= @today and @may_send_to(turn, load.to)
  expect is_accepted(ann, firm.booked_load(load.id, it.number, reason: turn.reason())) == is_allowed
  if is_allowed {
    @set_off(turn, load.to, load: load.id)
    @loads[turn.load].is_waiting = false
  }
}

fn Model.cancel_booking(edit self, ann: TestClient, turn: Turn) {
  edit load = @loads[turn.load]
  is_allowed = load.waits_at(turn.desk)
  expect is_accepted(ann, Server.bookings.cancel(load.id)) == is_allowed
  if is_allowed { load.is_waiting = false }
}

fn Model.keep(edit self, firm: Company, ann: TestClient, turn: Turn) {
  (it, load) = (copy @fleet[turn.trailer], copy @loads[turn.load])
  is_allowed = @stands_at(it.number, turn.desk)
    and load.waits_at(turn.desk)
    and (@kept_for(it.number) else load) == load
  shown = Keeping { load: load.id, trailer: load.kept.map(kept => firm.id(@fleet[kept].number)) }
  expect is_accepted(ann, Server.keeping.keep(Seen.of(shown), firm.id(it.number))) == is_allowed
  if is_allowed { @loads[turn.load].kept = turn.trailer }
}

fn Model.let_go(edit self, firm: Company, ann: TestClient, turn: Turn) {
  (it, load) = (copy @fleet[turn.trailer], copy @loads[turn.load])
  is_allowed = load.kept == turn.trailer and load.from == turn.desk
  expect is_accepted(ann, firm.letting_go(load.id, it.number)) == is_allowed
  if is_allowed { @loads[turn.load].kept = none }
}

fn Model.send(edit self, firm: Company, ann: TestClient, turn: Turn) {
  number = copy @fleet[turn.trailer].number
  call = if turn.step is :load {
    firm.load(number, turn.depot, reason: turn.reason())
  } else {
    firm.empty_run(number, turn.depot, reason: turn.reason())
  }

  is_allowed = @may_send_to(turn, turn.depot)
  expect is_accepted(ann, call) == is_allowed
  if is_allowed { @set_off(turn, turn.depot) }
}

fn Model.send_home(edit self, firm: Company, ann: TestClient, turn: Turn) {
  it = copy @fleet[turn.trailer]
  is_allowed = @stands_at(it.number, turn.desk) and it.at != it.home
  expect is_accepted(ann, firm.special_trip(it.number)) == is_allowed
  if is_allowed { @set_off(turn, it.home) }
}

fn Model.end_run(edit self, firm: Company, ann: TestClient, turn: Turn, outcome: Outcome) {
  it = copy @fleet[turn.trailer]
  trip = it.trip else return
  yard = if outcome is :arrived { trip.to } else { it.at }
  is_allowed = turn.desk == yard
  expect is_accepted(ann, Server.runs.end(firm.run_of(it.number), outcome)) == is_allowed
  if is_allowed {
    @fleet[turn.trailer] = ModelTrailer { ..it, at: yard, trip: none }
    for edit load in @loads {
      if outcome is :canceled and trip.load == load.id { load.is_waiting = true }
    }
  }
}

fn Model.correct(edit self, firm: Company, turn: Turn) {
  it = copy @fleet[turn.trailer]
  is_allowed = it.trip is none
  call = Server.trailers.correct_place(firm.seen(it.number), firm.depot(turn.depot))
  expect is_accepted(firm.manager, call) == is_allowed
  if is_allowed {
    @enter(turn, :corrected, ModelTrailer { ..it, at: turn.depot })
  }
}

fn Model.inspect(edit self, firm: Company, turn: Turn) {
  (it, due) = (copy @fleet[turn.trailer], @today + turn.days)
  is_allowed = @stands_at(it.number, it.home) and turn.days > 0
  call = Server.trailers.record_inspection(firm.seen(it.number), march(due))
  expect is_accepted(firm.manager, call) == is_allowed
  if is_allowed { @enter(turn, :inspected, ModelTrailer { ..it, due }) }
}

fn Model.edit_details(edit self, firm: Company, turn: Turn) {
  var it = copy @fleet[turn.trailer]
  was = firm.seen(it.number).value
  if turn.step is :new_home {
    (it.home, it.due) = (turn.depot, @today + turn.days)
  } else {
    it.number = "{it.number.first_bytes(1)}{turn.days % 2}"
  }

  number = TrailerNumber.of(it.number) else panic("that's short enough")
  details = Details { number, home: firm.depot(it.home), inspection: march(it.due) }
  _ = firm.manager.send(Server.trailers.update(was.id, Edit.of(was.details, details)))
  @enter(turn, :edited, it)
}

// Puts `it` in the place of the turn's trailer, with an entry for how the two differ.
fn Model.enter(edit self, turn: Turn, kind: Kind, take it: ModelTrailer) {
  was = @fleet[turn.trailer]
  everything: List<(Bool, Difference)> = [
    (was.number == it.number, :number(was.number, it.number)),
    (was.home == it.home, :home(was.home, it.home)),
    (was.due == it.due, :inspection(march(was.due), march(it.due))),
    (was.at == it.at, :place(was.at, it.at)),
  ]

  differences = everything.filter(one => not one.0).map(one => one.1)
  if kind is :inspected or not differences.is_empty() {
    it.entries.insert(0, ModelEntry { day: march(@today), kind, differences })
  }

  @fleet[turn.trailer] = it
}

// ## Drawing the work

fn drawn_depot(edit rng: random.Rng, firm: Company) -> Text {
  firm.depots.keys()[rng.below(firm.depots.size)]
}

// Adds the same trailers to the server and to a new model. They start in two yards, with dates
// close together, so that there are ties.
fn drawn_fleet(edit rng: random.Rng, firm: Company, spread: Int) -> Model {
  var model = Model { highway: firm.depots.keys() }
  for number in ["A", "B", "C", "D", "E", "F", "G", "H"] {
    at = copy model.highway[1 + rng.below(2)]
    (home, due) = (drawn_depot(edit rng, firm), 3 + rng.below(spread))
    firm.add_trailer(number, at, home, due)
    model.fleet.push(ModelTrailer { number, at, home, due })
  }

  model
}

fn Model.drawn_turn(self, edit rng: random.Rng, firm: Company, steps: [Step]) -> Turn {
  step = if @loads.is_empty() { Step.booking } else { steps[rng.below(steps.size)] }
  (trailer, load) = @drawn_pair(edit rng, step)
  right_desk = match step {
    :arrival => @fleet[trailer].trip?.to else @fleet[trailer].at
    :canceled_booking => @loads[load].from
    else => @fleet[trailer].at
  }

  is_anywhere = rng.below(if step is :booking { 2 } else { 5 }) == 0
  desk = if is_anywhere { drawn_depot(edit rng, firm) } else { right_desk }
  Turn {
    step,
    trailer,
    load,
    depot: drawn_depot(edit rng, firm),
    desk,
    has_reason: rng.below(3) == 0,
    days: if step is :booking and rng.below(4) == 0 { 1 } else { rng.below(9) },
  }
}

// A trailer and a load. Few pairs suit a step that needs both, so this usually looks for one.
fn Model.drawn_pair(self, edit rng: random.Rng, step: Step) -> (Int, Int) {
  var trailer = rng.below(@fleet.size), load = rng.below(max(1, @loads.size))
  if step is :booked_load | :cancellation | :letting_go and rng.below(4) > 0 {
    for index, it in @fleet {
      found = @loads.find_where(one => match step {
        :cancellation => it.trip?.load == one.id
        :letting_go => one.kept == index
        else => one.is_waiting and one.day <= @today and @stands_at(it.number, one.from)
      })

      if found is some(fitting) { (trailer, load) = (index, fitting) }
    }
  }

  if step is :keeping and rng.below(4) > 0 {
    here = @waiting().filter(one => one.from == @fleet[trailer].at)
    if not here.is_empty() { load = @loads.find(here[rng.below(here.size)]) else load }
  }

  (trailer, load)
}

// ## Playing

const turns = 75

// `more` are the steps to take more often, and `spread` is how many days the inspections span.
// Nothing is kept unless `more` asks for that.
fn play_beside_model(seed: u32, more: [Step], spread: Int) {
  (firm, (ann, ann_id)) = (company(), invited("ann"))
  var rng = random.new(seed)
  var model = drawn_fleet(edit rng, firm, spread)
  steps = Step.all.filter(it => it is not :keeping | :letting_go) + more
  for _ in 0..turns {
    turn = model.drawn_turn(edit rng, firm, steps)
    if model.today + turn.days > 30 { break }  // The model only knows March.
    yard = copy model.fleet[turn.trailer].at
    firm.manager.send(Server.people.set_desk(ann_id, firm.depot(turn.desk)))
    model.take_turn(firm, ann, turn)

    model.compare_fleet(firm)
    model.compare_board(firm, yard, drawn_depot(edit rng, firm))
    model.compare_board(firm, turn.depot, drawn_depot(edit rng, firm))
    model.compare_plan(firm, none)
    model.compare_plan(firm, turn.depot)
  }

  for it in model.fleet { compare_entries(firm, it) }
}

// The model's rankings and special trips never look at its loads.
test "the server agrees with a plain model" (seed: u32) with scenarios {
  set_time_limit(2m)
  play(() => play_beside_model(seed, [:load, :load, :arrival, :arrival], 6))
}

test "the plan agrees with a plain model when many loads are booked" (seed: u32) with scenarios {
  set_time_limit(2m)
  more = List<Step>.filled(9, :booking) + [:booked_load, :booked_load, :cancellation, :next_day]
  play(() => play_beside_model(seed, more, 16))
}

test "the plan agrees with a plain model when trailers are kept for its loads" (seed: u32)
    with scenarios {
  set_time_limit(2m)
  more = List<Step>.filled(7, :booking)
    + List<Step>.filled(9, :keeping)
    + [:letting_go, :booked_load, :cancellation, :next_day]
  play(() => play_beside_model(seed, more, 16))
}
