// Plays a few weeks of random work on the real server, beside a plain model that's written from
// NOTES.md. The model finds out whether a trailer would be in time by driving it, a depot a day.
import calls { Edit, ExportCall }
import random
import time { Date }
import server/scenarios { TestClient, kill, start, wait }
import ./board { Choice }
import ./changes { Difference, Kind }
import ./depots
import ./main { play }
import ./outlook { Outlook }
import ./people { invited }
import ./records { Details, Outcome, TrailerNumber }
import ./runs
import ./scene { Company, company, march }
import ./trailers

// Depots go by name, and a day is its date in March. `at` is where its last trip left from.
data ModelTrailer {
  number: Text,
  at: Text,
  home: Text,
  due: Int,
  trip: Trip? = none,
  entries: List<ModelEntry> = [],  // newest first
}

data ModelEntry { day: Date, kind: Kind, differences: List<Difference> }
data Trip { to: Text, expected: Int }
data Model { today: Int = 1, highway: List<Text>, fleet: List<ModelTrailer> = [] }

fn Model.drive(self, from: Str, to: Str) -> Int {
  var at = @highway.find(from) else panic("no such depot"), days = 0
  while @highway[at] != to {
    at += if @highway[at..].has(to) { 1 } else { -1 }
    days += 1
  }

  days
}

// The days that it could wait, if it went home by way of this depot.
fn Model.spare(self, it: ModelTrailer, by_way_of: Str) -> Int {
  (depot, day) = if it.trip is some(trip) {
    (trip.to, max(trip.expected, @today))
  } else {
    (it.at, @today)
  }

  it.due - day - @drive(depot, by_way_of) - @drive(by_way_of, it.home)
}

// Its number, its days from home and to spare, and whether it needs a special trip.
fn Model.outlook(self, it: ModelTrailer) -> (Text, Int, Int, Bool) {
  away = @drive(it.trip?.to else it.at, it.home)
  spare = @spare(it, it.home)
  (it.number, away, spare, away > 0 and spare < 1)
}

fn figures(it: Outlook) -> (Text, Int, Int, Bool) {
  (it.trailer.details.number, it.days_from_home, it.spare_days, it.needs_special_trip)
}

// The trailers to suggest, and then those to hold back.
fn Model.ranking(self, yard: [ModelTrailer], to: Str) -> (List<ModelTrailer>, List<ModelTrailer>) {
  var closer = List<ModelTrailer>(), rest = List<ModelTrailer>(), last = List<ModelTrailer>()
  for it in yard.sorted_by(one => @drive(to, one.home)) {
    if @spare(it, to) < 0 { continue }
    if @spare(it, to) == 0 and @spare(it, it.home) > 0 {
      last.push(it)
    } else if @drive(to, it.home) < @drive(it.at, it.home) {
      closer.push(it)
    } else {
      rest.push(it)
    }
  }

  closer.sort_by(it => @spare(it, it.home))
  rest.sort_by(it => -@spare(it, to))
  (closer + rest + last, yard.filter(it => @spare(it, to) < 0).sorted_by(it => -@spare(it, to)))
}

fn Model.compare_board(self, firm: Company, depot: Str, to: Str) {
  shown = firm.manager.send(Server.board.of_depot(firm.depot(depot), firm.depot(to)))
  yard = @fleet.filter(it => it.trip is none and it.at == depot)
  expect shown.highway.map(it => it.name) == @highway
  expect shown.yard.map(figures) == yard.map(it => @outlook(it)).sorted_by(it => it.2)

  on_road = @fleet.filter_map(
    it => it.trip.map(trip => (trip.expected - @today, it.number, it.at, trip.to))
  )
  for (listed, wanted) in [
    (shown.inbound, on_road.filter(it => it.3 == depot)),
    (shown.outbound, on_road.filter(it => it.2 == depot)),
  ] {
    expect listed.map(it => (it.days_to_go, it.number, it.from, it.to)).sorted() == wanted.sorted()
  }

  expect (shown.ranking is none) == (to == depot)
  ranking = shown.ranking else return
  (suggested, held_back) = @ranking(yard, to)
  for (listed, wanted) in [(ranking.suggested, suggested), (ranking.held_back, held_back)] {
    expect listed.map(it => (figures(it.now), it.days_from_home, it.spare_days))
      == wanted.map(it => (@outlook(it), @drive(to, it.home), @spare(it, to)))
  }
}

type Step =
  | load
  | empty_run
  | special_trip
  | arrival
  | cancellation
  | correction
  | inspection
  | new_home
  | new_number
  | new_order
  | next_day
  | crash

data Turn { step: Step, trailer: Int, depot: Text, desk: Text, has_reason: Bool, days: Int }

// A refusal has to be one that's meant, and not a broken rule or a panic.
fn is_accepted(client: TestClient, call: ExportCall<()>) -> Bool {
  client.send(call) catch e {
    expect e.kind is :invalid | :forbidden
    return false
  }

  true
}

// Notes how a trailer differs from what it was at the start of the turn.
fn Model.enter(self, edit it: ModelTrailer, turn: Turn, kind: Kind) {
  was = @fleet[turn.trailer]
  everything: List<(Bool, Difference)> = [
    (was.number == it.number, :number(was.number, it.number)),
    (was.home == it.home, :home(was.home, it.home)),
    (was.due == it.due, :inspection(march(was.due), march(it.due))),
    (was.at == it.at, :place(was.at, it.at)),
  ]

  differences = everything.filter(one => not one.0).map(one => one.1)
  if kind is :inspected or not differences.is_empty() {
    it.entries.insert(0, ModelEntry { day: march(@today), kind, differences })
  }
}

fn compare_entries(firm: Company, it: ModelTrailer) {
  shown = firm.manager.send(Server.changes.of_trailer(firm.seen(it.number).value.id))
  expect it.entries == shown.map(one => ModelEntry {
    day: one.made.day,
    kind: one.kind,
    differences: one.differences,
  })
}

fn Model.take_turn(edit self, firm: Company, ann: TestClient, turn: Turn) {
  var it = copy @fleet[turn.trailer]
  (seen, depot) = (firm.seen(it.number), firm.depot(turn.depot))
  may_send = it.trip is none and it.at == turn.desk
  match turn.step {
    :load | :empty_run => {
      is_allowed =
        may_send and turn.depot != it.at and (turn.has_reason or @spare(it, turn.depot) >= 0)
      reason = if turn.has_reason { "Rush" } else { "" }
      call = if turn.step is :load {
        firm.load(it.number, turn.depot, reason: reason)
      } else {
        firm.empty_run(it.number, turn.depot, reason: reason)
      }

      expect is_accepted(ann, call) == is_allowed
      if is_allowed {
        it.trip = Trip { to: turn.depot, expected: @today + @drive(it.at, turn.depot) }
      }
    }
    :special_trip => {
      is_allowed = may_send and it.at != it.home
      expect is_accepted(ann, Server.runs.send_home(seen)) == is_allowed
      if is_allowed {
        it.trip = Trip { to: it.home, expected: @today + @drive(it.at, it.home) }
      }
    }
    :arrival | :cancellation => {
      trip = copy it.trip else return
      (outcome, yard) = if turn.step is :arrival {
        (Outcome.arrived, trip.to)
      } else {
        (Outcome.canceled, copy it.at)
      }

      expect is_accepted(ann, Server.runs.end(firm.run_of(it.number), outcome))
        == (turn.desk == yard)
      if turn.desk == yard { it = ModelTrailer { ..it, at: yard, trip: none } }
    }
    :correction => {
      expect is_accepted(firm.manager, Server.trailers.correct_place(seen, depot))
        == (it.trip is none)
      if it.trip is none {
        it.at = turn.depot
        @enter(edit it, turn, :corrected)
      }
    }
    :inspection => {
      is_allowed = it.trip is none and it.at == it.home and turn.days > 0
      call = Server.trailers.record_inspection(seen, march(@today + turn.days))
      expect is_accepted(firm.manager, call) == is_allowed
      if is_allowed {
        it.due = @today + turn.days
        @enter(edit it, turn, :inspected)
      }
    }
    :new_home | :new_number => {
      if turn.step is :new_home {
        (it.home, it.due) = (turn.depot, @today + turn.days)
      } else {
        it.number = "{it.number.first_bytes(1)}{turn.days % 2}"
      }

      @enter(edit it, turn, :edited)
      number = TrailerNumber.of(it.number) else panic("that's short enough")
      details = Details { number, home: firm.depot(it.home), inspection: march(it.due) }
      _ = firm.manager.send(
        Server.trailers.update(seen.value.id, Edit.of(seen.value.details, details))
      )
    }
    :new_order => {
      firm.manager.send(Server.depots.move(depot, none))
      @highway = @highway.filter(name => name != turn.depot) + [turn.depot]
    }
    :next_day => {
      wait(24h)
      @today += 1
    }
    :crash => {
      kill()
      start([])
    }
  }

  @fleet[turn.trailer] = it
}

const turns = 60

test "the server agrees with a plain model" (seed: u32) with scenarios {
  set_time_limit(2m)
  play(() => {
    (firm, (ann, ann_id)) = (company(), invited("ann"))
    names = firm.depots.keys()
    var rng = random.new(seed), model = Model { highway: names }

    // They start in two yards, with dates close together, so that there are ties.
    for number in ["A", "B", "C", "D", "E", "F", "G", "H"] {
      (at, home, due) = (names[1 + rng.below(2)], names[rng.below(5)], 3 + rng.below(6))
      firm.add_trailer(number, at, home, due)
      model.fleet.push(ModelTrailer { number, at, home, due })
    }

    steps = Step.all[..] + [Step.load, :load, :arrival, :arrival]
    for _ in 0..turns {
      (step, trailer) = (steps[rng.below(steps.size)], rng.below(model.fleet.size))
      it = copy model.fleet[trailer]
      right_desk = if step is :arrival { it.trip?.to else it.at } else { it.at }
      desk = if rng.below(5) == 0 { names[rng.below(5)] } else { right_desk }
      turn = Turn {
        step,
        trailer,
        depot: names[rng.below(5)],
        desk,
        has_reason: rng.below(3) == 0,
        days: rng.below(9),
      }

      if model.today + turn.days > 30 { break }  // The model only knows March.
      firm.manager.send(Server.people.set_desk(ann_id, firm.depot(desk)))
      model.take_turn(firm, ann, turn)

      fleet = firm.manager.send(Server.trailers.list())
      expect fleet.map(figures)
        == model.fleet.map(one => model.outlook(one)).sorted_by(one => one.2)
      model.compare_board(firm, it.at, names[rng.below(5)])
      model.compare_board(firm, turn.depot, names[rng.below(5)])
    }

    for it in model.fleet { compare_entries(firm, it) }
  })
}
