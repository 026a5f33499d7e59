// Which trailer each waiting load should get. As in planning.stet, a depot is its position along
// the highway, and a date is a number of days from today.
import ./planning { Days, Position, Situation }

pub data Load { id: Text, from: Position, to: Position, day: Days }

// Where and when a trailer is first free. `number` is spelled as numbers are put in order.
pub data Trailer { id: Text, number: Text, at: Position, free_on: Days, home: Position, due: Days }

// A run that takes a load, or that goes empty to fetch it. An empty one's day is the last to leave.
pub data Leg { load: Text, is_empty: Bool, from: Position, to: Position, day: Days }

pub type Itinerary { pub readonly trailer: Trailer, pub readonly legs: List<Leg> = [] }
  claim leaves_from_where_it_is(@trailer, @legs)
  claim leaves_time_to_get_home(@trailer, @legs)

// `loads` are in order. Every trailer gets an itinerary, which may have no legs.
pub fn schedule(fleet: [Trailer], loads: [Load]) -> List<Itinerary> {
  claim result.size == fleet.size and every i in 0..fleet.size { result[i].trailer == fleet[i] }

  var itineraries = fleet.map(trailer => Itinerary { trailer })
  for day in Set.of(loads.map(it => it.day)) {
    // A yard serves its own loads before any of its trailers is called away.
    var unserved = List<Load>()
    for load in loads {
      if load.day != day { continue }
      if best(itineraries, load, :own_depot) is some(index) {
        itineraries[index].add(load)
      } else {
        unserved.push(load)
      }
    }

    for load in unserved {
      if best(itineraries, load, :anywhere) is some(index) { itineraries[index].add(load) }
    }
  }

  itineraries
}

type Reach = own_depot | anywhere

// The nearest trailer that could take the load, and of those the first in that day's ranking.
fn best(itineraries: [Itinerary], load: Load, reach: Reach) -> Size? {
  var able = List<Size>()
  for index, it in itineraries {
    if (reach is :anywhere or it.days_from(load) == 0) and it.can_take(load) { able.push(index) }
  }

  able.min_by(index => {
    it = itineraries[index]
    (it.days_from(load), it.situation_for(load).priority(load.to), it.trailer.number[..])
  })
}

// Where its last leg leaves it, and on which day.
fn Itinerary.next_free(self) -> (Position, Int) {
  leg = @legs.last() else return (@trailer.at, @trailer.free_on)
  (leg.to, leg.day + planning.days_between(leg.from, leg.to))
}

fn Itinerary.days_from(self, load: Load) -> Size {
  planning.days_between(@next_free().0, load.from)
}

// As the load's board would see it on the day.
fn Itinerary.situation_for(self, load: Load) -> Situation {
  Situation { at: load.from, home: @trailer.home, days_left: @trailer.due - load.day }
}

fn Itinerary.can_take(self, load: Load) -> Bool {
  @next_free().1 + @days_from(load) <= load.day and @situation_for(load).can_afford_run(load.to)
}

fn Itinerary.add(edit self, load: Load) {
  proved require @can_take(load)

  (at, days) = (@next_free().0, @days_from(load))
  if days > 0 {
    @legs.push(Leg { load: load.id, is_empty: true, from: at, to: load.from, day: load.day - days })
  }

  @legs.push(Leg { load: load.id, is_empty: false, from: load.from, to: load.to, day: load.day })
}

// ## What the claims mean
// These share nothing with the code above, so that one slip can't change both.

// Each leg starts where the one before it ends, and no sooner than that one would arrive.
pub spec fn leaves_from_where_it_is(trailer: Trailer, legs: [Leg]) -> Bool {
  every i in 0..legs.size {
    if i == 0 {
      legs[i].from == trailer.at and legs[i].day >= trailer.free_on
    } else {
      last = legs[i - 1]
      legs[i].from == last.to and legs[i].day >= last.day + (last.to - last.from).abs()
    }
  }
}

// After any leg, it could go home at one depot a day and be in time.
pub spec fn leaves_time_to_get_home(trailer: Trailer, legs: [Leg]) -> Bool {
  every leg in legs {
    leg.day + (leg.to - leg.from).abs() + (trailer.home - leg.to).abs() <= trailer.due
  }
}
