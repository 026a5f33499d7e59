// Which trailer each waiting load should get. As in ranking.stet, a depot is its position along
// the highway, and a date is a number of days from today.
import ./ranking { Candidate, Days, Position, Situation }

pub data Load { id: Text, from: Position, to: Position, day: Days }

// Where and when a trailer is first free. `number` is spelled as numbers are put in order.
pub data Trailer {
  id: Text,
  number: Text,
  at: Position,
  free_on: Days,
  home: Position,
  due: Days,
  kept_for: Text? = none,  // a load's id
}

// A run that takes a load, or that goes empty to fetch it. An empty one's day is the last to leave.
pub data Leg { load: Text, is_empty: Bool, from: Position, to: Position, day: Days }

pub type Itinerary { pub readonly trailer: Trailer, pub readonly legs: List<Leg> = [] }
  claim leaves_from_where_it_is(@trailer, @legs)
  claim leaves_time_to_get_home(@trailer, @legs)
  claim has_no_run_before_its_load(@trailer, @legs)

// `loads` are in order. Every trailer gets an itinerary, which may have no legs.
pub fn schedule(fleet: [Trailer], loads: [Load]) -> List<Itinerary> {
  claim result.size == fleet.size and every i in 0..fleet.size { result[i].trailer == fleet[i] }
  claim every it in result { carries_only(it.legs, loads) }
  claim every it in result { gets_its_load(it, loads) }
  claim every it in result { takes_no_kept_load(it, fleet, loads) }

  var itineraries = fleet.map(trailer => start(trailer, loads))
  served = Set.of(itineraries.filter_map(it => it.legs.first()?.load))
  prove every other in fleet {
    every load in loads { served.has(load.id) or not is_ready_for(other, load) }
  }

  for day in Set.of(loads.map(it => it.day)) {
    invariant every it in itineraries {
      every leg in it.legs { it.trailer.kept_for == leg.load or not served.has(leg.load) }
    }

    invariant every it in itineraries { carries_only(it.legs, loads) }

    // A yard serves its own loads before any of its trailers is called away.
    var unserved = List<Load>()
    for load in loads {
      invariant every it in unserved { loads.has(it) and not served.has(it.id) }

      if load.day != day or served.has(load.id) { continue }
      if best(itineraries, load, :own_depot) is some(index) {
        itineraries[index].add(load)
      } else {
        unserved.push(load)
      }
    }

    for load in unserved {
      if best(itineraries, load, :anywhere) is some(index) { itineraries[index].add(load) }
    }
  }

  itineraries
}

// A kept trailer gets its load before any other is planned, so it's only free after that one.
fn start(trailer: Trailer, loads: [Load]) -> Itinerary {
  var it = Itinerary { trailer }
  id = trailer.kept_for else return it
  own = loads.first_where(load => load.id == id and load.from == trailer.at and it.can_take(load))
  if own is some(load) { it.add(load) }
  it
}

type Reach = own_depot | anywhere

// The nearest trailer that could take the load, and of those the first in that day's ranking.
fn best(itineraries: [Itinerary], load: Load, reach: Reach) -> Size? {
  claim match result {
    some(index) => index < itineraries.size and could_take(itineraries[index], load, reach)
    none => every it in itineraries { not could_take(it, load, reach) }
  }

  claim if result is some(index) {
    every other in itineraries {
      if could_take(other, load, reach) { goes_first(itineraries[index], other, load) }
    }
  }

  var able = List<Size>()
  for index, it in itineraries {
    invariant every i in able { i < index and could_take(itineraries[i], load, reach) }
    invariant every i in 0..index {
      if could_take(itineraries[i], load, reach) { able.has(i) }
    }

    if it.is_set_aside() { continue }
    if (reach is :anywhere or it.days_from(load) == 0) and it.can_take(load) { able.push(index) }
  }

  able.min_by(index => {
    it = itineraries[index]
    (it.days_from(load), it.situation_for(load).priority(load.to), it.trailer.number[..])
  })
}

// It's kept for a load that would leave it too few days, so it gets neither that run nor another.
fn Itinerary.is_set_aside(self) -> Bool { @trailer.kept_for is not none and @legs.is_empty() }

// Where its last leg leaves it, and on which day.
fn Itinerary.next_free(self) -> (Position, Int) {
  leg = @legs.last() else return (@trailer.at, @trailer.free_on)
  (leg.to, leg.day + ranking.days_between(leg.from, leg.to))
}

fn Itinerary.days_from(self, load: Load) -> Size { ranking.days_between(@next_free().0, load.from) }

// As the load's board would see it on the day.
fn Itinerary.situation_for(self, load: Load) -> Situation {
  Situation { at: load.from, home: @trailer.home, days_left: @trailer.due - load.day }
}

fn Itinerary.can_take(self, load: Load) -> Bool {
  @next_free().1 + @days_from(load) <= load.day and @situation_for(load).can_afford_run(load.to)
}

fn Itinerary.add(edit self, load: Load) {
  proved require @can_take(load)
  proved require if @legs.is_empty() and @trailer.kept_for is some(id) {
    id == load.id and load.from == @trailer.at
  }

  (at, days) = (@next_free().0, @days_from(load))
  if days > 0 {
    @legs.push(Leg { load: load.id, is_empty: true, from: at, to: load.from, day: load.day - days })
  }

  @legs.push(Leg { load: load.id, is_empty: false, from: load.from, to: load.to, day: load.day })
}

// ## What the claims mean
// These share nothing with the code above, so that one slip can't change both.

// Each leg starts where the one before it ends, and no sooner than that one would arrive.
pub spec fn leaves_from_where_it_is(trailer: Trailer, legs: [Leg]) -> Bool {
  every i in 0..legs.size {
    if i == 0 {
      legs[i].from == trailer.at and legs[i].day >= trailer.free_on
    } else {
      last = legs[i - 1]
      legs[i].from == last.to and legs[i].day >= last.day + (last.to - last.from).abs()
    }
  }
}

// After any leg, it could go home at one depot a day and be in time.
pub spec fn leaves_time_to_get_home(trailer: Trailer, legs: [Leg]) -> Bool {
  every leg in legs {
    leg.day + (leg.to - leg.from).abs() + (trailer.home - leg.to).abs() <= trailer.due
  }
}

// A leg that isn't empty takes one of the loads, from its depot to its destination, on its day.
pub spec fn carries_only(legs: [Leg], loads: [Load]) -> Bool {
  every leg in legs {
    leg.is_empty or loads.has(Load { id: leg.load, from: leg.from, to: leg.to, day: leg.day })
  }
}

pub spec fn has_no_run_before_its_load(trailer: Trailer, legs: [Leg]) -> Bool {
  if trailer.kept_for is some(id) and legs.size > 0 {
    return legs[0].load == id and not legs[0].is_empty
  }

  true
}

// It's kept for this load, is there by the day, and could get home in time after the run.
spec fn is_ready_for(it: Trailer, load: Load) -> Bool {
  it.kept_for == load.id
    and it.at == load.from
    and it.free_on <= load.day
    and load.day + (load.to - load.from).abs() + (it.home - load.to).abs() <= it.due
}

// An Itinerary's own claim says that the first leg is then that load.
spec fn gets_its_load(it: Itinerary, loads: [Load]) -> Bool {
  every load in loads {
    if is_ready_for(it.trailer, load) { it.legs.size > 0 }
  }
}

// It neither takes nor fetches a load whose kept trailer is ready for it, unless it's kept for
// that.
spec fn takes_no_kept_load(it: Itinerary, fleet: [Trailer], loads: [Load]) -> Bool {
  every leg in it.legs {
    it.trailer.kept_for == leg.load or every other in fleet {
      every load in loads { load.id != leg.load or not is_ready_for(other, load) }
    }
  }
}

spec fn days_away(it: Itinerary, load: Load) -> Int {
  ((it.legs.last()?.to else it.trailer.at) - load.from).abs()
}

// It isn't still kept for another load, could be at this one's depot by the day, and could get home
// in time after the run.
spec fn could_take(it: Itinerary, load: Load, reach: Reach) -> Bool {
  free_on: Int = if it.legs.last() is some(leg) {
    leg.day + (leg.to - leg.from).abs()
  } else {
    it.trailer.free_on
  }

  (it.trailer.kept_for is none or it.legs.size > 0)
    and (reach is :anywhere or days_away(it, load) == 0)
    and free_on + days_away(it, load) <= load.day
    and load.day + (load.to - load.from).abs() + (it.trailer.home - load.to).abs() <= it.trailer.due
}

spec fn goes_first(one: Itinerary, other: Itinerary, load: Load) -> Bool {
  if days_away(one, load) != days_away(other, load) {
    return days_away(one, load) < days_away(other, load)
  }

  ranking.goes_first(on_the_day(one.trailer, load), on_the_day(other.trailer, load), load.to)
}

spec fn on_the_day(it: Trailer, load: Load) -> Candidate {
  situation = Situation {
    at: load.from,
    home: it.home,
    days_left: Days.of(it.due - load.day) else 0,
  }

  Candidate { id: it.id, number: it.number, situation }
}
