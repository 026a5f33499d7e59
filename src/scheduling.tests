fn trailer(number: Str, at: Position, home: Position, due: Days, free_on: Days = 0) -> Trailer {
  Trailer { id: number, number, at, free_on, home, due }
}

// `load` is its place among the loads.
fn kept(it: Trailer, load: Int) -> Trailer { Trailer { ..it, kept_for: "{load}" } }

// Each load is where it's from, where it's going and its day. Returns every leg, by trailer.
fn legs(fleet: [Trailer], loads: [(Position, Position, Days)]) -> List<Text> {
  var waiting = List<Load>()
  for index, (from, to, day) in loads { waiting.push(Load { id: "{index}", from, to, day }) }
  schedule(fleet, waiting).flat_map(it => it.legs.map(leg => {
    "{it.trailer.id} {leg.from}-{leg.to} on {leg.day}{if leg.is_empty { " empty" } else { "" }}"
  }))
}

test "with no trailers or no loads, nothing is planned" {
  expect legs([], [(0, 1, 0)]).is_empty() and legs([trailer("A", 0, 0, 9)], []).is_empty()
}

test "a load gets the trailer that its board would suggest first on its day, and not today" {
  fleet = [trailer("A", 2, 0, 4), trailer("B", 2, 2, 60)]
  expect legs(fleet, [(2, 0, 2)]) == ["A 2-0 on 2"]
  expect legs(fleet, [(2, 0, 3)]) == ["B 2-0 on 3"]

  // By day 2, this run would use up C's last spare day.
  passing = [trailer("C", 3, 1, 6), trailer("D", 3, 3, 60)]
  expect legs(passing, [(3, 0, 1)]) == ["C 3-0 on 1"]
  expect legs(passing, [(3, 0, 2)]) == ["D 3-0 on 2"]
}

test "a trailer is next free where its load goes, on the day that it would arrive" {
  fleet = [trailer("C", 0, 0, 60)]
  expect legs(fleet, [(0, 2, 0), (2, 3, 2)]) == ["C 0-2 on 0", "C 2-3 on 2"]
  expect legs(fleet, [(0, 2, 1), (2, 3, 2)]) == ["C 0-2 on 1"]
  expect legs(fleet, [(0, 2, 0), (0, 2, 0)]) == ["C 0-2 on 0"]
}

test "a trailer on the road is free on its day, and can come empty from then" {
  fleet = [trailer("A", 1, 1, 60, free_on: 2)]
  expect legs(fleet, [(1, 0, 1)]).is_empty() and legs(fleet, [(3, 0, 3)]).is_empty()
  expect legs(fleet, [(1, 0, 2)]) == ["A 1-0 on 2"]
  expect legs(fleet, [(3, 0, 4)]) == ["A 1-3 on 2 empty", "A 3-0 on 4"]
}

test "the nearest trailer comes empty, and the ranking and then the number settle ties" {
  (d, e, g) = (trailer("D", 0, 3, 19), trailer("E", 1, 1, 60), trailer("G", 3, 3, 19))
  (late, load): (Trailer, (Position, Position, Days)) = (trailer("F", 3, 0, 6), (2, 3, 3))
  expect legs([d, late], [load]) == ["D 0-2 on 1 empty", "D 2-3 on 3"]
  expect legs([d, e], [load]) == ["E 1-2 on 2 empty", "E 2-3 on 3"]
  expect legs([d, e, g], [load]) == ["G 3-2 on 2 empty", "G 2-3 on 3"]
  expect legs([trailer("H", 1, 3, 19), g], [load]) == ["G 3-2 on 2 empty", "G 2-3 on 3"]
}

test "a yard's own load goes before another depot's on that day, but not on a later one" {
  fleet = [trailer("H", 1, 1, 60)]
  expect legs(fleet, [(2, 3, 2), (1, 0, 2)]) == ["H 1-0 on 2"]
  expect legs(fleet, [(2, 3, 2), (1, 0, 4)]) == ["H 1-2 on 1 empty", "H 2-3 on 2"]
  expect legs(fleet, [(2, 3, 2), (1, 0, 5)])
    == ["H 1-2 on 1 empty", "H 2-3 on 2", "H 3-1 on 3 empty", "H 1-0 on 5"]
}

test "a trailer that's late gets no load, even toward home, and a far date does no harm" {
  expect legs([trailer("Late", 2, 0, each(1, -700_000))], [(2, 0, 0)]).is_empty()
  expect legs([trailer("New", 2, 0, 2_900_000)], [(2, 3, 14)]) == ["New 2-3 on 14"]
}

test "a kept trailer gets its load, whichever would rank first, and the load gets no other" {
  (j, k) = (trailer("J", 2, 3, 9), trailer("K", 2, 3, 19))
  expect legs([j, k], [(2, 3, 2)]) == ["J 2-3 on 2"]
  expect legs([j, kept(k, 0)], [(2, 3, 2)]) == ["K 2-3 on 2"]
  expect legs([kept(j, 1), kept(k, 0)], [(2, 3, 2), (2, 1, 2)]) == ["J 2-1 on 2", "K 2-3 on 2"]
}

test "a kept trailer gets no earlier run, even one that would bring it back in time, and is then free" {
  h = trailer("H", 1, 1, 60)
  expect legs([kept(h, 1)], [(1, 2, 5), (1, 0, 5)]) == ["H 1-0 on 5"]
  expect legs([kept(h, 2)], [(1, 2, 0), (2, 1, 1), (1, 0, 5)]) == ["H 1-0 on 5"]
  expect legs([kept(h, 1)], [(2, 3, 2), (1, 0, 5), (0, 2, 6), (3, 0, 9)])
    == ["H 1-0 on 5", "H 0-2 on 6", "H 2-3 on 8 empty", "H 3-0 on 9"]
}

test "a kept trailer that its load would leave too few days gets no run, and the load gets another" {
  fleet = [kept(trailer("J", 2, 3, 9), 1), trailer("K", 0, 3, 19)]
  expect legs(fleet, [(2, 3, 0), (2, 3, 8)]) == ["J 2-3 on 8"]
  expect legs(fleet, [(2, 3, 0), (2, 3, 9)]) == ["K 0-2 on 7 empty", "K 2-3 on 9"]
}
