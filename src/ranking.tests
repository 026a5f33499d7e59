// Each trailer is its number, its home and its days left. They all stand at depot 3.
fn ranked(to: Position, trailers: [(Str, Position, Days)]) -> List<Text> {
  on_hand = trailers.map(((id, home, days_left)) => Candidate {
    id,
    number: id,
    situation: Situation { at: 3, home, days_left },
  })

  suggest(on_hand, to).map(it => it.id)
}

test "a trailer is suggested if it would get home on the day, but not a day later" {
  expect ranked(5, [("on the day", 2, 5), ("a day late", 2, 4)]) == ["on the day"]
}

test "a trailer that's already late isn't suggested, even for a run home" {
  expect ranked(5, [("late", 5, 1), ("overdue", 5, -3)]).is_empty()
}

test "urgency is the days to spare, and not the date" {
  expect ranked(4, [("sooner", 4, 4), ("farther", 8, 6)]) == ["farther", "sooner"]
}

test "a trailer with no days to spare comes first for a run toward home" {
  expect ranked(4, [("easy", 4, 9), ("must go", 6, 3)]) == ["must go", "easy"]
}

test "a trailer that drifts home goes before an urgent one that would be taken away" {
  trailers: [(Str, Position, Days)] = [("urgent", 2, 5), ("at home", 3, 40), ("drifting", 7, 80)]
  expect ranked(4, trailers) == ["drifting", "at home", "urgent"]
}

test "a run past a trailer's home that uses its last spare day is a last resort" {
  expect ranked(7, [("passes home", 6, 5), ("goes away", 0, 60)]) == ["goes away", "passes home"]
}

test "ties go to the one that ends nearest home, and then by number" {
  expect ranked(4, [("far", 6, 8), ("b", 4, 6), ("a", 4, 6)]) == ["a", "b", "far"]
}

test "of trailers that get no closer to home, the most days to spare after the run go first" {
  // Before the run, a has 9 days to spare and b has 8. After it, they have 5 and 6.
  expect ranked(5, [("a", 3, 9), ("b", 4, 9)]) == ["b", "a"]
  expect ranked(4, [("a", 3, 9), ("b", 0, 13)]) == ["b", "a"]
}

test "ties that get no closer, or are last resorts, go to the one nearest home, and then by number" {
  expect ranked(4, [("a", 1, 9), ("c", 3, 7), ("b", 3, 7)]) == ["b", "c", "a"]
  expect ranked(4, [("a", 1, 4), ("c", 3, 2), ("b", 3, 2)]) == ["b", "c", "a"]
}

test "an empty yard has no suggestion, and a trailer that's due far in the future is suggested" {
  expect ranked(4, []).is_empty()
  expect ranked(0, [("new", 9, 2_900_000)]) == ["new"]
}

test "a special trip is for a trailer that's away and can't wait" {
  expect Situation { at: 3, home: 1, days_left: each(2, 1, -5) }.needs_special_trip()
  expect not Situation { at: 3, home: 1, days_left: 3 }.needs_special_trip()
  expect not Situation { at: 1, home: 1, days_left: each(0, -5) }.needs_special_trip()
}
