// The ranking: which trailer to send on one run. This knows nothing of the store: a depot is its
// position along the highway, and a date is a number of days from now.

pub type Position = Size

// This bound is far beyond the calendar's. It only keeps the sums from overflowing.
pub type Days = Int where -100_000_000 <= it <= 100_000_000

// Where a trailer is, where it has to get to, and how long it has until its inspection.
pub data Situation { at: Position, home: Position, days_left: Days }

// A trailer covers one depot a day.
pub fn days_between(from: Position, to: Position) -> Size {
  claim result == max(from, to) - min(from, to)

  (to - from).abs()
}

pub fn Situation.days_from_home(self) -> Size { days_between(@at, @home) }

// How long it could wait before it has to start for home. Below zero, it's going to be late.
pub fn Situation.spare_days(self) -> Int { @days_left - @days_from_home() }

pub fn Situation.spare_days_after(self, to: Position) -> Int {
  @days_left - days_between(@at, to) - days_between(to, @home)
}

pub fn Situation.can_afford_run(self, to: Position) -> Bool {
  claim result == gets_home_in_time(self, to)

  @spare_days_after(to) >= 0
}

pub fn Situation.needs_special_trip(self) -> Bool {
  // A trailer that's away is left off the list just if it could wait a day and still be in time.
  claim result == (@at != @home and 1 + (@home - @at).abs() > @days_left)

  @days_from_home() > 0 and @spare_days() <= 0
}

// What a run would do for a trailer, from best to worst.
pub type Effect =
  | closer  // It ends nearer its home, or there.
  | no_closer
  | last_resort  // It uses up its last spare day, and would then need a special trip.
  | too_late     // It couldn't get home in time.

pub fn Situation.effect_of_run(self, to: Position) -> Effect {
  if not @can_afford_run(to) { return :too_late }
  if @spare_days_after(to) == 0 and @spare_days() > 0 { return :last_resort }
  if days_between(to, @home) < @days_from_home() { :closer } else { :no_closer }
}

// Lower goes first. A run that helps goes to the trailer that most needs it, and any other to the
// trailer that can best afford it.
pub fn Situation.priority(self, to: Position) -> (Int, Int, Int) {
  days_from_home = days_between(to, @home)
  match @effect_of_run(to) {
    :closer => (0, @spare_days(), days_from_home)
    :no_closer => (1, -@spare_days_after(to), days_from_home)
    :last_resort | :too_late => (2, 0, days_from_home)
  }
}

// `number` is spelled as numbers are put in order, and settles ties.
pub data Candidate { id: Text, number: Text, situation: Situation }

// The trailers to suggest for a run, best first.
pub fn suggest(on_hand: [Candidate], to: Position) -> List<Candidate> {
  // No trailer is suggested that the run would make late, and every other one is, once.
  claim every candidate in result { gets_home_in_time(candidate.situation, to) }
  claim is_permutation(result, on_hand.filter(it => gets_home_in_time(it.situation, to)))

  claim every i in 0..result.size {
    every j in i + 1..result.size { goes_first(result[i], result[j], to) }
  }

  var suggested = on_hand.filter(it => it.situation.can_afford_run(to))
  suggested.sort_by(it => (it.situation.priority(to), it.number[..]))
  suggested
}

// ## What the claims mean
// These share nothing with the code above, so that one slip can't change both.

pub spec fn gets_home_in_time(trailer: Situation, to: Position) -> Bool {
  (to - trailer.at).abs() + (trailer.home - to).abs() <= trailer.days_left
}

spec fn slack(trailer: Situation) -> Int { trailer.days_left - (trailer.home - trailer.at).abs() }

spec fn slack_after(trailer: Situation, to: Position) -> Int {
  trailer.days_left - (to - trailer.at).abs() - (trailer.home - to).abs()
}

spec fn ends_closer(trailer: Situation, to: Position) -> Bool {
  (trailer.home - to).abs() < (trailer.home - trailer.at).abs()
}

// The trailer could wait a day now, and couldn't after the run.
spec fn causes_special_trip(trailer: Situation, to: Position) -> Bool {
  slack(trailer) > 0 and (to - trailer.at).abs() + 1 + (trailer.home - to).abs() > trailer.days_left
}

// The whole order, as NOTES.md gives it. The first thing that tells two trailers apart decides.
pub spec fn goes_first(one: Candidate, other: Candidate, to: Position) -> Bool {
  (a, b) = (one.situation, other.situation)
  if causes_special_trip(a, to) != causes_special_trip(b, to) { return causes_special_trip(b, to) }
  if not causes_special_trip(a, to) {
    if ends_closer(a, to) != ends_closer(b, to) { return ends_closer(a, to) }
    if ends_closer(a, to) and slack(a) != slack(b) { return slack(a) < slack(b) }
    if not ends_closer(a, to) and slack_after(a, to) != slack_after(b, to) {
      return slack_after(a, to) > slack_after(b, to)
    }
  }

  (a_to_go, b_to_go) = ((a.home - to).abs(), (b.home - to).abs())
  if a_to_go != b_to_go { a_to_go < b_to_go } else { one.number <= other.number }
}

// That leaves nothing free: of two trailers with different numbers, just one goes first.
pub proof fn order_is_fixed(one: Candidate, other: Candidate, to: Position) {
  require one.number != other.number

  claim goes_first(one, other, to) != goes_first(other, one, to)
}

// What the order must never do, however it's changed: cause a special trip that a lower trailer
// would have avoided, or pass over one that would end closer to home for one that needs the run
// less.
pub proof fn order_does_no_harm(higher: Candidate, lower: Candidate, to: Position) {
  require goes_first(higher, lower, to) and not causes_special_trip(lower.situation, to)

  claim not causes_special_trip(higher.situation, to)
  claim if ends_closer(lower.situation, to) {
    ends_closer(higher.situation, to) and slack(higher.situation) <= slack(lower.situation)
  }
}
