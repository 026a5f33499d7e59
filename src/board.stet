// One depot's board: what's in its yard, which trailer to send, and what's on the road.
part board_claims

import time { Date }
import server/backend { Now, User }
import ../share/spelling
import ./access
import ./bookings
import ./calendar
import ./outlook { Outlook, Stop }
import ./ranking { Candidate, Effect, Position }
import ./reckoning
import ./records { Run }
import ./run_log { LoggedRun }
import ./state { State }

pub data Board {
  today: Date,
  last_day_to_book: Date,
  depot: Stop,
  highway: List<Stop>,
  may_dispatch: Bool,
  yard: List<Outlook>,
  ranking: Ranking?,
  inbound: List<LoggedRun>,
  outbound: List<LoggedRun>,
}

// Each trailer in the yard is in one of the two lists.
pub data Ranking { to: Stop, suggested: List<Choice>, held_back: List<Choice> }

// A trailer as it stands now, and as the run would leave it.
pub data Choice {
  now: Outlook,
  effect: Effect,
  days_from_home: Int,
  spare_days: Int,
  is_tight: Bool,
}

// There's a ranking if `to` is another depot on the highway.
export query of_depot(user: User, db: State, now: Now, id: Text, to: Text?) -> Board {
  spec day = calendar.day_of(now)
  claim succeeds == db.highway.has(id)
  claim if succeeds { result.today == day and result.depot.id == id }

  // The depot's special trips are picked from `yard`.
  claim if succeeds { is_whole_yard(db, day, id, result.yard) }

  claim if succeeds {
    result.ranking?.to.id
      == if to is some(other) and other != id and db.highway.has(other) { to } else { none }
  }

  // A trailer is never suggested if the run would leave it too few days, and every other one in the
  // yard is, once, in its place in the order.
  claim if succeeds and result.ranking is some(ranked) {
    suggests_only_in_time(db, day, id, ranked)
  }

  claim if succeeds and result.ranking is some(ranked) { holds_back_only_late(db, day, id, ranked) }

  claim if succeeds and result.ranking is some(ranked) { misses_none(db, id, ranked) }
  claim if succeeds and result.ranking is some(ranked) { is_in_order(db, day, ranked) }

  _ = access.depot(db, id)
  today = calendar.day_of(now)
  on_hand = candidates(db, today, id)
  Board {
    today,
    last_day_to_book: calendar.days_after(today, bookings.max_days_ahead),
    depot: outlook.stop(db, id),
    highway: db.highway.map(it => outlook.stop(db, it)),
    may_dispatch: access.works_at(db, user.id, id),
    yard: on_hand.map(it => outlook_of(db, today, it)).sorted_by(it => it.spare_days),
    ranking: if to is some(other) and other != id and db.highway.find(other) is some(position) {
      rank(db, today, on_hand, position)
    } else {
      none
    },
    inbound: soonest_first(db, today, db.runs.all_with_key(it => it.open_to, id).to_list()),
    outbound: soonest_first(db, today, db.runs.all_with_key(it => it.open_from, id).to_list()),
  }
}

fn soonest_first(db: State, today: Date, runs: [(Text, Run)]) -> List<LoggedRun> {
  runs.map(((id, run)) => run_log.shown(db, today, id, run)).sorted_by(it => it.expected)
}

// The trailers that stand at a depot, by number.
fn candidates(db: State, today: Date, depot: Str) -> List<Candidate> {
  claim every it in result { is_on_hand(db, today, depot, it) }
  claim has_each_once(result)
  claim has_whole_yard(db, depot, result)

  yard = db.trailers.all_with_key(it => it.yard, depot).to_list()
  prove every row in yard {
    db.trailers.row(row.0) == row.1 and row.1.place == :standing(depot)
  }

  prove every id: Text {
    if reckoning.stands_at(db, id, depot) {
      any row in yard { row.0 == id }
    }
  }

  on_hand = yard.map(((id, trailer)) => Candidate {
    id,
    number: spelling.order_key(trailer.details.number),
    situation: outlook.situation(db, today, trailer),
  })

  prove has_each_once(on_hand)
  on_hand.sorted_by(it => it.number[..])
}

fn rank(db: State, today: Date, on_hand: [Candidate], to: Position) -> Ranking {
  proved require every it in on_hand { candidate(db, today, it.id) == it }
  proved require has_each_once(on_hand)
  proved require to < db.highway.size and reckoning.position(db, db.highway[to]) == to
  claim result.to.id == db.highway[to]
  claim are_chosen(db, today, result.suggested, on_hand, to, true)
  claim are_chosen(db, today, result.held_back, on_hand, to, false)
  claim is_in_order(db, today, result)

  suggested = ranking.suggest(on_hand, to)
  held_back = on_hand.filter(it => not it.situation.can_afford_run(to))
  prove every it in suggested { on_hand.has(it) }
  prove every it in on_hand {
    if ranking.gets_home_in_time(it.situation, to) { suggested.has(it) }
  }

  prove has_each_once(suggested)
  Ranking {
    to: outlook.stop(db, db.highway[to]),
    suggested: suggested.map(it => choice(db, today, it, to)),
    held_back: held_back.map(it => choice(db, today, it, to)).sorted_by(it => -it.spare_days),
  }
}

fn choice(db: State, today: Date, candidate: Candidate, to: Position) -> Choice {
  claim result.now.trailer.id == candidate.id and outlook.is_true(db, today, result.now)
  claim (result.effect is :too_late) != ranking.gets_home_in_time(candidate.situation, to)

  spare_days = candidate.situation.spare_days_after(to)
  Choice {
    now: outlook_of(db, today, candidate),
    effect: candidate.situation.effect_of_run(to),
    days_from_home: ranking.days_between(to, candidate.situation.home),
    spare_days,
    is_tight: spare_days <= outlook.few_days,
  }
}

fn outlook_of(db: State, today: Date, candidate: Candidate) -> Outlook {
  claim result.trailer.id == candidate.id and outlook.is_true(db, today, result)

  saved = db.trailers.get(candidate.id) else panic("it has just been found in the yard")
  outlook.of(db, today, candidate.id, saved)
}
