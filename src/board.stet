// One depot's board: what's in its yard, which trailer to send, and what's on the road.
import time { Date }
import server/backend { Now, User }
import ./access
import ./calendar
import ./outlook { Outlook, Stop }
import ./planning { Candidate, Effect, Position }
import ./records { Run }
import ./run_log { LoggedRun }
import ./spelling
import ./state { State }

pub data Board {
  today: Date,
  depot: Stop,
  highway: List<Stop>,
  may_dispatch: Bool,
  yard: List<Outlook>,
  ranking: Ranking?,
  inbound: List<LoggedRun>,
  outbound: List<LoggedRun>,
}

// Each trailer in the yard is in one of the two lists.
pub data Ranking { to: Stop, suggested: List<Choice>, held_back: List<Choice> }

// A trailer as it stands now, and as the run would leave it.
pub data Choice {
  now: Outlook,
  effect: Effect,
  days_from_home: Int,
  spare_days: Int,
  is_tight: Bool,
}

// There's a ranking if `to` is another depot on the highway.
export query of_depot(user: User, db: State, now: Now, id: Text, to: Text?) -> Board {
  _ = access.depot(db, id)
  today = calendar.day_of(now)
  on_hand = candidates(db, today, id)
  Board {
    today,
    depot: outlook.stop(db, id),
    highway: db.highway.map(it => outlook.stop(db, it)),
    may_dispatch: access.works_at(db, user.id, id),
    yard: on_hand.map(it => outlook_of(db, today, it)).sorted_by(it => it.spare_days),
    ranking: if to is some(other) and other != id and db.highway.find(other) is some(position) {
      rank(db, today, on_hand, position)
    } else {
      none
    },
    inbound: soonest_first(db, today, db.runs.all_with_key(it => it.open_to, id).to_list()),
    outbound: soonest_first(db, today, db.runs.all_with_key(it => it.open_from, id).to_list()),
  }
}

fn soonest_first(db: State, today: Date, runs: [(Text, Run)]) -> List<LoggedRun> {
  runs.map(((id, run)) => run_log.shown(db, today, id, run)).sorted_by(it => it.expected)
}

// The trailers that stand at a depot, by number.
fn candidates(db: State, today: Date, depot: Str) -> List<Candidate> {
  yard = db.trailers.all_with_key(it => it.yard, depot).to_list()
  on_hand = yard.map(((id, trailer)) => Candidate {
    id,
    number: spelling.key(trailer.details.number),
    situation: outlook.situation(db, today, trailer),
  })

  on_hand.sorted_by(it => it.number[..])
}

fn rank(db: State, today: Date, on_hand: [Candidate], to: Position) -> Ranking {
  held_back = on_hand.filter(it => not it.situation.can_afford_run(to))
  Ranking {
    to: outlook.stop(db, db.highway[to]),
    suggested: planning.suggest(on_hand, to).map(it => choice(db, today, it, to)),
    held_back: held_back.map(it => choice(db, today, it, to)).sorted_by(it => -it.spare_days),
  }
}

fn choice(db: State, today: Date, candidate: Candidate, to: Position) -> Choice {
  spare_days = candidate.situation.spare_days_after(to)
  Choice {
    now: outlook_of(db, today, candidate),
    effect: candidate.situation.effect_of_run(to),
    days_from_home: planning.days_between(to, candidate.situation.home),
    spare_days,
    is_tight: spare_days <= outlook.few_days,
  }
}

fn outlook_of(db: State, today: Date, candidate: Candidate) -> Outlook {
  outlook.of(db, today, candidate.id, access.trailer(db, candidate.id))
}
