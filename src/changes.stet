// What fleet managers have done to a trailer, as its page shows it.
import time { Date }
import server/backend { User }
import ./access
import ./records { Details, Entry }
import ./run_log { Stamp }
import ./state { State }

// As in the log of runs, depots and people are given by the names that they have now.
pub data LoggedChange { kind: Kind, differences: List<Difference>, made: Stamp }

pub type Kind = edited | corrected | inspected

pub type Difference =
  | number(from: Text, to: Text)
  | home(from: Text, to: Text)
  | inspection(from: Date, to: Date)
  | place(from: Text, to: Text)

// Gives the newest first.
export query of_trailer(_: User, db: State, id: Text) -> List<LoggedChange> {
  _ = access.trailer(db, id)
  db.entries.all().under(id).reversed().map(row => shown(db, row.value()))
}

fn shown(db: State, entry: Entry) -> LoggedChange {
  (kind, differences): (Kind, List<Difference>) = match entry.change {
    :edited(from, to) => (:edited, differences_between(db, from, to))
    :corrected(from, to) => (:corrected, [:place(db.depot_name(from), db.depot_name(to))])
    :inspected(from, to) => (:inspected, if from == to { [] } else { [:inspection(from, to)] })
  }

  LoggedChange { kind, differences, made: run_log.stamp(db, entry.by, entry.at) }
}

fn differences_between(db: State, from: Details, to: Details) -> List<Difference> {
  // A new detail won't compile until it's listed here.
  Details { number, home, inspection } = from
  var found = List<Difference>()
  if number != to.number { found.push(:number(number, to.number)) }
  if home != to.home {
    found.push(:home(db.depot_name(home), db.depot_name(to.home)))
  }

  if inspection != to.inspection { found.push(:inspection(inspection, to.inspection)) }
  found
}
