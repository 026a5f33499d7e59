// What the board's claims mean.
part of board

spec fn is_whole_yard(db: State, today: Date, depot: Str, yard: [Outlook]) -> Bool {
  only = every it in yard {
    reckoning.stands_at(db, it.trailer.id, depot) and outlook.is_true(db, today, it)
  }

  only and every id: Text {
    if reckoning.stands_at(db, id, depot) {
      any it in yard { it.trailer.id == id }
    }
  }
}

spec fn suggests_only_in_time(db: State, today: Date, depot: Str, ranked: Ranking) -> Bool {
  every it in ranked.suggested {
    reckoning.stands_at(db, it.now.trailer.id, depot)
      and outlook.is_true(db, today, it.now)
      and reckoning.has_time_for(db, today, it.now.trailer.id, ranked.to.id)
      and it.effect is not :too_late
  }
}

// The page asks for a reason just when the effect is `too_late`.
spec fn holds_back_only_late(db: State, today: Date, depot: Str, ranked: Ranking) -> Bool {
  every it in ranked.held_back {
    reckoning.stands_at(db, it.now.trailer.id, depot)
      and outlook.is_true(db, today, it.now)
      and not reckoning.has_time_for(db, today, it.now.trailer.id, ranked.to.id)
      and it.effect is :too_late
  }
}

spec fn misses_none(db: State, depot: Str, ranked: Ranking) -> Bool {
  every id: Text {
    if reckoning.stands_at(db, id, depot) {
      (any it in ranked.suggested { it.now.trailer.id == id })
        or (any it in ranked.held_back { it.now.trailer.id == id })
    }
  }
}

spec fn is_in_order(db: State, today: Date, ranked: Ranking) -> Bool {
  every i in 0..ranked.suggested.size {
    every j in i + 1..ranked.suggested.size {
      candidate(db, today, ranked.suggested[i].now.trailer.id) is some(one)
        and candidate(db, today, ranked.suggested[j].now.trailer.id) is some(other)
        and one.id != other.id
        and ranking.goes_first(one, other, reckoning.position(db, ranked.to.id))
    }
  }
}

spec fn candidate(db: State, today: Date, id: Str) -> Candidate? {
  saved = try db.trailers.row(id)
  Candidate {
    id,
    number: spelling.order_key(saved.details.number),
    situation: reckoning.situation(db, today, saved),
  }
}

// ## What the steps on the way there claim

spec fn is_on_hand(db: State, today: Date, depot: Str, it: Candidate) -> Bool {
  reckoning.stands_at(db, it.id, depot) and candidate(db, today, it.id) == it
}

spec fn has_each_once(on_hand: [Candidate]) -> Bool {
  every i in 0..on_hand.size {
    every j in i + 1..on_hand.size { on_hand[i].id != on_hand[j].id }
  }
}

spec fn has_whole_yard(db: State, depot: Str, on_hand: [Candidate]) -> Bool {
  every id: Text {
    if reckoning.stands_at(db, id, depot) {
      any it in on_hand { it.id == id }
    }
  }
}

// The choices are just those of the trailers on hand that would be in time, or that wouldn't.
spec fn are_chosen(
  db: State,
  today: Date,
  choices: [Choice],
  on_hand: [Candidate],
  to: Position,
  in_time: Bool,
) -> Bool {
  only = every it in choices {
    outlook.is_true(db, today, it.now)
      and (it.effect is :too_late) != in_time
      and any one in on_hand {
        one.id == it.now.trailer.id and ranking.gets_home_in_time(one.situation, to) == in_time
      }
  }

  only and every one in on_hand {
    if ranking.gets_home_in_time(one.situation, to) == in_time {
      any it in choices { it.now.trailer.id == one.id }
    }
  }
}
