// The trailers on hand, in the order that they're suggested for one run.
import time { Date }
import ../../src/board { Choice, Ranking }
import ../../src/plan { NextRun }
import ./planned_runs { NextRunNote }
import ./track { Track }
import ./trailer_parts { Plate, days, home_words, spare_words }

pub view RankedTrailers(
  ranking: Ranking,
  next_runs: Map<Text, NextRun>,
  today: Date,
  may_send: Bool,
  stops: Int,
  on.send: Choice,
) {
  if not ranking.suggested.is_empty() {
    <h3>"Suggested for {ranking.to.name}, best first"</h3>
    <ol class="trailers suggested">
      for rank, choice in ranking.suggested key choice.now.trailer.id {
        <ChoiceRow
          choice={choice}
          next={next_runs.get(choice.now.trailer.id)}
          today={today}
          to={ranking.to.position}
          stops={stops}
          may_send={may_send}
          is_best={rank == 0}
          on.send={on.send(choice)}
        />
      }
    </ol>
  } else if not ranking.held_back.is_empty() {
    <p class="alert warning">
      "No trailer here could go to {ranking.to.name} and still get home in time."
    </p>
  }
  if not ranking.held_back.is_empty() {
    <h3>"Not suggested"</h3>
    <ul class="trailers held-back">
      for choice in ranking.held_back key choice.now.trailer.id {
        <ChoiceRow
          choice={choice}
          next={next_runs.get(choice.now.trailer.id)}
          today={today}
          to={ranking.to.position}
          stops={stops}
          may_send={may_send}
          on.send={on.send(choice)}
        />
      }
    </ul>
  }
}

view ChoiceRow(
  choice: Choice,
  next: NextRun?,
  today: Date,
  to: Int,
  stops: Int,
  may_send: Bool,
  is_best: Bool = false,
  on.send,
) {
  <li>
    <Plate trailer={choice.now.trailer}/>
    <div class="words">
      <b>{effect_words(choice)}</b><small>{home_words(choice.now, today)}</small>
    </div>
    <Track stops={stops} from={choice.now.depot.position} to={to} home={choice.now.home.position}/>
    <div class="verdict">
      <span class="badge {tone_after(choice)}">{spare_words(choice.spare_days)}</span>
      cost = choice.now.spare_days - choice.spare_days
      if cost > 0 { <small>"after losing {days(cost)}"</small> }
    </div>
    if may_send {
      <SendButton choice={choice} is_best={is_best} on.send={on.send()}/>
    }
    <NextRunNote next={next} today={today}/>
  </li>
}

// A trailer is held back just when the run would make it late.
view SendButton(choice: Choice, is_best: Bool, on.send) {
  number = choice.now.trailer.details.number

  if choice.effect is :too_late {
    <button class="send ghost small" aria-label="Send {number} anyway" on.click={on.send()}>
      "Override"
    </button>
  } else {
    <button class="send" class.primary={is_best} aria-label="Send {number}" on.click={on.send()}>
      "Send"
    </button>
  }
}

pub fn effect_words(choice: Choice) -> Text {
  gain = choice.now.days_from_home - choice.days_from_home
  match choice.effect {
    :closer if choice.days_from_home == 0 => "Gets home"
    :closer => "{days(gain)} closer to home"
    :no_closer if gain == 0 => "No closer to home"
    :no_closer => "{days(-gain)} farther from home"
    :last_resort => "Would need a special trip"
    :too_late => "Would miss its inspection"
  }
}

fn tone_after(choice: Choice) -> Literal {
  if choice.effect is :last_resort | :too_late { return "danger" }
  if choice.is_tight { "warning" } else { "calm" }
}
