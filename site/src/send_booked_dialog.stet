// Choosing a trailer for a booked load, and recording that it has left.
import calls
import time { Date }
import widgets/toasts
import ../../src/board { Choice, Ranking }
import ../../src/plan { NextRun, WaitingLoad }
import ../../src/runs
import ./layout { DialogButtons }
import ./send_dialog { ReasonField, Verdict }
import ./trailer_parts { kept_warning, load_words }
import ./yard_dialog { CancelButton, EmptyYard, PickedTrailer, YardDialog }

pub view SendBookedDialog(load: WaitingLoad, next_runs: Map<Text, NextRun>, today: Date, on.close) {
  <YardDialog
    label="Departure"
    heading="Send the {load_words(load.to.name, load.day, load.cargo, today)}"
    load={load}
    on.close={on.close()}
  >
    view picker(ranking) {
      <TrailerPicker
        load={load}
        ranking={ranking}
        next_runs={next_runs}
        today={today}
        on.close={on.close()}
      />
    }
  </YardDialog>
}

data Group { key label: Text, choices: List<Choice> }

// The whole yard, with the planned trailer first if it's there. A kept trailer is the planned one
// unless the run would make it late, and then it mustn't be suggested.
fn offered(load: WaitingLoad, ranking: Ranking?) -> List<Group> {
  ranked = ranking else return []
  (planned, kept) = (load.planned?.trailer.id, load.kept?.id)
  groups = [
    Group {
      label: if planned == kept { "Kept" } else { "Planned" },
      choices: ranked.suggested.filter(it => planned == it.now.trailer.id),
    },
    Group {
      label: "Suggested, best first",
      choices: ranked.suggested.filter(it => planned != it.now.trailer.id),
    },
    Group {
      label: "Not suggested",
      choices: ranked.held_back.sorted_by(it => kept != it.now.trailer.id),
    },
  ]

  groups.filter(it => not it.choices.is_empty())
}

view TrailerPicker(
  load: WaitingLoad,
  ranking: Ranking?,
  next_runs: Map<Text, NextRun>,
  today: Date,
  on.close,
) {
  live groups = offered(load, ranking)
  live choices = @groups.flat_map(it => it.choices)

  // Only the dispatcher changes this. If the plan changes or the trailer leaves, it stays as it was
  // shown, and the server says if it can't go.
  var picked: Choice? = offered(load, ranking).first()?.choices.first()
  live picked_id = @picked?.now.trailer.id else ""
  live in_yard = @choices.first_where(it => it.now.trailer.id == @picked_id)

  if @choices.is_empty() and @picked is none {
    <EmptyYard on.cancel={on.close()}/>
  } else {
    <label>
      "Trailer"
      <select
        value={@picked_id}
        on.change={@picked = @choices.first_where(it => it.now.trailer.id == value)}
      >
        if @in_yard is none {
          <option value={@picked_id}>
            "{@picked?.now.trailer.details.number else "Choose one"}"
          </option>
        }
        for group in @groups {
          <optgroup label={group.label}>
            for it in group.choices key it.now.trailer.id {
              <option value={it.now.trailer.id}>{it.now.trailer.details.number}</option>
            }
          </optgroup>
        }
      </select>
    </label>
    if @picked is none { <CancelButton on.cancel={on.close()}/> }
  }
  if @picked is some(picked) {
    <DepartureForm
      key={@picked_id}
      load={load}
      choice={@in_yard else picked}
      next={next_runs.get(@picked_id)}
      today={today}
      on.close={on.close()}
    />
  }
}

// Unlike SendDialog, this can read the keeping from `choice`. Its ranking is always for the load's
// destination, so `choice` is up to date until the trailer leaves the yard, and then it can't be
// sent.
view DepartureForm(load: WaitingLoad, choice: Choice, next: NextRun?, today: Date, on.close) {
  live decision = calls.deciding_on(choice.now.trailer)

  <form
    data-never-store=""
    on.submit={
      await Server.runs.send_booked(load.id, @decision.seen, choice.now.kept_for?.id, form)
      toasts.show(
        "{choice.now.trailer.details.number} is on its way to {load.to.name}.",
        kind: :success,
      )
      on.close()
    }
  >
    <PickedTrailer it={choice.now} next={next} today={today}/>
    <Verdict choice={choice}/>
    if choice.now.kept_for is some(other) and other.id != load.id {
      <p class="alert warning">{kept_warning(choice.now.trailer.details.number, other, today)}</p>
    }
    if load.kept is some(kept) {
      <p class="muted">"{kept.details.number} is kept for this load."</p>
    }
    <ReasonField choice={choice}/>
    <DialogButtons accept="Record departure" on.cancel={on.close()}/>
  </form>
}
