// Choosing a trailer in the yard to keep for a booked load.
import calls
import time { Date }
import widgets/toasts
import ../../src/board { Choice, Ranking }
import ../../src/keeping { Keeping }
import ../../src/plan { NextRun, WaitingLoad }
import ./layout { DialogButtons }
import ./trailer_parts { load_words }
import ./yard_dialog { EmptyYard, PickedTrailer, YardDialog }

pub view KeepDialog(load: WaitingLoad, next_runs: Map<Text, NextRun>, today: Date, on.close) {
  <YardDialog
    label="Keeping"
    heading="Keep a trailer for the {load_words(load.to.name, load.day, load.cargo, today)}"
    load={load}
    on.close={on.close()}
  >
    view picker(ranking) {
      <KeepForm
        load={load}
        yard={by_number(ranking)}
        next_runs={next_runs}
        today={today}
        on.close={on.close()}
      />
    }
  </YardDialog>
}

// A ranking is for today, and the load may be for another day.
fn by_number(ranking: Ranking?) -> List<Choice> {
  ranked = ranking else return []
  (ranked.suggested + ranked.held_back).sorted_by(it => it.now.number_order[..])
}

view KeepForm(
  load: WaitingLoad,
  yard: List<Choice>,
  next_runs: Map<Text, NextRun>,
  today: Date,
  on.close,
) {
  live decision = calls.deciding_on(Keeping { load: load.id, trailer: load.kept?.id })

  // Only the dispatcher changes this, whatever the plan does. It shows as blank if it leaves.
  var picked_id = load.planned?.trailer.id else ""
  live picked = yard.first_where(it => it.now.trailer.id == @picked_id)

  <form
    data-never-store=""
    on.submit={
      trailer = @picked?.now.trailer else return
      await Server.keeping.keep(@decision.seen, trailer.id)
      toasts.show("{trailer.details.number} is kept for this load.", kind: :success)
      on.close()
    }
  >
    if yard.is_empty() {
      <EmptyYard on.cancel={on.close()}/>
    } else {
      <label>
        "Trailer"
        <select required value={@picked?.now.trailer.id else ""} on.change={@picked_id = value}>
          if @picked is none { <option value="">"Choose one"</option> }
          for it in yard key it.now.trailer.id {
            is_taken = it.now.kept_for is some(other) and other.id != load.id
            <option value={it.now.trailer.id}>
              "{it.now.trailer.details.number}{if is_taken { " (kept for another load)" } else { "" }}"
            </option>
          }
        </select>
      </label>
      if @picked is some(it) {
        <PickedTrailer it={it.now} next={next_runs.get(@picked_id)} today={today}/>
        <Consequences load={load} choice={it} today={today}/>
      }
      <DialogButtons accept="Keep this trailer" on.cancel={on.close()}/>
    }
  </form>
}

// The plan only judges a trailer once it's kept, so the dialog has to foresee that. `choice` has
// the days to spare after a run today, and each day until the load's uses up one of them. An
// overdue load is planned for today.
fn would_leave_too_few_days(load: WaitingLoad, choice: Choice, today: Date) -> Bool {
  days_of_waiting = max(0, time.days_between(today, load.day))
  choice.spare_days < days_of_waiting
}

view Consequences(load: WaitingLoad, choice: Choice, today: Date) {
  if would_leave_too_few_days(load, choice, today) {
    <p class="alert danger">
      "This load would leave it too few days to get home, so the plan won't use it while it's kept."
    </p>
  }
  if load.kept is some(kept) and kept.id != choice.now.trailer.id {
    <p class="muted">"This lets {kept.details.number} go."</p>
  }
}
