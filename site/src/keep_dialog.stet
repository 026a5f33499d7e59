// Choosing a trailer in the yard to keep for a booked load.
import calls
import time { Date }
import widgets/dialog { Dialog }
import widgets/toasts
import ../../src/board { Choice, Ranking }
import ../../src/keeping { Keeping }
import ../../src/plan { NextRun, WaitingLoad }
import ./layout { DialogButtons }
import ./planned_runs { NextRunNote }
import ./trailer_parts { home_words, load_words }

pub view KeepDialog(load: WaitingLoad, next_runs: Map<Text, NextRun>, today: Date, on.close) {
  live board = Server.board.of_depot(load.from.id, load.to.id)

  <Dialog aria-label="Keeping" on.close={on.close()}>
    <div class="stack">
      <h2>"Keep a trailer for the {load_words(load.to.name, load.day, load.cargo, today)}"</h2>
      if @board is some(shown) {
        <KeepForm
          load={load}
          yard={by_number(shown.ranking)}
          next_runs={next_runs}
          today={today}
          on.close={on.close()}
        />
      } else {
        <p class="muted">"Looking at the yard…"</p>
      }
    </div>
  </Dialog>
}

// A ranking is for today, and the load may be for another day.
fn by_number(ranking: Ranking?) -> List<Choice> {
  ranked = ranking else return []
  (ranked.suggested + ranked.held_back).sorted_by(it => it.now.number_order[..])
}

view KeepForm(
  load: WaitingLoad,
  yard: List<Choice>,
  next_runs: Map<Text, NextRun>,
  today: Date,
  on.close,
) {
  live decision = calls.deciding_on(Keeping { load: load.id, trailer: load.kept?.id })

  // Only the dispatcher changes this, whatever the plan does. It shows as blank if it leaves.
  var picked_id = load.planned?.trailer.id else ""
  live picked = yard.first_where(it => it.now.trailer.id == @picked_id)

  <form
    data-never-store=""
    on.submit={
      trailer = @picked?.now.trailer else return
      await Server.keeping.keep(@decision.seen, trailer.id)
      toasts.show("{trailer.details.number} is kept for this load.", kind: :success)
      on.close()
    }
  >
    if yard.is_empty() {
      <p class="empty">"There are no trailers in the yard."</p>
      <footer><button type="button" on.click={on.close()}>"Cancel"</button></footer>
    } else {
      <label>
        "Trailer"
        <select required value={@picked?.now.trailer.id else ""} on.change={@picked_id = value}>
          if @picked is none { <option value="">"Choose one"</option> }
          for it in yard key it.now.trailer.id {
            is_taken = it.now.kept_for is some(other) and other.id != load.id
            <option value={it.now.trailer.id}>
              "{it.now.trailer.details.number}{if is_taken { " (kept for another load)" } else { "" }}"
            </option>
          }
        </select>
      </label>
      if @picked is some(it) {
        <Consequences load={load} choice={it} next={next_runs.get(@picked_id)} today={today}/>
      }
      <DialogButtons accept="Keep this trailer" on.cancel={on.close()}/>
    }
  </form>
}

view Consequences(load: WaitingLoad, choice: Choice, next: NextRun?, today: Date) {
  <div class="words">
    <small>{home_words(choice.now, today)}</small>
    <NextRunNote next={next} today={today}/>
  </div>
  if choice.spare_days < max(0, time.days_between(today, load.day)) {
    <p class="alert danger">
      "This load would leave it too few days to get home, so the plan won't use it while it's kept."
    </p>
  }
  if load.kept is some(kept) and kept.id != choice.now.trailer.id {
    <p class="muted">"This lets {kept.details.number} go."</p>
  }
}
