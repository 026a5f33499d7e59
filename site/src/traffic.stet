// The runs that are on their way to a depot, and those that it has sent.
import icons { Icon }
import time { Date }
import widgets/dialog
import widgets/toasts
import ../../src/run_log { LoggedRun }
import ../../src/runs
import ./log_screen { RunPlate, cargo_words, expected_words }

pub view Inbound(open_runs: List<LoggedRun>, today: Date, may_dispatch: Bool) {
  <section class="card stack panel inbound">
    <h2><Icon name={icons.log_in}/>"Coming in"</h2>
    <RunList open_runs={open_runs} today={today} empty="Nothing is on its way here.">
      view control(run) {
        if may_dispatch {
          <button
            class="small"
            aria-label="{run.number} arrived"
            on.click={await receive(run, today)}
          >
            "Arrived"
          </button>
        }
      }
    </RunList>
  </section>
}

pub view Outbound(open_runs: List<LoggedRun>, today: Date, may_dispatch: Bool) {
  <section class="card stack panel outbound">
    <h2><Icon name={icons.log_out}/>"Sent from here"</h2>
    <RunList open_runs={open_runs} today={today} empty="Nothing from here is on the road.">
      view control(run) {
        if may_dispatch {
          <button
            class="small ghost"
            aria-label="Cancel {run.number}'s run"
            on.click={await cancel(run)}
          >
            "Cancel"
          </button>
        }
      }
    </RunList>
  </section>
}

view RunList(open_runs: List<LoggedRun>, today: Date, empty: Str, control: view(LoggedRun)) {
  if open_runs.is_empty() {
    <p class="muted">{empty}</p>
  } else {
    <ul class="trailers">
      for run in open_runs {
        <li>
          <RunPlate run={run}/>
          <span class="badge" class.warning={run.days_to_go < 0}>{expected_words(run, today)}</span>
          <div class="row whole-line">
            <div class="words"><b>"{run.from} → {run.to}"</b><small>{cargo_words(run)}</small></div>
            control(run)
          </div>
        </li>
      }
    </ul>
  }
}

// An arrival can't be undone, and one that's early may be a press on the wrong row.
fn receive(run: LoggedRun, today: Date) {
  if run.days_to_go > 0 {
    question = "Is {run.number} here already?"
    if not await dialog.confirm(
      question,
      "{expected_words(run, today)}.",
      accept: "Yes, it's here",
    ) {
      return
    }
  }

  await Server.runs.end(run.id, :arrived)
  toasts.show("{run.number} is in the yard.", kind: :success)
}

fn cancel(run: LoggedRun) {
  if await dialog.confirm(
    "Cancel {run.number}'s run to {run.to}?",
    "Do this only if the trailer is in the yard at {run.from}.",
    accept: "Cancel the run",
    decline: "Keep it",
    is_destructive: true,
  ) {
    await Server.runs.end(run.id, :canceled)
  }
}
