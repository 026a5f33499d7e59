// What the plan wants done, and what it can't cover.
import calls
import icons { Icon }
import time { Date }
import widgets/dialog
import widgets/toasts
import ../../src/plan { EmptyRun, NextRun, WaitingLoad }
import ../../src/runs
import ./trailer_parts { Plate, days, load_words, short_date }

// `desk` is the depot from which the viewer may send trailers.
pub view EmptyRuns(wanted: List<EmptyRun>, today: Date, desk: Text?) {
  <section class="card stack panel empty-runs">
    <h2><Icon name={icons.container}/>"Empty runs wanted"</h2>
    if wanted.is_empty() {
      <p class="muted">"The plan needs none."</p>
    } else {
      <ul class="trailers bounded">
        // A row never changes its trailer or its load, so an open question goes when either does.
        for run in wanted key "{run.load} {run.trailer.id}" {
          <EmptyRunRow run={run} today={today} desk={desk}/>
        }
      </ul>
    }
  </section>
}

view EmptyRunRow(run: EmptyRun, today: Date, desk: Text?) {
  live decision = calls.deciding_on(run.trailer)
  live number = run.trailer.details.number

  <li>
    <Plate trailer={run.trailer}/>
    <span class="badge" class.warning={run.leave_by == today}>
      "Leave by {short_date(run.leave_by, today)}"
    </span>
    <div class="row whole-line">
      <div class="words"><b>"{run.from.name} → {run.to.name}"</b></div>
      if run.is_ready and desk == run.from.id {
        <button
          class="small"
          aria-label="Send {@number} empty"
          on.click={
            detail = "It takes {days((run.to.position - run.from.position).abs())}."
            question = "Send {@number} empty to {run.to.name}?"
            if await dialog.confirm(question, detail, accept: "Record empty run") {
              // The plan offers no kept trailer, so the question showed no keeping.
              await Server.runs.send_empty(@decision.seen, none, run.to.id)
              toasts.show("{@number} is on its way to {run.to.name}.", kind: :success)
            }
          }
        >
          "Send empty"
        </button>
      }
    </div>
  </li>
}

pub view UncoveredLoads(loads: List<WaitingLoad>, today: Date) {
  live uncovered = loads.filter(it => it.planned is none)

  <section class="card stack panel uncovered" class.pressing={not @uncovered.is_empty()}>
    <h2><Icon name={icons.package_x}/>"Loads with no trailer"</h2>
    if @uncovered.is_empty() {
      <p class="muted">"None."</p>
    } else {
      <ul class="trailers bounded">
        for load in @uncovered {
          <li>
            <LoadDay load={load} today={today}/>
            <div class="words">
              <a href="/board/{load.from.id}">"{load.from.name} → {load.to.name}"</a>
              if not load.cargo.is_blank() { <small>{load.cargo}</small> }
            </div>
            <span class="badge danger">"No trailer"</span>
          </li>
        }
      </ul>
    }
  </section>
}

pub view LoadDay(load: WaitingLoad, today: Date) {
  <div class="day">
    <b>{short_date(load.day, today)}</b>
    if load.day < today { <span class="badge warning">"Overdue"</span> }
  </div>
}

// A line of its own in a trailer's row. This draws nothing if the plan has no run for it.
pub view NextRunNote(next: NextRun?, today: Date) {
  if next is some(run) {
    <small class="next-run whole-line">
      <Icon name={icons.calendar_clock}/>
      <span>
        if run.cargo is some(cargo) {
          "Planned: {load_words(run.to, run.day, cargo, today)}"
        } else {
          "Planned: empty run to {run.to}, to leave by {short_date(run.day, today)}"
        }
      </span>
    </small>
  }
}
