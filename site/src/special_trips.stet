// The trailers that can't wait any longer for a load toward home.
import calls
import icons { Icon }
import time { Date }
import widgets/dialog
import widgets/toasts
import ../../src/outlook { Outlook }
import ../../src/plan { NextRun }
import ../../src/runs
import ./planned_runs { NextRunNote }
import ./trailer_parts { Plate, days, kept_warning, short_date }

// `desk` is the depot from which the viewer may send trailers.
pub view SpecialTrips(
  trailers: List<Outlook>,
  next_runs: Map<Text, NextRun>,
  today: Date,
  desk: Text?,
) {
  live stranded = trailers.filter(it => it.needs_special_trip)

  <section class="card stack panel special-trips" class.pressing={not @stranded.is_empty()}>
    <h2><Icon name={icons.siren}/>"Need a special trip"</h2>
    if @stranded.is_empty() {
      <p class="muted">"None today."</p>
    } else {
      <ul class="trailers">
        for it in @stranded key it.trailer.id {
          <SpecialTrip it={it} next={next_runs.get(it.trailer.id)} today={today} desk={desk}/>
        }
      </ul>
    }
  </section>
}

view SpecialTrip(it: Outlook, next: NextRun?, today: Date, desk: Text?) {
  <li>
    <Plate trailer={it.trailer}/>
    <span class="badge danger">{deadline_words(it)}</span>
    <div class="row whole-line">
      <div class="words">
        <b>"{it.depot.name} → {it.home.name}"</b>
        <small>
          "{days(it.days_from_home)} away, due {short_date(it.trailer.details.inspection, today)}"
        </small>
      </div>
      <SendHomeButton it={it} today={today} desk={desk}/>
    </div>
    <NextRunNote next={next} today={today}/>
  </li>
}

// This draws nothing unless the trailer stands at the viewer's depot, away from home.
pub view SendHomeButton(it: Outlook, today: Date, desk: Text?) {
  // A question's words don't change once it's open, so it's withdrawn if the keeping does.
  <SpecialTripButton key={it.kept_for?.id else ""} it={it} today={today} desk={desk}/>
}

view SpecialTripButton(it: Outlook, today: Date, desk: Text?) {
  live decision = calls.deciding_on(it.trailer)
  live number = it.trailer.details.number

  if it.days_from_home > 0 and it.trailer.place is :standing(yard) and desk == yard {
    <button
      class="small"
      aria-label="Send {@number} home"
      on.click={
        var detail = "It will run empty to {it.home.name}, which takes {days(it.days_from_home)}."
        if it.kept_for is some(load) { detail += " {kept_warning(@number, load, today)}" }
        if await dialog.confirm("Send {@number} home?", detail, accept: "Record special trip") {
          await Server.runs.send_home(@decision.seen, it.kept_for?.id)
          toasts.show("{@number} is on its way home.", kind: :success)
        }
      }
    >
      "Send home"
    </button>
  }
}

fn deadline_words(it: Outlook) -> Text {
  if it.spare_days < 0 { return "{days(-it.spare_days)} late at best" }
  if it.trailer.place is :on_run(_) { "Must leave on arrival" } else { "Must leave today" }
}
