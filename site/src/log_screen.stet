// The log of runs, newest first.
import fields
import locale
import time { Date }
import extra/data_table { column }
import ../../src/calendar
import ../../src/run_log { LoggedRun, Stamp }
import ./layout { Shell }
import ./trailer_parts { days, short_date }

view LogScreen(before: Text? = none) at "/log" in Shell {
  live page = await Server.run_log.page(none, before)
  live today = await Server.calendar.today()

  <title>"Log"</title>
  <main class="flow">
    <hgroup><h1>"Log"</h1><p>"Every run, newest first, in Japan time."</p></hgroup>
    <RunTable runs={@page.runs} today={@today}/>
    <nav class="row">
      if before is not none { <a href="/log">"Newest runs"</a> }
      if @page.next is some(next) { <a href="/log?before={next}" class="end">"Older runs"</a> }
    </nav>
  </main>
}

// The table only needs to tell the rows apart, since each cell is drawn from its run.
data Row { id: Text }

Row is fields.Fields

pub view RunTable(runs: List<LoggedRun>, today: Date) {
  live by_id = Map.of(runs, run => (run.id, run))
  live columns = ["Trailer", "Route", "Carrying", "Left", "Ended"].map(name => {
    column(name, name, cell_class: if name == "Carrying" { "wrap" } else { none }, has_data: false)
  })

  live table = data_table.table(
    runs.map(run => Row { id: run.id }),
    row => row.id,
    @columns,
    data_table.Query { page_size: 50 },
  )

  <data_table.Table table={@table} label="Runs" empty="No runs have been recorded yet.">
    view cell(row, field) {
      if @by_id.get(row.id) is some(run) { <RunCell run={run} field={field} today={today}/> }
    }
  </data_table.Table>
}

view RunCell(run: LoggedRun, field: Str, today: Date) {
  match field {
    "Trailer" => <RunPlate run={run}/>
    "Route" => "{run.from} → {run.to}"
    "Carrying" => <Carrying run={run}/>
    "Left" => <Stamped stamp={run.sent} today={today} verb="Sent"/>
    else => match run.ended {
      some((:arrived, stamp)) => <Stamped stamp={stamp} today={today} verb="Received"/>
      some((:canceled, stamp)) => <Stamped
        stamp={stamp}
        today={today}
        verb="Canceled"
        class="danger"
      />
      none => <span class="badge primary" class.warning={run.days_to_go < 0}>
        {expected_words(run, today)}
      </span>
    }
  }
}

pub view RunPlate(run: LoggedRun) {
  if run.trailer_id is some(id) {
    <a class="plate" href="/fleet/{id}">{run.number}</a>
  } else {
    <span class="muted">"{run.number} (removed)"</span>
  }
}

view Carrying(run: LoggedRun) {
  <div class="words">
    <span>{cargo_words(run)}</span>
    if run.purpose is :load_against_advice(reason) | :empty_run_against_advice(reason) {
      <span class="danger">"Not suggested: {reason}"</span>
    }
  </div>
}

view Stamped(stamp: Stamp, today: Date, verb: Str, ...span) {
  <div class="words">
    <span>
      "{short_date(stamp.day, today)}, {locale.moment_time(stamp.at, :short, "Asia/Tokyo")}"
    </span>
    <small><span ...>"{verb} by {stamp.by}"</span></small>
  </div>
}

pub fn cargo_words(run: LoggedRun) -> Text {
  if run.purpose is :special_trip { return "Special trip, empty" }
  if run.purpose is :empty_run | :empty_run_against_advice(_) { return "Empty run" }
  if run.cargo.is_blank() { "A load" } else { run.cargo }
}

pub fn expected_words(run: LoggedRun, today: Date) -> Text {
  match run.days_to_go {
    0 => "Expected today"
    1 => "Expected tomorrow"
    late if late < 0 => "{days(-late)} overdue"
    else => "Expected {short_date(run.expected, today)}"
  }
}
