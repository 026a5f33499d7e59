// Every trailer, in a table to sort and search.
import icons { Icon }
import locale
import extra/data_table { DataTable, FilterOption, Query, column }
import ../../src/account
import ../../src/depots
import ../../src/outlook { Status }
import ../../src/trailers
import ./fleet_rows { Row, number_column, ready_for_search, rows_for }
import ./layout { Shell }
import ./trailer_forms { NewTrailerDialog }
import ./trailer_parts { tone }

table label(status: Status) -> Str {
  :late       => "Late"
  :must_leave => "Must leave"
  :urgent     => "Urgent"
  :due_soon   => "Due soon"
  :on_track   => "On track"
}

view FleetScreen() at "/fleet" in Shell {
  live me = await Server.account.me()
  live fleet = await Server.trailers.list()
  live highway = await Server.depots.list()
  var is_adding = false

  <title>"Fleet"</title>
  <main class="flow">
    <header>
      <hgroup><h1>"Fleet"</h1><p>{@fleet.size.with_noun("trailer", "trailers")}</p></hgroup>
      if @me.is_manager and @highway.is_empty() {
        <a class="button primary" href="/depots">"List the depots first"</a>
      } else if @me.is_manager {
        <button class="primary" on.click={@is_adding = true}>
          <Icon name={icons.plus}/>"Add a trailer"
        </button>
      }
    </header>
    <FleetTable rows={rows_for(@fleet)}/>
    if @is_adding {
      <NewTrailerDialog highway={@highway} on.close={@is_adding = false}/>
    }
  </main>
}

view FleetTable(rows: List<Row>) {
  var query = Query {}
  live search = @query.search
  live searched = ready_for_search(rows, @search)
  live columns = [
    number_column("Trailer"),
    column("whereabouts", "Where"),
    column("home", "Home", filter: true),
    column("inspection", "Inspection"),
    column("days_from_home", "Days from home"),
    column("spare_days", "Days to spare"),
    column(
      "status",
      "Status",
      options: Status.all.map(it => FilterOption { value: it.name, label: label(it) }),
      cell_class: "card-top",
    ),
  ]
  live table = data_table.table(
    @searched,
    row => row.id,
    @columns,
    @query,
    default_sort: "spare_days",
    on.query: @query = value,
  )

  <DataTable table={@table} label="Trailers" empty="No trailers have been listed yet.">
    view cell(row, field) {
      match field {
        fleet_rows.number_field => <a class="row-link" href="/fleet/{row.id}">
          <span class="plate">{row.number}</span>
        </a>
        "inspection" => "{locale.date(row.inspection)}"
        "status" => <span class="badge {tone(row.status)}">{label(row.status)}</span>
        else => "{@table.cell_text(row, field)}"
      }
    }
  </DataTable>
}
