// Every trailer, in a table to sort and search.
import fields
import icons { Icon }
import locale
import text_search
import time { Date }
import extra/data_table { DataTable, FilterOption, Query, column }
import ../../share/spelling
import ../../src/account
import ../../src/depots
import ../../src/outlook { Outlook, Status }
import ../../src/trailers
import ./layout { Shell }
import ./trailer_forms { NewTrailerDialog }
import ./trailer_parts { tone, whereabouts }

data Row {
  id: Text,
  number: Text,
  search_key: Text,
  found_by: Text = "",
  place_by_number: Text,
  whereabouts: Text,
  home: Text,
  inspection: Date,
  days_from_home: Int,
  spare_days: Int,
  status: Status,
}

Row is fields.Fields

// The table would sort the numbers by the rules of the page's language, so it's given each one's
// place in the order. That's text, since a column of numbers is aligned to the right.
fn rows_for(fleet: [Outlook]) -> List<Row> {
  in_order = fleet.map(it => copy it.number_order).sorted()
  width = "{fleet.size}".size
  fleet.map(it => {
    place = in_order.partition_point(other => other < it.number_order)
    row_for(it, place.zero_pad(width))
  })
}

fn row_for(it: Outlook, place_by_number: Str) -> Row {
  Row {
    id: it.trailer.id,
    number: it.trailer.details.number,
    search_key: search_key(it.trailer.details.number),
    place_by_number,
    whereabouts: whereabouts(it),
    home: it.home.name,
    inspection: it.trailer.details.inspection,
    days_from_home: it.days_from_home,
    spare_days: it.spare_days,
    status: it.status,
  }
}

// The table's words come without their accents, so a number has to lose its own.
fn search_key(text: Str) -> Text { text_search.fold(spelling.number_key(text)) }

// The table has its own way to compare text. So each row is also given those words of the search
// that are in its number, as numbers are compared, for the table to find. The whole search is tried
// too, since a space may have parted a kana from its mark.
fn with_found_words(rows: [Row], search: Str) -> List<Row> {
  words = (Query { search }.search_words() + [Text(search)]).map(word => (word, search_key(word)))
  rows.map(row => {
    found = words.filter(((_, key)) => row.search_key.contains(key))
    Row { ..row, found_by: found.map(((word, _)) => word).join(" ") }
  })
}

table label(status: Status) -> Str {
  :late       => "Late"
  :must_leave => "Must leave"
  :urgent     => "Urgent"
  :due_soon   => "Due soon"
  :on_track   => "On track"
}

view FleetScreen() at "/fleet" in Shell {
  live me = await Server.account.me()
  live fleet = await Server.trailers.list()
  live highway = await Server.depots.list()
  var is_adding = false

  <title>"Fleet"</title>
  <main class="flow">
    <header>
      <hgroup><h1>"Fleet"</h1><p>{@fleet.size.with_noun("trailer", "trailers")}</p></hgroup>
      if @me.is_manager and @highway.is_empty() {
        <a class="button primary" href="/depots">"List the depots first"</a>
      } else if @me.is_manager {
        <button class="primary" on.click={@is_adding = true}>
          <Icon name={icons.plus}/>"Add a trailer"
        </button>
      }
    </header>
    <FleetTable rows={rows_for(@fleet)}/>
    if @is_adding {
      <NewTrailerDialog highway={@highway} on.close={@is_adding = false}/>
    }
  </main>
}

view FleetTable(rows: List<Row>) {
  var query = Query {}
  live search = @query.search
  live searched = with_found_words(rows, @search)
  live columns = [
    column("place_by_number", "Trailer", searchable: false, also_shows: ["number", "found_by"]),
    column("whereabouts", "Where"),
    column("home", "Home", filter: true),
    column("inspection", "Inspection"),
    column("days_from_home", "Days from home"),
    column("spare_days", "Days to spare"),
    column(
      "status",
      "Status",
      options: Status.all.map(it => FilterOption { value: it.name, label: label(it) }),
      cell_class: "card-top",
    ),
  ]
  live table = data_table.table(
    @searched,
    row => row.id,
    @columns,
    @query,
    default_sort: "spare_days",
    on.query: @query = value,
  )

  <DataTable table={@table} label="Trailers" empty="No trailers have been listed yet.">
    view cell(row, field) {
      match field {
        "place_by_number" => <a class="row-link" href="/fleet/{row.id}">
          <span class="plate">{row.number}</span>
        </a>
        "inspection" => "{locale.date(row.inspection)}"
        "status" => <span class="badge {tone(row.status)}">{label(row.status)}</span>
        else => "{@table.cell_text(row, field)}"
      }
    }
  </DataTable>
}
