// A trailer's edits, corrections and inspections, newest first.
import fields
import locale
import extra/data_table { column }
import ../../src/changes { Difference, Kind, LoggedChange }

// The table only needs to tell the rows apart, since each cell is drawn from its change.
data Row { position: Int }

Row is fields.Fields

const usual_page_size = data_table.Query {}.page_size

pub view ChangeTable(logged: List<LoggedChange>) {
  live columns = ["When", "What", "From and to"].map(name => {
    column(
      name,
      name,
      cell_class: if name == "From and to" { "wrap" } else { none },
      has_data: false,
    )
  })

  live table = data_table.table(
    List.filled_by(logged.size, position => Row { position }),
    row => "{row.position}",
    @columns,
  )

  <div class="changes stack">
    <data_table.Table table={@table} label="Changes" empty="No changes have been recorded yet.">
      view cell(row, field) {
        if logged.get(row.position) is some(change) { <ChangeCell change={change} field={field}/> }
      }
    </data_table.Table>
    if logged.size > usual_page_size {
      <data_table.Footer table={@table} label="Pages of changes"/>
    }
  </div>
}

view ChangeCell(change: LoggedChange, field: Str) {
  match field {
    "When" => <div class="words">
      <span>{locale.date_time(change.made.at, :medium, :short, "Asia/Tokyo")}</span>
      <small>"by {change.made.by}"</small>
    </div>
    "What" => <span class="badge" class.success={change.kind is :inspected}>
      {label(change.kind)}
    </span>
    else => <div class="words differences">
      for index, difference in change.differences key index {
        <span>{difference_words(difference)}</span>
      }
      if change.differences.is_empty() {
        <span class="muted">"The next date stayed the same."</span>
      }
    </div>
  }
}

table label(kind: Kind) -> Str {
  :edited    => "Edited"
  :corrected => "Corrected"
  :inspected => "Inspected"
}

// A date always has its year here, since that may be all that changed.
fn difference_words(difference: Difference) -> Text {
  match difference {
    :number(from, to) => "Number: {from} → {to}"
    :home(from, to) => "Home workshop: {from} → {to}"
    :inspection(from, to) => "Inspection date: {locale.date(from)} → {locale.date(to)}"
    :place(from, to) => "Standing at: {from} → {to}"
  }
}
