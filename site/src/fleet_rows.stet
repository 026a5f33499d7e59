// The fleet as a data table's rows. The table sorts and searches text in its own way, and trailers'
// numbers have theirs (share/spelling.stet). All that makes up for that is in this file.
import fields
import text_search
import time { Date }
import extra/data_table { Column, Query }
import ../../share/spelling
import ../../src/outlook { Outlook, Status }
import ./trailer_parts { whereabouts }

pub type Row {
  pub readonly id: Text,
  pub readonly number: Text,
  pub readonly whereabouts: Text,
  pub readonly home: Text,
  pub readonly inspection: Date,
  pub readonly days_from_home: Int,
  pub readonly spare_days: Int,
  pub readonly status: Status,

  // These are never drawn. In a record of their own, they'd slow each search by a tenth.
  place_in_order: Text,  // A column of Ints would be aligned to the right.
  number_as_compared: Text,
  matching_words: Text = "",
}

pub Row is fields.Fields

pub fn rows_for(fleet: [Outlook]) -> List<Row> {
  in_order = fleet.map(it => copy it.number_order).sorted()
  width = "{fleet.size}".size
  fleet.map(it => Row {
    id: it.trailer.id,
    number: it.trailer.details.number,
    whereabouts: whereabouts(it),
    home: it.home.name,
    inspection: it.trailer.details.inspection,
    days_from_home: it.days_from_home,
    spare_days: it.spare_days,
    status: it.status,
    place_in_order: in_order.partition_point(other => other < it.number_order).zero_pad(width),
    number_as_compared: as_compared(it.trailer.details.number),
  })
}

// ## Sorting by number

// The table knows a column by the field that it sorts by. It would sort the numbers themselves by
// the rules of the page's language, so it's given each one's place in the order.
pub const number_field = "place_in_order"

// People search this column through `also_shows`. `searchable` only leaves out the place, or else
// "4" would find the fifth trailer.
pub fn number_column(label: Str) -> Column {
  data_table.column(number_field, label, searchable: false, also_shows: [
    "number", "matching_words",
  ])
}

// ## Searching by number

// Gives each row those words of the search that are in its number, as numbers are compared, for the
// table to find. The whole search is tried too, since a space may have parted a kana from its mark.
pub fn ready_for_search(rows: [Row], search: Str) -> List<Row> {
  words = (Query { search }.search_words() + [Text(search)]).map(word => (word, as_compared(word)))
  rows.map(row => {
    matching = words.filter(((_, compared)) => row.number_as_compared.contains(compared))
    Row { ..row, matching_words: matching.map(((word, _)) => word).join(" ") }
  })
}

// The table's words come without their accents, so a number has to lose its own.
fn as_compared(text: Str) -> Text { text_search.fold(spelling.number_key(text)) }
