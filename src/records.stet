// The rows that the server saves. A depot, a trailer, a run or a person is referred to by its id.
import time { Date }
import unicode

// A form shows the message that follows each `where`.
pub type UserName = Text
  where not it.is_blank() and it.char_count() <= 100, "Enter a name of up to 100 characters."

pub type DepotName = Text
  where not unicode.trim(it).is_empty() and it.char_count() <= 30, "Enter 1 to 30 characters."

pub type TrailerNumber = Text
  where not unicode.trim(it).is_empty() and it.char_count() <= 20, "Enter 1 to 20 characters."

pub type Note = Text where it.char_count() <= 200, "Keep this to 200 characters."

// What a fleet manager lists about a trailer.
pub data Details { number: TrailerNumber, home: Text, inspection: Date }

pub type Place = standing(depot: Text) | on_run(run: Text)

pub data Trailer { details: Details, place: Place, last_inspected: Date? = none }

// What a fleet manager did to a trailer. An inspection's dates are those on which it's next due.
pub type Change =
  | edited(from: Details, to: Details)
  | corrected(from: Text, to: Text)
  | inspected(from: Date, to: Date)

pub data Entry { change: Change, by: Text, at: Moment }

pub type Purpose =
  | load
  | load_against_advice(reason: Note)  // The run leaves its trailer too few days to get home.
  | special_trip
  | empty_run
  | empty_run_against_advice(reason: Note)

pub type Outcome = arrived | canceled

pub data Ending { outcome: Outcome, by: Text, at: Moment }

pub data Departure {
  trailer: Text,
  trailer_number: TrailerNumber,  // The log needs this after the trailer has been removed.
  from: Text,
  to: Text,
  purpose: Purpose,
  cargo: Note,
  by: Text,
  at: Moment,
  expected: Date,
  booking: Text? = none,
}

pub data Run { departure: Departure, ending: Ending? = none }

pub fn Run.is_open(self) -> Bool { @ending is none }

// What a dispatcher books.
pub data Load { from: Text, to: Text, day: Date, cargo: Note }

// A load stays sent once it has arrived, and waits again if its run is canceled.
pub type Progress = waiting | sent(run: Text) | canceled

pub data Booking { load: Load, progress: Progress = :waiting }
