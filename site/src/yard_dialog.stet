// What the dialogs share in which a dispatcher picks a trailer in the yard for a booked load.
import time { Date }
import widgets/dialog { Dialog }
import ../../src/board { Ranking }
import ../../src/outlook { Outlook }
import ../../src/plan { NextRun, WaitingLoad }
import ./planned_runs { NextRunNote }
import ./trailer_parts { home_words }

// `picker` gets the yard as it's ranked today for the load's destination, whichever depot is picked
// on the board behind.
pub view YardDialog(label: Str, heading: Str, load: WaitingLoad, picker: view(Ranking?), on.close) {
  live board = Server.board.of_depot(load.from.id, load.to.id)

  <Dialog aria-label={label} on.close={on.close()}>
    <div class="stack">
      <h2>{heading}</h2>
      if @board is some(shown) {
        picker(shown.ranking)
      } else {
        <p class="muted">"Looking at the yard…"</p>
      }
    </div>
  </Dialog>
}

// The picker draws this itself, so that what was picked outlasts a yard that's empty for a while.
pub view EmptyYard(on.cancel) {
  <p class="empty">"There are no trailers in the yard."</p>
  <CancelButton on.cancel={on.cancel()}/>
}

pub view CancelButton(on.cancel) {
  <footer><button type="button" on.click={on.cancel()}>"Cancel"</button></footer>
}

pub view PickedTrailer(it: Outlook, next: NextRun?, today: Date) {
  <div class="words">
    <small>{home_words(it, today)}</small>
    <NextRunNote next={next} today={today}/>
  </div>
}
