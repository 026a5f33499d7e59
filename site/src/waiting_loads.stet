// The loads that a depot has booked, and the trailer that the plan has for each.
import calls
import time { Date }
import widgets/dialog { Dialog }
import widgets/toasts
import ../../src/board { Board }
import ../../src/bookings
import ../../src/keeping { Keeping }
import ../../src/plan { NextRun, PlannedTrailer, WaitingLoad }
import ./keep_dialog { KeepDialog }
import ./layout { DialogButtons, Field }
import ./planned_runs { LoadDay }
import ./send_booked_dialog { SendBookedDialog }
import ./trailer_parts { Plate, load_words }

pub view WaitingLoads(board: Board, loads: List<WaitingLoad>, next_runs: Map<Text, NextRun>) {
  live uncovered = loads.count(it => it.planned is none)
  var is_booking = false
  var sending: WaitingLoad? = none
  var keeping_for: WaitingLoad? = none

  <section class="card stack waiting">
    <div class="row">
      <h2>"Waiting loads"</h2>
      if @uncovered > 0 {
        <span class="danger">"{@uncovered} of {loads.size} with no trailer"</span>
      }
      if board.may_dispatch {
        <button class="end" on.click={@is_booking = true}>"Book a load"</button>
      }
    </div>
    if loads.is_empty() {
      <p class="muted">"No loads are booked from here."</p>
    } else {
      <ul class="trailers bounded">
        for load in loads {
          <LoadRow
            load={load}
            today={board.today}
            may_dispatch={board.may_dispatch}
            on.send={@sending = load}
            on.keep={@keeping_for = load}
          />
        }
      </ul>
    }
    if @is_booking {
      <BookingDialog board={board} on.close={@is_booking = false}/>
    }
    if @sending is some(pressed) {
      // If a colleague sends or cancels it first, the dialog stays, and the server says so.
      <SendBookedDialog
        key={pressed.id}
        load={loads.first_where(it => it.id == pressed.id) else pressed}
        next_runs={next_runs}
        today={board.today}
        on.close={@sending = none}
      />
    }
    if @keeping_for is some(pressed) {
      <KeepDialog
        key={pressed.id}
        load={loads.first_where(it => it.id == pressed.id) else pressed}
        next_runs={next_runs}
        today={board.today}
        on.close={@keeping_for = none}
      />
    }
  </section>
}

view LoadRow(load: WaitingLoad, today: Date, may_dispatch: Bool, on.send, on.keep) {
  live name = load_words(load.to.name, load.day, load.cargo, today)

  <li>
    <LoadDay load={load} today={today}/>
    <div class="words">
      <b>"To {load.to.name}"</b>
      if not load.cargo.is_blank() { <small>{load.cargo}</small> }
    </div>
    <div class="planned">
      if load.planned is some(it) {
        <Plate trailer={it.trailer}/>
        if load.kept?.id == it.trailer.id {
          <KeptMark load={load} name={@name} may_dispatch={may_dispatch}/>
        } else {
          <small class="muted">{approach_words(it)}</small>
        }
      } else {
        <span class="badge danger">"No trailer"</span>
      }
    </div>
    if may_dispatch {
      <div class="buttons">
        if load.day <= today {
          <button class="small" aria-label="Send the {@name}" on.click={on.send()}>"Send"</button>
        }
        keep = if load.kept is none { "Keep" } else { "Keep another" }
        <button class="small ghost" aria-label="{keep} for the {@name}" on.click={on.keep()}>
          {keep}
        </button>
        <button
          class="small ghost"
          aria-label="Cancel the {@name}"
          on.click={await cancel(load.id, @name)}
        >
          "Cancel"
        </button>
      </div>
    }
    if load.kept is some(kept) and load.planned?.trailer.id != kept.id {
      <div class="row whole-line">
        <Plate trailer={kept}/>
        <KeptMark load={load} name={@name} may_dispatch={may_dispatch}/>
        <span class="danger">"This load would leave it too few days to get home."</span>
      </div>
    }
  </li>
}

view KeptMark(load: WaitingLoad, name: Str, may_dispatch: Bool) {
  live decision = calls.deciding_on(Keeping { load: load.id, trailer: load.kept?.id })

  <span class="badge primary">"Kept"</span>
  if may_dispatch {
    <button
      class="small ghost"
      aria-label="Let go of the trailer for the {name}"
      on.click={await Server.keeping.let_go(@decision.seen)}
    >
      "Let go"
    </button>
  }
}

fn approach_words(it: PlannedTrailer) -> Text {
  from = it.coming_from else return "In the yard"
  if it.is_in_yard { "In the yard now, and later back from {from}" } else { "Coming from {from}" }
}

fn cancel(id: Str, name: Str) {
  if await dialog.confirm(
    "Cancel this booking?",
    "The {name} will stop waiting.",
    accept: "Cancel the booking",
    decline: "Keep it",
    is_destructive: true,
  ) {
    await Server.bookings.cancel(id)
  }
}

view BookingDialog(board: Board, on.close) {
  <Dialog aria-label="Booking" on.close={on.close()}>
    // allow(unchecked-edit): it adds a booking, and only suggests today's date
    <form
      data-never-store=""
      on.submit={
        _ = await Server.bookings.book(board.depot.id, form)
        toasts.show("The load is booked.", kind: :success)
        on.close()
      }
    >
      <h2>"Book a load from {board.depot.name}"</h2>
      <label>
        "Going to"
        <select name="to" required>
          <option value="">"Choose a depot"</option>
          for stop in board.highway if stop.id != board.depot.id {
            <option value={stop.id}>{stop.name}</option>
          }
        </select>
      </label>
      <Field
        label="Day"
        name="day"
        type="date"
        value={board.today}
        min={board.today}
        max={board.last_day_to_book}
        required
      />
      <Field label="What's the load? (optional)" name="cargo" autocomplete="off"/>
      <DialogButtons accept="Book the load" on.cancel={on.close()}/>
    </form>
  </Dialog>
}
