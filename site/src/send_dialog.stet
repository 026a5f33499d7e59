// Recording that a trailer has left, with a load or empty.
import calls
import widgets/dialog { Dialog }
import widgets/toasts
import ../../src/board { Board, Choice, Ranking }
import ../../src/outlook { KeptLoad, Outlook, Stop }
import ../../src/plan { WaitingLoad }
import ../../src/runs
import ./layout { DialogButtons, Field }
import ./ranked_trailers { effect_words }
import ./trailer_parts { home_words, kept_warning, spare_words }

// What a dispatcher pressed Send on: a trailer, and the depot that it was ranked for.
pub data ChosenRun { choice: Choice, to: Stop }

// The board behind the dialog stays live, so it may have lost the trailer, or be ranking for
// another depot. The choice then stays as it was shown, and the server says if it can't go.
fn ChosenRun.latest_choice(self, ranking: Ranking?) -> Choice {
  if ranking is some(ranked) and ranked.to.id == @to.id {
    choices = ranked.suggested + ranked.held_back
    return choices.first_where(it => it.now.trailer.id == @choice.now.trailer.id) else @choice
  }

  @choice
}

// A choice that has stayed as it was shown would miss a new keeping, and the server would refuse
// every press. So this looks in the yard, which is up to date whichever depot is picked.
fn ChosenRun.latest_keeping(self, yard: [Outlook]) -> KeptLoad? {
  yard.first_where(it => it.trailer.id == @choice.now.trailer.id)?.kept_for
}

pub view SendDialog(run: ChosenRun, board: Board, loads: List<WaitingLoad>, on.close) {
  live choice = run.latest_choice(board.ranking)
  live kept_for = run.latest_keeping(board.yard)
  live has_booking = loads.any(it => it.to.id == run.to.id and it.day <= board.today)
  live decision = calls.deciding_on(@choice.now.trailer)
  live number = @choice.now.trailer.details.number
  var is_empty = false

  <Dialog aria-label="Departure" on.close={on.close()}>
    <form
      data-never-store=""
      on.submit={
        if @is_empty {
          await Server.runs.send_empty(@decision.seen, @kept_for?.id, run.to.id, form)
        } else {
          await Server.runs.send_load(@decision.seen, @kept_for?.id, run.to.id, form)
        }

        toasts.show("{@number} is on its way to {run.to.name}.", kind: :success)
        on.close()
      }
    >
      <hgroup>
        <h2>"Send {@number} to {run.to.name}"</h2><p>{home_words(@choice.now, board.today)}</p>
      </hgroup>
      <Verdict choice={@choice}/>
      if @kept_for is some(load) {
        <p class="alert warning">{kept_warning(@number, load, board.today)}</p>
      }
      <label><input type="checkbox" checked={edit @is_empty}/> "Send it empty"</label>
      if not @is_empty {
        <Field label="What's the load? (optional)" name="cargo" autocomplete="off"/>
        if @has_booking {
          <p class="alert warning">
            "A booked load is waiting to go to {run.to.name}. If this is that one, send it from Waiting loads instead, or it will go on waiting."
          </p>
        }
      }
      <ReasonField choice={@choice}/>
      <DialogButtons accept="Record departure" on.cancel={on.close()}/>
    </form>
  </Dialog>
}

pub view Verdict(choice: Choice) {
  <p class="alert" class.danger={choice.effect is :last_resort | :too_late}>
    "{effect_words(choice)}. {spare_words(choice.spare_days)}."
  </p>
}

pub view ReasonField(choice: Choice) {
  if choice.effect is :too_late {
    <Field label="Why does it have to go?" name="reason" required autocomplete="off"/>
  }
}
