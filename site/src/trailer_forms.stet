// The dialogs in which a fleet manager lists a trailer, and keeps it up to date.
import calls
import editing { Draft }
import widgets/dialog { Dialog }
import widgets/toasts
import ../../src/depots { Depot }
import ../../src/outlook { Trailer }
import ../../src/trailers
import ./layout { DialogButtons, Field }

pub view NewTrailerDialog(highway: List<Depot>, on.close) {
  <Dialog aria-label="New trailer" on.close={on.close()}>
    <form
      on.submit={
        _ = await Server.trailers.add(form)
        toasts.show("The trailer is on the board.", kind: :success)
        on.close()
      }
    >
      <h2>"New trailer"</h2>
      <Field label="Number" name="number" required autocomplete="off"/>
      <label>
        "Home workshop" <select name="home" required><DepotOptions highway={highway}/></select>
      </label>
      <Field label="Inspection date" name="inspection" type="date" required/>
      <label>
        "Standing at"
        <select name="standing_at">
          <option value="">"Its home"</option>
          <DepotOptions highway={highway}/>
        </select>
      </label>
      <DialogButtons accept="Add trailer" on.cancel={on.close()}/>
    </form>
  </Dialog>
}

pub view DetailsDialog(trailer: Trailer, highway: List<Depot>, on.close) {
  var draft = Draft.of(trailer.details)

  <Dialog aria-label="Details" on.close={on.close()}>
    <form
      edits={edit @draft}
      key={trailer.id}
      on.submit={
        await Server.trailers.update(trailer.id, form)
        on.close()
      }
    >
      <h2>"Edit {trailer.details.number}"</h2>
      <Field label="Number" value={edit @draft.number} required autocomplete="off"/>
      <label>
        "Home workshop" <select value={edit @draft.home}><DepotOptions highway={highway}/></select>
      </label>
      <Field label="Inspection date" type="date" value={edit @draft.inspection} required/>
      <DialogButtons accept="Save" on.cancel={on.close()}/>
    </form>
  </Dialog>
}

pub view InspectionDialog(trailer: Trailer, on.close) {
  live decision = calls.deciding_on(trailer)

  <Dialog aria-label="Inspection" on.close={on.close()}>
    <form
      data-never-store=""
      on.submit={
        await Server.trailers.record_inspection(@decision.seen, form)
        on.close()
      }
    >
      <h2>"{trailer.details.number} was inspected today"</h2>
      <Field label="Next inspection" name="next" type="date" required/>
      <DialogButtons accept="Save" on.cancel={on.close()}/>
    </form>
  </Dialog>
}

pub view CorrectionDialog(trailer: Trailer, highway: List<Depot>, on.close) {
  live decision = calls.deciding_on(trailer)

  <Dialog aria-label="Correction" on.close={on.close()}>
    <form
      data-never-store=""
      on.submit={
        await Server.trailers.correct_place(@decision.seen, form)
        on.close()
      }
    >
      <hgroup>
        <h2>"Where is {trailer.details.number}?"</h2>
        <p>"This mends a mistake on the board. It records no run."</p>
      </hgroup>
      <label>
        "Standing at"
        <select name="depot" required>
          <option value="">"Choose a depot"</option>
          <DepotOptions highway={highway}/>
        </select>
      </label>
      <DialogButtons accept="Save" on.cancel={on.close()}/>
    </form>
  </Dialog>
}

pub view DepotOptions(highway: List<Depot>) {
  for depot in highway { <option value={depot.id}>{depot.name}</option> }
}
