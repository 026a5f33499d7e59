// The dialogs in which a fleet manager lists a trailer, and keeps it up to date.
import widgets/dialog { Dialog }
import widgets/toasts
import ../../src/depots { Depot }
import ../../src/trailers
import ./layout { DialogButtons, Field }

pub view NewTrailerDialog(highway: List<Depot>, on.close) {
  <Dialog aria-label="New trailer" on.close={on.close()}>
    <form
      on.submit={
        _ = await Server.trailers.add(form)
        toasts.show("The trailer is on the board.", kind: :success)
        on.close()
      }
    >
      <h2>"New trailer"</h2>
      <Field label="Number" name="number" required autocomplete="off"/>
      <label>
        "Home workshop" <select name="home" required><DepotOptions highway={highway}/></select>
      </label>
      <Field label="Inspection date" name="inspection" type="date" required/>
      <label>
        "Standing at"
        <select name="standing_at">
          <option value="">"Its home"</option>
          <DepotOptions highway={highway}/>
        </select>
      </label>
      <DialogButtons accept="Add trailer" on.cancel={on.close()}/>
    </form>
  </Dialog>
}

pub view DepotOptions(highway: List<Depot>) {
  for depot in highway { <option value={depot.id}>{depot.name}</option> }
}
