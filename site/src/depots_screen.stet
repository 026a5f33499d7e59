// Where a fleet manager lists the depots.
import calls
import editing { Draft }
import extra/sortable { Sortable }
import widgets/dialog
import ../../src/depots { Depot }
import ./layout { Shell }

view DepotsScreen() at "/depots" in Shell {
  live highway = await Server.depots.with_counts()

  // A row stays where it was dropped while the move is being saved.
  live shown = {
    var rows = copy @highway
    for call in Server.depots.move.pending {
      from = rows.find_where(it => it.depot.id == call.args.id) else continue
      row = rows.remove(from)
      rows.insert(rows.find_where(it => it.depot.id == call.args.before) else rows.size, row)
    }

    rows
  }

  <title>"Depots"</title>
  <main class="flow narrow">
    <hgroup>
      <h1>"Depots"</h1>
      <p>"Drag them into the order that the highway passes them. Each is a day from the next."</p>
    </hgroup>
    if @highway.is_empty() {
      <p class="empty">"Start with the depot at one end of the highway."</p>
    }
    <div class="stack">
      <Sortable
        items={@shown}
        id={it => it.depot.id}
        name={it => it.depot.name}
        label="Depots"
        by_handle_only
        on.move={Server.depots.move(value.id, value.before)}
      >
        view row(it) {
          <DepotRow depot={it.depot} based={it.based} standing={it.standing}/>
        }
      </Sortable>
      <NewDepotForm/>
    </div>
  </main>
}

view DepotRow(depot: Depot, based: Int, standing: Int) {
  live decision = calls.deciding_on(depot)
  var is_renaming = false

  action close() {
    skip if running

    var detail = "It leaves the highway, and anyone who works there will have no depot."
    if depot.is_between {
      detail.add(
        " Trips past it will count a day shorter, so trailers may drop off the special trips."
      )
    }

    if await dialog.confirm(
      "Close {depot.name}?",
      detail,
      accept: "Close depot",
      is_destructive: true,
    ) {
      await Server.depots.close(@decision.seen)
    }
  }

  <div class="row grow">
    if @is_renaming {
      <RenameForm depot={depot} on.close={@is_renaming = false}/>
    } else {
      <div class="depot-name"><span class="sign">{depot.name}</span></div>
      <small class="muted">"{based} based, {standing} standing"</small>
      <button
        class="ghost small end"
        aria-label="Rename {depot.name}"
        on.click={@is_renaming = true}
      >
        "Rename"
      </button>
      <button class="ghost small" aria-label="Close {depot.name}" on.click={close()}>
        "Close"
      </button>
    }
  </div>
}

view RenameForm(depot: Depot, on.close) {
  var draft = Draft.of(depot.name)

  <form
    class="row grow"
    edits={edit @draft}
    key={depot.id}
    on.submit={
      await Server.depots.rename(depot.id, form)
      on.close()
    }
  >
    <div><input aria-label="Name" value={edit @draft} required autofocus/></div>
    <button class="primary">"Save"</button>
    <button type="button" on.click={on.close()}>"Cancel"</button>
  </form>
}

view NewDepotForm() {
  <form
    class="row"
    on.submit={
      _ = await Server.depots.add(form)
      form.reset()
    }
  >
    <div>
      <input name="name" aria-label="New depot" placeholder="The next depot's name" required/>
    </div>
    <button class="primary">"Add depot"</button>
  </form>
}
