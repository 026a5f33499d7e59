// Where a fleet manager lists the depots.
import ../../src/depots
import ./layout { Shell }

view DepotsScreen() at "/depots" in Shell {
  live highway = await Server.depots.list()

  <title>"Depots"</title>
  <main class="flow narrow">
    <hgroup>
      <h1>"Depots"</h1>
      <p>"List them in the order that the highway passes them. Each is a day from the next."</p>
    </hgroup>
    <ul class="list">
      for depot in @highway { <li><span class="sign">{depot.name}</span></li> }
    </ul>
    <NewDepotForm/>
  </main>
}

view NewDepotForm() {
  <form
    class="row"
    on.submit={
      _ = await Server.depots.add(form)
      form.reset()
    }
  >
    <div>
      <input name="name" aria-label="New depot" placeholder="The next depot's name" required/>
    </div>
    <button class="primary">"Add depot"</button>
  </form>
}
