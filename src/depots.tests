import test_tabs { css }
import server/scenarios { wait }
import ./account { signed_in }
import ./main { play }

with scenarios

test "a manager lists depots in order, and can't use a name twice" with test_tabs {
  play(() => {
    tab = signed_in("admin").open_tab("/depots")
    for name in ["Tokyo", "Nagoya", " ＴＯＫＹＯ"] {
      tab.type("New depot", name)
      tab.click("Add depot")
    }

    expect tab.is_visible("There's already a depot with that name.")
    expect tab.texts(css(".sign")) == ["Tokyo", "Nagoya"]
  })
}

test "a manager renames, moves and closes depots" with test_tabs {
  play(() => {
    manager = signed_in("admin")
    ids = ["Edo", "Osaka", "Nagoya"].map(name => manager.send(Server.depots.add(name)))
    tab = manager.open_tab("/depots")
    tab.click("Rename Edo")
    tab.type("Name", "osaka")
    tab.click("Save")
    expect tab.is_visible("There's already a depot with that name.")
    tab.type("Name", "Tokyo")
    tab.click("Save")

    manager.send(Server.depots.move(ids[0], none))
    manager.send(Server.depots.move(ids[2], ids[1]))
    wait(3s)
    expect tab.texts(css(".sign")) == ["Nagoya", "Osaka", "Tokyo"]

    tab.click("Move Tokyo")
    tab.press("up")
    tab.press("enter")
    tab.click("Close Nagoya")
    tab.click("Close depot")
    tab.reload()
    expect tab.texts(css(".sign")) == ["Tokyo", "Osaka"]
    expect manager.send(Server.depots.move(ids[0], ids[2])) fails e and e.kind is :not_found
  })
}
