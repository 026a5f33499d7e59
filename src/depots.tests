import test_tabs { css }
import server/scenarios
import ./account { signed_in }
import ./main { play }

with scenarios

test "a manager lists depots in order, and can't use a name twice" with test_tabs {
  play(() => {
    tab = signed_in("admin").open_tab("/depots")
    for name in ["Tokyo", "Nagoya", " ＴＯＫＹＯ"] {
      tab.type("New depot", name)
      tab.click("Add depot")
    }

    expect tab.is_visible("There's already a depot with that name.")
    expect tab.texts(css(".sign")) == ["Tokyo", "Nagoya"]
  })
}
