import test_tabs { css }
import server/scenarios { wait }
import ./main { play }
import ./people { invited }
import ./scene { company, march }
import ./depots

with scenarios

test "a manager lists a trailer, but not under a number that's taken" with test_tabs {
  play(() => {
    firm = company()
    firm.add_trailer("T-1", "Tokyo", "Tokyo", 20)
    tab = firm.manager.open_tab("/fleet")
    tab.click("Add a trailer")
    tab.type("Number", "ｔ-１")
    tab.type("Home workshop", "Nagoya")
    tab.type("Inspection date", "2027-03-10")
    tab.click("Add trailer")
    expect tab.is_visible("Another trailer has that number.")
    tab.type("Number", "T-2")
    tab.click("Add trailer")
    expect tab.texts(css("tbody tr:has(.plate)")) == [
      "T-2 Home at Nagoya Nagoya Mar 10, 2027 0 9 On track",
      "T-1 Home at Tokyo Tokyo Mar 20, 2027 0 19 On track",
    ]
  })
}

test "the fleet's days are counted down at midnight in Japan, on a screen that's left open"
    with test_tabs {
  play(() => {
    firm = company()
    for due in [7, 6, 3, 2] { firm.add_trailer("Due {due}", "Nagoya", "Tokyo", due) }
    firm.add_trailer("Home", "Osaka", "Osaka", 1)
    (viewer, _) = invited("vi")
    wait(5h + 55m)
    tab = viewer.open_tab("/fleet")
    expect not tab.is_visible("Add a trailer")
    expect tab.texts(css(".plate")) == ["Due 2", "Due 3", "Home", "Due 6", "Due 7"]
    expect tab.texts(css("td:nth-child(5)")) == ["2", "2", "0", "2", "2"]
    expect tab.texts(css("td:nth-child(6)")) == ["-1", "0", "0", "3", "4"]
    expect tab.texts(css("td .badge")) == ["Late", "Must leave", "Due soon", "Urgent", "On track"]
    wait(7m)
    expect tab.texts(css("td .badge")) == ["Late", "Late", "Late", "Urgent", "Urgent"]
  })
}

test "reordering the depots changes how far a trailer is from home, and its depots can't close"
    with test_tabs {
  play(() => {
    firm = company()
    firm.add_trailer("T-1", "Shizuoka", "Tokyo", 20)
    firm.manager.send(Server.depots.move(firm.depot("Shizuoka"), none))
    expect firm.outlook("T-1").days_from_home == 4

    tab = firm.manager.open_tab("/depots")
    counts = tab.texts(css("li small"))
    expect counts[0] == "1 based, 0 standing" and counts[4] == "0 based, 1 standing"
    name = each("Tokyo", "Shizuoka")
    tab.click("Close {name}")
    tab.click("Close depot")
    expect tab.has_text(css("body"), "{name} can't close while a trailer is based there")
  })
}
