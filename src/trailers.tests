import test_tabs { css }
import server/scenarios { wait }
import ./main { play }
import ./people { invited }
import ./runs
import ./scene { company, march }
import ./changes
import ./depots

with scenarios

test "a manager lists a trailer, but not under a number that's taken" with test_tabs {
  play(() => {
    firm = company()
    firm.add_trailer("T-1", "Tokyo", "Tokyo", 20)
    tab = firm.manager.open_tab("/fleet")
    tab.click("Add a trailer")
    tab.type("Number", "ｔ-１")
    tab.type("Home workshop", "Nagoya")
    tab.type("Inspection date", "2027-03-10")
    tab.click("Add trailer")
    expect tab.is_visible("Another trailer has that number.")
    tab.type("Number", "T-2")
    tab.click("Add trailer")
    expect tab.texts(css("tbody tr:has(.plate)")) == [
      "T-2 Home at Nagoya Nagoya Mar 10, 2027 0 9 On track",
      "T-1 Home at Tokyo Tokyo Mar 20, 2027 0 19 On track",
    ]
  })
}

test "a number that was pasted with a zero-width space is still taken, and one alone is no number" {
  play(() => {
    firm = company()
    firm.add_trailer("T-1", "Tokyo", "Tokyo", 20)
    (number, message) = each(
      ("T-1\u{200B}", "Another trailer has that number."),
      ("\u{200B}", "Enter a number that can be seen."),
    )

    details = Details { number, home: firm.depot("Osaka"), inspection: march(5) }
    expect firm.manager.send(Server.trailers.add(details, none)) fails e and e.message == message
  })
}

test "spaces don't make a new number, though they do make a new depot name" {
  play(() => {
    firm = company(highway: ["Tokyo", "Shin Fuji", "ShinFuji"])
    ids = ["品川 100 あ 12-34", "T1", "X"].map(
      number => firm.add_trailer(number, "Tokyo", "Tokyo", 20)
    )
    third = firm.seen("X").value.details
    for number in ["品川100あ12-34", "T 1"] {
      details = Details { ..third, number }
      expect firm.manager.send(Server.trailers.add(details, none)) fails e
        and e.message == "Another trailer has that number."
      expect firm.manager.send(Server.trailers.update(ids[2], Edit.of(third, details))) fails e
        and e.message == "Another trailer has that number."
    }

    firm.add_trailer("T-1", "Tokyo", "Tokyo", 20)
    was = firm.seen("T1").value.details
    _ = firm.manager.send(Server.trailers.update(ids[1], Edit.of(was, Details {
      ..was,
      number: "T 1",
    })))

    expect firm.outlook("T 1").trailer.id == ids[1]
    expect firm.manager.send(Server.changes.of_trailer(ids[1])).map(it => it.differences)
      == [[:number("T1", "T 1")]]
  })
}

test "no kind of dash makes a new number or name, though a kanji that looks like one does" {
  play(() => {
    firm = company(highway: ["Tokyo", "Shin-Fuji"])
    firm.add_trailer("12-34", "Tokyo", "Tokyo", 20)
    id = firm.add_trailer("X", "Tokyo", "Tokyo", 20)
    other = firm.seen("X").value.details
    for number in ["12〜34", "12～34", "12~34", "12⸺34", "12゠34", "12─34"] {
      details = Details { ..other, number }
      expect firm.manager.send(Server.trailers.add(details, none)) fails e
        and e.message == "Another trailer has that number."
      expect firm.manager.send(Server.trailers.update(id, Edit.of(other, details))) fails e
        and e.message == "Another trailer has that number."
    }

    expect firm.manager.send(Server.depots.add("Shin〜Fuji")) fails e
      and e.message == "There's already a depot with that name."
    for number in ["12一34", "1234", "56〜78"] {
      expect firm.add_trailer(number, "Tokyo", "Tokyo", 20) == firm.id(number)
    }
  })
}

test "the fleet is searched by a trailer's number, and not by its place in the order"
    with test_tabs {
  play(() => {
    firm = company()
    for number in ["A", "B", "C", "D", "E", "F", "G-4"] {
      firm.add_trailer(number, "Tokyo", "Tokyo", 20)
    }

    tab = firm.manager.open_tab("/fleet")
    tab.type("Search", "4")
    expect tab.texts(css(".plate")) == ["G-4"]
  })
}

test "the fleet's days are counted down at midnight in Japan, on a screen that's left open"
    with test_tabs {
  play(() => {
    firm = company()
    for due in [7, 6, 3, 2] { firm.add_trailer("Due {due}", "Nagoya", "Tokyo", due) }
    firm.add_trailer("Home", "Osaka", "Osaka", 1)
    (viewer, _) = invited("vi")
    wait(5h + 55m)
    tab = viewer.open_tab("/fleet")
    expect not tab.is_visible("Add a trailer")
    expect tab.texts(css(".plate")) == ["Due 2", "Due 3", "Home", "Due 6", "Due 7"]
    expect tab.texts(css("td:nth-child(5)")) == ["2", "2", "0", "2", "2"]
    expect tab.texts(css("td:nth-child(6)")) == ["-1", "0", "0", "3", "4"]
    expect tab.texts(css("td .badge")) == ["Late", "Must leave", "Due soon", "Urgent", "On track"]
    wait(7m)
    expect tab.texts(css("td .badge")) == ["Late", "Late", "Late", "Urgent", "Urgent"]
  })
}

test "reordering the depots changes how far a trailer is from home, and its depots can't close"
    with test_tabs {
  play(() => {
    firm = company()
    firm.add_trailer("T-1", "Shizuoka", "Tokyo", 20)
    firm.manager.send(Server.depots.move(firm.depot("Shizuoka"), none))
    expect firm.outlook("T-1").days_from_home == 4

    tab = firm.manager.open_tab("/depots")
    counts = tab.texts(css("li small"))
    expect counts[0] == "1 based, 0 standing" and counts[4] == "0 based, 1 standing"
    name = each("Tokyo", "Shizuoka")
    tab.click("Close {name}")
    tab.click("Close depot")
    expect tab.has_text(css("body"), "{name} can't close while a trailer is based there")
  })
}

test "a manager finds a trailer at home, and records its inspection" with test_tabs {
  play(() => {
    firm = company()
    tab = firm.manager.open_tab("/fleet/{firm.add_trailer("T-1", "Osaka", "Tokyo", 3)}")
    expect tab.texts(css(".stats dd"))
      == ["Tokyo", "3 days from Osaka", "Mar 3, 2027", "1 day late"]
    expect tab.is_visible("It needs a special trip to Tokyo.")
      and not tab.is_visible("Record inspection")
    expect firm.manager.send(Server.trailers.record_inspection(firm.seen("T-1"), march(31))) fails e
      and e.message == "T-1 has to be at its home workshop to be inspected."

    tab.click("More")
    tab.click("Correct where it stands")
    tab.type("Standing at", "Tokyo")
    tab.click("Save")
    tab.click("Record inspection")
    tab.type("Next inspection", "2027-03-01")
    tab.click("Save")
    expect tab.is_visible("Choose a day after today.")
    tab.type("Next inspection", "2027-06-01")
    tab.click("Save")
    expect tab.texts(css(".stats dd"))
      == ["Tokyo", "Jun 1, 2027", "Last inspected Mar 1, 2027", "92 days to spare"]
  })
}

test "once a trailer's home is edited, it isn't sent or edited from a screen that's behind"
    with test_tabs {
  play(() => {
    firm = company()
    id = firm.add_trailer("T-1", "Osaka", "Tokyo", 20)
    (ann, seen, tab) =
      (firm.dispatcher("ann", "Osaka"), firm.seen("T-1"), firm.manager.open_tab("/fleet/{id}"))
    tab.click("Edit")
    tab.type("Home workshop", "Okayama")
    tab.click("Save")
    expect firm.outlook("T-1").home.name == "Okayama"

    departure = each(
      Server.runs.send_home(seen, none),
      Server.runs.send_load(seen, none, firm.depot("Tokyo")),
    )
    expect ann.send(departure) fails e and e.code == "changed_elsewhere"
    update = Server.trailers.update(id, Edit.of(seen.value.details, Details {
      ..seen.value.details,
      number: "T-2",
    }))

    expect firm.manager.send(update) fails e and e.code == "changed_elsewhere"
    expect ann.send(update) fails e and e.kind is :forbidden
    expect not ann.open_tab("/fleet/{id}").is_visible("Edit")
  })
}

test "a trailer is removed only once it's off the road, and its runs stay in the log"
    with test_tabs {
  play(() => {
    firm = company()
    ann = firm.dispatcher("ann", "Tokyo")
    ids = ["T-1", "T-2"].map(number => firm.add_trailer(number, "Tokyo", "Osaka", 20))
    ann.send(firm.load("T-1", "Nagoya"))
    ann.send(firm.load("T-2", "Osaka"))
    seen = firm.seen("T-1")
    for call in [
      Server.trailers.remove(seen),
      Server.trailers.correct_place(seen, firm.depot("Osaka")),
    ] {
      expect firm.manager.send(call) fails e and e.message == "T-1 has already left for Nagoya."
    }

    ann.send(Server.runs.end(firm.run_of("T-1"), :canceled))
    tab = firm.manager.open_tab("/fleet/{ids[0]}")
    expect tab.texts(css("td:nth-child(2)")) == ["Tokyo → Nagoya"]
    tab.click("More")
    tab.click("Remove from the fleet")
    tab.click("Remove")
    expect tab.texts(css(".plate")) == ["T-2"]
    tab.click("Log")
    expect tab.is_visible("T-1 (removed)")
  })
}

test "a dispatcher can send a trailer home from its page, before it has to go" with test_tabs {
  play(() => {
    firm = company()
    address = "/fleet/{firm.add_trailer("T-1", "Tokyo", "Osaka", 6)}"
    expect not firm.dispatcher("bo", "Osaka").open_tab(address).is_visible("Send T-1 home")
    tab = firm.dispatcher("ann", "Tokyo").open_tab(address)
    tab.click("Send T-1 home")
    tab.click("Record special trip")
    expect tab.is_visible("On the road to Osaka") and tab.is_visible("2 days to spare")
  })
}

test "a trailer can't be given another's number, and the log follows a new one" {
  play(() => {
    firm = company()
    ids = ["T-1", "T-2"].map(number => firm.add_trailer(number, "Tokyo", "Osaka", 20))
    firm.dispatcher("ann", "Tokyo").send(firm.load("T-1", "Nagoya"))
    was = firm.seen("T-1").value.details
    taken = Server.trailers.update(ids[0], Edit.of(was, Details { ..was, number: "ｔ-２" }))
    expect firm.manager.send(taken) fails e and e.message == "Another trailer has that number."
    _ = firm.manager.send(Server.trailers.update(ids[0], Edit.of(was, Details {
      ..was,
      number: "T-3",
    })))

    expect firm.runs().map(it => it.number) == ["T-3"]
  })
}

test "a trailer that has moved isn't corrected or removed from a screen that's behind" {
  play(() => {
    firm = company()
    firm.add_trailer("T-1", "Tokyo", "Osaka", 20)
    seen = firm.seen("T-1")
    firm.manager.send(Server.trailers.correct_place(seen, firm.depot("Nagoya")))
    for call in [
      Server.trailers.remove(seen),
      Server.trailers.correct_place(seen, firm.depot("Osaka")),
    ] {
      expect firm.manager.send(call) fails e and e.code == "changed_elsewhere"
    }
  })
}
