// The plan, as the screens show it: each load's trailer, and the empty runs. The highway is Tokyo,
// Shizuoka, Nagoya and Osaka, and today is the 1st of March.
import test_tabs { css }
import server/scenarios { wait }
import ./board
import ./bookings
import ./changes
import ./main { play }
import ./scene { Company, four_depots, j_and_k, rice_and_tea }
import ./trailers

with scenarios, test_tabs

test "a load gets the trailer that its board would suggest first on its day" {
  play(() => {
    firm = four_depots()
    (day, number) = each((3, "A"), (4, "B"))
    firm.add_trailer("A", "Nagoya", "Tokyo", 5)
    firm.add_trailer_due("B", "Nagoya", "Nagoya", "2027-04-30")
    _ = firm.dispatcher("ann", "Nagoya").send(firm.booking("Nagoya", "Tokyo", day))
    expect firm.loads_at("Nagoya") == ["Mar {day} To Tokyo {number} In the yard"]
  })
}

test "one load brings the trailer for another, if it arrives in time" {
  play(() => {
    firm = four_depots()
    firm.add_trailer_due("C", "Tokyo", "Tokyo", "2027-04-30")
    (day, planned) = each((1, "C Coming from Tokyo"), (2, "No trailer"))
    _ = firm.dispatcher("ann", "Nagoya").send(firm.booking("Nagoya", "Osaka", 3))
    _ = firm.dispatcher("bo", "Tokyo").send(firm.booking("Tokyo", "Nagoya", day))
    expect firm.loads_at("Tokyo") == ["Mar {day} To Nagoya C In the yard"]
    expect firm.loads_at("Nagoya") == ["Mar 3 To Osaka {planned}"]
    expect firm.on_highway(".empty-runs").is_empty()
    expect firm.on_highway(".uncovered").size == day - 1
  })
}

test "an overdue load is planned before today's, whichever was booked first" {
  play(() => {
    firm = four_depots()
    firm.add_trailer("A", "Nagoya", "Osaka", 20)
    ann = firm.dispatcher("ann", "Nagoya")
    for day in [3, 2, 1] { _ = ann.send(firm.booking("Nagoya", "Osaka", day)) }

    wait(48h)
    expect firm.loads_at("Nagoya") == [
      "Mar 1 Overdue To Osaka A In the yard",
      "Mar 2 Overdue To Osaka No trailer",
      "Mar 3 To Osaka No trailer",
    ]
  })
}

test "the nearest trailer that would be in time is wanted empty, until it has been sent" {
  play(() => {
    firm = four_depots()
    _ = firm.dispatcher("ann", "Nagoya").send(firm.booking("Nagoya", "Osaka", 4))
    firm.add_trailer("D", "Tokyo", "Osaka", 20)
    firm.add_trailer("F", "Osaka", "Tokyo", 7)
    expect firm.loads_at("Nagoya") == ["Mar 4 To Osaka D Coming from Tokyo"]
    expect firm.on_board("Tokyo", ".empty-runs") == ["D Leave by Mar 2 Tokyo → Nagoya"]
    firm.add_trailer_due("E", "Shizuoka", "Shizuoka", "2027-04-30")
    expect firm.on_highway(".empty-runs") == ["E Leave by Mar 3 Shizuoka → Nagoya"]
    firm.add_trailer("G", "Osaka", "Osaka", 20)
    expect firm.on_highway(".empty-runs") == ["G Leave by Mar 3 Osaka → Nagoya"]
    expect firm.on_board("Nagoya", ".empty-runs").is_empty()

    tab = firm.board_of("bo", "Osaka")
    if each(false, true) { tab.click("Highway") }
    tab.click("Send G empty")
    tab.click("Record empty run")
    expect tab.is_visible("G is on its way to Nagoya.") and tab.is_visible("The plan needs none.")
    expect firm.loads_at("Nagoya") == ["Mar 4 To Osaka G Coming from Osaka"]
    expect firm.on_highway(".empty-runs").is_empty()
    tab.click("Log")
    expect tab.texts(css("tbody tr:has(.plate)"))
      == ["G Osaka → Nagoya Empty run Mar 1, 6:00 PM Sent by bo Expected tomorrow"]
  })
}

// H stands at Shizuoka, and both that depot and Nagoya have a load for it.
fn rivals_for_h(shizuokas_day: Int) -> Company {
  firm = four_depots()
  firm.add_trailer_due("H", "Shizuoka", "Shizuoka", "2027-04-30")
  _ = firm.dispatcher("ann", "Nagoya").send(firm.booking("Nagoya", "Osaka", 3))
  _ = firm.dispatcher("bo", "Shizuoka").send(firm.booking("Shizuoka", "Tokyo", shizuokas_day))
  firm
}

test "a yard's trailer goes to its own load before another depot's load on the same day" {
  play(() => {
    firm = rivals_for_h(3)
    expect firm.loads_at("Shizuoka") == ["Mar 3 To Tokyo H In the yard"]
    expect firm.loads_at("Nagoya") == ["Mar 3 To Osaka No trailer"]
  })
}

test "a yard gives up its trailer to another depot's load on an earlier day" {
  play(() => {
    firm = rivals_for_h(5)
    expect firm.loads_at("Nagoya") == ["Mar 3 To Osaka H Coming from Shizuoka"]
    expect firm.on_board("Shizuoka", ".empty-runs") == ["H Leave by Mar 2 Shizuoka → Nagoya"]
    expect firm.on_highway(".uncovered") == ["Mar 5 Shizuoka → Tokyo No trailer"]
  })
}

test "an empty run is listed, but not offered, until its trailer is in the yard" {
  play(() => {
    firm = rivals_for_h(6)
    expect firm.loads_at("Nagoya") == ["Mar 3 To Osaka H Coming from Shizuoka"]
    expect firm.loads_at("Shizuoka")
      == ["Mar 6 To Tokyo H In the yard now, and later back from Osaka"]
    expect firm.board_of("cy", "Osaka").texts(css(".empty-runs li"))
      == ["H Leave by Mar 4 Osaka → Shizuoka"]
    expect firm.on_highway(".empty-runs")
      == ["H Leave by Mar 2 Shizuoka → Nagoya", "H Leave by Mar 4 Osaka → Shizuoka"]
  })
}

test "an empty run isn't offered while its trailer has an earlier planned run" {
  play(() => {
    firm = four_depots()
    firm.add_trailer_due("A", "Tokyo", "Tokyo", "2027-04-30")
    (ann, bo) = (firm.dispatcher("ann", "Shizuoka"), firm.dispatcher("bo", "Osaka"))
    _ = ann.send(firm.booking("Shizuoka", "Tokyo", 2))
    _ = bo.send(firm.booking("Osaka", "Nagoya", 9))
    expect firm.board_of("cy", "Tokyo").texts(css(".empty-runs li"))
      == ["A Leave by Mar 1 Tokyo → Shizuoka Send empty", "A Leave by Mar 6 Tokyo → Osaka"]
  })
}

test "empty runs are listed by their last day to leave, and not by their loads' days" {
  play(() => {
    firm = four_depots()
    for number in ["A", "B"] { firm.add_trailer_due(number, "Tokyo", "Tokyo", "2027-04-30") }
    _ = firm.dispatcher("ann", "Shizuoka").send(firm.booking("Shizuoka", "Osaka", 4))
    _ = firm.dispatcher("bo", "Osaka").send(firm.booking("Osaka", "Nagoya", 5))
    expect firm.on_highway(".empty-runs")
      == ["B Leave by Mar 2 Tokyo → Osaka", "A Leave by Mar 3 Tokyo → Shizuoka"]
  })
}

test "an empty run's question is withdrawn if the plan comes to want another trailer or depot" {
  play(() => {
    firm = four_depots()
    firm.add_trailer("G", "Osaka", "Osaka", 20)
    _ = firm.dispatcher("ann", "Nagoya").send(firm.booking("Nagoya", "Osaka", 4))
    tab = firm.board_of("bo", "Osaka")
    tab.click("Send G empty")
    if each(false, true) {
      firm.add_trailer("A", "Osaka", "Osaka", 10)
    } else {
      _ = firm.dispatcher("cy", "Shizuoka").send(firm.booking("Shizuoka", "Tokyo", 3))
    }

    wait(5s)
    expect not tab.is_visible("Record empty run")
    expect firm.runs().is_empty()
  })
}

test "a trailer that gets a load stays among the special trips, and shows that load there" {
  play(() => {
    firm = four_depots()
    firm.add_trailer("A", "Nagoya", "Tokyo", 3)
    firm.add_trailer_due("B", "Nagoya", "Nagoya", "2027-04-30")
    _ = firm.dispatcher("ann", "Nagoya").send(firm.booking("Nagoya", "Tokyo", 1, cargo: "rice"))
    expect firm.loads_at("Nagoya") == ["Mar 1 To Tokyo rice A In the yard"]
    for listed in [firm.on_board("Nagoya", ".special-trips"), firm.on_highway(".special-trips")] {
      expect listed == [
        "A Must leave today Nagoya → Tokyo 2 days away, due Mar 3 Planned: load to Tokyo on Mar 1 (rice)",
      ]
    }
  })
}

test "bookings leave a ranking as it was, and each trailer in it shows its next planned run" {
  play(() => {
    firm = four_depots()
    firm.add_trailer("A", "Nagoya", "Tokyo", 3)
    firm.add_trailer("B", "Nagoya", "Osaka", 20)
    for number in ["C", "D"] { firm.add_trailer(number, "Nagoya", "Nagoya", 30) }
    (ann, bo) = (firm.dispatcher("ann", "Nagoya"), firm.dispatcher("bo", "Shizuoka"))
    board = Server.board.of_depot(firm.depot("Nagoya"), firm.depot("Osaka"))
    before = ann.send(board)
    _ = ann.send(firm.booking("Nagoya", "Tokyo", 1))
    firm.book_at_nagoya(ann, "tea", 2)
    _ = bo.send(firm.booking("Shizuoka", "Nagoya", 2))
    _ = ann.send(firm.booking("Nagoya", "Tokyo", 9))
    expect ann.send(board) == before

    tab = ann.open_tab("/")
    tab.click("To Osaka")
    expect tab.texts(css(".suggested :is(.plate, .next-run), .held-back :is(.plate, .next-run)"))
      == [
        "B",
        "Planned: load to Osaka on Mar 2 (tea)",
        "C",
        "Planned: empty run to Shizuoka, to leave by Mar 1",
        "D",
        "A",
        "Planned: load to Tokyo on Mar 1",
      ]
  })
}

test "the plan reserves nothing, and removing its trailer and adding it again makes no entry" {
  play(() => {
    firm = rice_and_tea()
    firm.manager.send(Server.trailers.remove(firm.seen("J")))
    expect firm.loads_at("Nagoya")
      == ["Mar 1 To Osaka rice K In the yard", "Mar 1 To Osaka tea No trailer"]
    id = firm.add_trailer("J", "Nagoya", "Osaka", 30)
    expect firm.manager.send(Server.changes.of_trailer(id)).is_empty()
    expect firm.loads_at("Nagoya")
      == ["Mar 1 To Osaka rice K In the yard", "Mar 1 To Osaka tea J In the yard"]
  })
}

// ## Planning around a kept trailer

test "earlier loads go without a kept trailer, which keeps its place in the ranking" {
  play(() => {
    firm = j_and_k()
    ann = firm.dispatcher("ann", "Nagoya")
    rice = firm.book_at_nagoya(ann, "rice", 3)
    ann.send(firm.keeping(rice, "J"))
    for cargo in ["tea", "beer"] { firm.book_at_nagoya(ann, cargo, 2) }

    expect firm.loads_at("Nagoya") == [
      "Mar 2 To Osaka tea K In the yard",
      "Mar 2 To Osaka beer No trailer",
      "Mar 3 To Osaka rice J Kept",
    ]
    expect firm.suggested("Nagoya", "Osaka") == [
      "J",
      "Planned: load to Osaka on Mar 3 (rice)",
      "K",
      "Planned: load to Osaka on Mar 2 (tea)",
    ]

    ann.send(Server.bookings.cancel(rice))
    expect firm.loads_at("Nagoya")
      == ["Mar 2 To Osaka tea J In the yard", "Mar 2 To Osaka beer K In the yard"]
  })
}

test "a kept trailer isn't called away before its load, and is free after it" {
  play(() => {
    firm = rivals_for_h(6)
    expect firm.on_highway(".empty-runs").size == 2
    tab = firm.board_of("cy", "Shizuoka")
    tab.click("Keep for the load to Tokyo on Mar 6")
    tab.click("Keep this trailer")
    expect firm.on_highway(".empty-runs").is_empty()
    expect firm.loads_at("Shizuoka") == ["Mar 6 To Tokyo H Kept"]
    expect firm.loads_at("Nagoya") == ["Mar 3 To Osaka No trailer"]
    _ = firm.dispatcher("di", "Tokyo").send(firm.booking("Tokyo", "Nagoya", 7))
    expect firm.loads_at("Tokyo") == ["Mar 7 To Nagoya H Coming from Shizuoka"]
  })
}
