// These read the plan from the screens. The highway is Tokyo, Shizuoka, Nagoya and Osaka, and today
// is the 1st of March.
import test_tabs { BrowserTab, css }
import server/scenarios { wait }
import ./main { play }
import ./scene { Company, four_depots }

with scenarios, test_tabs

fn book(tab: BrowserTab, to: Str, day: Str, cargo: Str = "") {
  tab.click("Book a load")
  tab.type("Going to", to)
  tab.type("Day", day)
  tab.type("What's the load? (optional)", cargo)
  tab.click("Book the load")
}

// As someone with no desk sees them.
fn rows(firm: Company, depot: Str, list: Str) -> List<Text> {
  tab = firm.manager.open_tab("/board/{firm.depot(depot)}")
  found = tab.texts(css("{list} li"))
  tab.close()
  found
}

fn loads_at(firm: Company, depot: Str) -> List<Text> { rows(firm, depot, ".waiting") }

test "loads are listed by day, for everyone to see and for their own depot to cancel" {
  play(() => {
    firm = four_depots()
    tab = firm.board_of("ann", "Nagoya")
    expect tab.is_visible("No loads are booked from here.")
    book(tab, "Osaka", "2027-03-15", cargo: "tea")
    book(tab, "Osaka", "2027-03-01")
    listed: List<Text> = ["Mar 1 To Osaka No trailer", "Mar 15 To Osaka tea No trailer"]
    expect tab.is_visible("2 of 2 with no trailer")
    for other in [firm.dispatcher("bo", "Tokyo"), copy firm.manager] {
      theirs = other.open_tab("/board/{firm.depot("Nagoya")}")
      expect theirs.texts(css(".waiting li")) == listed
      expect theirs.count(css(".waiting button")) == 0
    }

    expect loads_at(firm, "Osaka").is_empty()
    tab.click("Cancel the load to Osaka on Mar 1")
    tab.click("Cancel the booking")
    expect loads_at(firm, "Nagoya") == listed[1..]
  })
}

test "the form books nothing for a day that's out of range, or with a note that's too long" {
  play(() => {
    firm = four_depots()
    tab = firm.board_of("ann", "Nagoya")
    (day, size) = each(("2027-02-28", 0), ("2027-03-16", 0), ("2027-03-01", 201))
    book(tab, "Osaka", day, cargo: "x".repeat(size))
    expect tab.texts(css("dialog option")) == ["Choose a depot", "Tokyo", "Shizuoka", "Osaka"]
    expect tab.is_visible("Keep this to 200 characters.") == (size > 200)
    expect loads_at(firm, "Nagoya").is_empty()
  })
}

test "a load is booked once, whatever the network does" {
  play(() => {
    firm = four_depots()
    tab = firm.board_of("ann", "Nagoya")
    tab.set_network(each(:lost_request(1), :lost_reply(1), :repeat(5s)))
    book(tab, "Osaka", "2027-03-02")
    wait(45s)
    expect loads_at(firm, "Nagoya") == ["Mar 2 To Osaka No trailer"]
  })
}

test "a load gets the trailer that its board would suggest first on its day" {
  play(() => {
    firm = four_depots()
    (day, number) = each((3, "A"), (4, "B"))
    firm.add_trailer("A", "Nagoya", "Tokyo", 5)
    firm.add_trailer_due("B", "Nagoya", "Nagoya", "2027-04-30")
    _ = firm.dispatcher("ann", "Nagoya").send(firm.booking("Nagoya", "Tokyo", day))
    expect loads_at(firm, "Nagoya") == ["Mar {day} To Tokyo {number} In the yard"]
  })
}

test "one load brings the trailer for another, if it arrives in time" {
  play(() => {
    firm = four_depots()
    firm.add_trailer_due("C", "Tokyo", "Tokyo", "2027-04-30")
    (day, planned) = each((1, "C Coming from Tokyo"), (2, "No trailer"))
    _ = firm.dispatcher("ann", "Nagoya").send(firm.booking("Nagoya", "Osaka", 3))
    _ = firm.dispatcher("bo", "Tokyo").send(firm.booking("Tokyo", "Nagoya", day))
    expect loads_at(firm, "Tokyo") == ["Mar {day} To Nagoya C In the yard"]
    expect loads_at(firm, "Nagoya") == ["Mar 3 To Osaka {planned}"]
  })
}

test "an overdue load is planned before today's, whichever was booked first" {
  play(() => {
    firm = four_depots()
    firm.add_trailer("A", "Nagoya", "Osaka", 20)
    ann = firm.dispatcher("ann", "Nagoya")
    for day in [3, 2, 1] { _ = ann.send(firm.booking("Nagoya", "Osaka", day)) }

    wait(48h)
    expect loads_at(firm, "Nagoya") == [
      "Mar 1 Overdue To Osaka A In the yard",
      "Mar 2 Overdue To Osaka No trailer",
      "Mar 3 To Osaka No trailer",
    ]
  })
}
