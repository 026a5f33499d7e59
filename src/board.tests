import test_tabs { css }
import server/scenarios { wait }
import ./depots
import ./main { play }
import ./scene { Company, company, four_depots, move_clock_to, three_depots }
import ./trailers

with scenarios

// The highway is Tokyo, Shizuoka, Nagoya, Osaka and Okayama, and today is the 1st.
fn busy_nagoya() -> Company {
  firm = company()
  firm.add_trailer("A", "Nagoya", "Nagoya", 31)
  firm.add_trailer("B", "Nagoya", "Osaka", 21)
  firm.add_trailer("C", "Nagoya", "Okayama", 5)
  firm.add_trailer("D", "Nagoya", "Tokyo", 5)
  firm.add_trailer("E", "Nagoya", "Tokyo", 3)
  firm.add_trailer("F", "Nagoya", "Osaka", 1)
  firm.add_trailer("Elsewhere", "Tokyo", "Osaka", 4)
  firm
}

test "the board ranks the yard for a load, and says what the run would do to each" with test_tabs {
  play(() => {
    firm = busy_nagoya()
    tab = firm.board_of("ann", "Nagoya")
    expect tab.is_visible("Monday, March 1, 2027 · 6 trailers in the yard")
    expect tab.texts(css(".destinations small")) == ["2 days", "1 day", "Here", "1 day", "2 days"]
    expect tab.texts(css(".yard .plate")) == ["F", "E", "C", "D", "B", "A"]
    expect tab.texts(css(".yard li"))[1]
      == "E 2 days from home Due at Tokyo on Mar 3 No days to spare"

    tab.click("To Osaka")
    expect tab.texts(css(".suggested .plate")) == ["C", "B", "A", "D"]
    expect tab.texts(css(".held-back .plate")) == ["F", "E"]
    expect tab.texts(css(".suggested b")) == [
      "1 day closer to home",
      "Gets home",
      "1 day farther from home",
      "Would need a special trip",
    ]
    expect tab.texts(css(".verdict .badge")) == [
      "2 days to spare", "19 days to spare", "28 days to spare", "No days to spare", "1 day late",
      "2 days late",
    ]
    expect tab.texts(css(".verdict .warning")) == ["2 days to spare"]
    expect tab.texts(css(".held-back .verdict small")) == ["after losing 2 days"]

    // The five depots are drawn 30 apart, from 8.
    expect tab.attribute(css(".suggested li:first-child .run"), "x1") == "68"
    expect tab.attribute(css(".suggested li:first-child .run"), "x2") == "98"
    expect tab.attribute(css(".suggested li:first-child .house"), "transform") == "translate(128 0)"

    tab.click("To Tokyo")
    expect tab.texts(css(".suggested .plate")) == ["E", "D", "A", "B"]
    arrow = css(".suggested li:first-child .arrow")
    expect tab.attribute(arrow, "transform") == "translate(8 19) scale(-1 1)"
  })
}

test "a ranked trailer's row has the run's cost, its button and its plan, suggested or not"
    with test_tabs {
  play(() => {
    firm = four_depots()
    firm.add_trailer("M", "Nagoya", "Shizuoka", 20)
    firm.add_trailer("N", "Nagoya", "Osaka", 3)
    ann = firm.dispatcher("ann", "Nagoya")
    firm.book_at_nagoya(ann, "tea", 1)
    tab = ann.open_tab("/")
    tab.click("To Tokyo")
    expect tab.texts(css(".suggested li"))
      == ["M No closer to home Due at Shizuoka on Mar 20 16 days to spare after losing 2 days Send"]
    expect tab.texts(css(".held-back li")) == [
      "N Would miss its inspection Due at Osaka on Mar 3 3 days late after losing 4 days Override Planned: load to Osaka on Mar 1 (tea)",
    ]
  })
}

test "the board says so when there's nothing to suggest" with test_tabs {
  play(() => {
    firm = busy_nagoya()
    expect firm.board_of("ann", "Osaka").is_visible("There are no trailers in the yard.")
    firm.add_trailer("Due today", "Okayama", "Okayama", 1)
    tab = firm.board_of("bo", "Okayama")
    tab.click("To Osaka")
    expect tab.is_visible("No trailer here could go to Osaka and still get home in time.")
  })
}

test "trailers that tie go by number" {
  play(() => {
    firm = company()
    for number in ["T-2", "t-1", "T-3"] { firm.add_trailer(number, "Tokyo", "Osaka", 9) }
    tokyo = firm.manager.send(Server.board.of_depot(firm.depot("Tokyo"), firm.depot("Osaka")))
    ranking = tokyo.ranking else panic("Osaka is another depot")
    expect ranking.suggested.map(it => it.now.trailer.details.number) == ["t-1", "T-2", "T-3"]
  })
}

test "digits count by their value, but a number only settles a tie" with test_tabs {
  play(() => {
    move_clock_to("2027-01-09")
    firm = three_depots()
    is_tie = each(true, false)
    firm.add_trailer_due("T-10", "Tokyo", "Tokyo", if is_tie { "2027-02-08" } else { "2027-02-09" })
    for number in ["T-2", "t-100", "T-9", "T-02"] {
      firm.add_trailer_due(number, "Tokyo", "Tokyo", "2027-02-08")
    }

    tab = firm.board_of("ann", "Tokyo")
    tab.click("To Nagoya")
    expect tab.texts(css(".suggested .plate")).join(" ")
      == if is_tie { "T-02 T-2 T-9 T-10 t-100" } else { "T-10 T-02 T-2 T-9 t-100" }
    tab.click("Fleet")
    tab.click("Trailer")
    expect tab.texts(css(".plate")) == ["T-02", "T-2", "T-9", "T-10", "t-100"]
  })
}

test "a load leaves one board, and arrives on another" with test_tabs {
  play(() => {
    firm = busy_nagoya()
    (nagoya, osaka) = (firm.board_of("ann", "Nagoya"), firm.board_of("bo", "Osaka"))
    nagoya.click("To Osaka")
    nagoya.click("Send C")
    nagoya.type("What's the load? (optional)", "Car parts")
    nagoya.click("Record departure")
    expect nagoya.texts(css(".suggested .plate")) == ["B", "A", "D"]
    expect nagoya.texts(css(".outbound li"))
      == ["C Expected tomorrow Nagoya → Osaka Car parts Cancel"]

    wait(3s)
    expect osaka.texts(css(".inbound li"))
      == ["C Expected tomorrow Nagoya → Osaka Car parts Arrived"]
    osaka.click("C arrived")
    osaka.click("Yes, it's here")
    expect osaka.texts(css(".yard li"))
      == ["C 1 day from home Due at Okayama on Mar 5 3 days to spare"]
    wait(3s)
    expect nagoya.is_visible("Nothing from here is on the road.")
  })
}

test "a trailer that can't wait is sent home, and is back on the list if that's canceled"
    with test_tabs {
  play(() => {
    tab = busy_nagoya().board_of("ann", "Nagoya")
    expect tab.texts(css(".special-trips li")) == [
      "F 1 day late at best Nagoya → Osaka 1 day away, due Mar 1 Send home",
      "E Must leave today Nagoya → Tokyo 2 days away, due Mar 3 Send home",
    ]

    tab.click("Send E home")
    tab.click("Record special trip")
    expect tab.texts(css(".special-trips .plate")) == ["F"]
    expect tab.texts(css(".outbound li"))
      == ["E Expected Mar 3 Nagoya → Tokyo Special trip, empty Cancel"]
    tab.click("Cancel E's run")
    tab.click("Cancel the run")
    expect tab.texts(css(".special-trips .plate")) == ["F", "E"]
  })
}

test "a trailer that isn't suggested goes only with a reason" with test_tabs {
  play(() => {
    tab = busy_nagoya().board_of("ann", "Nagoya")
    tab.click("To Osaka")
    tab.click("Send E anyway")
    expect tab.is_visible("Would miss its inspection. 2 days late.")
    tab.type("Why does it have to go?", " ")
    tab.click("Record departure")
    expect tab.has_text(css("dialog"), "This run would leave E too few days to get home.")
    tab.type("Why does it have to go?", "It's the only reefer")
    tab.click("Record departure")
    expect tab.texts(css(".outbound .plate")) == ["E"]
  })
}

test "any trailer can go empty under a load's rules, and even one that goes home is no special trip"
    with test_tabs {
  play(() => {
    tab = busy_nagoya().board_of("ann", "Nagoya")
    tab.click("To Osaka")
    tab.click("Send B")
    tab.type("What's the load? (optional)", "Typed by mistake")
    tab.click("Send it empty")
    tab.click("Record departure")
    expect tab.texts(css(".outbound li")) == ["B Expected tomorrow Nagoya → Osaka Empty run Cancel"]

    tab.click("Send E anyway")
    tab.click("Send it empty")
    tab.type("Why does it have to go?", " ")
    tab.click("Record departure")
    expect tab.has_text(css("dialog"), "This run would leave E too few days to get home.")
    tab.type("Why does it have to go?", "Osaka is bare")
    tab.click("Record departure")
    tab.click("Log")
    expect tab.texts(css("tbody tr:has(.plate)")) == [
      "E Nagoya → Osaka Empty run Not suggested: Osaka is bare Mar 1, 6:00 PM Sent by ann Expected tomorrow",
      "B Nagoya → Osaka Empty run Mar 1, 6:00 PM Sent by ann Expected tomorrow",
    ]
  })
}

test "the second of two colleagues to send a trailer is told where it went" with test_tabs {
  play(() => {
    firm = busy_nagoya()
    tab = firm.board_of("ann", "Nagoya")
    tab.click("To Osaka")
    tab.click("Send B")
    firm.dispatcher("bo", "Nagoya").send(firm.load("B", "Tokyo"))
    wait(each(0s, 5s))
    tab.click("Record departure")
    expect tab.is_visible("B has already left for Tokyo.")
  })
}

test "a depot that was picked during an outage doesn't redirect the load that's being recorded"
    with test_tabs {
  play(() => {
    firm = busy_nagoya()
    tab = firm.board_of("ann", "Nagoya")
    tab.click("To Osaka")
    tab.set_network(:offline)
    tab.click("To Tokyo")  // Nothing happens, so she records the load for Osaka first.
    tab.click("Send B")
    expect tab.is_visible("Send B to Osaka")
    tab.set_network(:ok)
    wait(15s)
    tab.click("Record departure")
    expect firm.outlook("B").depot.name == "Osaka"
  })
}

test "whatever the board learns behind an open dialog, the load is recorded as shown or refused"
    with test_tabs {
  set_time_limit(2m)
  play(() => {
    firm = busy_nagoya()
    tab = firm.board_of("ann", "Nagoya")
    tab.click("To Osaka")
    tab.set_network(:offline)
    for depot in each<List<Text>>([], ["Tokyo"], ["Osaka"], ["Okayama", "Shizuoka"]) {
      tab.click("To {depot}")
    }

    tab.click("Send A")
    tab.type("What's the load? (optional)", "Tea")
    shown = tab.texts(css("dialog h2, dialog .alert"))
    expect shown == ["Send A to Osaka", "1 day farther from home. 28 days to spare."]

    news = each(News.all)
    match news {
      :nothing => {}
      :other_depot_moves => firm.manager.send(Server.depots.move(firm.depot("Tokyo"), none))
      :trailer_leaves => firm.dispatcher("bo", "Nagoya").send(firm.load("A", "Shizuoka"))
      :destination_closes => {
        for number in ["B", "F", "Elsewhere"] {
          firm.manager.send(Server.trailers.remove(firm.seen(number)))
        }

        firm.manager.send(firm.closing("Osaka"))
      }
    }

    tab.set_network(:ok)
    wait(15s)
    expect tab.texts(css("dialog h2, dialog .alert")) == shown
    tab.click("Record departure")
    hers = firm.runs().filter(it => it.sent.by == "ann")
    if refusal(news) is some(message) {
      expect tab.is_visible(message) and hers.is_empty()
    } else {
      expect hers.map(it => "{it.number} to {it.to}: {it.cargo}") == ["A to Osaka: Tea"]
    }
  })
}

type News = nothing | other_depot_moves | trailer_leaves | destination_closes

table refusal(news: News) -> Str? {
  :nothing or :other_depot_moves => none
  :trailer_leaves                => "A has already left for Shizuoka."
  :destination_closes            => "That depot isn't on the highway any more."
}

test "a load leaves once, whatever the network does" with test_tabs {
  play(() => {
    firm = busy_nagoya()
    tab = firm.board_of("ann", "Nagoya")
    tab.click("To Osaka")
    tab.click("Send B")
    tab.set_network(each(:lost_request(1), :lost_reply(1), :repeat(5s)))
    tab.click("Record departure")
    wait(45s)
    expect firm.runs().size == 1
    expect not tab.is_visible("Record departure")
  })
}

test "another depot's board has no buttons, until a manager takes its desk" with test_tabs {
  play(() => {
    firm = busy_nagoya()
    (ann, bo) = (firm.dispatcher("ann", "Nagoya"), firm.dispatcher("bo", "Tokyo"))
    ann.send(firm.load("B", "Osaka"))
    bo.send(firm.load("Elsewhere", "Nagoya"))
    address = "/board/{firm.depot("Nagoya")}?to={firm.depot("Osaka")}"
    (visitor, office) = (bo.open_tab(address), firm.manager.open_tab(address))
    expect visitor.count(css(".trailers button")) == 0 and not visitor.is_visible("Take this desk")
    expect office.count(css(".trailers button")) == 0
    office.click("Take this desk")
    expect office.count(css(".trailers button")) == 5 + 2 + 1 + 1
  })
}

test "a run that would leave a trailer only a few days is marked" with test_tabs {
  play(() => {
    firm = company()
    for due in [6, 7] { firm.add_trailer("Due {due}", "Nagoya", "Nagoya", due) }
    tab = firm.board_of("ann", "Nagoya")
    tab.click("To Osaka")
    expect tab.texts(css(".verdict .warning")) == ["3 days to spare"]
  })
}

test "the next arrival is listed first, and takes one press on its day" with test_tabs {
  play(() => {
    firm = busy_nagoya()
    firm.dispatcher("ann", "Tokyo").send(firm.load("Elsewhere", "Osaka"))
    firm.dispatcher("bo", "Nagoya").send(firm.load("B", "Osaka"))
    wait(24h)
    tab = firm.board_of("cy", "Osaka")
    expect tab.texts(css(".inbound .badge")) == ["Expected today", "Expected Mar 4"]
    tab.click("B arrived")
    expect tab.texts(css(".yard .plate")) == ["B"]
  })
}

// Nothing is saved at midnight, so only the clock can bring these screens up to date.
test "at midnight an open board withdraws a suggestion, and lists a new special trip"
    with test_tabs {
  play(() => {
    firm = company()
    firm.add_trailer("A", "Nagoya", "Nagoya", 3)
    firm.add_trailer("B", "Nagoya", "Osaka", 3)
    ann = firm.dispatcher("ann", "Nagoya")
    wait(5h + 59m)
    tab = ann.open_tab("/board/{firm.depot("Nagoya")}?to={firm.depot("Osaka")}")
    tab.click("Send A")
    expect tab.texts(css(".suggested .plate")) == ["B", "A"]
    expect tab.count(css(".special-trips .plate")) == 0
    expect not tab.is_visible("Why does it have to go?")

    was_hidden = each(false, true)
    if was_hidden { tab.hide() }
    wait(1m)
    if was_hidden { tab.show() }
    wait(3s)
    expect tab.texts(css(".suggested .plate")) == ["B"]
    expect tab.texts(css(".held-back .plate")) == ["A"]
    expect tab.texts(css(".special-trips .plate")) == ["B"]
    expect tab.is_visible("Why does it have to go?")
  })
}
