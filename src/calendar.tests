// These read dates from the screens.
import test_tabs { css }
import server/scenarios { wait }
import ./bookings
import ./main { play }
import ./runs
import ./scene { date, move_clock_to, three_depots }

with scenarios

test "a date that's mistyped as next year's shows its year on the board" with test_tabs {
  play(() => {
    move_clock_to("2027-01-09")
    firm = three_depots()
    firm.add_trailer_due("L", "Osaka", "Tokyo", "2028-01-10")
    expect firm.board_of("ann", "Osaka").texts(css(".yard li"))
      == ["L 2 days from home Due at Tokyo on Jan 10, 2028 364 days to spare"]
  })
}

test "at the new year in Japan, last year's dates gain their year, and this year's lose it"
    with test_tabs {
  play(() => {
    move_clock_to("2027-12-30")
    firm = three_depots()
    firm.add_trailer_due("A", "Tokyo", "Tokyo", "2027-12-31")
    firm.add_trailer_due("B", "Tokyo", "Tokyo", "2028-01-20")
    (ann, bo) = (firm.dispatcher("ann", "Tokyo"), firm.dispatcher("bo", "Nagoya"))
    (tokyo, dates) = ("/board/{firm.depot("Tokyo")}", css(".yard .words small"))
    first = ann.open_tab(tokyo)
    expect first.texts(dates) == ["Due at Tokyo on Dec 31", "Due at Tokyo on Jan 20, 2028"]
    first.close()
    ann.send(firm.load("B", "Nagoya"))
    wait(29h + 59m)
    bo.send(Server.runs.end(firm.run_of("B"), :arrived))

    (board, log) = (ann.open_tab(tokyo), ann.open_tab("/log"))
    (nagoya, times) = (bo.open_tab("/board/{firm.depot("Nagoya")}"), css("td:has(small)"))
    expect log.texts(times) == ["Dec 30, 6:00 PM Sent by ann", "Dec 31, 11:59 PM Received by bo"]
    expect board.texts(dates) == ["Due at Tokyo on Dec 31"]
    expect nagoya.texts(dates) == ["Due at Tokyo on Jan 20, 2028"]

    wait(1m + 3s)
    expect log.texts(times)
      == ["Dec 30, 2027, 6:00 PM Sent by ann", "Dec 31, 2027, 11:59 PM Received by bo"]
    expect board.texts(dates) == ["Due at Tokyo on Dec 31, 2027"]
    expect nagoya.texts(dates) == ["Due at Tokyo on Jan 20"]

    // It's still 2027 in UTC.
    bo.send(firm.load("B", "Tokyo"))
    wait(3s)
    expect log.texts(times)[0] == "Jan 1, 12:00 AM Sent by bo"
  })
}

// What follows the day in each of a month's dates, as far as a year would reach.
fn after_each_date(text: Str, month: Str) -> List<Text> {
  text.split_text("{month} ")
    .list()[1..]
    .map(it => Text(it[it.bytes.skip(0, digits)..].first_bytes(6)))
}

const digits = ascii_set("0123456789")

test "on either side of the new year, no screen leaves out the other year" with test_tabs {
  set_time_limit(2m)
  play(() => {
    move_clock_to("2027-12-30")
    firm = three_depots()
    ann = firm.dispatcher("ann", "Tokyo")
    ids = ["2027-12-31", "2028-01-01"].map(due => {
      firm.add_trailer_due("Home {due[8..]}", "Tokyo", "Tokyo", due)
      firm.add_trailer_due("Away {due[8..]}", "Tokyo", "Osaka", due)
      firm.add_trailer_due("Out {due[8..]}", "Tokyo", "Tokyo", due)
    })

    ann.send(firm.load("Out 01", "Osaka", reason: "Rush"))
    bo = firm.dispatcher("bo", "Osaka")
    (days, month, year) = each((0, "Jan", ", 2028"), (2, "Dec", ", 2027"))
    wait(24h * days)

    tab = ann.open_tab("/")
    var texts: List<Text> = [tab.screen()]
    tab.click("To Osaka")
    texts.push(tab.screen())
    tab.click("Send Home {if days == 0 { "01" } else { "31" }} anyway")
    texts.push(tab.texts(css("dialog")).join(" "))
    for address in ["/fleet", "/fleet/{ids[1]}", "/log", "/highway"] {
      tab.visit(address)
      texts.push(tab.screen())
    }

    tag = css(".tag[href='/fleet/{ids[if days == 0 { 1 } else { 0 }]}']")
    texts.push(tab.attribute(tag, "data-tip") else "")
    if days == 0 {
      osaka = bo.open_tab("/")
      osaka.click("Out 01 arrived")
      texts.extend([osaka.screen(), osaka.texts(css("dialog")).join(" ")])
    }

    for text in texts {
      found = after_each_date(text, month)
      expect not found.is_empty() and found.all(it => it == year)
    }
  })
}

test "a booking goes over the new year, and the plan's dates show the other year" with test_tabs {
  play(() => {
    move_clock_to("2027-12-30")
    firm = three_depots()
    firm.add_trailer_due("A", "Tokyo", "Tokyo", "2028-04-01")
    (ann, bo) = (firm.dispatcher("ann", "Tokyo"), firm.dispatcher("bo", "Osaka"))
    (osaka, nagoya) = (firm.depot("Osaka"), firm.depot("Nagoya"))
    for day in ["2027-12-31", "2028-01-13"] {
      _ = bo.send(Server.bookings.book(osaka, nagoya, date(day)))
    }

    tab = ann.open_tab("/board/{firm.depot("Tokyo")}?to={nagoya}")
    expect tab.texts(css(".empty-runs .badge, .next-run"))
      == ["Planned: empty run to Osaka, to leave by Jan 11, 2028", "Leave by Jan 11, 2028"]
    expect bo.open_tab("/").texts(css(".waiting .day")) == ["Dec 31", "Jan 13, 2028"]
    tab.close()
    wait(48h)
    expect ann.open_tab("/highway").texts(css(".uncovered .day, .empty-runs .badge"))
      == ["Dec 31, 2027 Overdue", "Leave by Jan 11"]
  })
}
