// These read dates from the screens.
import test_tabs { css }
import server/scenarios { wait }
import ./main { play }
import ./runs
import ./scene { small_company }

with scenarios

test "a date that's mistyped as next year's shows its year on the board" with test_tabs {
  play(() => {
    firm = small_company("2027-01-09")
    firm.add_trailer_due("L", "Osaka", "Tokyo", "2028-01-10")
    expect firm.board_of("ann", "Osaka").texts(css(".yard li"))
      == ["L 2 days from home Due at Tokyo on Jan 10, 2028 364 days to spare"]
  })
}

test "at the new year in Japan, last year's dates gain their year, and this year's lose it"
    with test_tabs {
  play(() => {
    firm = small_company("2027-12-30")
    firm.add_trailer_due("A", "Tokyo", "Tokyo", "2027-12-31")
    firm.add_trailer_due("B", "Tokyo", "Tokyo", "2028-01-20")
    (ann, bo) = (firm.dispatcher("ann", "Tokyo"), firm.dispatcher("bo", "Nagoya"))
    (tokyo, dates) = ("/board/{firm.depot("Tokyo")}", css(".yard .words small"))
    first = ann.open_tab(tokyo)
    expect first.texts(dates) == ["Due at Tokyo on Dec 31", "Due at Tokyo on Jan 20, 2028"]
    first.close()
    ann.send(firm.load("B", "Nagoya"))
    wait(29h + 59m)
    bo.send(Server.runs.end(firm.run_of("B"), :arrived))

    (board, log) = (ann.open_tab(tokyo), ann.open_tab("/log"))
    (nagoya, times) = (bo.open_tab("/board/{firm.depot("Nagoya")}"), css("td:has(small)"))
    expect log.texts(times) == ["Dec 30, 6:00 PM Sent by ann", "Dec 31, 11:59 PM Received by bo"]
    expect board.texts(dates) == ["Due at Tokyo on Dec 31"]
    expect nagoya.texts(dates) == ["Due at Tokyo on Jan 20, 2028"]

    wait(1m + 3s)
    expect log.texts(times)
      == ["Dec 30, 2027, 6:00 PM Sent by ann", "Dec 31, 2027, 11:59 PM Received by bo"]
    expect board.texts(dates) == ["Due at Tokyo on Dec 31, 2027"]
    expect nagoya.texts(dates) == ["Due at Tokyo on Jan 20"]

    // It's still 2027 in UTC.
    bo.send(firm.load("B", "Tokyo"))
    wait(3s)
    expect log.texts(times)[0] == "Jan 1, 12:00 AM Sent by bo"
  })
}
