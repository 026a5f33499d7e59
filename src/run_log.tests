import test_tabs { css }
import server/scenarios { wait }
import ./main { play }
import ./runs
import ./scene { company }

with scenarios

test "the log says what each run carried, and who sent and ended it" with test_tabs {
  play(() => {
    firm = company()
    (ann, bo) = (firm.dispatcher("ann", "Tokyo"), firm.dispatcher("bo", "Nagoya"))
    for number in ["A", "B", "C"] { firm.add_trailer(number, "Tokyo", "Shizuoka", 4) }
    ann.send(
      Server.runs.send_load(firm.seen("A"), none, firm.depot("Nagoya"), "Tea", "No need for one")
    )
    ann.send(firm.load("B", "Shizuoka"))
    ann.send(Server.runs.end(firm.run_of("B"), :canceled))
    ann.send(firm.load("B", "Okayama", reason: "Rush job"))
    ann.send(firm.special_trip("C"))
    wait(31h)
    bo.send(Server.runs.end(firm.run_of("A"), :arrived))

    expect bo.open_tab("/log").texts(css("tbody tr:has(.plate)")) == [
      "C Tokyo → Shizuoka Special trip, empty Mar 1, 6:00 PM Sent by ann 1 day overdue",
      "B Tokyo → Okayama A load Not suggested: Rush job Mar 1, 6:00 PM Sent by ann Expected Mar 5",
      "B Tokyo → Shizuoka A load Mar 1, 6:00 PM Sent by ann Mar 1, 6:00 PM Canceled by ann",
      "A Tokyo → Nagoya Tea Mar 1, 6:00 PM Sent by ann Mar 3, 1:00 AM Received by bo",
    ]
  })
}

test "the second page starts where the first one ends" with test_tabs {
  play(() => {
    firm = company()
    ann = firm.dispatcher("ann", "Tokyo")
    for number in 1..=32 {
      firm.add_trailer("{number}", "Tokyo", "Osaka", 20)
      ann.send(firm.load("{number}", "Osaka"))
    }

    tab = ann.open_tab("/log")
    expect tab.count(css(".plate")) == 30 and tab.texts(css(".plate"))[29] == "3"
    tab.click("Older runs")
    expect tab.texts(css(".plate")) == ["2", "1"]
  })
}
