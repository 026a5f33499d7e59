import test_tabs { css }
import server/scenarios
import ./main { play }
import ./scene { Company, company }

with scenarios

// The highway is Tokyo, Shizuoka, Nagoya, Osaka and Okayama, and today is the 1st.
fn busy_nagoya() -> Company {
  firm = company()
  firm.add_trailer("A", "Nagoya", "Nagoya", 31)
  firm.add_trailer("B", "Nagoya", "Osaka", 21)
  firm.add_trailer("C", "Nagoya", "Okayama", 5)
  firm.add_trailer("D", "Nagoya", "Tokyo", 5)
  firm.add_trailer("E", "Nagoya", "Tokyo", 3)
  firm.add_trailer("F", "Nagoya", "Osaka", 1)
  firm.add_trailer("Elsewhere", "Tokyo", "Osaka", 4)
  firm
}

test "the board ranks the yard for a load, and says what the run would do to each" with test_tabs {
  play(() => {
    firm = busy_nagoya()
    tab = firm.board_of("ann", "Nagoya")
    expect tab.is_visible("Monday, March 1, 2027 · 6 trailers in the yard")
    expect tab.texts(css(".destinations small")) == ["2 days", "1 day", "Here", "1 day", "2 days"]
    expect tab.texts(css(".yard .plate")) == ["F", "E", "C", "D", "B", "A"]
    expect tab.texts(css(".yard li"))[1]
      == "E 2 days from home Due at Tokyo on Mar 3 No days to spare"

    tab.click("To Osaka")
    expect tab.texts(css(".suggested .plate")) == ["C", "B", "A", "D"]
    expect tab.texts(css(".held-back .plate")) == ["F", "E"]
    expect tab.texts(css(".suggested b")) == [
      "1 day closer to home",
      "Gets home",
      "1 day farther from home",
      "Would need a special trip",
    ]
    expect tab.texts(css(".trailers .badge")) == [
      "2 days to spare", "19 days to spare", "28 days to spare", "No days to spare", "1 day late",
      "2 days late",
    ]
    expect tab.texts(css(".held-back .verdict small")) == ["after losing 2 days"]

    // The five depots are drawn 30 apart, from 8.
    expect tab.attribute(css(".suggested li:first-child .run"), "x1") == "68"
    expect tab.attribute(css(".suggested li:first-child .run"), "x2") == "98"
    expect tab.attribute(css(".suggested li:first-child .house"), "transform") == "translate(128 0)"

    tab.click("To Tokyo")
    expect tab.texts(css(".suggested .plate")) == ["E", "D", "A", "B"]
  })
}

test "the board says so when there's nothing to suggest" with test_tabs {
  play(() => {
    firm = busy_nagoya()
    expect firm.board_of("ann", "Osaka").is_visible("There are no trailers in the yard.")
    firm.add_trailer("Due today", "Okayama", "Okayama", 1)
    tab = firm.board_of("bo", "Okayama")
    tab.click("To Osaka")
    expect tab.is_visible("No trailer here could go to Osaka and still get home in time.")
  })
}

test "trailers that tie go by number" {
  play(() => {
    firm = company()
    for number in ["T-2", "t-1", "T-3"] { firm.add_trailer(number, "Tokyo", "Osaka", 9) }
    tokyo = firm.manager.send(Server.board.of_depot(firm.depot("Tokyo"), firm.depot("Osaka")))
    ranking = tokyo.ranking else panic("Osaka is another depot")
    expect ranking.suggested.map(it => it.now.trailer.details.number) == ["t-1", "T-2", "T-3"]
  })
}
