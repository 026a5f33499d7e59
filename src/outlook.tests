// These read the whole fleet's outlook from the highway screen.
import test_tabs { css }
import server/scenarios
import ./main { play }
import ./scene { company }

with scenarios

test "the highway shows where each trailer is, and which need attention" with test_tabs {
  play(() => {
    firm = company()
    ann = firm.dispatcher("ann", "Tokyo")
    firm.add_trailer("A", "Tokyo", "Tokyo", 3)
    firm.add_trailer("B", "Tokyo", "Osaka", 4)
    firm.add_trailer("C", "Okayama", "Shizuoka", 2)
    firm.add_trailer("D", "Tokyo", "Shizuoka", 4)
    firm.add_trailer("E", "Tokyo", "Nagoya", 2)
    for number in ["F", "G"] { firm.add_trailer(number, "Nagoya", "Okayama", 30) }
    ann.send(firm.load("D", "Nagoya"))
    ann.send(firm.load("E", "Nagoya", reason: "It's going home"))

    tab = ann.open_tab("/highway")
    expect tab.texts(css(".stats dd")) == ["1", "4", "2", "3", "2"]
    expect tab.texts(css(".road > li")) == [
      "Tokyo B ↓3 A",
      "Shizuoka Empty",
      "Nagoya F ↓2 G ↓2 E D ↑1",
      "Osaka Empty",
      "Okayama C ↑3",
    ]
    expect tab.texts(css("a.coming b")) == ["E", "D"]
    expect tab.texts(css(".tag-danger b")) == ["B", "E", "D", "C"]
    expect tab.texts(css(".special-trips li")) == [
      "C 2 days late at best Okayama → Shizuoka 3 days away, due Mar 2",
      "B Must leave today Tokyo → Osaka 3 days away, due Mar 4 Send home",
      "D Must leave on arrival Nagoya → Shizuoka 1 day away, due Mar 4",
    ]
    expect tab.texts(css(".workshop small"))
      == ["On the road to Nagoya, due Mar 2", "Home at Tokyo, due Mar 3"]
  })
}

test "a dispatcher starts at their own board, and anyone else at the highway" with test_tabs {
  play(() => {
    firm = company()
    expect firm.dispatcher("ann", "Osaka").open_tab("/").is_visible("Osaka depot")
    expect firm.manager.open_tab("/").is_visible("List your trailers")
  })
}
