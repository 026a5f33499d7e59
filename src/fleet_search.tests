import test_tabs { BrowserTab, css }
import server/scenarios
import ./main { play }
import ./scene { four_depots }

with scenarios, test_tabs

fn found(tab: BrowserTab, search: Str) -> List<Text> {
  tab.type("Search", search)
  tab.texts(css(".plate"))
}

test "a number is found whatever its spaces, dashes, widths or capitals" {
  play(() => {
    (firm, plate) = (four_depots(), "品川 100 あ 12-34")
    for number in [plate, "T 1"] { firm.add_trailer(number, "Nagoya", "Osaka", 20) }

    tab = firm.manager.open_tab("/fleet")
    for search in [
      "品川100あ12-34", "品川100", "12ー34", "12〜34", "Nagoya 12ー34", "Nagoya　12ー34",
    ] {
      expect found(tab, search) == [plate]
    }

    for search in ["T1", "ｔ１"] { expect found(tab, search) == ["T 1"] }
    for search in ["Nagoya", ""] { expect found(tab, search) == ["T 1", plate] }
    for search in ["56ー78", "Tokyo 12ー34", "T1 12ー34"] { expect found(tab, search).is_empty() }
  })
}
