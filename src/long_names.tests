// Depots with long names, on screens of any width. These run in Chromium, which has a layout.
import test_tabs { BrowserTab, css }
import server/scenarios
import ./main { play }
import ./records { DepotName }
import ./scene { Company, company }

with scenarios, test_tabs

// The last depot's board, with a trailer in its yard.
fn last_board(names: [DepotName]) -> (Company, BrowserTab) {
  (firm, here) = (company(highway: names), names[names.size - 1])
  firm.add_trailer("J", here, names[0], 30)
  (firm, firm.board_of("ann", here))
}

// Each depot is drawn whole, apart from the others, and a tap on its dot or its name picks it.
fn check_destinations(firm: Company, tab: BrowserTab, names: [DepotName], width: Int) {
  tab.resize(width, 800)
  expect tab.texts(css(".destinations b")) == names.map(it => Text(it))
  expect not tab.overflows_horizontally(css(".destinations, .destinations b"))
  parts = tab.bounding_boxes(css(".destinations :is(.marker, b, small)"))
  for i, part in parts {
    expect part.x >= 0.0 and part.x + part.width <= F64(width)
    expect not parts[..i].any(other => other.overlaps(part))
  }

  for i, name in names[..names.size - 1] {
    for part in [".marker", "b"] {
      target = css(".destinations button:nth-child({i + 1}) {part}")
      tab.tap(target)
      expect tab.address().ends_with("?to={firm.depot(name)}")
      expect tab.texts(css(".destinations [aria-pressed=true] b")) == [Text(name)]
      expect tab.has_text(css("h3"), "Suggested for {name}")
      tab.tap(target)
    }
  }
}

const widest: DepotName = "WWWWWWWWWWWWWWWWWWWWWWWWWWWWWW"

test "a depot with a long name can be read in full, and a tap on it picks it" {
  set_time_limit(2m)
  play(() => {
    names: List<DepotName> = [widest, "Shizuoka Relay Terminal", "Nagoya", "Osaka"]
    (firm, tab) = last_board(names)
    for width in [390, 320, 1280] { check_destinations(firm, tab, names, width) }
  })
}
