// Depots with long names, on screens of any width. These run in Chromium, which has a layout.
import random
import test_tabs { BrowserTab, css }
import server/scenarios { wait }
import ./main { play }
import ./records { DepotName }
import ./scene { Company, company }

with scenarios, test_tabs

// The last depot's board, with a trailer in its yard.
fn last_board(names: [DepotName]) -> (Company, BrowserTab) {
  (firm, here) = (company(highway: names), names[names.size - 1])
  firm.add_trailer("J", here, names[0], 30)
  (firm, firm.board_of("ann", here))
}

// Each depot is drawn whole, apart from the others, and a tap on its dot or its name picks it.
fn check_destinations(firm: Company, tab: BrowserTab, names: [DepotName], width: Int) {
  tab.resize(width, 800)
  wait(1s)  // Or a tap where the last one was would be dropped, as half of a double tap.
  expect tab.texts(css(".destinations b")) == names.map(it => Text(it))
  expect not tab.overflows_horizontally(css(".destinations, .destinations b"))
  parts = tab.bounding_boxes(css(".destinations :is(.marker, b, small)"))
  for i, part in parts {
    expect part.x >= 0.0 and part.x + part.width <= F64(width)
    expect not parts[..i].any(other => other.overlaps(part))
  }

  for i, name in names[..names.size - 1] {
    for part in [".marker", "b"] {
      target = css(".destinations button:nth-child({i + 1}) {part}")
      tab.tap(target)
      expect tab.address().ends_with("?to={firm.depot(name)}")
      expect tab.texts(css(".destinations [aria-pressed=true] b")) == [Text(name)]
      expect tab.has_text(css("h3"), "Suggested for {name}")
      tab.tap(target)
    }
  }
}

const widest: DepotName = "WWWWWWWWWWWWWWWWWWWWWWWWWWWWWW"

test "a depot with a long name can be read in full, and a tap on it picks it" {
  set_time_limit(2m)
  play(() => {
    names: List<DepotName> = [widest, "Shizuoka Relay Terminal", "Nagoya", "Osaka"]
    (firm, tab) = last_board(names)
    for width in [390, 320, 1280] { check_destinations(firm, tab, names, width) }
  })
}

// Wide and narrow, and with and without a place to break.
const name_parts: List<Text> = [
  "W",
  "WWWWWW",
  "i",
  "-",
  " W",
  "静岡",
  "😀",
  "\u{FDFD}",
  "\u{2060}W",
]

fn drawn_name(edit rng: random.Rng, initial: Str) -> DepotName {
  var name = Text(initial)
  length = [1, 8, 12, 20, 30][rng.below(5)]
  loop {
    longer = name + name_parts[rng.below(name_parts.size)]
    if longer.char_count() > length { return DepotName.of(name) else panic("it's short enough") }
    name = longer
  }
}

test "any depot can be read and tapped, on a highway of any length and a screen of any width" {
  set_time_limit(5m)
  play(() => {
    var rng = random.new(each(0..8)), names = List<DepotName>()
    for index in 0..2 + rng.below(8) { names.push(drawn_name(edit rng, "{index}")) }

    (firm, tab) = last_board(names)
    for width in [320, 321 + rng.below(319), 640 + rng.below(800)] {
      check_destinations(firm, tab, names, width)
    }
  })
}

test "the widest names spill out of no screen or dialog" {
  set_time_limit(2m)
  play(() => {
    here: DepotName = "MMMMMMMMMMMMMMMMMMMMMMMMMMMMMM"
    (firm, tab) = last_board([widest, "Nagoya", here])
    ann = firm.dispatcher("di", here)
    firm.add_trailer("Late", here, widest, 1)
    firm.add_trailer("Due", widest, widest, 1)
    firm.add_trailer("Gone", here, widest, 30)
    ann.send(firm.load("Gone", widest))
    _ = ann.send(firm.booking(here, widest, 1))
    _ = firm.dispatcher("bo", widest).send(firm.booking(widest, here, 1))

    (boss, parts) = (firm.manager.open_tab("/"), css("html, .card, .stats > div, dialog"))
    for width in [320, 700, 1280] {
      boss.resize(width, 800)
      for path in [
        "/board/{firm.depot(here)}?to={firm.depot(widest)}",
        "/board/{firm.depot(widest)}?to={firm.depot(here)}",
        "/highway",
        "/fleet",
        "/fleet/{firm.id("Late")}",
        "/fleet/{firm.id("Gone")}",
        "/log",
        "/depots",
        "/people",
      ] {
        boss.visit(path)
        expect (width, path, boss.overflows_horizontally(parts)) == (width, path, false)
      }
    }

    tab.resize(320, 800)
    tab.click("To {widest}")
    for target in [
      "Send J",
      "Send Late home",
      "Book a load",
      "Send the load to {widest} on Mar 1",
    ] {
      tab.click(target)
      expect not tab.overflows_horizontally(parts)
      tab.press("escape")
    }
  })
}
