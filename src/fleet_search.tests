import random
import test_tabs { BrowserTab, css }
import unicode
import server/scenarios
import ./main { play }
import ./records { Details, TrailerNumber }
import ./scene { Company, four_depots, march }
import ./spelling { Keystroke, as_read, spaces, typed }
import ./trailers

with scenarios, test_tabs

fn found(tab: BrowserTab, search: Str) -> List<Text> {
  tab.type("Search", search)
  tab.texts(css(".plate"))
}

test "a number is found whatever its spaces, dashes, widths or capitals" {
  play(() => {
    (firm, plate) = (four_depots(), "品川 100 あ 12-34")
    for number in [plate, "T 1"] { firm.add_trailer(number, "Nagoya", "Osaka", 20) }

    tab = firm.manager.open_tab("/fleet")
    for search in [
      "品川100あ12-34", "品川100", "12ー34", "12〜34", "Nagoya 12ー34", "Nagoya　12ー34",
    ] {
      expect found(tab, search) == [plate]
    }

    for search in ["T1", "ｔ１", "Nagoya T1\u{FEFF}", "Nagoya T\u{2003}1"] {
      expect found(tab, search) == ["T 1"]
    }

    for search in ["Nagoya", ""] { expect found(tab, search) == ["T 1", plate] }
    for search in ["56ー78", "Tokyo 12ー34", "T1 12ー34"] { expect found(tab, search).is_empty() }
  })
}

test "the fleet's search finds a row by its other cells, and a number without its accents" {
  play(() => {
    firm = four_depots()
    firm.add_trailer("É-9", "Nagoya", "Osaka", 20)
    firm.add_trailer("B", "Tokyo", "Shizuoka", 1)
    tab = firm.manager.open_tab("/fleet")
    for search in ["e-9", "osaka at", "Mar 20, 2027", "2027-03-20", "track", "Osaka Éー9"] {
      expect found(tab, search) == ["É-9"]
    }

    tab.type("Search", "nothing")
    tab.click("Reset")
    expect tab.value("Search") == "" and tab.count(css(".plate")) == 2
  })
}

// The same characters, each typed in any of its ways, and some with an unseen one after them.
fn retyped(edit rng: random.Rng, strokes: [Keystroke]) -> Text {
  typed(strokes.map(it => Keystroke {
    character: it.character,
    way: u8(rng.below(256)),
    stray: if rng.below(4) == 0 { u8(rng.below(256)) } else { none },
  }))
}

fn unspaced(strokes: [Keystroke]) -> Text { as_read(strokes).replace(" ", "") }

// Eight trailers at most, by id. They're made of few characters, so they share many parts.
fn drawn_fleet(edit rng: random.Rng, firm: Company) -> Map<Text, List<Keystroke>> {
  var fleet = Map<Text, List<Keystroke>>()
  for _ in 0..8 {
    strokes =
      List.filled_by(3, _ => Keystroke { character: u8(rng.below(256)), way: 0, stray: none })
    if fleet.any((_, other) => unspaced(other) == unspaced(strokes)) { continue }
    fleet[firm.add_trailer(retyped(edit rng, strokes), "Osaka", "Osaka", 23)] = strokes
  }

  fleet
}

fn is_listed(tab: BrowserTab, id: Str) -> Bool { tab.count(css("a[href='/fleet/{id}']")) == 1 }

test "any part of a number, typed in any way, finds the trailers that have it and no others" (
  seed: u32,
) {
  set_time_limit(2m)
  play(() => {
    var rng = random.new(seed)
    firm = four_depots()
    fleet = drawn_fleet(edit rng, firm)
    tab = firm.manager.open_tab("/fleet")
    for _, strokes in fleet {
      start = rng.below(3)
      part = strokes[start..start + 1 + rng.below(3 - start)]
      search = "Osaka {retyped(edit rng, part)}"
      tab.type("Search", search)
      for id, other in fleet {
        missing = as_read(part).words().list().filter(word => not unspaced(other).contains(word))

        // A Braille blank counts for nothing, but doesn't part the words of a search.
        has_words = missing.is_empty() and not search.contains("\u{2800}")
        if has_words or unspaced(other).contains(unspaced(part)) { expect is_listed(tab, id) }

        // The row's own text matches too. That has a "t" and a "-", and its "ガ" may be a "カ" and
        // a mark.
        text = unicode.nfd("t - {unspaced(other)}")
        if missing.any(word => not text.contains(unicode.nfd(word))) {
          expect not is_listed(tab, id)
        }
      }
    }
  })
}

test "a number that's refused as a duplicate finds the trailer that has it" (seed: u32) {
  set_time_limit(2m)
  play(() => {
    var rng = random.new(seed)
    firm = four_depots()
    (fleet, gaps) =
      (drawn_fleet(edit rng, firm), spaces.chars.list().filter(it => it is not '\n' | '\r'))
    tab = firm.manager.open_tab("/fleet")
    for id, strokes in fleet {
      // A space may even come between a kana and its mark.
      var text = ""
      for character in retyped(edit rng, strokes).chars {
        text.push_char(character)
        if rng.below(2) == 0 { text.push_char(gaps[rng.below(gaps.size)]) }
      }

      number = TrailerNumber.of(text) else continue
      details = Details { number, home: firm.depot("Osaka"), inspection: march(23) }
      expect firm.manager.send(Server.trailers.add(details, none)) fails e
        and e.message == "Another trailer has that number."
      tab.type("Search", number)
      expect is_listed(tab, id)
    }
  })
}
