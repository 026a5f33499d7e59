import calls { Edit }
import random
import test_tabs { css }
import unicode
import server/scenarios
import ../share/spelling { is_invisible, key, number_key, order_key }
import ./depots
import ./main { play }
import ./people
import ./records { Details, Trailer, TrailerNumber }
import ./scene { company, march }
import ./state { State }
import ./trailers

// Each of these draws nothing. Text that's pasted from a web page or a chat often has one.
const unseen: List<Text> = [
  "\u{200B}",
  "\u{200E}",
  "\u{202C}",
  "\u{2060}",
  "\u{FEFF}",
  "\u{AD}",
  "\u{3164}",
  "\u{E0100}",
  "\u{1F}",
  "\u{FFFC}",
]

// Each row has the ways to type one character. A page draws several spaces as one.
const characters: List<List<Text>> = [
  ["t", "T", "ｔ", "Ｔ"],
  ["1", "１"],
  ["一"],
  ["カ", "ｶ"],
  ["ガ", "ｶﾞ", "カ\u{3099}"],
  ["葛"],
  ["-", "－", "ー", "ｰ", "\u{2010}", "\u{2013}", "\u{2212}", "〜", "～", "~", "⸺", "゠", "─"],
  ["t 1", "t  1", "t\u{3000}1", "t\u{A0}1", "t\t1", "t\u{2800}1", "t \u{200B} 1"],
]

pub data Keystroke { character: u8, way: u8, stray: u8? }

pub fn typed(strokes: [Keystroke]) -> Text {
  pieces = strokes.map(it => {
    ways = characters[Int(it.character) % characters.size]
    stray = if it.stray is some(which) { unseen[Int(which) % unseen.size][..] } else { "" }
    "{ways[Int(it.way) % ways.size]}{stray}"
  })

  pieces.join("")
}

pub fn as_read(strokes: [Keystroke]) -> Text {
  typed(strokes.map(it => Keystroke { ..it, way: 0, stray: none }))
}

test "a name is the same however it was typed" (strokes: List<Keystroke>) {
  expect key(typed(strokes)) == key(as_read(strokes))
}

test "names that read differently stay apart" (one: List<Keystroke>, other: List<Keystroke>) {
  if as_read(one) != as_read(other) { expect key(typed(one)) != key(typed(other)) }
}

// Whether the store would refuse to list both, whichever call asked it to.
fn are_one_trailer(one: Str, other: Str) -> Bool {
  rows = [one, other].map(text => {
    number = TrailerNumber.of(text) else panic("that's short enough")
    Trailer { details: Details { number, home: "a", inspection: march(1) }, place: :standing("a") }
  })

  var db = State {}
  db.trailers.put("one", rows[0])
  db.trailers.has_conflict("other", rows[1])
}

// Everything that Unicode calls white space, and the blank Braille pattern.
pub const spaces = "\t\n\u{B}\u{C}\r \u{85}\u{A0}\u{1680}\u{2000}\u{2001}\u{2002}\u{2003}\u{2004}\u{2005}\u{2006}\u{2007}\u{2008}\u{2009}\u{200A}\u{2028}\u{2029}\u{202F}\u{205F}\u{3000}\u{2800}"

type FewKeystrokes = List<Keystroke> where 1 <= it.size <= 3

test "a space of any kind, anywhere in a number, leaves it the same trailer's" (
  strokes: FewKeystrokes,
  at: u8,
) {
  (number, plain) = (typed(strokes), as_read(strokes).replace(" ", ""))
  before = number.first_bytes(Int(at) % (number.size + 1))
  for space in spaces.chars {
    expect are_one_trailer(plain, "{before}{space}{number[before.size..]}")
  }
}

test "numbers that differ in more than spaces stay apart" (
  one: FewKeystrokes,
  other: FewKeystrokes,
) {
  is_same = as_read(one).replace(" ", "") == as_read(other).replace(" ", "")
  expect are_one_trailer(typed(one), typed(other)) == is_same
}

// Unicode 17's dash punctuation, and then the minus signs, the long vowel marks, the tildes and the
// line that count too.
const dash_punctuation = "-\u{58A}\u{5BE}\u{1400}\u{1806}\u{2010}\u{2011}\u{2012}\u{2013}\u{2014}\u{2015}\u{2E17}\u{2E1A}\u{2E3A}\u{2E3B}\u{2E40}\u{2E5D}\u{301C}\u{3030}\u{30A0}\u{FE31}\u{FE32}\u{FE58}\u{FE63}\u{FF0D}\u{10D6E}\u{10EAD}"
const other_dashes = "\u{2212}\u{207B}\u{208B}ーｰ~～─"

// Every character for which this is true, in the order of their codes.
fn all_characters(wanted: fn(Char) -> Bool) -> List<Char> {
  var found = List<Char>()
  for code in 0..0x110000 {
    if Char.of(code) is some(it) and wanted(it) { found.push(it) }
  }

  found
}

test "of all the characters there are, just the dashes count as one" {
  set_time_limit(2m)
  dashes = "{dash_punctuation}{other_dashes}".chars.list().sorted()
  expect all_characters(it => key("a{it}b") == "a-b") == dashes
  expect all_characters(it => number_key("1{it}2") == "1-2") == dashes
}

fn draws_nothing(character: Char) -> Bool {
  spaces.chars.has(character)
    or character == '\u{FFFC}'
    or unicode.is_default_ignorable(character)
    or unicode.category(character) is :control
}

test "just the characters that draw nothing are blank, and none makes a new number or name" {
  set_time_limit(2m)
  blanks = all_characters(draws_nothing)
  expect all_characters(it => is_invisible("{it}")) == blanks
  for it in blanks {
    expect number_key("{it}カ{it}゛{it}1{it}") == number_key("ガ1")
    expect key("{it}Shin{it} {it}Fuji{it}") == key("Shin Fuji")
  }
}

test "no name, number or reason is accepted that would be drawn as nothing" with scenarios {
  set_time_limit(2m)
  play(() => {
    firm = company()
    id = firm.add_trailer("T-1", "Tokyo", "Tokyo", 1)
    (ann, was) = (firm.dispatcher("ann", "Tokyo"), firm.seen("T-1").value.details)
    (manager, tokyo) = (firm.manager, firm.depot("Tokyo"))
    for character in unseen + ["\u{2800}"] {
      // The soft hyphen gets this past the types, which only know of spaces.
      text = "{character} \u{AD}"
      details = Details { ..was, number: text }
      replies = [
        manager.post_call(Server.trailers.add(details, none)),
        manager.post_call(Server.trailers.update(id, Edit.of(was, details))),
        manager.post_call(Server.depots.add(text)),
        manager.post_call(Server.depots.rename(tokyo, Edit.of("Tokyo", text))),
        manager.post_call(Server.people.invite(text, "bo@example.com", :dispatcher)),
        ann.post_call(firm.load("T-1", "Osaka", reason: text)),
      ]

      expect replies.map(it => it.status()) == [400, 400, 400, 400, 400, 400]
    }
  })
}

test "a blank Braille pattern is a space, and the mark for a lost picture is nothing"
    with scenarios {
  set_time_limit(2m)
  play(() => {
    firm = company(highway: ["Tokyo", "Shin Fuji", "Nagoya", "Osaka"])
    for number in ["L", "T1"] { firm.add_trailer(number, "Nagoya", "Tokyo", 3) }

    (ann, manager) = (firm.dispatcher("ann", "Nagoya"), firm.manager)
    was = firm.seen("L").value.details
    for text in ["\u{2800}", "\u{FFFC}", "\u{2800}\u{FFFC}"] {
      for call in [
        firm.load("L", "Osaka", reason: text),
        firm.empty_run("L", "Osaka", reason: text),
      ] {
        expect ann.send(call) fails e and e.message.starts_with("This run would leave L too few")
      }

      expect manager.send(Server.trailers.add(Details { ..was, number: text }, none)) fails e
        and e.message == "Enter a number that can be seen."
      expect manager.send(Server.depots.add(text)) fails e
        and e.message == "Enter a name that can be seen."
      expect manager.send(Server.people.invite(text, "bo@example.com", :dispatcher)) fails e
        and e.message == "Enter a name that can be seen."
    }

    expect manager.send(Server.trailers.add(Details { ..was, number: "T\u{2800}1" }, none)) fails e
      and e.message == "Another trailer has that number."
    expect manager.send(Server.depots.add("Shin\u{2800}Fuji")) fails e
      and e.message == "There's already a depot with that name."
    ann.send(
      each(
        firm.load("L", "Osaka", reason: "x\u{2800}"),
        firm.empty_run("L", "Osaka", reason: "x\u{2800}"),
      )
    )
    expect firm.outlook("L").depot.name == "Osaka"
  })
}

// ## The order of numbers
// This plain version is written from NOTES.md, for numbers that are made of `number_parts`.

const number_parts: List<Text> = [
  "0", "0", "1", "2", "9", "10", "７", "9223372036854775808", "T", "t", "a", "-", "_", "/", " ",
  "あ",
]

// Each run of digits is filled out with zeros to one width, so that text order goes by its value.
fn plain_order(number: Str) -> (Text, Text) {
  text = number.replace(" ", "").replace("７", "7").lower_ascii()
  var filled = "", run = ""
  for character in "{text} ".chars {
    if character.is_digit() {
      run.push_char(character)
      continue
    }

    if not run.is_empty() { filled.add(run.pad_start(200, fill: '0')) }
    run.clear()
    filled.push_char(character)
  }

  (filled, text)
}

fn made_of(picks: [u8]) -> Text {
  picks.map(it => number_parts[Int(it) % number_parts.size]).join("")
}

type FewPicks = List<u8> where it.size <= 5

test "numbers go in the plain order, whatever they start with" (
  start: FewPicks,
  one: FewPicks,
  other: FewPicks,
) {
  (a, b) = (made_of(start + one), made_of(start + other))
  expect (order_key(a) < order_key(b)) == (plain_order(a) < plain_order(b))
  expect (order_key(a) == order_key(b)) == (number_key(a) == number_key(b))
}

test "a run of digits counts by its value, however long, and leading zeros only settle a tie" {
  numbers: List<Text> = [
    "T", "T-", "T-0", "T-00", "T-0a", "T-002", "T-02", "T-2", "T-2-9", "T-2-10", "T-2a", "T-02b",
    "T-9", "T-1 0", "T-18446744073709551615", "T-18446744073709551616", "T-100000000000000000000",
    "T-a", "T1", "T_",
  ]

  expect numbers.reversed().sorted_by(order_key) == numbers
}

test "every list of trailers that tie is in one order" (seed: u32) with scenarios, test_tabs {
  set_time_limit(2m)
  play(() => {
    firm = company(highway: ["Tokyo", "Nagoya", "Osaka"])
    var rng = random.new(seed), numbers = List<Text>()
    for _ in 0..24 {
      number =
        made_of(List.filled_by(1 + rng.below(4), _ => u8(rng.below(number_parts.size)))).trim()
      is_taken = numbers.any(it => plain_order(it) == plain_order(number))
      if number.is_empty() or number.char_count() > 20 or is_taken { continue }
      firm.add_trailer(number, "Tokyo", "Tokyo", 4)
      numbers.push(number.replace("  ", " "))  // as a page draws it
    }

    numbers.sort_by(plain_order)
    (tab, board) = (firm.manager.open_tab("/highway"), "/board/{firm.depot("Tokyo")}")
    expect tab.texts(css(".road .tag b")) == numbers
    for (address, list) in [
      (board, ".yard"),
      ("{board}?to={firm.depot("Nagoya")}", ".suggested"),
      ("{board}?to={firm.depot("Osaka")}", ".held-back"),
      ("/highway", ".workshop"),
      ("/fleet", "tbody"),
    ] {
      tab.visit(address)
      expect tab.texts(css("{list} .plate")) == numbers
    }

    tab.click("Trailer")
    expect tab.texts(css(".plate")) == numbers
    tab.click("Trailer")
    expect tab.texts(css(".plate")) == numbers.reversed()
  })
}
