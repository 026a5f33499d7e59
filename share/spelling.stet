// Comparing the names and numbers that people type.
import unicode

// Names that read the same get the same key. A Japanese keyboard types letters and digits in two
// widths, a page draws several spaces as one, and pasted text may have characters that draw
// nothing.
pub fn key(name: Str) -> Text {
  var shown = ""
  for character in normalized(name).chars {
    if is_dash(character) {
      shown.push('-')
    } else if not is_unseen(character) {
      shown.push_char(character)
    }
  }

  unicode.name_key(unicode.words(shown).join(" "))
}

expect key("　ｔ－１０１") == key("T-101")

// People space a plate as they like. Spaces are dropped after normalizing, which turns "゛" into a
// space and a mark.
pub fn number_key(number: Str) -> Text { key(unicode.words(normalized(number)).join("")) }

expect number_key("カ゛ 1") == number_key("ガ1")

// Trailers go in the order of this text. A run of digits loses its leading zeros, and gains a 1 for
// each digit that's left and then a 0. So a longer run sorts later, and still starts with a digit.
// The number follows, to settle T-02 and T-2, after a space, which sorts before any of its
// characters.
pub fn order_key(number: Str) -> Text {
  spelled = number_key(number)
  var by_value = "", rest = spelled[..]
  while not rest.is_empty() {
    (letters, from_digits) = unicode.split_prefix_where(rest, it => it is not '0'..='9')
    (digits, after) = unicode.split_prefix_where(from_digits, it => it is '0'..='9')
    value = unicode.split_prefix_where(digits, it => it == '0').1
    by_value.add(letters)
    if not digits.is_empty() { by_value.add("{"1".repeat(value.size)}0{value}") }
    rest = after
  }

  "{by_value} {spelled}"
}

expect order_key("T-025a") == "t-11025a t-025a"

// Whether a page would draw nothing for it.
pub fn is_invisible(text: Str) -> Bool {
  // The key of blank text is empty too, but only the first test can be proved to say so.
  claim if text.is_blank() { result }

  text.is_blank() or key(text).is_empty()
}

// The blank Braille pattern is drawn as a space, though Unicode calls it a symbol.
fn normalized(text: Str) -> Text { unicode.nfkc(text).replace("\u{2800}", " ") }

// On a Japanese keyboard, the hyphen's key may type a minus sign, the mark for a long vowel or a
// line for drawing boxes, and "〜" may come as a tilde.
fn is_dash(character: Char) -> Bool {
  unicode.category(character) is :dash_punctuation or character is '\u{2212}' | 'ー' | '─' | '~'
}

// Pasted text has U+FFFC where there was a picture.
fn is_unseen(character: Char) -> Bool {
  unicode.is_default_ignorable(character)
    or character == '\u{FFFC}'
    or (unicode.category(character) is :control and not character.is_space())
}
