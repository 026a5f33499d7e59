// Comparing the names and numbers that people type.
import unicode

// Names that read the same get the same key. A Japanese keyboard types letters and digits in two
// widths, a page draws several spaces as one, and pasted text may have characters that draw
// nothing.
pub fn key(name: Str) -> Text {
  var shown = ""
  for character in unicode.nfkc(name).chars {
    if is_dash(character) {
      shown.push('-')
    } else if not is_unseen(character) {
      shown.push_char(character)
    }
  }

  unicode.name_key(unicode.words(shown).join(" "))
}

expect key("　ｔ－１０１") == key("T-101")

// People space a plate as they like. Spaces are dropped after `nfkc`, which turns "゛" into a space
// and a mark.
pub fn number_key(number: Str) -> Text { key(unicode.words(unicode.nfkc(number)).join("")) }

expect number_key("カ゛ 1") == number_key("ガ1")

// Whether a page would draw nothing for it.
pub fn is_invisible(text: Str) -> Bool {
  // The key of blank text is empty too, but only the first test can be proved to say so.
  claim if text.is_blank() { result }

  text.is_blank() or key(text).is_empty()
}

// On a Japanese keyboard, the hyphen's key may type a minus sign or the mark for a long vowel.
fn is_dash(character: Char) -> Bool { character is '\u{2010}'..='\u{2015}' | '\u{2212}' | 'ー' }

fn is_unseen(character: Char) -> Bool {
  unicode.is_default_ignorable(character)
    or (unicode.category(character) is :control and not character.is_space())
}
