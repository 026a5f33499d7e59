// Comparing the names and numbers that people type.
import unicode

// A Japanese keyboard types letters and digits in two widths, which mean the same.
pub fn key(name: Str) -> Text { unicode.name_key(unicode.nfkc(name)) }

expect key("　ｔ－１０１") == key("T-101")
