// The names of finds and groups. Each has one spelling, so that sorters who type "F12" and "f12"
// are talking about the same find.
import unicode

const max_name_size = 200

// A name is one word of the protocol, in which "-" stands for no name.
pub type Name = Text where 1 <= it.size <= max_name_size

// Unicode counts these as printable, but they're drawn as nothing.
const blanks = ['\u{2800}', '\u{fffc}', '\u{16fe4}', '\u{1d159}']

// A label that's pasted with one of these would look like another find's, and split its opinions.
fn is_invisible(c: Char) -> Bool {
  not unicode.is_printable(c) or c.is_space() or unicode.is_default_ignorable(c) or blanks.has(c)
}

pub fn parse(word: Str) -> Name? {
  if word == "-" or word.char_list().any(c => is_invisible(c)) { return none }

  Name.of(unicode.name_key(word))
}

expect parse("TP2/14.b") == "tp2/14.b"
expect parse("P\u{100}UA") is some(name) and parse("pa\u{304}ua") == name
expect parse(each("", "-", "blue mussel", "a\rb", "a\u{202e}b")) is none
expect parse(each("\u{feff}f1", "f\u{200b}1", "f\u{a0}1")) is none
expect parse("a".repeat(200)) is not none and parse("a".repeat(201)) is none
