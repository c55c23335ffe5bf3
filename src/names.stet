// The names of finds and groups. Each has one spelling, so that sorters who type "F12" and "f12"
// are talking about the same find.
import unicode

const max_name_size = 200

// A name is one word of the protocol, in which "-" stands for no name.
pub type Name = Text where 1 <= it.size <= max_name_size

pub fn parse(word: Str) -> Name? {
  if word == "-" or word.char_list().any(c => c.is_space() or c.is_unsafe_to_print()) {
    return none
  }

  Name.of(unicode.name_key(word))
}

expect parse("TP2/14.b") == "tp2/14.b"
expect parse("P\u{100}UA") is some(name) and parse("pa\u{304}ua") == name
expect parse(each("", "-", "blue mussel", "a\rb", "a\u{202e}b")) is none
expect parse("a".repeat(200)) is not none and parse("a".repeat(201)) is none
