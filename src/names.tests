fn every_char() -> List<Char> {
  List.filled_by(0x110000, i => u32(i)).filter_map(i => Char.of(i))
}

test "each character in a name takes up room on the screen, or is part of the letter before it" {
  hidden = every_char().filter(c => {
    is_part_of_letter = unicode.category(c) is :nonspacing_mark | :enclosing_mark | :spacing_mark
      or unicode.script(c) is :hangul
    unicode.char_width(c) == 0 and not is_part_of_letter and parse("f{c}1") is not none
  })

  expect hidden.map(c => Int(c).hex(4)) == []
}

// NEXT gives out the name, and the sorter has to be able to send it back.
test "a name that's sent back means the same find" {
  changed = every_char().filter(c => {
    ["{c}", "{c}\u{301}", "a{c}"].any(word => parse(word) is some(name) and parse(name) != name)
  })

  expect changed.map(c => Int(c).hex(4)) == []
}

test "a name may have any letter, digit or punctuation mark that can be seen" {
  refused = every_char().filter(c => {
    unicode.category(c).label[0] is 'L' | 'N' | 'P' and parse("f{c}1") is none
  })

  expect refused == ['\u{115f}', '\u{1160}', '\u{3164}', '\u{ffa0}']  // Hangul's blank fillers
}
