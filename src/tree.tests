fn lineages(outline: Str) -> List<Text> {
  parse(outline).groups.map((_, lineage) => lineage.join(">"))
}

test "each group is within the nearest one above it that's indented less" {
  expect lineages("shell\n  bivalve\n      mussel\n      pipi\n  limpet\nbone\n fish\n") == [
    "shell",
    "shell>bivalve",
    "shell>bivalve>mussel",
    "shell>bivalve>pipi",
    "shell>limpet",
    "bone",
    "bone>fish",
  ]
}

test "comments, blank lines, capitals and a Windows editor's marks make no difference" {
  expect lineages("\u{feff}# Site 4\r\nShell  \r\n\r\n      # rare\r\n  Pipi # common\r\n")
    == ["shell", "shell>pipi"]
}

expect parse("shell\n  blue mussel") fails BadTree { line_number: 2, flaw: :bad_name }
expect parse("shell\n\tpipi") fails BadTree { line_number: 2, flaw: :bad_name }
expect parse("shell\n  other\nbone\n  Other") fails BadTree { line_number: 4, flaw: :duplicate }
expect parse("shell\n    pipi\n  limpet") fails BadTree { line_number: 3, flaw: :misaligned }
expect parse("  shell\nbone") fails BadTree { line_number: 2, flaw: :misaligned }
expect parse(each("", "# nothing yet\n")) fails BadTree { flaw: :no_groups, .. }

test "any tree is read back from its outline" (depths: List<u8>) {
  var outline = "g0\n", latest: List<Text> = ["g0"], expected: List<Text> = ["g0"]
  for index, depth in depths {
    latest.truncate(Int(depth) % (latest.size + 1))
    outline.add("{"  ".repeat(latest.size)}g{index + 1}\n")
    latest.push("g{index + 1}")
    expected.push(latest.join(">"))
  }

  expect lineages(outline) == expected
}
