import ./samples { lineages }
import ./tree

fn agreed(groups: Str, quorum: Quorum = 2) -> Text {
  tree.name_of(agreed_group(lineages(groups), quorum))
}

test "a group needs a quorum" {
  expect agreed("") == "-"
  expect agreed("mussel") == "-"
  expect agreed("mussel mussel") == "mussel"
  expect agreed("mussel", quorum: 1) == "mussel"
  expect agreed("mussel mussel", quorum: 3) == "-"
}

test "an opinion supports each group above the one that it names" {
  expect agreed("mussel pipi") == "bivalve"
  expect agreed("mussel limpet") == "shellfish"
  expect agreed("mussel bivalve") == "bivalve"
  expect agreed("mussel snapper") == "-"
}

test "broad opinions don't hold back a species" {
  expect agreed("shellfish shellfish shellfish bivalve bivalve mussel mussel") == "mussel"
  expect agreed("shellfish shellfish shellfish mussel", quorum: 1) == "mussel"
}

test "it takes two opinions to outweigh each one against" {
  expect agreed("mussel mussel pipi") == "mussel"
  expect agreed("mussel mussel mussel pipi pipi") == "bivalve"
  expect agreed("mussel mussel mussel mussel pipi snapper") == "mussel"
  expect agreed("mussel mussel pipi snapper") == "bivalve"
}

test "a tie falls back to what both sides share" {
  expect agreed("mussel mussel limpet limpet") == "shellfish"
  expect agreed("mussel mussel fish fish") == "-"
  expect agreed("mussel pipi", quorum: 1) == "bivalve"
}
