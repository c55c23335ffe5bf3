import ./samples { family, lineages }

// The branches that a find with these opinions is waiting for.
fn awaited(groups: Str, quorum: Quorum = 2) -> Text {
  opinions = lineages(groups)
  wait = Wait.of(opinions, quorum)
  branches = family().groups.filter_map((name, branch) => {
    expect (wait?.is_for(branch) == true) == is_waiting(opinions, branch, quorum)
    if is_waiting(opinions, branch, quorum) { name } else { none }
  })

  expect is_waiting(opinions, none, quorum) == not branches.is_empty()
  expect (wait is none) == branches.is_empty()
  branches.join(" ")
}

test "a find with no agreed group waits for every branch that an opinion supports" {
  expect awaited("") == ""
  expect awaited("mussel") == "shellfish bivalve mussel"
  expect awaited("limpet fish") == "shellfish limpet fish"
  expect awaited("fish fish", quorum: 3) == "fish"
}

test "a find doesn't wait for a branch that it's in" {
  expect awaited("mussel limpet") == "bivalve mussel limpet"
  expect awaited("mussel bivalve") == "mussel"
  expect awaited("bivalve bivalve") == ""
  expect awaited("mussel", quorum: 1) == ""
}

test "a find doesn't wait for a branch once it's agreed to be something else" {
  expect awaited("mussel mussel limpet") == ""
  expect awaited("fish fish mussel") == ""
  expect awaited("mussel pipi snapper") == "mussel pipi"
}
