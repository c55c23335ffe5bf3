import ./samples { lineage, lineages }

// Returns what the specialist in bivalves hears when a find's opinions change.
fn heard(before: Str, after: Str) -> List<Event> {
  var subscription = Subscription(lineage("bivalve"), 2)
  subscription.follow(Change { find: "f1", before: lineages(before), after: lineages(after) })
}

test "a find enters and leaves with the agreement" {
  expect heard("", "mussel") == []
  expect heard("mussel", "mussel pipi") == [:enter]
  expect heard("mussel pipi", "mussel shellfish") == [:leave]
}

test "a move within the branch, or outside it, isn't news" {
  expect heard("mussel pipi", "mussel mussel") == []
  expect heard("limpet limpet", "limpet snapper") == []
}

test "a dispute needs an opinion on each side of the edge, wherever the find is" {
  expect heard("mussel mussel", "mussel mussel limpet") == [:dispute]
  expect heard("snapper snapper", "snapper snapper bivalve") == [:dispute]
  expect heard("mussel limpet", "mussel limpet fish") == []
  expect heard("mussel limpet", "limpet") == [:settle]
}

test "a broader opinion is on neither side" {
  expect heard("mussel mussel", "mussel mussel shellfish") == []
  expect heard("limpet", "limpet shellfish") == []
}

test "one change can both move a find and begin or end a dispute" {
  expect heard("mussel mussel", "mussel limpet") == [:leave, :dispute]
  expect heard("mussel limpet", "mussel mussel") == [:enter, :settle]
}
