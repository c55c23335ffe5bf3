import ./samples { family }

// Returns whether the rule allows this edit, starting from Ana's second opinion of f1.
fn is_allowed(make_edit: fn(edit State) fails Refusal) -> Bool {
  var before = State {}
  _ = before.record("ana", Statement { find: "f1", group: "pipi", revision: 2 }, family(), 10)

  var after = copy before, tx = saved_state.fake_tx("", Moment.epoch())
  make_edit(edit after)
  saved_state.run_rules(before, after, edit tx)
  tx.broken_rule is none
}

test "no change can drop an opinion, or put an earlier one in its place" {
  withdrawal = Statement { find: "f1", group: none, revision: none }
  expect is_allowed(state => _ = state.record("ana", withdrawal, family(), 10))
  expect not is_allowed(state => state.finds.remove("f1"))
  expect not is_allowed(state => state.finds.put("f1", Find()))
  expect not is_allowed(state => {
    state.finds.remove("f1")
    _ = state.record("ana", withdrawal, family(), 10)
  })
}

test "no change can put the loser of a tie in the winner's place" {
  (group, is_fair) =
    each<(Name?, Bool)>(("snapper", true), ("pipi", true), ("mussel", false), (none, false))
  expect is_fair == is_allowed(state => {
    var find = Find()
    _ = find.record("ana", Opinion { revision: 2, group })
    state.finds.put("f1", find)
  })
}
