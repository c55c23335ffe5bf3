import ./holds { Holds }
import ./samples { family, lineage }

const lost = "an opinion gives way only to a later one from its sorter"
const unlisted = "a find that's edited is listed as a new change"

// Returns the first rule that this edit breaks, starting from Ana's second opinion of f1.
fn rule_broken_by(make_edit: fn(edit State) fails Refusal) -> Text? {
  var before = State {}
  _ = before.record("ana", Statement { find: "f1", group: "pipi", revision: 2 }, family(), 10)

  var after = copy before, tx = saved_state.fake_tx("", Moment.epoch())
  make_edit(edit after)
  saved_state.run_rules(before, after, edit tx)
  "{try tx.broken_rule}"
}

test "no change can drop an opinion, or put an earlier one in its place" {
  withdrawal = Statement { find: "f1", group: none, revision: none }
  expect rule_broken_by(state => _ = state.record("ana", withdrawal, family(), 10)) is none
  expect rule_broken_by(state => state.finds.remove("f1")) == lost
  expect rule_broken_by(state => state.finds.put("f1", Find())) == lost
  expect lost == rule_broken_by(state => {
    state.finds.remove("f1")
    _ = state.record("ana", withdrawal, family(), 10)
  })
}

test "no change can put the loser of a tie in the winner's place" {
  (group, is_fair) =
    each<(Name?, Bool)>(("snapper", true), ("pipi", true), ("mussel", false), (none, false))
  broken = rule_broken_by(state => {
    state.finds.remove("f1")
    _ = state.record("ana", Statement { find: "f1", group, revision: 2 }, family(), 10)
  })

  expect if is_fair { broken is none } else { broken == lost }
}

test "no change can edit a find without the specialists being told" {
  var find = Find()
  _ = find.record("ana", Opinion { revision: 3, group: "mussel" })
  expect rule_broken_by(state => state.finds.put(each<Name>("f1", "f2"), find)) == unlisted
  expect unlisted == rule_broken_by(state => {
    _ = state.record("ana", Statement { find: "f3", group: "fish", revision: 1 }, family(), 10)
    state.finds.put("f1", find)
  })
}

test "a change may edit two finds, but only if both are listed" {
  expect rule_broken_by(state => _ = state.relabel("ana", "f1", "f2", family(), each(1, 10)))
    is none

  // With room for one change, the second statement pushes the first off the list.
  expect unlisted == rule_broken_by(state => {
    for find in ["f2", "f3"] {
      _ = state.record(
        "ana",
        Statement { find: Name(find), group: "fish", revision: 1 },
        family(),
        1,
      )
    }
  })
}

test "the backlog keeps both changes of a relabeling, and is then back to its size" (
  steps: List<Bool>,
) {
  backlog: Backlog = each(1, 2, 3)
  var state = State {}
  for is_relabeling in steps {
    _ = state.record(
      "ana",
      Statement { find: "f1", group: "pipi", revision: none },
      family(),
      backlog,
    )
    expect state.changes.size() == min(backlog, state.latest_change)
    if is_relabeling {
      for (wrong, right) in [(Name("f1"), Name("f2")), ("f2", "f3")] {
        _ = state.relabel("ana", wrong, right, family(), backlog)
        expect state.changes.get(state.latest_change - 1)?.find == wrong
        expect state.changes.get(state.latest_change)?.find == right
        expect state.changes.size() == max(backlog, 2)
      }

      withdrawal = Statement { find: "f3", group: none, revision: none }
      _ = state.record("ana", withdrawal, family(), backlog)
    }
  }
}

fn identify(edit state: State, sorter: Str, find: Name, group: Name) {
  _ = state.record(sorter, Statement { find, group, revision: none }, family(), 1)
}

test "the queue catches up however far behind it is, and however small the backlog" {
  changes = each(0, max_places - 2, max_places - 1)
  var state = State {}
  for find in [Name("f1"), Name("f2")] { identify(edit state, "ana", find, "mussel") }
  var queue = Queue(state, family(), 2)
  expect queue.choose("cam", none, Holds(), state) == "f1"

  identify(edit state, "ben", "f1", "mussel")
  identify(edit state, "ben", "f2", "limpet")
  for _ in 0..changes { identify(edit state, "ana", "f3", "fish") }
  expect state.places.size() == min(state.latest_change, max_places)

  queue.catch_up(state, family(), 2)
  expect queue.choose("cam", lineage("mussel"), Holds(), state) == "f2"
  expect queue.choose("cam", lineage("shellfish"), Holds(), state) is none
  expect queue.choose("cam", none, Holds(), state) == if changes == 0 { "f2" } else { "f3" }
}
