// Proves that a broad group doesn't count against a narrower one, even when it takes the place of
// the sorter's earlier opinion.
part of state

import ../agreement { contradicts, is_disputed, is_supported }
import ../finds { named_by }

// **Broad opinions.** A sorter who names `broad` can take a find out of a narrower group only by
// ceasing to support that group themselves, and can't start a dispute over it. The find never
// leaves `broad` itself.
pub fn changing_to_broad_is_harmless(
  start: State,
  sorter: Str,
  label: Name,
  broad: Name,
  revision: Revision?,
  narrow: Name,
  family: Tree,
  quorum: Quorum,
  backlog: Backlog,
) -> Bool {
  proved require family.groups.has(broad) and family.groups.has(narrow)
  proved require family.is_within(narrow, broad)
  claim result

  var state = copy start
  statement = Statement { find: label, group: broad, revision }

  // allow(lost-edit): nothing is saved, since this only runs in a proof
  _ = state.record(sorter, statement, family, backlog) catch _ { return true }

  earlier = start.finds.get(label) else Find()
  later = state.finds.get(label) else return false
  (before, after) = (earlier.lineages(family), later.lineages(family))
  branch = family.lineage(narrow)
  had_supported =
    earlier.opinions.get(sorter)?.group is some(group) and family.lineage(group).starts_with(branch)

  proof tree.lineages_follow_parents(family, narrow, broad)
  spec said = later.opinions[sorter]
  proof recount(earlier, later, sorter, said, family, it => contradicts(it, branch))
  proof recount(earlier, later, sorter, said, family, it => it.starts_with(branch))

  has_left = is_supported(branch, before, quorum) and not is_supported(branch, after, quorum)
  is_newly_disputed = is_disputed(branch, after) and not is_disputed(branch, before)
  if narrow == broad {
    not has_left
  } else {
    (had_supported or not has_left) and not is_newly_disputed
  }
}

// When one sorter's opinion changes, a count loses their old one and gains their new one.
proof fn recount(
  earlier: Find,
  later: Find,
  sorter: Text,
  said: Opinion,
  family: Tree,
  test: fn(Lineage) -> Bool,
) {
  require later.opinions.entry_list() == map_with_entry(earlier.opinions.entry_list(), sorter, said)
  claim counted(later, family).count(test)
    == counted(earlier, family).count(test)
      - Int(passes(earlier.opinions.get(sorter), family, test))
      + Int(passes(said, family, test))

  prove counted(earlier, family).count(test)
    == earlier.opinions.entry_list().sum(it => Int(passes(it.value, family, test)))
  prove counted(later, family).count(test)
    == later.opinions.entry_list().sum(it => Int(passes(it.value, family, test)))

  map_sum_with(
    earlier.opinions.entry_list(),
    sorter,
    said,
    it => Int(passes(it.value, family, test)),
  )
}

spec fn passes(opinion: Opinion?, family: Tree, test: fn(Lineage) -> Bool) -> Bool {
  opinion is some(held) and held.group is not none and test(named_by(held, family))
}
