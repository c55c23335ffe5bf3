// What the operator supplies. It stays the same while the broker runs.
import ./agreement { Quorum }
import ./members { Members }
import ./names { Name }
import ./refusal { Refusal }
import ./state { Backlog }
import ./tree { Lineage, Tree }

pub data Site { members: Members, tree: Tree, quorum: Quorum, backlog: Backlog }

pub fn Site.check_group(self, group: Name) fails Refusal {
  if not @tree.groups.has(group) { fail Refusal.no_such_group }
}

// Looks up the branch that a command names, if it names one.
pub fn Site.branch(self, group: Name?) -> Lineage? fails Refusal {
  name = try group
  @check_group(name)
  @tree.lineage(name)
}
