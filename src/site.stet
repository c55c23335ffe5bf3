// What the operator supplies. It stays the same while the broker runs.
import ./agreement { Quorum }
import ./members { Members }
import ./names { Name }
import ./refusal { Refusal }
import ./tree { Lineage, Tree }

pub data Site { members: Members, tree: Tree, quorum: Quorum }

pub fn Site.lineage(self, group: Name) -> Lineage fails Refusal {
  @tree.groups.get(group) else fail Refusal.no_such_group
}
