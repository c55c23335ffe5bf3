// Which finds need another look.
import ./agreement { agreed_group, Quorum }
import ./names { Name }
import ./tree { Lineage }

// Whether a find is waiting for a branch, or with no branch, for any.
pub fn is_waiting(opinions: [Lineage], branch: Lineage?, quorum: Quorum) -> Bool {
  if branch is some(group) {
    return opinions.any(opinion => opinion.starts_with(group))
      and is_above(agreed_group(opinions, quorum), group)
  }

  agreed = agreed_group(opinions, quorum)
  opinions.any(opinion => is_above(agreed, opinion))
}

// The empty lineage, which stands for no group, is above every group.
fn is_above(broad: [Name], narrow: [Name]) -> Bool {
  broad.size < narrow.size and narrow.starts_with(broad)
}
