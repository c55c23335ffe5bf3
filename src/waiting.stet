// Which finds need another look.
import ./agreement { agreed_group, is_supported, Quorum }
import ./names { Name }
import ./tree { Lineage }

// Whether a find is waiting for a branch, or with no branch, for any.
pub fn is_waiting(opinions: [Lineage], branch: Lineage?, quorum: Quorum) -> Bool {
  // NEXT may ask this of every find, and working out the agreed group takes several times as long.
  if branch is some(group) {
    return opinions.any(opinion => opinion.starts_with(group))
      and not is_supported(group, opinions, quorum)
      and not opinions.any(opinion => leads_elsewhere(opinion, group, opinions, quorum))
  }

  agreed = agreed_group(opinions, quorum)
  opinions.any(opinion => opinion.size > agreed.size and opinion.starts_with(agreed))
}

// Whether an opinion parts from a branch, into a group that has enough support.
fn leads_elsewhere(opinion: [Name], branch: [Name], opinions: [Lineage], quorum: Quorum) -> Bool {
  for level in 0..min(opinion.size, branch.size) {
    if opinion[level] != branch[level] {
      return is_supported(opinion[..level + 1], opinions, quorum)
    }
  }

  false
}
