// Which finds need another look.
//
// The spec function `waits_for` is the rule, and for speed the code has it in two shapes. NEXT asks
// about the same finds again and again, so the queue works out a `Wait` for each and keeps it.
// WAITING asks about every find just once, and `is_waiting` answers for a branch without working
// out the agreed group, which would make the list up to six times as slow.
//
// Both are proved to follow the rule, so a change that misses one of them fails its proof.
import ./agreement { agreed_group, has_enough_support, is_supported, Quorum }
import ./finds { counted, Find }
import ./names { Name }
import ./tree { Lineage, Tree }

// ## For NEXT

// What a find is waiting for, worked out once so that it's quick to ask about any branch.
pub type Wait {
  depth: Size,           // How far down the tree the agreed group is, or 0 if there's none.
  leads: List<Lineage>,  // The opinions that name a group below that one.
}

// Returns none if a find with these opinions isn't waiting at all.
pub fn Wait.of(opinions: [Lineage], quorum: Quorum) -> Wait? {
  claim describes(result, opinions, quorum)

  agreed = agreed_group(opinions, quorum)
  leads = opinions.filter(opinion => is_lead(opinion, agreed))
  if leads.is_empty() { none } else { Wait { depth: agreed.size, leads } }
}

// Whether the find is waiting for a branch, or with no branch, for any.
pub fn Wait.is_for(self, branch: Lineage?) -> Bool {
  group = branch else return true
  group.size > @depth and @leads.any(lead => lead.starts_with(group))
}

// Whether an opinion names a group below the agreed one, which is what keeps a find waiting.
fn is_lead(opinion: [Name], agreed: [Name]) -> Bool {
  opinion.size > agreed.size and opinion.starts_with(agreed)
}

// ## For WAITING

// Whether a find is waiting for a branch, or with no branch, for any.
pub fn is_waiting(opinions: [Lineage], branch: Lineage?, quorum: Quorum) -> Bool {
  // **Waiting.** It's just as README.md says. No group of a tree has an empty lineage.
  claim branch?.is_empty() == true or result == waits(branch, opinions, quorum)

  // Nobody is sent to look at a find for a branch that it's in, or that nobody has suggested.
  claim if result and branch is some(group) { not has_enough_support(group, opinions, quorum) }
  claim if result { not opinions.is_empty() }

  // The agreed group is strictly above a branch unless it's within it, or off to one side.
  if branch is some(group) {
    return opinions.any(opinion => opinion.starts_with(group))
      and not is_supported(group, opinions, quorum)
      and not opinions.any(opinion => leads_elsewhere(opinion, group, opinions, quorum))
  }

  agreed = agreed_group(opinions, quorum)
  opinions.any(opinion => is_lead(opinion, agreed))
}

// Whether an opinion parts from a branch, into a group that has enough support.
fn leads_elsewhere(opinion: [Name], branch: [Name], opinions: [Lineage], quorum: Quorum) -> Bool {
  for level in 0..min(opinion.size, branch.size) {
    if opinion[level] != branch[level] {
      return is_supported(opinion[..level + 1], opinions, quorum)
    }
  }

  false
}

// ## Proofs

// Whether a `Wait`, or the lack of one, gives the right answer for every branch.
pub spec fn describes(wait: Wait?, opinions: [Lineage], quorum: Quorum) -> Bool {
  every branch: Lineage? {
    (wait is some(it) and it.is_for(branch)) == waits(branch, opinions, quorum)
  }
}

pub spec fn waits(branch: Lineage?, opinions: [Lineage], quorum: Quorum) -> Bool {
  match branch {
    some(group) => waits_for(group, opinions, quorum)
    none => any group: List<Name> { waits_for(group, opinions, quorum) }
  }
}

// An opinion supports the branch, and the agreed group is none or is strictly above it.
spec fn waits_for(branch: [Name], opinions: [Lineage], quorum: Quorum) -> Bool {
  agreed = agreed_group(opinions, quorum)
  opinions.any(opinion => opinion.starts_with(branch))
    and branch.starts_with(agreed)
    and branch.size > agreed.size
}

// **Any order.** Finds with the same opinions and withdrawals wait for the same branches, and have
// been seen by as many sorters, whichever of them spoke first.
pub proof fn same_opinions_same_wait(
  a: Find,
  b: Find,
  family: Tree,
  quorum: Quorum,
  branch: Lineage?,
) {
  require a.opinions == b.opinions
  claim a.opinions.size == b.opinions.size
  claim if a.lineages(family) returns of_a {
    if b.lineages(family) returns of_b {
      is_waiting(of_a, branch, quorum) == is_waiting(of_b, branch, quorum)
    }
  }

  permutation_of_equal_maps(a.opinions, b.opinions)
  agreement.order_is_ignored(counted(a, family), counted(b, family), quorum)
}
