// What the sorters' opinions of one find add up to. An opinion is the lineage of the group that it
// names.
import ./names { Name }
import ./tree { Lineage }

// The fewest opinions that can place a find in a group.
pub type Quorum = Int where it >= 1

// An opinion that names a broader group is neither for the group nor against it.
data Tally { support: Size, against: Size }

fn tally(group: [Name], opinions: [Lineage]) -> Tally {
  claim result.support == opinions.count(opinion => opinion.starts_with(group))
  claim result.against == opinions.count(opinion => contradicts(opinion, group))

  Tally {
    support: opinions.count(opinion => opinion.starts_with(group)),
    against: opinions.count(
      opinion => not opinion.starts_with(group) and not group.starts_with(opinion)
    ),
  }
}

// Whether enough opinions support a group, which puts the find in its branch.
pub fn is_supported(group: [Name], opinions: [Lineage], quorum: Quorum) -> Bool {
  claim result == has_enough_support(group, opinions, quorum)

  Tally { support, against } = tally(group, opinions)
  support >= quorum and support >= 2 * against
}

// Whether the find is disputed across the edge of a group's branch.
pub fn is_disputed(group: [Name], opinions: [Lineage]) -> Bool {
  claim result == is_split(group, opinions)

  Tally { support, against } = tally(group, opinions)
  support > 0 and against > 0
}

// Returns the lineage of the most specific group that's supported, which is empty if none is.
pub fn agreed_group(opinions: [Lineage], quorum: Quorum) -> List<Name> {
  // **Most specific.** The group has enough support, and so do just the groups that it's within.
  claim result.is_empty() or has_enough_support(result, opinions, quorum)
  claim every group: List<Name> {
    group.is_empty() or has_enough_support(group, opinions, quorum) == result.starts_with(group)
  }

  // A find is never taken for something that too few sorters said it was.
  claim result.is_empty() or opinions.count(opinion => opinion.starts_with(result)) >= quorum

  // The supported groups form one line down the tree, and some opinion lies at or below its end. So
  // it's enough to follow each opinion for as long as it extends that line.
  var agreed = List<Name>()
  for done, opinion in opinions {
    invariant agreed.is_empty() or has_enough_support(agreed, opinions, quorum)
    invariant covers(agreed, opinions[..done], opinions, quorum)

    while agreed.size < opinion.size
        and opinion.starts_with(agreed)
        and is_supported(opinion[..agreed.size + 1], opinions, quorum) {
      agreed.push(opinion[agreed.size])
    }
  }

  agreed
}

// ## Proofs

// An opinion contradicts a group if their lineages differ at some level that both of them reach.
pub spec fn contradicts(opinion: [Name], group: [Name]) -> Bool {
  any level in 0..min(opinion.size, group.size) { opinion[level] != group[level] }
}

// The rule in README.md.
pub spec fn has_enough_support(group: [Name], opinions: [Lineage], quorum: Int) -> Bool {
  within = opinions.count(opinion => opinion.starts_with(group))
  within >= quorum and within >= 2 * opinions.count(opinion => contradicts(opinion, group))
}

pub spec fn is_split(group: [Name], opinions: [Lineage]) -> Bool {
  opinions.any(opinion => opinion.starts_with(group))
    and opinions.any(opinion => contradicts(opinion, group))
}

// Whether `agreed` is within every supported group that one of `followed` is within.
spec fn covers(agreed: [Name], followed: [Lineage], opinions: [Lineage], quorum: Int) -> Bool {
  every group: List<Name> {
    if has_enough_support(group, opinions, quorum)
        and followed.any(opinion => opinion.starts_with(group)) {
      agreed.starts_with(group)
    }
  }
}

proof fn support_carries_upward(
  narrow: [Name],
  broad: [Name],
  opinions: [Lineage],
  quorum: Quorum,
) {
  about has_enough_support(narrow, opinions, quorum), has_enough_support(broad, opinions, quorum)
  claim if has_enough_support(narrow, opinions, quorum) and narrow.starts_with(broad) {
    has_enough_support(broad, opinions, quorum)
  }
}

// A find is never in two branches that don't overlap.
pub proof fn supported_groups_are_nested(
  a: [Name],
  b: [Name],
  opinions: [Lineage],
  quorum: Quorum,
) {
  about has_enough_support(a, opinions, quorum), has_enough_support(b, opinions, quorum)
  claim if has_enough_support(a, opinions, quorum) and has_enough_support(b, opinions, quorum) {
    a.starts_with(b) or b.starts_with(a)
  }
}

// **Broad opinions.** Naming a group never takes a find out of any group within it.
pub proof fn broad_opinion_is_harmless(
  before: [Lineage],
  after: [Lineage],
  broad: Lineage,
  group: [Name],
  quorum: Quorum,
) {
  require is_permutation(after, before + [broad]), group.starts_with(broad)
  claim if agreed_group(before, quorum).starts_with(group) {
    agreed_group(after, quorum).starts_with(group)
  }

  // Nor does it start a dispute over one that's narrower.
  claim if group.size > broad.size { is_disputed(group, after) == is_disputed(group, before) }
}

// **Any order.** The order of the opinions makes no difference.
pub proof fn order_is_ignored(a: [Lineage], b: [Lineage], quorum: Quorum) {
  require is_permutation(a, b)
  claim agreed_group(a, quorum) == agreed_group(b, quorum)
  claim every group: List<Name> { is_split(group, a) == is_split(group, b) }
}
