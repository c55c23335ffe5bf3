// What the sorters' opinions of one find add up to. An opinion is the lineage of the group that it
// names.
import ./names { Name }
import ./tree { Lineage }

// The fewest opinions that can place a find in a group.
pub type Quorum = Int where it >= 1

// An opinion that names a broader group is neither for the group nor against it.
data Tally { support: Size, against: Size }

fn tally(group: [Name], opinions: [Lineage]) -> Tally {
  Tally {
    support: opinions.count(opinion => opinion.starts_with(group)),
    against: opinions.count(
      opinion => not opinion.starts_with(group) and not group.starts_with(opinion)
    ),
  }
}

// Whether enough opinions support a group, which puts the find in its branch.
pub fn is_supported(group: [Name], opinions: [Lineage], quorum: Quorum) -> Bool {
  Tally { support, against } = tally(group, opinions)
  support >= quorum and support >= 2 * against
}

// Returns the lineage of the most specific group that's supported, which is empty if none is.
pub fn agreed_group(opinions: [Lineage], quorum: Quorum) -> List<Name> {
  // The supported groups form one line down the tree, and some opinion lies at or below its end. So
  // it's enough to follow each opinion for as long as it extends that line.
  var agreed = List<Name>()
  for opinion in opinions {
    while agreed.size < opinion.size
        and opinion.starts_with(agreed)
        and is_supported(opinion[..agreed.size + 1], opinions, quorum) {
      agreed.push(opinion[agreed.size])
    }
  }

  agreed
}
