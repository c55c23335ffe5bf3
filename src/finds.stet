// One find, and each sorter's latest opinion of it.
import server/store
import ./agreement { agreed_group, has_enough_support, is_disputed, Quorum }
import ./names { Name }
import ./tree { is_rooted, Lineage, Tree }

// A sorter's opinions of one find are numbered in the order that the sorter formed them.
pub type Revision = Int where it >= 1

// An opinion with no group withdraws the earlier ones. It's kept, so that one of those can't come
// back by arriving late.
pub data Opinion { revision: Revision, group: Name? }

pub type Find { pub readonly opinions: Map<Text, Opinion> = Map() }

pub Find is store.Row

pub fn Find.new() -> Find {
  claim result.opinions.is_empty()

  Find {}
}

// If a sorter gives two opinions one number, the name that sorts last wins. That's arbitrary, but
// it doesn't depend on which of them arrived first.
pub fn Opinion.is_later_than(self, other: Opinion) -> Bool {
  claim result == outranks(self, other)

  if @revision != other.revision { return @revision > other.revision }
  group = @group else return false
  other_group = other.group else return true
  group > other_group
}

// The number for an opinion that its sorter didn't number.
pub fn Find.next_revision(self, sorter: Str) -> Revision {
  claim if @opinions.get(sorter) is some(held) { result > held.revision }

  (@opinions.get(sorter)?.revision else 0) + 1
}

// Returns false, and changes nothing, if the sorter already has a later opinion.
pub fn Find.record(edit self, sorter: Str, opinion: Opinion) -> Bool {
  // **Latest.** The later opinion counts, and no other sorter's is touched.
  claim result == not ((old @opinions).get(sorter) is some(held) and outranks(held, opinion))
  claim if result { @opinions.get(sorter) == opinion } else { identical(self, old self) }
  claim every other: Text {
    other == sorter or @opinions.get(other) == (old @opinions).get(other)
  }

  // This form lets a proof count the opinions before and after.
  claim if result {
    @opinions.entry_list() == map_with_entry((old @opinions).entry_list(), sorter, opinion)
  }

  if @opinions.get(sorter) is some(held) and held.is_later_than(opinion) { return false }
  @opinions[sorter] = opinion
  true
}

// The opinions that count, as lineages in the tree.
pub fn Find.lineages(self, family: Tree) -> List<Lineage> {
  claim result == counted(self, family)

  var lineages = List<Lineage>()
  opinions = @opinions.values()
  for done, opinion in opinions {
    // It has the lineage of each opinion so far that names a group.
    invariant lineages == lineages_of(opinions[..done], family)

    if opinion.group is some(group) { lineages.push(family.lineage(group)) }
  }

  lineages
}

// ## Proofs

// The rule in NOTES.md: the higher revision wins, and then the name that sorts last. A withdrawal
// sorts before every name.
pub spec fn outranks(a: Opinion, b: Opinion) -> Bool {
  a.revision > b.revision or (a.revision == b.revision and (a.group else "") > (b.group else ""))
}

// The lineage of each opinion that names a group.
pub spec fn counted(find: Find, family: Tree) -> [Lineage] {
  lineages_of(find.opinions.values(), family)
}

spec fn lineages_of(opinions: [Opinion], family: Tree) -> [Lineage] {
  opinions.filter(opinion => opinion.group is not none).map(opinion => named_by(opinion, family))
}

// The empty lineage is for opinions that `Find.lineages` skips or panics on.
pub spec fn named_by(opinion: Opinion, family: Tree) -> Lineage {
  if opinion.group is some(group) and family.groups.get(group) is some(lineage) {
    lineage
  } else {
    Frozen.of(List<Name>())
  }
}

// **Most specific.** A find's agreed group is one of the tree's. The branches that count the find
// are that group's, its parent's and so on up, and no others.
pub proof fn find_is_under_its_agreed_group(
  find: Find,
  family: Tree,
  quorum: Quorum,
  branch: Name,
) {
  require family.groups.has(branch)
  claim if find.lineages(family) returns opinions {
    agreed = agreed_group(opinions, quorum)
    is_in_branch = has_enough_support(family.groups[branch], opinions, quorum)
    match agreed.last() {
      some(name) => family.groups.has(name) and is_in_branch == family.is_within(name, branch)
      none => not is_in_branch
    }
  }

  if find.lineages(family) returns opinions {
    agreed = agreed_group(opinions, quorum)
    if agreed.last() is some(name) {
      prove every opinion in opinions { is_rooted(opinion, family.groups) }
      prove opinions.any(opinion => opinion.starts_with(agreed))
      prove family.groups.get(name) is some(lineage) and lineage == agreed
      tree.lineages_follow_parents(family, name, branch)
    }
  }
}

// **Any order.** Finds with the same opinions have the same group and the same disputes, whichever
// sorter spoke first.
pub proof fn same_opinions_same_result(
  a: Find,
  b: Find,
  family: Tree,
  quorum: Quorum,
  branch: [Name],
) {
  require a.opinions == b.opinions
  claim if a.lineages(family) returns of_a {
    if b.lineages(family) returns of_b {
      agreed_group(of_a, quorum) == agreed_group(of_b, quorum)
        and is_disputed(branch, of_a) == is_disputed(branch, of_b)
    }
  }

  permutation_of_equal_maps(a.opinions, b.opinions)
  agreement.order_is_ignored(counted(a, family), counted(b, family), quorum)
}

// **Any order.** Swapping two arrivals leaves the same opinions, even if one sorter sent both.
pub fn arrivals_commute(find: Find, first: (Text, Opinion), second: (Text, Opinion)) -> Bool {
  claim result

  var in_order = copy find, swapped = copy find
  _ = in_order.record(first.0, first.1)
  _ = in_order.record(second.0, second.1)
  _ = swapped.record(second.0, second.1)
  _ = swapped.record(first.0, first.1)
  in_order.opinions == swapped.opinions
}
