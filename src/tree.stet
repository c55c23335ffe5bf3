// The family tree, which the operator supplies as an indented outline.
import ./names { Name }

// A group is known by its lineage: the names from the top of the tree down to its own. So one
// group is within another exactly when its lineage starts with the other's.
pub type Lineage = Frozen<List<Name>>

// The groups are in the outline's order.
pub type Tree { pub readonly groups: Map<Name, Lineage> }
  // Each group's lineage is its parent's lineage and then its own name.
  claim every name, lineage in @groups { lineage.last() == name and is_rooted(lineage, @groups) }

pub table Flaw | explanation: Literal {
  bad_name     | "a name is one word of up to 200 bytes, and is indented only by spaces"
  duplicate    | "the tree already has a group of this name"
  misaligned   | "this isn't indented like the other groups at its level"
  no_groups    | "the tree has no groups"
}

pub data BadTree { line_number: Int, flaw: Flaw }

// Each line names a group, and is indented further than its parent. A # begins a comment.
pub fn parse(outline: Str) -> Tree fails BadTree {
  var groups = Map<Name, Lineage>()

  // The latest group's lineage, and how far each name in it was indented.
  var lineage = List<Name>(), indents = List<Int>()

  for index, line in outline.trim_prefix("\u{feff}").lines() {
    invariant every name, known in groups { known.last() == name and is_rooted(known, groups) }
    invariant is_rooted(lineage, groups) and indents.size == lineage.size

    line_number = index + 1
    entry = line.cut('#').0.trim_end()
    if entry.is_empty() { continue }

    indent = entry.skip(0, " ")
    name = names.parse(entry[indent..]) else fail BadTree { line_number, flaw: :bad_name }
    if groups.has(name) { fail BadTree { line_number, flaw: :duplicate } }

    depth = indents.count(outer => outer < indent)
    if indents.get(depth) is some(sibling) and sibling != indent {
      fail BadTree { line_number, flaw: :misaligned }
    }

    lineage.truncate(depth)
    lineage.push(name)
    indents.truncate(depth)
    indents.push(indent)
    groups[name] = Frozen.of(lineage)
  }

  if groups.is_empty() { fail BadTree { line_number: 1, flaw: :no_groups } }
  Tree { groups }
}

// The broker checks each group as it's named, and each saved one when it starts.
pub fn Tree.lineage(self, group: Name) -> Lineage {
  claim @groups.get(group) == result

  @groups.get(group) else panic("the group has been checked")
}

// Returns a lineage's own name, or "-" if it's empty.
pub fn name_of(lineage: [Name]) -> Str { lineage.last() else "-" }

// ## Proofs

// Whether each name in `lineage` is a group, whose own lineage is this one as far as that name.
pub spec fn is_rooted(lineage: [Name], groups: Map<Name, Lineage>) -> Bool {
  every level in 0..lineage.size {
    groups.get(lineage[level]) is some(above) and above == lineage[..level + 1]
  }
}

// The group directly above this one, as TREE reports it.
spec fn Tree.parent(self, group: Name) -> Name? {
  lineage = try @groups.get(group)
  lineage.get(lineage.size - 2)
}

// Whether going up from `group`, one parent at a time, reaches `branch`.
pub spec fn Tree.is_within(self, group: Name, branch: Name) -> Bool {
  decreases @groups.get(group)?.size else 0

  group == branch or (@parent(group) is some(above) and @is_within(above, branch))
}

// The other proofs compare lineages. This says that they're then about the tree's branches.
pub proof fn lineages_follow_parents(family: Tree, group: Name, branch: Name) {
  require family.groups.has(group), family.groups.has(branch)
  claim family.groups[group].starts_with(family.groups[branch]) == family.is_within(group, branch)
}
