// A small tree for the tests.
import ./names { Name }
import ./tree { Lineage, Tree }

pub const outline = """
  shellfish
    bivalve
      mussel
      pipi
    limpet
  fish
    snapper
  """

pub fn family() -> Tree {
  tree.parse(outline) catch _ { panic("the outline is valid") }
}

pub fn lineage(group: Str) -> Lineage { family().lineage(Name(group)) }

// The groups are separated by spaces.
pub fn lineages(groups: Str) -> List<Lineage> { groups.words().map(group => lineage(group)) }
