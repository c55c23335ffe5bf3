// The commands with which people find out what needs another look.
import server/listener { Connection }
import ./agreement { agreed_group }
import ./site { Site }
import ./state { State }
import ./tree { Lineage, name_of }
import ./waiting { is_waiting }
import ./wire

// Sends a line for each waiting find, and returns how many there are.
pub fn list(edit connection: Connection, site: Site, state: State, branch: Lineage?) -> Int {
  var count = 0, batch = ""

  // The table is in the order of its labels, so a pass for each number of sorters gives the whole
  // order. Sorting would keep a copy of the list for each client, however slowly it reads.
  var sorters = 1
  loop {
    var next_sorters: Int? = none
    for row in state.finds.all() {
      seen_by = row.read(find => find.opinions.size)
      if seen_by > sorters { next_sorters = min(seen_by, next_sorters else seen_by) }
      if seen_by == sorters {
        opinions = row.read(find => find.lineages(site.tree))
        if is_waiting(opinions, branch, site.quorum) {
          batch.add("FIND {row.key()} {name_of(agreed_group(opinions, site.quorum))} -\n")
          count += 1
        }
      }

      wire.pace(edit connection, edit batch)
    }

    sorters = next_sorters else break
  }

  wire.send(edit connection, batch)
  count
}
