// Who has been sent for which find. Holds aren't saved, so they never wait for the disk.
import ./names { Name }
import ./site { Site }
import ./state { State }
import ./tree { Lineage }
import ./waiting { is_waiting }

// One of a member's connections.
pub data Holder { connection: Int, sorter: Text }

// A hold ends when its sorter's statement starts to count, which is a moment that only the store
// knows. So it isn't removed then. Instead it only stands while the find is new to the sorter,
// which is never true again, since no opinion or withdrawal is ever dropped.
pub type Holds { given: Map<Name, Holder> = Map(), connections: Int = 0 }

pub fn Holds.new() -> Holds { Holds {} }

// Returns a number that no other connection has had.
pub fn Holds.join(edit self) -> Int {
  @connections += 1
  @connections
}

pub fn Holds.snapshot(self) -> Holds { self }

pub fn Holds.holder_of(self, label: Name, state: State) -> Holder? {
  holder = try @given.get(label)
  if state.finds.read(label, find => find.opinions.has(holder.sorter)) == true { return none }
  holder
}

pub fn Holds.is_holding(self, connection: Int, state: State) -> Bool {
  @given.any((label, holder) => {
    holder.connection == connection and @holder_of(label, state) is not none
  })
}

// The first waiting find that nobody holds, and that's new to this sorter.
pub fn Holds.choose(self, sorter: Str, branch: Lineage?, state: State, site: Site) -> Name? {
  var first: Name? = none, fewest = 0

  // The labels come in order, so a later find is only ahead if fewer have seen it. That's tested
  // first, since it spares most finds from having their opinions weighed.
  for row in state.finds.all() {
    seen_by = row.read(find => find.opinions.size)
    if first is not none and seen_by >= fewest { continue }
    is_wanted = row.read(find => {
      not find.opinions.has(sorter) and is_waiting(find.lineages(site.tree), branch, site.quorum)
    })

    if is_wanted and @holder_of(row.key(), state) is none {
      if seen_by == 1 { return row.key() }  // No waiting find has been seen by fewer.
      first = row.key()
      fewest = seen_by
    }
  }

  first
}

pub fn Holds.give(edit self, label: Name, holder: Holder) { @given[label] = holder }

pub fn Holds.release(edit self, connection: Int) {
  @given.retain((_, holder) => holder.connection != connection)
}
