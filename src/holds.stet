// Who has been sent for which find. Holds aren't saved, so they never wait for the disk.
import ./finds { Find }
import ./names { Name }
import ./site { Site }
import ./state { State }
import ./tree { Lineage }
import ./waiting { is_waiting }

// One of a member's connections.
pub data Holder { connection: Int, sorter: Text }

// A hold ends when its sorter's statement starts to count, which is a moment that only the store
// knows. So it isn't removed then. Instead it only stands while the find is new to the sorter,
// which is never true again, since no opinion or withdrawal is ever dropped.
pub type Holds { given: Map<Name, Holder> = Map(), connections: Int = 0 }

pub fn Holds.new() -> Holds { Holds {} }

// Returns a number that no other connection has had.
pub fn Holds.join(edit self) -> Int {
  claim result == @connections and result > old @connections and identical(@given, old @given)

  @connections += 1
  @connections
}

pub fn Holds.snapshot(self) -> Holds { self }

pub fn Holds.holder_of(self, label: Name, state: State) -> Holder? {
  // **Holds.** A hold stands just until its sorter has identified or withdrawn the find.
  claim result == match @given.get(label) {
    some(holder) if state.opinion_of(label, holder.sorter) is none => holder
    else => none
  }

  holder = try @given.get(label)
  if state.finds.read(label, find => find.opinions.has(holder.sorter)) == true { return none }
  holder
}

pub fn Holds.is_holding(self, connection: Int, state: State) -> Bool {
  claim result == any label: Name { @holder_of(label, state)?.connection == connection }

  @given.any((label, holder) => {
    holder.connection == connection and @holder_of(label, state) is not none
  })
}

// The first waiting find that nobody holds, and that's new to this sorter.
pub fn Holds.choose(self, sorter: Str, branch: Lineage?, state: State, site: Site) -> Name? {
  // **Second looks.** It's the first that can be given, and none only if none can.
  claim if result is some(label) { @can_give(label, sorter, branch, state, site) }
  claim every other: Name {
    if @can_give(other, sorter, branch, state, site) {
      result is some(label) and not is_ahead(other, label, state)
    }
  }

  // Nobody is sent for a find that someone else has gone for, or that they've already seen.
  claim if result is some(label) {
    @holder_of(label, state) is none and state.opinion_of(label, sorter) is none
  }

  // Everyone else waits for this, so it mustn't weigh opinions to learn which finds are waiting.
  claim never uses Find.lineages

  var first: Name? = none, fewest = 0

  // The labels come in order, so a later find is only ahead if fewer have seen it. That's tested
  // first, since it spares most finds from having their opinions weighed.
  for row in state.finds.all() {
    invariant if first is some(label) {
      fewest == state.finds.row(label)?.opinions.size
        and every later: Name { _rest.rows_left().get(later) is none or label < later }
    }

    invariant every other: Name {
      if _rest.rows_left().get(other) is none and @can_give(other, sorter, branch, state, site) {
        first is some(label) and not is_ahead(other, label, state)
      }
    }

    seen_by = row.read(find => find.opinions.size)
    if first is not none and seen_by >= fewest { continue }
    is_wanted = row.read(find => {
      not find.opinions.has(sorter) and is_waiting(find.lineages(site.tree), branch, site.quorum)
    })

    if is_wanted and @holder_of(row.key(), state) is none {
      if seen_by == 1 { return row.key() }  // No waiting find has been seen by fewer.
      first = row.key()
      fewest = seen_by
    }
  }

  first
}

pub fn Holds.give(edit self, label: Name, holder: Holder) {
  claim @given.get(label) == holder and @connections == old @connections
  claim every other: Name {
    other == label or @given.get(other) == (old @given).get(other)
  }

  @given[label] = holder
}

pub fn Holds.release(edit self, connection: Int) {
  // It ends this connection's hold, and no other's.
  claim every label: Name {
    held = (old @given).get(label)
    @given.get(label) == if held?.connection == connection { none } else { held }
  }

  claim @connections == old @connections

  @given.retain((_, holder) => holder.connection != connection)
}

// ## Proofs

spec fn Holds.can_give(
  self,
  label: Name,
  sorter: Str,
  branch: Lineage?,
  state: State,
  site: Site,
) -> Bool {
  state.finds.row(label) is some(find)
    and is_waiting(find.lineages(site.tree), branch, site.quorum)
    and not find.opinions.has(sorter)
    and @holder_of(label, state) is none
}

// The order of waiting finds: the fewest sorters first, and then by label.
spec fn is_ahead(a: Name, b: Name, state: State) -> Bool {
  (of_a, of_b) =
    (state.finds.row(a)?.opinions.size else 0, state.finds.row(b)?.opinions.size else 0)
  of_a < of_b or (of_a == of_b and a < b)
}
