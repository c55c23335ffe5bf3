// Who has been sent for which find. Holds aren't saved, so they never wait for the disk.
import ./names { Name }
import ./state { State }

// One of a member's connections.
pub data Holder { connection: Int, sorter: Text }

// A hold ends when its sorter's statement starts to count, which is a moment that only the store
// knows. So it isn't removed then. Instead it only stands while the find is new to the sorter,
// which is never true again, since no opinion or withdrawal is ever dropped.
pub type Holds { given: Map<Name, Holder> = Map(), connections: Int = 0 }

pub fn Holds.new() -> Holds { Holds {} }

// Returns a number that no other connection has had.
pub fn Holds.join(edit self) -> Int {
  claim result == @connections and result > old @connections and identical(@given, old @given)

  @connections += 1
  @connections
}

pub fn Holds.snapshot(self) -> Holds { self }

pub fn Holds.holder_of(self, label: Name, state: State) -> Holder? {
  // **Holds.** A hold stands just until its sorter has identified or withdrawn the find.
  claim result == match @given.get(label) {
    some(holder) if state.opinion_of(label, holder.sorter) is none => holder
    else => none
  }

  holder = try @given.get(label)
  if state.has_seen(holder.sorter, label) { return none }
  holder
}

pub fn Holds.is_holding(self, connection: Int, state: State) -> Bool {
  claim result == any label: Name { @holder_of(label, state)?.connection == connection }

  @given.any((label, holder) => {
    holder.connection == connection and @holder_of(label, state) is not none
  })
}

pub fn Holds.give(edit self, label: Name, holder: Holder) {
  claim @given.get(label) == holder and @connections == old @connections
  claim every other: Name {
    other == label or @given.get(other) == (old @given).get(other)
  }

  @given[label] = holder
}

pub fn Holds.release(edit self, connection: Int) {
  // It ends this connection's hold, and no other's.
  claim every label: Name {
    held = (old @given).get(label)
    @given.get(label) == if held?.connection == connection { none } else { held }
  }

  claim @connections == old @connections

  @given.retain((_, holder) => holder.connection != connection)
}
