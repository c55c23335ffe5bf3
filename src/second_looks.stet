// Lists and hands out the finds that need another look.
import server/listener { Connection }
import server/saved_state
import ./agreement { agreed_group }
import ./feed { Feed }
import ./holds { Holder, Holds }
import ./members { Member }
import ./names { Name }
import ./queue { Queue }
import ./refusal { Refusal }
import ./site { Site }
import ./state { database, State }
import ./tree { name_of }
import ./waiting { is_waiting }
import ./wire

pub shared port SharedHolds = Holds { join, snapshot, is_holding, give, release }

// A panic in a method that edits would end the broker. So the search only reads, and catching up
// only weighs opinions whose groups were checked when they were saved, or at the start.
pub shared port SharedQueue = Queue { catch_up, choose }

// A connection's number among the holders. However the connection ends, this ends its hold.
pub unique type Seat { connection: Int } cleanup SharedHolds.release(connection)

pub fn Seat.new() -> Seat { Seat { connection: SharedHolds.join() } }

// Ends this connection's hold, and has it hold the first find that it can be given.
//
// This mustn't wait, or two connections could choose the same find. It reads the state afresh,
// since the one that the command began with is out of date if its notices were slow to send.
pub fn Seat.next(self, site: Site, member: Member, group: Name?) -> Name? fails Refusal
    uses SharedHolds, SharedQueue, saved_state.Store.state {
  // **Second looks.** The choice is for this sorter and branch, once the old hold has ended.
  claim before SharedQueue.choose(sorter, branch, holds, state) {
    member.is_sorter
      and sorter == member.name
      and branch == (if group is some(name) { site.tree.groups.get(name) } else { none })
      and SharedHolds.release(connection: @connection) called
      and last saved_state.Database<State>.state(_) returned latest
      and identical(latest.value, state)
      and last SharedHolds.snapshot returned current
      and identical(current, holds)
  }

  // The queue has just caught up with that state.
  claim before SharedQueue.choose(_, _, _, state) {
    last SharedQueue.catch_up(followed, family, quorum) returned _
      and identical(followed, state)
      and identical(family, site.tree)
      and quorum == site.quorum
  }

  claim before SharedHolds.snapshot() { SharedHolds.release(connection: @connection) called }

  // The connection holds what was chosen, and that's the answer.
  claim before SharedHolds.give(label, holder) {
    holder == Holder { connection: @connection, sorter: member.name }
      and last SharedQueue.choose returned chosen
      and chosen == label
  }

  claim if succeeds {
    SharedHolds.give.calls.size == Int(result is not none)
      and last SharedQueue.choose returned chosen
      and chosen == result
  }

  // A refusal changes no hold.
  claim fails == (not member.is_sorter or (group is some(name) and not site.tree.groups.has(name)))
  claim if fails {
    SharedHolds.release never called and SharedHolds.give never called
  }

  member.check_sorter()
  branch = site.branch(group)
  SharedHolds.release(@connection)
  state = database.state()
  SharedQueue.catch_up(state, site.tree, site.quorum)
  label = try SharedQueue.choose(member.name, branch, SharedHolds.snapshot(), state)
  SharedHolds.give(label, Holder { connection: @connection, sorter: member.name })
  label
}

pub fn Seat.release(self, member: Member) fails Refusal {
  member.check_sorter()
  if not SharedHolds.is_holding(@connection, database.state()) { fail Refusal.not_holding }
  SharedHolds.release(@connection)
}

// Sends a line for each waiting find, and returns how many there are.
pub fn list(edit connection: Connection, edit feed: Feed, site: Site, group: Name?) -> Int {
  branch = site.branch(group)

  // The opinions and the holds are of one moment, and the notices are brought up to it.
  (state, holds) = (database.state(), SharedHolds.snapshot())
  feed.catch_up(edit connection, state)

  var count = 0, batch = ""

  // The table is in the order of its labels, so a pass for each number of sorters gives the whole
  // order. Sorting would keep a copy of the list for each client, however slowly it reads.
  var sorters = 1
  loop {
    var next_sorters: Int? = none
    for row in state.finds.all() {
      seen_by = row.read(find => find.opinions.size)
      if seen_by > sorters { next_sorters = min(seen_by, next_sorters else seen_by) }
      if seen_by == sorters {
        opinions = row.read(find => find.lineages(site.tree))
        if is_waiting(opinions, branch, site.quorum) {
          agreed = agreed_group(opinions, site.quorum)
          holder = holds.holder_of(row.key(), state)
          batch.add("FIND {row.key()} {name_of(agreed)} {holder?.sorter else "-"}\n")
          count += 1
        }
      }

      wire.pace(edit connection, edit batch, state)
    }

    sorters = next_sorters else break
  }

  wire.send_unless_too_slow(edit connection, batch, state)
  count
}
