// Writes to a client.
import net
import tasks
import server/config
import server/listener { Connection, EndReason }
import server/store
import ./state { database, State }

// How long a client may go without reading any of what's waiting for it.
pub const write_timeout = 60s

// Notices and listings are sent in batches of about this many bytes.
const batch_size = 16 << 10

// A state shares nearly all of its memory with one that's this many changes later.
const harmless_changes = 100

// The client kept the broker waiting with an old state when memory was short. It has been sent
// part of a batch, and this is the rest.
pub data TooSlow { unsent: List<u8> }

// `Connection.send` holds its bytes back while more commands are waiting, and each of those may
// wait for the disk. A crash would then lose the confirmations of opinions that are already saved.
pub fn send(edit connection: Connection, text: [u8]) {
  claim if succeeds { Connection.flush returned _ }

  connection.send(text)
  connection.flush()
}

// Sends text that was worked out from `state`, which the caller keeps in memory meanwhile. Rather
// than let that use up the memory that the sorters need, it fails, so that the caller lets go.
//
// It writes to the socket itself, because a `Connection` can't say how much of an interrupted write
// went out, and the rest has to be sent before the goodbye. This overtakes nothing, since only
// `send` writes through the connection, and that leaves nothing in its buffer.
pub fn send_unless_too_slow(edit connection: Connection, text: [u8], state: State) {
  socket = connection.socket
  :sent(at_once) = Net.write_some(socket, text) else fail EndReason.aborted
  if at_once == text.size { return }

  position = state.latest_change
  (outcome, later) = tasks.cancel_when(
    () => net.write_counted(socket, text[at_once..], write_timeout),
    () => wait_until_costly(position),
  )

  if outcome is :sent { return }
  if outcome is not :canceled or tasks.is_canceled() { fail EndReason.aborted }
  fail TooSlow { unsent: text[at_once + later..] }
}

// Waits until a state whose last change has this number is old, and memory is short. That's a
// little sooner than the store would begin to refuse opinions.
fn wait_until_costly(position: Int) {
  while database.state().latest_change - position <= harmless_changes
      or config.has_memory_for_growth() {
    // Memory can also run short while nothing is being saved.
    if store.on_sync.wait(1s) is not :woke | :timed_out { return }
  }
}

// Sends the batch if it's full, and gives the other connections their turn.
pub fn pace(edit connection: Connection, edit batch: Text, state: State) {
  if batch.size >= batch_size {
    send_unless_too_slow(edit connection, batch, state)
    batch.clear()
  }

  if not tasks.yield_now() { fail EndReason.aborted }
}
