// Writes to a client.
import tasks
import server/listener { Connection, EndReason }

// Notices and listings are sent in batches of about this many bytes.
const batch_size = 16 << 10

// `Connection.send` holds its bytes back while more commands are waiting, and each of those may
// wait for the disk. A crash would then lose the confirmations of opinions that are already saved.
pub fn send(edit connection: Connection, text: Str) {
  claim if succeeds { Connection.flush returned _ }

  connection.send(text)
  connection.flush()
}

// Sends the batch if it's full, and gives the other connections their turn.
pub fn pace(edit connection: Connection, edit batch: Text) {
  if batch.size >= batch_size {
    send(edit connection, batch)
    batch.clear()
  }

  if not tasks.yield_now() { fail EndReason.aborted }
}
