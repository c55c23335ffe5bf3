// Writes to a client.
import server/listener { Connection }

// `Connection.send` holds its bytes back while more commands are waiting, and each of those may
// wait for the disk. A crash would then lose the confirmations of opinions that are already saved.
pub fn send(edit connection: Connection, text: Str) {
  claim if succeeds { Connection.flush returned _ }

  connection.send(text)
  connection.flush()
}
