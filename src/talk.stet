// Handles one connection. An opinion is confirmed only once it's on disk.
import error
import net
import server/listener
import server/rules
import server/saved_state
import ./agreement { agreed_group }
import ./feed { Feed, FellBehind }
import ./finds { Opinion, Revision }
import ./members { Member, Members }
import ./names { Name }
import ./protocol { max_line_size }
import ./refusal { Refusal }
import ./second_looks { Seat, SharedQueue }
import ./site { Site }
import ./state { database, State, Statement }
import ./tree { name_of }
import ./wire

pub const options: listener.Options = listener.Options {
  idle_timeout: 30s,  // This is the time to log in.
  read_timeout: 60s,
  write_timeout: wire.write_timeout,
  shutdown_timeout: 4s,
  files_per_connection: 0,
  memory_per_connection: 64 << 10,
}

pub fn handle_connection(edit connection: listener.Connection, site: Site) {
  // **Nobody else.** An opinion is recorded only under the name of the sorter who logged in.
  claim before State.apply(_, sorter, _, _) {
    any Members.log_in(_, _, _) returned member { member.is_sorter and member.name == sorter }
  }

  // Opinions and counts go by the same tree.
  claim before State.apply(_, _, _, family) { identical(family, site.tree) }
  claim before Feed.subscribe(_, _, given, _, _) {
    identical(given.tree, site.tree) and given.quorum == site.quorum
  }

  // A stranger is shown nothing that's saved.
  claim before saved_state.Database<State>.state(_) { Members.log_in returned _ }

  // **Slow readers.** An old state takes more memory with every change, and `wire.send` waits for
  // as long as a client goes on reading. So only these two have a state, and neither may call that.
  claim never uses saved_state.Database.state except [respond, Feed.read_line]

  connection.mark_idle()  // A shutdown doesn't wait for a connection that is between requests.
  first_line = connection.read_line(max_line_size)
  member = site.members.log_in(connection.socket, protocol.parse_login(first_line)) catch refusal {
    // The client may be speaking another protocol, so its later lines mustn't be read.
    return wire.send(edit connection, "ERR {refusal.name}\n")
  }

  role = if member.is_sorter { "sorter" } else { "specialist" }
  wire.send(edit connection, "OK {member.name} {role}\n")

  // A specialist may only listen. TCP keepalive drops one whose link has died.
  connection.idle_timeout = forever
  serve_member(edit connection, site, member) catch failure {
    match failure {
      FellBehind {} => {}
      wire.TooSlow { unsent } => wire.send(edit connection, unsent)
      listener.EndReason(reason) => fail reason
    }

    wire.send(edit connection, "BYE behind\n")
  }
}

fn serve_member(edit connection: listener.Connection, site: Site, member: Member) {
  var feed = Feed()
  seat = Seat()
  loop {
    line = feed.read_line(edit connection)
    reply = respond(edit connection, edit feed, seat, site, member, line) catch Refusal(refusal) {
      "ERR {refusal.name}"
    }

    wire.send(edit connection, "{reply}\n")
  }
}

fn respond(
  edit connection: listener.Connection,
  edit feed: Feed,
  seat: Seat,
  site: Site,
  member: Member,
  line: [u8],
) -> Text {
  claim never uses wire.send

  // Every change comes from a command, so this keeps the queue from falling far behind.
  state = database.state()
  SharedQueue.catch_up(state, site.tree, site.quorum)

  // A reply comes after the notices for everything that was confirmed before its command.
  feed.catch_up(edit connection, state)

  match protocol.parse_command(line) {
    :publish(statement) => publish(site, member, statement)
    :relabel(wrong, right) => relabel(site, member, wrong, right)
    :subscribe(group) => "OK {feed.subscribe(edit connection, site, state, group)}"
    :unsubscribe(group) => {
      feed.unsubscribe(group)
      "OK"
    }
    :show(find) => describe(site, state, find)
    :waiting(group) => "OK {second_looks.list(edit connection, edit feed, site, group)}"
    :next(group) => "OK {seat.next(site, member, group) else "-"}"
    :release => {
      seat.release(member)
      "OK"
    }
    :tree => list_groups(site)
    :ping => "OK"
  }
}

fn describe(site: Site, state: State, label: Name) -> Text fails Refusal {
  find = state.finds.get(label) else fail Refusal.no_such_find
  var reply = ""
  for entry in find.opinions.entry_list().sorted_by(entry => entry.key[..]) {
    Opinion { group, revision } = entry.value
    reply.add("OPINION {entry.key} {group else "-"} {revision}\n")
  }

  reply + "OK {name_of(agreed_group(find.lineages(site.tree), site.quorum))}"
}

fn list_groups(site: Site) -> Text {
  var reply = ""
  for name, lineage in site.tree.groups {
    reply.add("GROUP {name} {name_of(lineage[..lineage.size - 1])}\n")
  }

  reply + "OK"
}

fn publish(site: Site, member: Member, statement: Statement) -> Text fails Refusal {
  // **Never lost.** The sorter gets an OK only after the store has said that the change is on disk.
  claim if succeeds {
    any saved_state.Database<State>.change<Revision>(_, _) returned revision {
      result == "OK {revision}"
    }
  }

  // That change recorded the statement, so a refusal can't be passed off as an OK.
  claim if succeeds {
    any State.record(_, _, _, _, _) returned revision { result == "OK {revision}" }
  }

  claim before State.record(_, sorter, recorded, family, _) {
    member.is_sorter
      and sorter == member.name
      and recorded == statement
      and identical(family, site.tree)
      and if recorded.group is some(group) { family.groups.has(group) }
  }

  member.check_sorter()
  if statement.group is some(group) { site.check_group(group) }
  save(state => state.record(member.name, statement, site.tree, site.backlog))
}

// The opinion is looked up and moved in one change, so that neither a crash nor the sorter's other
// connections can come in between.
fn relabel(site: Site, member: Member, wrong: Name, right: Name) -> Text fails Refusal {
  // **Never lost.** The sorter gets an OK only once the move has been made and is on disk.
  claim if succeeds {
    any saved_state.Database<State>.change<Revision>(_, _) returned revision {
      result == "OK {revision}"
    }
  }

  claim if succeeds {
    any State.relabel(_, _, _, _, _, _) returned revision { result == "OK {revision}" }
  }

  // **Corrections.** It's one change, so the two labels are saved together or not at all.
  claim saved_state.Database<State>.change<Revision>.calls.size <= 1
  claim before State.relabel(_, sorter, from, to, family, _) {
    member.is_sorter
      and sorter == member.name
      and from == wrong
      and to == right
      and identical(family, site.tree)
  }

  member.check_sorter()
  save(state => state.relabel(member.name, wrong, right, site.tree, site.backlog))
}

// Makes one change to the state, and returns the reply once it's on disk.
fn save(make_edit: fn(edit State) -> Revision fails Refusal) -> Text fails Refusal {
  revision = database.change(
    rules.no_caller(),
    (state, _) => make_edit(edit state),
  ) catch error.Error(failure) {
    Log.line("can't save an opinion: {failure}")
    fail if failure.had_no_effect() { Refusal.try_later } else { Refusal.maybe_saved }
  }

  "OK {revision}"
}

// The listener calls this whenever a connection ends, unless handle_connection returned normally.
pub fn send_goodbye(socket: net.Conn, reason: listener.EndReason) {
  word = match reason {
    :full => "busy"
    :idle => "timeout"
    :draining => "shutdown"
    :too_long => "too_long"
    :stopped(_) | :closed | :aborted => return
  }

  _ = Net.write(socket, "BYE {word}\n")
}
