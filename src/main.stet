// midden --listen HOST:PORT --tree FILE --members FILE [--quorum N] [--backlog N] [--data DIR]
//
// A broker that routes excavated finds to specialists. README.md describes the protocol.
import cli
import io
import net
import system
import tasks
import server/config
import server/listener
import server/saved_state
import ./agreement { Quorum }
import ./holds { Holds }
import ./members
import ./queue { Queue }
import ./second_looks { SharedHolds, SharedQueue }
import ./site { Site }
import ./state { Backlog, database, State }
import ./talk
import ./tree { Tree }
import ./wire

// Every save is made by `publish` or `relabel`, and only `handle_connection` leads to them. So the
// claims on those three functions cover every save.
claim never uses saved_state.Database.change except [talk.publish, talk.relabel]
claim never uses talk.publish except [talk.handle_connection]
claim never uses talk.relabel except [talk.handle_connection]

// **Members only.** Nobody is served unless every saved opinion that counts is a member's.
claim before serve(_, site) {
  any check_saved_opinions(saved, _) returned _ { saved.counts_only(site.members.names) }
}

claim never uses talk.handle_connection except [serve]

// **Second looks.** There's no other way to come to hold a find.
claim never uses SharedHolds.give except [second_looks.Seat.next]

// No reply or notice is held back for a later one.
claim never uses listener.Connection.send except [wire.send]

data Options is cli.Cli {
  listen: net.Address,         // where sorters and specialists connect
  tree: cli.File,              // the family tree, as an indented outline
  members: cli.File,           // each person's name, role and token
  quorum: Quorum = 2,          // the fewest opinions that can place a find in a group
  backlog: Backlog = 100_000,  // how many changes a subscriber may fall behind
  data: cli.File?,             // the folder that holds the opinions (data by default)
}

fn load_tree(file: Path) -> Tree {
  outline = io.read_text(file) catch e { fail config.exit_error(2, "{e}") }
  tree.parse(outline) catch e {
    fail config.exit_error(2, "{file}, line {e.line_number}: {e.flaw.explanation}")
  }
}

// The members and the tree may have been revised since the last run. Ignoring an opinion would
// quietly reroute its find, so the operator has to put its sorter or its group back.
fn check_saved_opinions(saved: State, site: Site) {
  // A name that's gone may be someone who's now called something else, and would count twice.
  if saved.find_outsider(site.members.names) is some((sorter, find)) {
    fail config.exit_error(
      2,
      "the members file has no {sorter}, who has an opinion of {find}: put the name back",
    )
  }

  for row in saved.finds.all() {
    for sorter, opinion in row.value().opinions {
      if opinion.group is some(group) and not site.tree.groups.has(group) {
        fail config.exit_error(2, "the tree has no {group}, which {sorter} named for {row.key()}")
      }
    }
  }
}

fn serve(address: net.Address, site: Site) {
  has_listened = listener.serve(
    address.host,
    address.port,
    talk.options,
    port => Console.line("listening on {address.line_with_port(port)}"),
    connection => talk.handle_connection(edit connection, site),
    talk.send_goodbye,
  )
  if not has_listened { tasks.quit(1) }
}

// The exit code is 2 for a bad option or file, 3 if the data is in use, 4 if it's damaged, and 1
// for any other failure.
fn main() {
  system.private_file_modes()  // so that this machine's other users can't read what it saves
  options = cli.read<Options>("midden")
  site = Site {
    members: members.load(options.members.path()),
    tree: load_tree(options.tree.path()),
    quorum: options.quorum,
    backlog: options.backlog,
  }

  folder: Path = options.data?.path() else "data"
  with saved_state.Store = database.open_in(folder), SharedHolds = Holds() {
    check_saved_opinions(database.state(), site)
    with SharedQueue = Queue(database.state(), site.tree, site.quorum) {
      database.upkeep().run(() => serve(options.listen, site))
    }
  }
}
