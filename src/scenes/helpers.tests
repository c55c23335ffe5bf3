// What the scenes share. A scene runs the real main on a simulated network, disk and clock.
import sim
import tasks
import server/scenarios {
  checkpoint, close, kill, power_loss, program_is_running, run_command, send_sigterm, start, wait,
  write_bytes, write_bytes_until, write_file,
}
import ../main
import ../model { Group, Specialist, Tray }
import ../samples

// ## Starting and stopping

const arguments = "--listen 127.0.0.1:8090 --tree tree.txt --members members.txt"

pub const members_file = """
  ana 1 the-secret-token-of-ana
  ben 1 the-secret-token-of-ben
  cam 1 the-secret-token-of-cam
  dee 1 the-secret-token-of-dee
  sue 0 the-secret-token-of-sue
  tom 0 the-secret-token-of-tom
  """

pub fn with_server(flags: Str = "", scenario: fn()) {
  scenarios.run(
    main.main,
    settings: "{arguments} {flags}".words().list(),
    files: [("members.txt", members_file), ("tree.txt", samples.outline)],
    scenario,
  )
}

const example_tree: [u8] = embed "../../example/tree.txt"

// Runs a scene with README.md's tree and its names, so the third sorter is cy.
pub fn with_example_dig(scenario: fn()) {
  with_server(() => {
    write_file("tree.txt", example_tree.utf8_lossy())
    start_with_members(members_file.replace("cam", "cy"))
    scenario()
  })
}

pub type Ending = shutdown | crash | power_cut

// Stops the server, and closes these people's connections.
pub fn stop(ending: Ending, people: [Str]) {
  match ending {
    :shutdown => send_sigterm()
    :crash => kill()
    :power_cut => power_loss()
  }

  for name in people { close(name) }
}

// Like `start`, each of these first stops the server if it's running.
pub fn start_with_members(members: Str) {
  write_file("members.txt", members)
  start([])
}

pub fn start_with_quorum(quorum: Int) {
  start("{arguments} --quorum {quorum}".words().map(word => "{word}"))
}

// Replaces one of the server's files, and returns why it then won't start.
pub fn complaint_about(file: Str, contents: Str) -> Text {
  if program_is_running() { send_sigterm() }
  write_file(file, contents)
  since = checkpoint()
  ended = run_command(arguments)
  expect ended.exit_code == 2 and not ended.stdout.contains("listening")
  expect since.places_reached("secret-token").is_empty()
  ended.stderr
}

// Whether the complaint is that this sorter, who has an opinion of this find, is missing.
pub fn asks_for(complaint: Str, sorter: Str, find: Str) -> Bool {
  complaint.contains("no {sorter}, who has an opinion of {find}: put the name back")
}

// ## Talking

// Sends text on the named connection, which stays open, and returns what arrives within a second.
pub fn exchange(connection: Str, text: Str) -> Text {
  write_bytes(connection, text, 1s).bytes().utf8_lossy().trim_end()
}

pub fn send(connection: Str, line: Str) -> Text { exchange(connection, "{line}\n") }

pub fn receive(connection: Str) -> Text { exchange(connection, "") }

// Sends these lines, and reads on through any pause until each has its reply.
pub fn send_and_await(connection: Str, lines: [Text]) -> Text {
  answer = write_bytes_until(connection, "{lines.join("\n")}\n", 10s, so_far => {
    text = so_far.bytes().utf8_lossy()
    text.ends_with("\n") and text.count("OK") + text.count("ERR ") >= lines.size
  })

  answer.bytes().utf8_lossy().trim_end()
}

// Runs the lines at about the same time, each on its own connection, and returns their replies.
pub fn send_at_once(lines: [(Str, Str)]) -> List<Text> {
  simulate(only: [], () => tasks.map(lines, ((connection, line)) => {
    wait(Duration.from_ms(Sim.below(4)))
    send(connection, line)
  }))
}

// Opens these connections. Each name begins with its owner's, as "ana" and "ana again" do.
pub fn log_in(connections: [Str]) {
  for connection in connections {
    owner = connection.cut(' ').0
    expect send(connection, "LOGIN the-secret-token-of-{owner}").starts_with("OK ")
  }
}

// Has each sorter give this opinion, as in "f1 mussel".
pub fn identify(sorters: [Str], opinion: Str) {
  for sorter in sorters { expect send(sorter, "IDENTIFY {opinion}").starts_with("OK ") }
}

// Has a sorter identify each of these finds, a hundred at a time.
pub fn identify_labels(sorter: Str, labels: [Text], group: Str) {
  for some_labels in labels.chunks(100) {
    lines = some_labels.map(label => "IDENTIFY {label} {group}")
    replies = send_and_await(sorter, lines).lines().count(reply => reply.starts_with("OK "))
    expect replies == lines.size
  }
}

// Subscribes on the named connection, and returns the notices in the listing.
pub fn subscribe(edit specialist: Specialist, name: Str, branch: Group) -> Text {
  specialist.trays[branch] = Tray {}
  answer = send_and_await(name, ["SUBSCRIBE {branch.name}"])
  (listing, rest) = answer.cut_text("OK ")
  specialist.hear(listing)
  (count, later_notices) = (rest else panic("no reply")).cut('\n')
  expect count == "{specialist.trays[branch].inside.size}"
  specialist.hear(later_notices else "")
  listing
}

// Pings on the named connection, and returns the notices that come before the reply.
pub fn ping(edit specialist: Specialist, name: Str) -> Text {
  answer = send(name, "PING")
  notices = answer.strip_suffix("OK") else panic("no reply")
  specialist.hear(notices)
  notices
}

// ## Long listings

// Long labels make a listing of this many finds far more than a connection holds.
pub const long_listing = 600

pub fn long_label(number: Int) -> Text { "{number}".pad_start(200, '0') }

// Has a sorter identify the finds with these numbers, under their long labels.
pub fn identify_all(sorter: Str, numbers: [Int], group: Str) {
  identify_labels(sorter, numbers.map(number => long_label(number)), group)
}

// The numbers from 1 to `count`.
pub fn first_finds(count: Int) -> List<Int> { List.filled_by(count, i => i + 1) }
