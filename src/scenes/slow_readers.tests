// Scenes in which a client stops reading partway through a list, or through its notices.
import runtime
import server/scenarios { wait, write_bytes }
import ./helpers {
  first_finds, identify_all, log_in, long_label, long_listing, receive, send, with_server,
}

with scenarios

// Each of the things that can be too long for a connection to take at once. With this quorum, Ana's
// opinions alone put the finds in the branch, or else leave them waiting.
table Reading   | quorum: Int {
  branch        | 1
  waiting_finds | 2
  notices       | 2
}

// Once Ana has identified a long listing's finds as snapper, has Sue fall silent partway through
// reading about them. Returns all of the lines that she's owed.
fn stall(reading: Reading) -> List<Text> {
  numbers = first_finds(long_listing)
  entries = numbers.map(number => "ENTER fish {long_label(number)} snapper {number}")
  (command, lines) = match reading {
    :branch => ("SUBSCRIBE fish\n", entries)
    :waiting_finds => ("WAITING\n", numbers.map(number => "FIND {long_label(number)} - -"))
    :notices => {
      expect send("sue", "SUBSCRIBE fish") == "OK 0"
      identify_all("ben", numbers, "snapper")
      return entries
    }
  }

  expect write_bytes("sue", command, 0s).bytes().is_empty()
  wait(1s)
  lines + ["OK 600"]
}

// ## Falling behind

test "a specialist who stops reading holds up nobody, and is cut off before missing a notice" {
  with_server("--quorum 1 --backlog 20", () => {
    log_in(["ana", "sue", "tom"])
    for name in ["sue", "tom"] { expect send(name, "SUBSCRIBE fish") == "OK 0" }

    // Long labels soon fill Sue's connection.
    labels = List.filled_by(600, i => long_label(i))
    notices = List.filled_by(600, i => "ENTER fish {labels[i]} snapper {i + 1}")
    for first in 0..600 by 50 {
      lines = labels[first..first + 50].map(label => "IDENTIFY {label} snapper")
      expect send("ana", lines.join("\n")) == List.filled(50, "OK 1").join("\n")
      expect receive("tom") == notices[first..first + 50].join("\n")
    }

    heard = receive("sue")
    expect heard == "{notices[..heard.count("\n")].join("\n")}\nBYE behind"
  })
}

test "opinions that arrive in the middle of a long listing are told after it, once and in order" {
  with_server("--quorum 1", () => {
    log_in(["ana", "ben", "sue"])
    identify_all("ana", first_finds(long_listing), "snapper")
    expect send("sue", "SUBSCRIBE bivalve") == "OK 0"
    listing = stall(:branch)

    // Each of these touches one find that the listing has passed, and one that it has yet to reach.
    identify_all("ana", [1, 600], "pipi")
    identify_all("ana", [0, 601], "fish")
    identify_all("ben", [2, 599], "limpet")
    identify_all("ana", [600, 1], "snapper")

    later_notices = [
      ("ENTER bivalve", 1, "pipi 1"),
      ("LEAVE fish", 1, "pipi 599"),
      ("ENTER bivalve", 600, "pipi 2"),
      ("LEAVE fish", 600, "pipi 598"),
      ("ENTER fish", 0, "fish 599"),
      ("ENTER fish", 601, "fish 600"),
      ("LEAVE fish", 2, "- 599"),
      ("DISPUTE fish", 2, "- 599"),
      ("LEAVE fish", 599, "- 598"),
      ("DISPUTE fish", 599, "- 598"),
      ("LEAVE bivalve", 600, "snapper 1"),
      ("ENTER fish", 600, "snapper 599"),
      ("LEAVE bivalve", 1, "snapper 0"),
      ("ENTER fish", 1, "snapper 600"),
    ].map(((event, number, rest)) => "{event} {long_label(number)} {rest}")
    expect send("sue", "PING") == (listing + later_notices + ["OK"]).join("\n")
  })
}

// This also shows that the listing above really does stall.
test "a listing that falls more than the backlog behind ends in a goodbye, and never a wrong count" {
  changes = each(20, 21)
  with_server("--quorum 1 --backlog 20", () => {
    log_in(["ana", "ben", "sue"])
    identify_all("ana", first_finds(long_listing), "snapper")
    expect send("sue", "SUBSCRIBE bivalve") == "OK 0"
    listing = stall(:branch)
    identify_all("ana", List.filled_by(changes, i => 600 - i), "limpet")

    departures = List.filled_by(changes, i => "LEAVE fish {long_label(600 - i)} limpet {599 - i}")
    ending: List<Text> = if changes <= 20 { departures } else { ["BYE behind"] }
    expect receive("sue") == (listing + ending).join("\n")
  })
}

// ## Short memory

// Has Ana say again what she has already said, which causes no notice.
fn repeat_opinions(count: Int) { identify_all("ana", first_finds(count), "snapper") }

fn run_short_of_memory() {
  runtime.simulate_memory_shortage(true)
  wait(2s)
  runtime.simulate_memory_shortage(false)
}

test "when memory is short, a slow reader in a busy dig is cut off between lines, and nobody else" {
  reading = each(Reading.all)
  with_server("--quorum {reading.quorum}", () => {
    log_in(["ana", "ben", "sue", "tom"])
    expect send("tom", "SUBSCRIBE limpet") == "OK 0"
    identify_all("ana", first_finds(long_listing), "snapper")
    lines = stall(reading)
    repeat_opinions(101)
    run_short_of_memory()

    heard = receive("sue")
    expect heard.count("\n") < long_listing
    expect heard == "{lines[..heard.count("\n")].join("\n")}\nBYE behind"
    for name in ["ana", "ben", "tom"] { expect send(name, "PING") == "OK" }
  })
}

test "a slow reader is told everything if the dig is quiet, or if there's enough memory" {
  (reading, changes, is_short) = each(
    (Reading.branch, 100, true),
    (Reading.waiting_finds, 100, true),
    (Reading.branch, 101, false),
    (Reading.waiting_finds, 101, false),
    (Reading.notices, 101, false),
  )
  with_server("--quorum {reading.quorum}", () => {
    log_in(["ana", "ben", "sue"])
    identify_all("ana", first_finds(long_listing), "snapper")
    lines = stall(reading)
    repeat_opinions(changes)
    if is_short { run_short_of_memory() }
    expect send("sue", "PING") == (lines + ["OK"]).join("\n")
  })
}
