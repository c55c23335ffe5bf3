// These tests run the real main on a simulated network, disk and clock.
import sim
import server/scenarios {
  checkpoint, close, count_writes_containing, kill, send_sigterm, set_disk_fault, start, wait,
  write_bytes, write_bytes_until, write_file,
}
import ./scenes/helpers {
  asks_for, complaint_about, Ending, exchange, identify, log_in, members_file, receive, send,
  start_with_members, start_with_quorum, stop, with_server,
}

with scenarios

// ## Logging in

test "a sorter may publish, and a specialist may not" {
  with_server(() => {
    expect send("ana", "LOGIN the-secret-token-of-ana") == "OK ana sorter"
    expect send("sue", "login the-secret-token-of-sue") == "OK sue specialist"
    expect send("ana", "IDENTIFY f1 mussel") == "OK 1"
    expect send("sue", "IDENTIFY f1 mussel") == "ERR not_a_sorter"
  })
}

test "a stranger is turned away, and their later lines aren't run" {
  with_server(() => {
    for (line, reply) in [("LOGIN guess", "bad_token"), ("IDENTIFY f1 mussel", "login_first")] {
      answer = write_bytes(line, "{line}\nLOGIN the-secret-token-of-ana\n", 1s)
      expect answer.bytes() == "ERR {reply}\n" and answer.is_closed()
    }
  })
}

test "no token, right or wrong, is sent to anyone, logged or saved" {
  with_server("--quorum 1", () => {
    since = checkpoint()
    log_in(["ana", "sue"])
    expect send("sue", "SUBSCRIBE fish") == "OK 0"
    expect send("ana", "IDENTIFY f1 snapper") == "OK 1"
    expect send("sue", "SHOW f1") == "ENTER fish f1 snapper 1\nOPINION ana snapper 1\nOK snapper"

    // A guess that's nearly right gets the same answer as any other.
    for (line, reply) in [
      ("LOGIN the-secret-token-of-an", "bad_token"),
      ("LOGIN the-secret-token-of-anaa", "bad_token"),
      ("LOGIN THE-SECRET-TOKEN-OF-ANA", "bad_token"),
      ("LOGIN ana the-secret-token-of-ana", "login_first"),
    ] {
      expect send(line, line) == "ERR {reply}"
    }

    expect send("sue", "LOGIN the-secret-token-of-ana") == "ERR unknown_command"
    expect send("sue", "IDENTIFY f1 pipi") == "ERR not_a_sorter"

    set_disk_fault(:full)
    expect send("ana", "IDENTIFY f2 snapper") == "ERR try_later"
    expect since.was_logged("can't save an opinion") and count_writes_containing("snapper") > 0
    expect since.places_reached("secret-token").is_empty()
    expect count_writes_containing("secret-token") == 0
  })
}

test "someone who hasn't logged in is dropped for silence, and a member isn't" {
  with_server(() => {
    log_in(["ana", "sue"])
    expect send("sue", "SUBSCRIBE fish") == "OK 0"
    expect receive("stranger") == ""
    wait(2m)
    expect receive("stranger") == "BYE timeout"
    expect send("sue", "PING") == "OK"
    expect send("ana", "IDENTIFY f1 mussel") == "OK 1"
  })
}

test "the server won't start if someone's role is unclear" {
  roles = each("ana 2 the-secret-token-of-ana\n", "{members_file}\nana 0 another-token-of-ana\n")
  with_server(() => {
    expect complaint_about("members.txt", roles).contains("needs one role")
  })
}

// ## The tree

test "a member can list the groups, and a sorter can name no other" {
  with_server(() => {
    log_in(["ana"])
    expect send("ana", "TREE") == """
      GROUP shellfish -
      GROUP bivalve shellfish
      GROUP mussel bivalve
      GROUP pipi bivalve
      GROUP limpet shellfish
      GROUP fish -
      GROUP snapper fish
      OK
      """
    expect send("ana", "IDENTIFY f1 Mussel") == "OK 1"
    expect send("ana", "IDENTIFY f1 moa") == "ERR no_such_group"
  })
}

test "the server won't start with a flawed tree, or one that lacks a group that someone named" {
  with_server(() => {
    log_in(["ana"])
    expect send("ana", "IDENTIFY f1 mussel") == "OK 1"
    expect complaint_about("tree.txt", "fish\n  fish\n").contains("line 2: the tree already has")
    expect complaint_about("tree.txt", "fish\n").contains("no mussel, which ana named for f1")
  })
}

// ## Opinions

test "only each sorter's latest opinion counts, however they spell the find" {
  with_server(() => {
    log_in(["ana", "ben", "sue"])
    expect send("sue", "SHOW f1") == "ERR no_such_find"
    for revision in 1..=2 { expect send("ben", "IDENTIFY f1 mussel") == "OK {revision}" }
    expect send("sue", "SHOW f1") == "OPINION ben mussel 2\nOK -"

    expect send("ana", "IDENTIFY F1 mussel") == "OK 1"
    expect send("sue", "SHOW f1") == "OPINION ana mussel 1\nOPINION ben mussel 2\nOK mussel"

    expect send("ben", "IDENTIFY f1 pipi") == "OK 3"
    expect send("sue", "SHOW f1") == "OPINION ana mussel 1\nOPINION ben pipi 3\nOK bivalve"
  })
}

test "a label that's pasted with an invisible character doesn't become another find" {
  with_server(() => {
    log_in(["ana"])
    for hidden in ["\u{fffc}", "\u{2800}", "\u{fff9}", "\u{16fe4}", "\u{1d159}"] {
      expect send("ana", "IDENTIFY f1{hidden} mussel") == "ERR bad_arguments"
    }
  })
}

test "an opinion that was held up on an old connection doesn't undo a later one" {
  with_server(() => {
    log_in(["ana"])
    expect send("old link", "LOGIN the-secret-token-of-ana") == "OK ana sorter"
    expect send("ana", "WITHDRAW f1 8") == "OK 8"
    expect send("old link", "IDENTIFY f1 mussel 7") == "ERR superseded"
    expect send("ana", "SHOW f1") == "OPINION ana - 8\nOK -"
    expect send("ana", "IDENTIFY f1 pipi") == "OK 9"
  })
}

test "of two opinions with one revision, the name that sorts last counts, and can be sent again" {
  with_server(() => {
    log_in(["ana"])
    expect send("ana", "WITHDRAW f1 5") == "OK 5"
    for group in ["mussel", "pipi", "pipi"] {
      expect send("ana", "IDENTIFY f1 {group} 5") == "OK 5"
    }

    for line in ["IDENTIFY f1 mussel 5", "WITHDRAW f1 5"] {
      expect send("ana", line) == "ERR superseded"
    }

    expect send("ana", "SHOW f1") == "OPINION ana pipi 5\nOK -"
  })
}

test "a withdrawn opinion doesn't count" {
  with_server(() => {
    log_in(["ana", "ben", "sue"])
    for sorter in ["ana", "ben"] { expect send(sorter, "IDENTIFY f1 mussel") == "OK 1" }
    expect send("sue", "WITHDRAW f1") == "ERR not_a_sorter"
    expect send("ben", "WITHDRAW f1") == "OK 2"
    expect send("sue", "SHOW f1") == "OPINION ana mussel 1\nOPINION ben - 2\nOK -"
  })
}

test "a restart weighs the saved opinions by the new tree and quorum" {
  with_server(() => {
    log_in(["ana"])
    expect send("ana", "IDENTIFY f1 pipi") == "OK 1"
    log_in(["ben"])
    expect send("ben", "IDENTIFY f1 bivalve") == "OK 1"

    write_file("tree.txt", "mollusc\n  bivalve\n    paphies\n      pipi\n")
    start_with_quorum(1)
    log_in(["sue"])
    expect send("sue", "SHOW f1") == "OPINION ana pipi 1\nOPINION ben bivalve 1\nOK pipi"
  })
}

// ## Changing the members

const first_team = """
  ana 1 the-secret-token-of-ana
  ben 1 the-secret-token-of-ben
  sue 0 the-secret-token-of-sue
  """

// The same file with another name on Ana's line. She keeps her token.
fn with_ana_as(name: Str) -> Text { first_team.replace("ana 1", "{name} 1") }

test "a sorter who is renamed or removed stops the broker from starting, and nothing is lost" {
  ending = each(Ending.all)
  team = each(with_ana_as("Ana"), with_ana_as("ana_k"), first_team.replace("ana 1", "# ana 1"))
  with_server(() => {
    start_with_members(first_team)
    log_in(["ana"])
    expect send("ana", "IDENTIFY f1 mussel") == "OK 1"
    stop(ending, ["ana"])
    expect asks_for(complaint_about("members.txt", team), "ana", "f1")

    start_with_members(first_team)
    log_in(["ana", "sue"])
    expect send("sue", "SHOW f1") == "OPINION ana mussel 1\nOK -"
    expect send("ana", "IDENTIFY f1 mussel") == "OK 2"
    expect send("sue", "SUBSCRIBE bivalve") == "OK 0"
  })
}

test "a missing sorter is reported even if their group is missing too" {
  with_server(() => {
    log_in(["ana"])
    expect send("ana", "IDENTIFY f1 mussel") == "OK 1"
    stop(:shutdown, ["ana"])
    write_file("tree.txt", "fish\n")
    expect asks_for(complaint_about("members.txt", with_ana_as("Ana")), "ana", "f1")
  })
}

test "a sorter can be retired, and can be renamed once every opinion is withdrawn" {
  with_server(() => {
    start_with_members(first_team)
    log_in(["ana", "ben"])
    for revision in 1..=2 { expect send("ana", "IDENTIFY f1 mussel") == "OK {revision}" }
    expect send("ben", "IDENTIFY f1 mussel") == "OK 1"

    // Once she's retired she can't speak, and her opinion still counts.
    stop(:shutdown, ["ana", "ben"])
    start_with_members(
      first_team.replace("1 the-secret-token-of-ana", "0 a-new-secret-token-of-ana")
    )
    expect send("old token", "LOGIN the-secret-token-of-ana") == "ERR bad_token"
    expect send("ana", "LOGIN a-new-secret-token-of-ana") == "OK ana specialist"
    expect send("ana", "WITHDRAW f1") == "ERR not_a_sorter"
    log_in(["sue"])
    expect send("sue", "SUBSCRIBE bivalve") == "ENTER bivalve f1 mussel 1\nOK 1"

    // Withdrawing one opinion of two isn't enough.
    stop(:shutdown, ["ana", "sue"])
    start_with_members(first_team)
    log_in(["ana"])
    expect send("ana", "IDENTIFY f2 fish") == "OK 1"
    expect send("ana", "WITHDRAW f1") == "OK 3"
    stop(:shutdown, ["ana"])
    expect asks_for(complaint_about("members.txt", with_ana_as("Ana")), "ana", "f2")

    start_with_members(first_team)
    log_in(["ana"])
    expect send("ana", "WITHDRAW f2") == "OK 2"
    stop(:shutdown, ["ana"])
    start_with_members(with_ana_as("Ana"))
    expect send("ana", "LOGIN the-secret-token-of-ana") == "OK Ana sorter"
    expect send("ana", "IDENTIFY f1 mussel") == "OK 1"
    expect send("ana", "SHOW f1")
      == "OPINION Ana mussel 1\nOPINION ana - 3\nOPINION ben mussel 1\nOK mussel"

    // Someone who never spoke may go, and anyone may join.
    start_with_members(
      with_ana_as("Ana").replace("sue 0 the-secret-token-of-sue", "cy 1 the-secret-token-of-cy")
    )
    log_in(["cy"])
    expect send("cy", "SUBSCRIBE mussel") == "ENTER mussel f1 mussel 1\nOK 1"
  })
}

// ## Races and failures

test "nobody hears of an opinion that couldn't be saved" {
  with_server("--quorum 1", () => {
    log_in(["ana", "sue"])
    expect send("sue", "SUBSCRIBE fish") == "OK 0"
    set_disk_fault(:full)
    expect send("ana", "IDENTIFY f1 snapper") == "ERR try_later"
    expect send("sue", "SHOW f1") == "ERR no_such_find"

    set_disk_fault(:ok)
    identify(["ana"], "f2 snapper")
    expect receive("sue") == "ENTER fish f2 snapper 1"
  })
}

test "an opinion that's still being saved isn't listed, and is announced once it's on disk" {
  with_server("--quorum 1", () => {
    log_in(["ana", "sue"])
    set_disk_fault(:slow(5s))
    expect send("ana", "IDENTIFY f1 snapper") == ""
    close("ana")
    expect send("sue", "SUBSCRIBE fish") == "OK 0"

    set_disk_fault(:ok)
    wait(10s)
    expect send("sue", "PING") == "ENTER fish f1 snapper 1\nOK"
  })
}

test "an upload that's interrupted has had each of its saved opinions confirmed" {
  ending = each(Ending.shutdown, Ending.crash)
  with_server("--quorum 1", () => {
    log_in(["ana"])
    set_disk_fault(:slow(200ms))
    lines = List.filled_by(100, i => "IDENTIFY f{i} snapper\n")
    expect write_bytes("ana", lines.join(""), 0s).bytes().is_empty()
    wait(5s)
    if ending is :shutdown { send_sigterm() } else { kill() }
    confirmed = receive("ana").count("OK 1")

    set_disk_fault(:ok)
    start([])
    log_in(["sue"])
    saved = send("sue", "SUBSCRIBE fish").count("ENTER")

    // Only the opinion that was being saved is in doubt.
    expect 20 <= saved < 100
    expect confirmed <= saved <= confirmed + 1
  })
}

type Request = identify | withdraw | subscribe | unsubscribe | show | waiting | tree | ping | typo

table line_for(request: Request) -> Str {
  :identify    => "IDENTIFY f1 snapper"
  :withdraw    => "WITHDRAW f1"
  :subscribe   => "SUBSCRIBE fish"
  :unsubscribe => "UNSUBSCRIBE fish"
  :show        => "SHOW f1"
  :waiting     => "WAITING"
  :tree        => "TREE"
  :ping        => "PING"
  :typo        => "HELLO"
}

// How many replies and notices come before the `nth` statement, counting the login's reply.
fn owed_before(nth: Int, requests: [Request]) -> (Int, Int) {
  var statements = 0, notices = 0, is_subscribed = false, is_fish = false
  for index, request in requests {
    if request is :identify | :withdraw {
      statements += 1
      if statements == nth { return (index + 1, notices) }
      notices += Int(is_subscribed and is_fish != (request is :identify))
      is_fish = request is :identify
    } else if request is :subscribe | :unsubscribe {
      notices += Int(request is :subscribe and not is_subscribed and is_fish)
      is_subscribed = request is :subscribe
    }
  }

  panic("more was saved than was sent")
}

type Seconds = Int where 1 <= it <= 20

test "whenever the broker crashes, a sorter has heard all that came before their last save" (
  requests: List<Request>,
  uptime: Seconds,
) {
  with_server("--quorum 1", () => {
    set_disk_fault(:slow(700ms), optional: true)
    lines = ["LOGIN the-secret-token-of-ana"] + requests.map(request => line_for(request))

    // Ana reads as she goes, since a crash may reset her connection and discard what's unread.
    answer = write_bytes_until("ana", "{lines.join("\n")}\n", 1s * uptime, _ => false)
    kill()
    heard = answer.bytes().utf8_lossy() + receive("ana")

    // Each statement that was saved has raised the revision by one.
    set_disk_fault(:ok)
    start([])
    log_in(["sue"])
    if send("sue", "SHOW f1").words().get(3)?.to_int() is some(saves) {
      (replies, notices) = owed_before(saves, requests)
      expect heard.count("OK") + heard.count("ERR ") >= replies
      expect heard.count("ENTER") + heard.count("LEAVE") >= notices
    } else {
      expect not requests.any(request => request is :identify | :withdraw)
    }
  })
}

// This runs many times, with a crash, a power loss, a full disk or a failed sync at each step.
test "whatever fails, an opinion that was confirmed or announced is kept" {
  with_server("--quorum 1", () => {
    log_in(["ana", "sue"])
    expect send("sue", "SUBSCRIBE fish") == "OK 0"
    reply = simulate(() => send("ana", "IDENTIFY f1 snapper"))

    // If Ana got no reply, a slow disk may still be saving her opinion.
    if reply.is_empty() { wait(10s) }
    heard = send("sue", "PING")

    log_in(["tom"])
    listing = send("tom", "SUBSCRIBE fish")
    if listing == "OK 0" {
      expect reply != "OK 1" and not heard.contains("ENTER")
    } else {
      expect listing == "ENTER fish f1 snapper 1\nOK 1" and reply != "ERR try_later"

      // If Sue is still connected, her count has kept up.
      expect heard != "OK"
    }
  })
}

// ## Connections

test "a member's typo is refused without ending their connection, unless it's too long to read" {
  with_server(() => {
    log_in(["ana", "ben"])
    expect send("ana", "IDENTIFY f1") == "ERR bad_arguments"
    expect send("ana", "IDENTIFY - mussel") == "ERR bad_arguments"
    expect send("ana", "HELLO\n\nIDENTIFY f1 mussel")
      == "ERR unknown_command\nERR unknown_command\nOK 1"
    expect send("ben", "x".repeat(1_025)) == "BYE too_long"
  })
}

test "a notice can go out while half of a command has arrived" {
  with_server("--quorum 1", () => {
    log_in(["ana", "sue"])
    expect exchange("sue", "SUBSCRIBE fish\nPI") == "OK 0"
    identify(["ana"], "f1 snapper")
    expect receive("sue") == "ENTER fish f1 snapper 1"
    expect send("sue", "NG") == "OK"
  })
}

test "a shutdown doesn't wait for an idle client" {
  with_server(() => {
    log_in(["sue"])
    expect send("sue", "SUBSCRIBE fish") == "OK 0"
    since = checkpoint()
    send_sigterm()
    expect since.exit_codes() == [0] and checkpoint().at - since.at < 1000
    expect receive("sue") == "BYE shutdown"
  })
}
