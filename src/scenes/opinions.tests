// Scenes about IDENTIFY, WITHDRAW and SHOW.
import sim
import server/scenarios {
  close, kill, send_sigterm, set_disk_fault, start, wait, write_bytes, write_bytes_until,
}
import ./helpers { Ending, identify, log_in, receive, send, with_example_dig, with_server }

with scenarios

test "a member can list the groups, and a sorter can name no other" {
  with_server(() => {
    log_in(["ana"])
    expect send("ana", "TREE") == """
      GROUP shellfish -
      GROUP bivalve shellfish
      GROUP mussel bivalve
      GROUP pipi bivalve
      GROUP limpet shellfish
      GROUP fish -
      GROUP snapper fish
      OK
      """
    expect send("ana", "IDENTIFY f1 Mussel") == "OK 1"
    expect send("ana", "IDENTIFY f1 moa") == "ERR no_such_group"
  })
}

test "a specialist is refused for their role before their group is looked up" {
  with_example_dig(() => {
    log_in(["sue"])
    expect send("sue", "IDENTIFY a nope") == "ERR not_a_sorter"
  })
}

test "only each sorter's latest opinion counts, however they spell the find" {
  with_server(() => {
    log_in(["ana", "ben", "sue"])
    expect send("sue", "SHOW f1") == "ERR no_such_find"
    for revision in 1..=2 { expect send("ben", "IDENTIFY f1 mussel") == "OK {revision}" }
    expect send("sue", "SHOW f1") == "OPINION ben mussel 2\nOK -"

    expect send("ana", "IDENTIFY F1 mussel") == "OK 1"
    expect send("sue", "SHOW f1") == "OPINION ana mussel 1\nOPINION ben mussel 2\nOK mussel"

    expect send("ben", "IDENTIFY f1 pipi") == "OK 3"
    expect send("sue", "SHOW f1") == "OPINION ana mussel 1\nOPINION ben pipi 3\nOK bivalve"
  })
}

test "a label that's pasted with an invisible character doesn't become another find" {
  with_server(() => {
    log_in(["ana"])
    for hidden in ["\u{fffc}", "\u{2800}", "\u{fff9}", "\u{16fe4}", "\u{1d159}"] {
      expect send("ana", "IDENTIFY f1{hidden} mussel") == "ERR bad_arguments"
    }
  })
}

test "labels that only look alike are different finds" {
  with_example_dig(() => {
    log_in(["ana", "ben"])
    identify(["ana"], "tp2-14 fish")
    identify(["ben"], "tp2\u{2013}14 fish")

    // With a space for the hyphen, the rest of the label is read as a revision.
    expect send("ana", "WITHDRAW tp2 14") == "OK 14"
    expect send("ana", "SHOW tp2-14") == "OPINION ana fish 1\nOK -"
    expect send("ana", "SHOW tp2") == "OPINION ana - 14\nOK -"
  })
}

test "an opinion that was held up on an old connection doesn't undo a later one" {
  with_server(() => {
    log_in(["ana"])
    expect send("old link", "LOGIN the-secret-token-of-ana") == "OK ana sorter"
    expect send("ana", "WITHDRAW f1 8") == "OK 8"
    expect send("old link", "IDENTIFY f1 mussel 7") == "ERR superseded"
    expect send("ana", "SHOW f1") == "OPINION ana - 8\nOK -"
    expect send("ana", "IDENTIFY f1 pipi") == "OK 9"
  })
}

test "of two opinions with one revision, the name that sorts last counts, and can be sent again" {
  with_server(() => {
    log_in(["ana"])
    expect send("ana", "WITHDRAW f1 5") == "OK 5"
    for group in ["mussel", "pipi", "pipi"] {
      expect send("ana", "IDENTIFY f1 {group} 5") == "OK 5"
    }

    for line in ["IDENTIFY f1 mussel 5", "WITHDRAW f1 5"] {
      expect send("ana", line) == "ERR superseded"
    }

    expect send("ana", "SHOW f1") == "OPINION ana pipi 5\nOK -"
  })
}

test "the broker can give a revision that's too high to be sent back" {
  with_example_dig(() => {
    log_in(["ana"])
    expect send("ana", "IDENTIFY m fish 9000000000000000000") == "OK 9000000000000000000"
    expect send("ana", "IDENTIFY m bird") == "OK 9000000000000000001"
    expect send("ana", "IDENTIFY m bird 9000000000000000001") == "ERR bad_arguments"
    expect send("ana", "SHOW m") == "OPINION ana bird 9000000000000000001\nOK -"
  })
}

test "a withdrawn opinion doesn't count" {
  with_server(() => {
    log_in(["ana", "ben", "sue"])
    for sorter in ["ana", "ben"] { expect send(sorter, "IDENTIFY f1 mussel") == "OK 1" }
    expect send("sue", "WITHDRAW f1") == "ERR not_a_sorter"
    expect send("ben", "WITHDRAW f1") == "OK 2"
    expect send("sue", "SHOW f1") == "OPINION ana mussel 1\nOPINION ben - 2\nOK -"
  })
}

// ## Failures

test "nobody hears of an opinion that couldn't be saved" {
  with_server("--quorum 1", () => {
    log_in(["ana", "sue"])
    expect send("sue", "SUBSCRIBE fish") == "OK 0"
    set_disk_fault(:full)
    expect send("ana", "IDENTIFY f1 snapper") == "ERR try_later"
    expect send("sue", "SHOW f1") == "ERR no_such_find"

    set_disk_fault(:ok)
    identify(["ana"], "f2 snapper")
    expect receive("sue") == "ENTER fish f2 snapper 1"
  })
}

test "an opinion that's still being saved isn't listed, and is announced once it's on disk" {
  with_server("--quorum 1", () => {
    log_in(["ana", "sue"])
    set_disk_fault(:slow(5s))
    expect send("ana", "IDENTIFY f1 snapper") == ""
    close("ana")
    expect send("sue", "SUBSCRIBE fish") == "OK 0"

    set_disk_fault(:ok)
    wait(10s)
    expect send("sue", "PING") == "ENTER fish f1 snapper 1\nOK"
  })
}

test "an upload that's interrupted has had each of its saved opinions confirmed" {
  ending = each(Ending.shutdown, Ending.crash)
  with_server("--quorum 1", () => {
    log_in(["ana"])
    set_disk_fault(:slow(200ms))
    lines = List.filled_by(100, i => "IDENTIFY f{i} snapper\n")
    expect write_bytes("ana", lines.join(""), 0s).bytes().is_empty()
    wait(5s)
    if ending is :shutdown { send_sigterm() } else { kill() }
    confirmed = receive("ana").count("OK 1")

    set_disk_fault(:ok)
    start([])
    log_in(["sue"])
    saved = send("sue", "SUBSCRIBE fish").count("ENTER")

    // Only the opinion that was being saved is in doubt.
    expect 20 <= saved < 100
    expect confirmed <= saved <= confirmed + 1
  })
}

type Request = identify | withdraw | subscribe | unsubscribe | show | waiting | tree | ping | typo

table line_for(request: Request) -> Str {
  :identify    => "IDENTIFY f1 snapper"
  :withdraw    => "WITHDRAW f1"
  :subscribe   => "SUBSCRIBE fish"
  :unsubscribe => "UNSUBSCRIBE fish"
  :show        => "SHOW f1"
  :waiting     => "WAITING"
  :tree        => "TREE"
  :ping        => "PING"
  :typo        => "HELLO"
}

// How many replies and notices come before the `nth` statement, counting the login's reply.
fn owed_before(nth: Int, requests: [Request]) -> (Int, Int) {
  var statements = 0, notices = 0, is_subscribed = false, is_fish = false
  for index, request in requests {
    if request is :identify | :withdraw {
      statements += 1
      if statements == nth { return (index + 1, notices) }
      notices += Int(is_subscribed and is_fish != (request is :identify))
      is_fish = request is :identify
    } else if request is :subscribe | :unsubscribe {
      notices += Int(request is :subscribe and not is_subscribed and is_fish)
      is_subscribed = request is :subscribe
    }
  }

  panic("more was saved than was sent")
}

type Seconds = Int where 1 <= it <= 20

test "whenever the broker crashes, a sorter has heard all that came before their last save" (
  requests: List<Request>,
  uptime: Seconds,
) {
  with_server("--quorum 1", () => {
    set_disk_fault(:slow(700ms), optional: true)
    lines = ["LOGIN the-secret-token-of-ana"] + requests.map(request => line_for(request))

    // Ana reads as she goes, since a crash may reset her connection and discard what's unread.
    answer = write_bytes_until("ana", "{lines.join("\n")}\n", 1s * uptime, _ => false)
    kill()
    heard = answer.bytes().utf8_lossy() + receive("ana")

    // Each statement that was saved has raised the revision by one.
    set_disk_fault(:ok)
    start([])
    log_in(["sue"])
    if send("sue", "SHOW f1").words().get(3)?.to_int() is some(saves) {
      (replies, notices) = owed_before(saves, requests)
      expect heard.count("OK") + heard.count("ERR ") >= replies
      expect heard.count("ENTER") + heard.count("LEAVE") >= notices
    } else {
      expect not requests.any(request => request is :identify | :withdraw)
    }
  })
}

// This runs many times, with a crash, a power loss, a full disk or a failed sync at each step.
test "whatever fails, an opinion that was confirmed or announced is kept" {
  with_server("--quorum 1", () => {
    log_in(["ana", "sue"])
    expect send("sue", "SUBSCRIBE fish") == "OK 0"
    reply = simulate(() => send("ana", "IDENTIFY f1 snapper"))

    // If Ana got no reply, a slow disk may still be saving her opinion.
    if reply.is_empty() { wait(10s) }
    heard = send("sue", "PING")

    log_in(["tom"])
    listing = send("tom", "SUBSCRIBE fish")
    if listing == "OK 0" {
      expect reply != "OK 1" and not heard.contains("ENTER")
    } else {
      expect listing == "ENTER fish f1 snapper 1\nOK 1" and reply != "ERR try_later"

      // If Sue is still connected, her count has kept up.
      expect heard != "OK"
    }
  })
}
