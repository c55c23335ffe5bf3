// Scenes about RELABEL.
import sim
import server/scenarios { set_disk_fault, start, wait }
import ./helpers {
  identify, log_in, receive, send, send_at_once, stop, with_example_dig, with_server,
}

with scenarios

test "sorters correct the mistyped labels of a small dig" {
  with_example_dig(() => {
    log_in(["ana", "ben", "cy", "sue"])

    // Ben mistypes the label of the find that he holds.
    expect send("sue", "SUBSCRIBE bivalve") == "OK 0"
    expect send("ana", "IDENTIFY tp2-14 mussel") == "OK 1"
    expect send("ben", "NEXT") == "OK tp2-14"
    expect send("ben", "IDENTIFY tp2-41 mussel") == "OK 1"
    expect send("sue", "WAITING") == "FIND tp2-14 - ben\nFIND tp2-41 - -\nOK 2"

    // Correcting it places the find, and ends his hold.
    expect send("ben", "RELABEL tp2-41 tp2-14") == "OK 1"
    expect receive("sue") == "ENTER bivalve tp2-14 mussel 1"
    expect send("sue", "SHOW tp2-14") == "OPINION ana mussel 1\nOPINION ben mussel 1\nOK mussel"
    expect send("sue", "SHOW tp2-41") == "OPINION ben - 2\nOK -"
    expect send("sue", "WAITING") == "OK 0"
    expect send("ben", "RELEASE") == "ERR not_holding"

    // A specialist hears about the wrong label first, and the opinion keeps its revision.
    for find in ["b7", "b8"] { identify(["ana"], "{find} paphies") }
    expect send("cy", "IDENTIFY b8 paphies 50") == "OK 50"
    expect receive("sue") == "ENTER bivalve b8 paphies 2"
    expect send("cy", "relabel B8 B7") == "OK 50"
    expect receive("sue") == "LEAVE bivalve b8 - 1\nENTER bivalve b7 paphies 2"
    expect send("sue", "SHOW b8") == "OPINION ana paphies 1\nOPINION cy - 51\nOK -"

    // An opinion can go to a new label, and come back.
    expect send("ana", "IDENTIFY c1 fish") == "OK 1"
    expect send("ana", "RELABEL c1 c2") == "OK 1"
    expect send("sue", "WAITING fish") == "FIND c2 - -\nOK 1"
    expect send("ana", "RELABEL c2 c1") == "OK 3"
    expect send("sue", "WAITING fish") == "FIND c1 - -\nOK 1"

    // It doesn't replace what the sorter had said under the right label.
    expect send("cy", "IDENTIFY d1 seal") == "OK 1"
    expect send("cy", "IDENTIFY d2 bird 7") == "OK 7"
    expect send("cy", "RELABEL d1 d2") == "ERR has_opinion"
    expect send("sue", "SHOW d2") == "OPINION cy bird 7\nOK -"

    // A refusal makes no find.
    for wrong in ["tp2-41", "b8", "nope"] {
      expect send("ben", "RELABEL {wrong} b9") == "ERR no_opinion"
    }

    expect send("sue", "RELABEL b7 b9") == "ERR not_a_sorter"
    expect send("sue", "RELABEL b7") == "ERR bad_arguments"
    for line in ["RELABEL b7 -", "RELABEL b7 b9 3"] {
      expect send("ana", line) == "ERR bad_arguments"
    }

    for find in ["b9", "nope"] { expect send("sue", "SHOW {find}") == "ERR no_such_find" }
  })
}

test "a correction is refused if it would replace another of the sorter's opinions" {
  with_example_dig(() => {
    log_in(["ana", "ben", "cy", "sue"])

    // Two labels can't be swapped by moving each onto the other.
    identify(["ana"], "d1 fish")
    identify(["ana", "ben"], "d2 bird")
    expect send("sue", "SUBSCRIBE bird") == "ENTER bird d2 bird 1\nOK 1"
    for labels in ["d1 d2", "d2 d1"] { expect send("ana", "RELABEL {labels}") == "ERR has_opinion" }
    expect send("ana", "RELABEL nope d2") == "ERR no_opinion"
    expect send("sue", "SHOW d1") == "OPINION ana fish 1\nOK -"
    expect send("sue", "SHOW d2") == "OPINION ana bird 1\nOPINION ben bird 1\nOK bird"

    // Her withdrawal is no obstacle, and nor is Ben's opinion.
    expect send("ana", "WITHDRAW d2") == "OK 2"
    expect receive("sue") == "LEAVE bird d2 - 0"
    expect send("ana", "RELABEL d1 d2") == "OK 3"
    expect receive("sue") == "DISPUTE bird d2 vertebrate 0"
    expect send("ana", "RELABEL d1 d2") == "ERR no_opinion"

    // Sending a correction again doesn't merge two opinions, even of the same group.
    for find in ["c1", "c2"] { identify(["cy"], "{find} seal") }
    expect send("cy", "RELABEL c2 c3") == "OK 1"
    expect send("cy", "RELABEL c1 c2") == "OK 3"
    expect send("cy", "RELABEL c2 c3") == "ERR has_opinion"
    expect send("cy", "RELABEL C3 c3") == "OK 2"
    expect send("cy", "SHOW c2") == "OPINION cy seal 3\nOK -"
    expect send("cy", "SHOW c3") == "OPINION cy seal 2\nOK -"
  })
}

test "an older opinion that arrives after a correction doesn't undo it" {
  with_server(() => {
    log_in(["ana"])
    expect send("ana", "IDENTIFY w mussel 200") == "OK 200"
    expect send("ana", "RELABEL w r") == "OK 200"
    stop(:crash, ["ana"])
    start([])

    log_in(["ana"])
    expect send("ana", "IDENTIFY r limpet 100") == "ERR superseded"
    expect send("ana", "SHOW r") == "OPINION ana mussel 200\nOK -"
    expect send("ana", "SHOW w") == "OPINION ana - 201\nOK -"
    expect send("ana", "RELABEL r w") == "OK 202"
    expect send("ana", "IDENTIFY w limpet 300") == "OK 300"
  })
}

test "two labels are swapped by way of a spare one, which can be used again" {
  with_server("--quorum 1", () => {
    log_in(["ana"])
    identify(["ana"], "d1 fish")
    identify(["ana"], "d2 pipi")
    for (first, second) in [("pipi", "fish"), ("fish", "pipi")] {
      expect send("ana", "RELABEL d1 spare\nRELABEL d2 d1\nRELABEL spare d2").count("OK ") == 3
      for (find, group) in [("d1", first), ("d2", second), ("spare", "-")] {
        expect send("ana", "SHOW {find}").ends_with("\nOK {group}")
      }
    }
  })
}

test "an opinion that's moved to the label that it has goes on counting, with no notice" {
  with_server("--quorum 1", () => {
    log_in(["ana", "ben", "sue"])
    identify(["ana"], "f1 snapper")
    expect send("sue", "SUBSCRIBE fish") == "ENTER fish f1 snapper 1\nOK 1"
    expect send("ana", "RELABEL {each("f1", "F1")} f1") == "OK 2"
    expect send("ben", "RELABEL f1 f1") == "ERR no_opinion"
    expect send("sue", "RELABEL f1 f1") == "ERR not_a_sorter"
    expect send("sue", "SHOW f1") == "OPINION ana snapper 2\nOK snapper"
  })
}

test "a specialist who is up to date hears about both labels, however small the backlog" {
  with_server("--quorum 1 --backlog {each(1, 2)}", () => {
    log_in(["ana", "sue"])
    identify(["ana"], "f1 snapper")
    expect send("sue", "SUBSCRIBE fish") == "ENTER fish f1 snapper 1\nOK 1"
    for (wrong, right) in [("f1", "f2"), ("f2", "f3")] {
      expect send("ana", "RELABEL {wrong} {right}") == "OK 1"
      expect receive("sue") == "LEAVE fish {wrong} - 0\nENTER fish {right} snapper 1"
    }
  })
}

test "the highest revision can be corrected, and sending it again doesn't undo that" {
  with_server(() => {
    log_in(["ana"])
    identify(["ana"], "f1 snapper 9000000000000000000")
    expect send("ana", "WITHDRAW f2 9000000000000000000") == "OK 9000000000000000000"
    expect send("ana", "RELABEL f1 f2") == "OK 9000000000000000001"
    expect send("ana", "IDENTIFY f1 snapper 9000000000000000000") == "ERR superseded"
    expect send("ana", "RELABEL f1 f2") == "ERR no_opinion"
    expect send("ana", "SHOW f2") == "OPINION ana snapper 9000000000000000001\nOK -"
  })
}

test "a sorter is never given the real find whose label they once typed by mistake" {
  with_example_dig(() => {
    log_in(["ana", "ben", "cy", "sue"])
    identify(["ana"], "w mussel")
    expect send("ana", "RELABEL w r") == "OK 1"
    identify(["ben"], "w seal")
    expect send("ana", "NEXT seal") == "OK -"
    expect send("sue", "WAITING seal") == "FIND w - -\nOK 1"
    expect send("cy", "NEXT seal") == "OK w"
  })
}

test "a correction that's refused ends no hold" {
  with_example_dig(() => {
    log_in(["ana", "ben", "sue"])
    identify(["ana"], "a fish")
    for opinion in ["b bird", "c seal"] { identify(["ben"], opinion) }
    expect send("ben", "NEXT") == "OK a"
    expect send("ben", "RELABEL b c") == "ERR has_opinion"
    expect send("sue", "WAITING fish") == "FIND a - ben\nOK 1"
    expect send("ben", "RELEASE") == "OK"
  })
}

// ## Races and failures

test "an opinion that two connections move at once goes to just one label" {
  with_server("--quorum 1", () => {
    log_in(["ana", "sue", "ana again"])
    identify(["ana"], "f1 snapper")
    replies = send_at_once([("ana", "RELABEL f1 f2"), ("ana again", "RELABEL f1 f3")])

    expect replies.sorted() == ["ERR no_opinion", "OK 1"]
    winner = if replies[0] == "OK 1" { "f2" } else { "f3" }
    expect send("sue", "SUBSCRIBE fish") == "ENTER fish {winner} snapper 1\nOK 1"
  })
}

test "of two opinions that are moved to one label at once, one stays where it was" {
  with_server("--quorum 1", () => {
    log_in(["ana", "sue", "ana again"])
    for find in ["f1", "f2"] { identify(["ana"], "{find} snapper") }
    replies = send_at_once([("ana", "RELABEL f1 f3"), ("ana again", "RELABEL f2 f3")])

    expect replies.sorted() == ["ERR has_opinion", "OK 1"]
    loser = if replies[0] == "OK 1" { "f2" } else { "f1" }
    expect send("sue", "SUBSCRIBE fish")
      == "ENTER fish {loser} snapper 1\nENTER fish f3 snapper 2\nOK 2"
  })
}

test "a correction moves the latest opinion, even one that's still being saved" {
  (line, reply, shown) = each(
    ("IDENTIFY f1 pipi", "OK 2", "OPINION ana pipi 2\nOK -"),
    ("WITHDRAW f1", "ERR no_opinion", "ERR no_such_find"),
  )
  with_server(() => {
    log_in(["ana", "ana again"])
    identify(["ana"], "f1 snapper")
    set_disk_fault(:slow(5s))
    expect send("ana again", line) == ""
    expect send("ana", "RELABEL f1 f2") == ""

    set_disk_fault(:ok)
    wait(20s)
    expect receive("ana again") == "OK 2" and receive("ana") == reply
    expect send("ana", "SHOW f2") == shown
  })
}

test "nobody sees a correction half done" {
  with_server("--quorum 3", () => {
    log_in(["ana", "ben", "cam", "sue", "ben again"])
    identify(["ana"], "f2 mussel")
    expect send("ben", "NEXT\nIDENTIFY f1 mussel") == "OK f2\nOK 1"

    // The withdrawal, the opinion and the end of Ben's hold all come at one moment.
    replies = send_at_once([("ben again", "RELABEL f1 f2"), ("sue", "WAITING")])
    after = "FIND f2 - -\nOK 1"
    expect replies[0] == "OK 1"
    expect replies[1] == "FIND f1 - -\nFIND f2 - ben\nOK 2" or replies[1] == after
    expect send("sue", "WAITING") == after
    expect send("cam", "NEXT") == "OK f2"
  })
}

test "a correction that can't be saved changes neither label, and ends no hold" {
  with_server(() => {
    log_in(["ana", "ben", "sue"])
    identify(["ana"], "f2 mussel")
    expect send("ben", "NEXT\nIDENTIFY f1 mussel") == "OK f2\nOK 1"
    expect send("sue", "SUBSCRIBE mussel") == "OK 0"

    set_disk_fault(:full)
    expect send("ben", "RELABEL f1 f2") == "ERR try_later"
    expect send("ben", "RELABEL f3 f2") == "ERR no_opinion"
    expect send("sue", "WAITING") == "FIND f1 - -\nFIND f2 - ben\nOK 2"

    set_disk_fault(:ok)
    wait(10s)
    expect send("ben", "RELABEL f1 f2") == "OK 1"
    expect receive("sue") == "ENTER mussel f2 mussel 1"
  })
}

// This runs many times, with a crash, a power loss, a full disk or a failed sync at each step.
test "whatever fails, a corrected opinion is under just one of its labels" {
  with_server("--quorum 1", () => {
    log_in(["ana", "sue"])
    identify(["ana"], "f1 snapper")
    expect send("sue", "SUBSCRIBE fish") == "ENTER fish f1 snapper 1\nOK 1"
    reply = simulate(() => send("ana", "RELABEL f1 f2"))

    // If Ana got no reply, a slow disk may still be saving her correction.
    if reply.is_empty() { wait(10s) }
    heard = send("sue", "PING")

    log_in(["tom"])
    shown = send("tom", "SHOW f1\nSHOW f2")
    if shown == "OPINION ana snapper 1\nOK snapper\nERR no_such_find" {
      expect reply != "OK 1" and not heard.contains("fish")
    } else {
      expect shown == "OPINION ana - 2\nOK -\nOPINION ana snapper 1\nOK snapper"
      expect reply != "ERR try_later"

      // If Sue is still connected, she has heard about both labels.
      if heard.ends_with("OK") {
        expect heard == "LEAVE fish f1 - 0\nENTER fish f2 snapper 1\nOK"
      }
    }
  })
}
