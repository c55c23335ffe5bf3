// Scenes about WAITING, NEXT and RELEASE.
import runtime
import sim
import tasks
import server/scenarios { close, set_disk_fault, start, wait, write_bytes }
import ./helpers {
  exchange, first_finds, identify, identify_all, log_in, long_label, long_listing, members_file,
  receive, send, start_with_members, start_with_quorum, stop, with_example_dig, with_server,
}

with scenarios

test "waiting finds are listed by how many have seen them, and then by the bytes of their labels" {
  with_server(() => {
    log_in(["ana", "ben", "cam", "sue"])
    for label in ["\u{1f41a}", "\u{ff46}", "\u{c9}", "Z", "f2", "f10", "f1", "_", "b", "a"] {
      identify(["ana"], "{label} mussel")
    }

    // A withdrawal counts as a look, and no find has had just two.
    for sorter in ["ben", "cam"] { expect send(sorter, "WITHDRAW a") == "OK 1" }
    identify(["ben", "cam"], "b shellfish")
    expect send("cam", "WITHDRAW unseen") == "OK 1"

    seen_once = ["_", "f1", "f10", "f2", "z", "\u{e9}", "\u{ff46}", "\u{1f41a}"]
    listing = seen_once.map(label => "FIND {label} - -\n").join("") + "FIND a - -\n"
    expect send("sue", "WAITING") == "{listing}FIND b shellfish -\nOK 10"
    expect send("ana", "WAITING shellfish") == "{listing}OK 9"
    expect send("sue", "WAITING fish") == "OK 0"
    expect send("sue", "WAITING moa") == "ERR no_such_group"
  })
}

test "sorters work through the second looks of a small dig" {
  with_example_dig(() => {
    log_in(["ana", "ben", "cy", "dee", "sue"])

    // Finds wait, with the least seen first.
    expect send("sue", "WAITING") == "OK 0"
    expect send("cy", "NEXT") == "OK -"
    for opinion in ["f2 mussel", "F10 perna_canaliculus", "f3 fish", "f1 mussel"] {
      identify(["ana"], opinion)
    }

    identify(["ben"], "f1 limpet")
    expect send("sue", "WAITING bivalve") == "FIND f10 - -\nFIND f2 - -\nFIND f1 shellfish -\nOK 3"
    expect send("sue", "WAITING shellfish") == "FIND f10 - -\nFIND f2 - -\nOK 2"
    expect send("sue", "WAITING")
      == "FIND f10 - -\nFIND f2 - -\nFIND f3 - -\nFIND f1 shellfish -\nOK 4"

    // Each goes to one connection, until that closes.
    expect send("ana", "NEXT") == "OK -"
    for _ in 0..2 { expect send("ben", "NEXT bivalve") == "OK f10" }
    expect send("cy", "NEXT bivalve") == "OK f2"
    expect send("dee", "NEXT bivalve") == "OK f1"
    expect send("sue", "WAITING bivalve")
      == "FIND f10 - ben\nFIND f2 - cy\nFIND f1 shellfish dee\nOK 3"
    log_in(["cy again"])
    expect send("cy again", "NEXT bivalve") == "OK -"
    expect send("cy again", "NEXT") == "OK f3"
    close("cy again")
    expect send("sue", "WAITING fish") == "FIND f3 - -\nOK 1"

    // The holder's opinion ends the hold, on any of their connections.
    expect send("sue", "SUBSCRIBE bivalve") == "DISPUTE bivalve f1 shellfish 0\nOK 0"
    log_in(["ben again"])
    expect send("ben again", "IDENTIFY f10 mussel") == "OK 1"
    expect receive("sue") == "ENTER bivalve f10 mussel 1"
    expect send("ben", "RELEASE") == "ERR not_holding"
    expect send("sue", "WAITING perna_canaliculus") == "FIND f10 mussel -\nOK 1"
    expect send("sue", "WAITING mussel") == "FIND f2 - cy\nFIND f1 shellfish dee\nOK 2"

    // A sorter passes by withdrawing.
    expect send("cy", "WITHDRAW f2") == "OK 1"
    expect send("cy", "NEXT bivalve") == "OK -"
    expect send("ben", "NEXT bivalve") == "OK f2"
    expect send("sue", "WAITING bivalve") == "FIND f1 shellfish dee\nFIND f2 - ben\nOK 2"

    // A hold stops nobody, and outlasts the waiting.
    expect send("cy", "IDENTIFY f1 mussel") == "OK 1"
    expect receive("sue") == "ENTER bivalve f1 mussel 2"
    expect send("sue", "WAITING limpet") == "OK 0"
    expect send("dee", "RELEASE") == "OK"
    expect send("dee", "RELEASE") == "ERR not_holding"

    // A refusal changes no hold.
    for line in ["NEXT", "NEXT nope", "RELEASE"] { expect send("sue", line) == "ERR not_a_sorter" }
    for line in ["NEXT nope", "WAITING nope", "IDENTIFY f2 nope"] {
      expect send("ben", line) == "ERR no_such_group"
    }

    for line in ["NEXT fish bird", "RELEASE f2"] {
      for name in ["ben", "sue"] { expect send(name, line) == "ERR bad_arguments" }
    }

    expect send("ben", "waiting BIVALVE") == "FIND f2 - ben\nOK 1"

    // A restart ends every hold, and the new quorum applies at once.
    stop(:crash, ["cy", "dee", "sue"])
    start_with_quorum(3)
    log_in(["cy", "dee", "sue"])
    expect send("sue", "WAITING")
      == "FIND f3 - -\nFIND f10 - -\nFIND f2 - -\nFIND f1 shellfish -\nOK 4"
    expect send("cy", "NEXT bivalve") == "OK f10"
    expect send("cy", "NEXT") == "OK f3"
    expect send("dee", "NEXT mussel") == "OK f10"
  })
}

test "WAITING and NEXT agree that a find waits only for branches below its agreed group" {
  with_example_dig(() => {
    log_in(["ana", "ben", "cy", "dee", "sue"])
    identify(["ana"], "x mussel")
    identify(["ben"], "x paphies")
    identify(["cy"], "x snapper")
    expect send("sue", "WAITING paphies") == "FIND x bivalve -\nOK 1"
    expect send("sue", "WAITING fish") == "OK 0"
    for branch in ["fish", "bivalve"] { expect send("dee", "NEXT {branch}") == "OK -" }
    expect send("dee", "NEXT paphies") == "OK x"
  })
}

// ## Races and failures

// Identifies each find that the sorter is given, until there are none, and returns them.
fn work_through(sorter: Str) -> List<Text> {
  var given = List<Text>()
  loop {
    find = send(sorter, "NEXT").strip_prefix("OK ") else panic("it was refused")
    if find == "-" { return given }
    expect send(sorter, "IDENTIFY {find} mussel") == "OK 1"
    given.push(find)
  }
}

test "twenty sorters who work at once are given each of a thousand finds once" {
  sorters = List.filled_by(20, i => "s{i}")
  lines = sorters.map(name => "{name} 1 the-secret-token-of-{name}")
  with_server(() => {
    start_with_members("{members_file}\n{lines.join("\n")}")
    log_in(["ana", "sue"] + sorters.map(name => name[..]))
    numbers = List.filled_by(1_000, i => i)
    identify_all("ana", numbers, "mussel")

    shares = tasks.map(sorters, sorter => work_through(sorter))
    expect shares.all(share => not share.is_empty())
    expect shares.flat_map(share => share).sorted() == numbers.map(number => long_label(number))
    expect send("sue", "WAITING") == "OK 0"
    expect send("sue", "SUBSCRIBE mussel").ends_with("\nOK 1000")
  })
}

test "connections that ask at once get different finds, and one gets none only if all are held" {
  with_server(() => {
    log_in(["ana", "ben", "cam", "dee", "ben again"])
    for find in ["f1", "f2", "f3"] { identify(["ana"], "{find} mussel") }
    replies = simulate(
      only: [],
      () => tasks.map(["ben", "ben again", "cam", "dee"], name => send(name, "NEXT")),
    )

    expect replies.sorted() == ["OK -", "OK f1", "OK f2", "OK f3"]
  })
}

test "a hold ends at the moment that its sorter's statement counts, whoever is looking" {
  with_server("--quorum 3", () => {
    log_in(["ana", "ben", "sue", "ben again"])
    for find in ["f1", "f2"] { identify(["ana"], "{find} mussel") }
    expect send("ben", "NEXT") == "OK f1"

    // Ben's opinion moves f1 to the end of the list.
    before = "FIND f1 - ben\nFIND f2 - -\nOK 2"
    after = "FIND f2 - -\nFIND f1 - -\nOK 2"
    (_, listing) = simulate(
      only: [],
      () => tasks.all(
        () => identify(["ben again"], "f1 mussel"),
        () => {
          wait(Duration.from_ms(Sim.below(8)))
          send("sue", "WAITING")
        },
      ),
    )

    expect listing == before or listing == after
    expect send("sue", "WAITING") == after
  })
}

test "a hold stays while its sorter's statement is being saved, and holds don't wait for the disk" {
  with_server("--quorum 3", () => {
    log_in(["ana", "ben", "cam", "sue"])
    identify(["ana"], "f1 mussel")
    expect send("ben", "NEXT") == "OK f1"

    set_disk_fault(:slow(5s))
    expect send("ben", "IDENTIFY f1 mussel") == ""
    expect send("cam", "NEXT") == "OK -"
    expect send("sue", "WAITING") == "FIND f1 - ben\nOK 1"

    set_disk_fault(:ok)
    wait(10s)
    expect send("cam", "NEXT") == "OK f1"

    // Ben's hold is over, so nothing that he does now ends Cam's.
    expect send("ben", "RELEASE\nNEXT\nWITHDRAW f1") == "OK 1\nERR not_holding\nOK -\nOK 2"
    close("ben")
    expect send("sue", "WAITING") == "FIND f1 - cam\nOK 1"
  })
}

test "a statement that can't be saved ends no hold, and holds work while the disk is full" {
  with_server(() => {
    log_in(["ana", "ben", "cam"])
    identify(["ana"], "f1 mussel")
    set_disk_fault(:full)
    expect send("ben", "NEXT\nWITHDRAW f1") == "OK f1\nERR try_later"
    expect send("cam", "NEXT") == "OK -"
    expect send("ben", "RELEASE") == "OK"
    expect send("cam", "NEXT") == "OK f1"
  })
}

test "a dig opens with its finds waiting, even if memory is short" {
  with_server(() => {
    log_in(["ana"])
    identify_all("ana", first_finds(long_listing), "snapper")
    stop(:shutdown, ["ana"])
    runtime.simulate_memory_shortage(true)
    start([])

    log_in(["ben"])
    expect send("ben", "IDENTIFY f1 mussel") == "ERR try_later"
    expect send("ben", "WAITING").ends_with("\nOK 600")
    expect send("ben", "NEXT") == "OK {long_label(1)}"
  })
}

type Parting = hangs_up | overlong_line | unfinished_line | stops_reading | falls_behind

test "a hold has no time limit, and ends with its connection, however that ends" {
  parting = each(Parting.all)
  with_server("--backlog 20", () => {
    log_in(["ana", "ben", "cam"])
    identify_all("ana", first_finds(long_listing), "snapper")
    identify(["ana"], "f1 mussel")
    expect send("ben", "SUBSCRIBE limpet\nNEXT mussel") == "OK 0\nOK f1"
    wait(24h)
    expect send("cam", "NEXT mussel") == "OK -"

    match parting {
      :hangs_up => close("ben")
      :overlong_line => expect send("ben", "x".repeat(1_025)) == "BYE too_long"
      :unfinished_line => {
        expect exchange("ben", "PI") == ""
        wait(61s)
      }
      :stops_reading => {
        _ = write_bytes("ben", "WAITING\n", 0s)
        wait(2m)
      }
      :falls_behind => {
        _ = write_bytes("ben", "WAITING\n", 0s)
        identify_all("ana", first_finds(21), "fish")
        expect receive("ben").ends_with("\nBYE behind")
      }
    }

    expect send("cam", "NEXT mussel") == "OK f1"
  })
}

test "a long list of waiting finds is of one moment, has no notice inside it, and holds up nobody" {
  with_server(() => {
    log_in(["ana", "ben", "cam", "sue"])
    identify_all("ana", first_finds(long_listing - 2), "snapper")
    identify_all("ana", [599, 600], "pipi")
    expect send("ben", "NEXT pipi") == "OK {long_label(599)}"
    expect send("sue", "SUBSCRIBE pipi") == "OK 0"
    expect write_bytes("sue", "WAITING\n", 0s).bytes().is_empty()
    wait(1s)

    // All of this is about finds that the listing has yet to reach.
    expect send("cam", "NEXT pipi") == "OK {long_label(600)}"
    identify_all("ben", [599], "pipi")
    identify_all("ana", [601], "pipi")

    listing = List.filled_by(long_listing, i => {
      "FIND {long_label(i + 1)} - {if i + 1 == 599 { "ben" } else { "-" }}\n"
    })

    expect receive("sue") == "{listing.join("")}OK 600\nENTER pipi {long_label(599)} pipi 1"
  })
}
