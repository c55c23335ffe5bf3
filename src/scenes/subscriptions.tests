// Scenes about SUBSCRIBE, UNSUBSCRIBE and the notices.
import sim
import tasks
import server/scenarios { power_loss, start, wait }
import ../model { Group, Specialist, Tray }
import ./helpers {
  first_finds, identify, identify_all, identify_labels, log_in, long_label, long_listing, ping,
  receive, send, send_and_await, subscribe, with_example_dig, with_server,
}

with scenarios

test "a find is rerouted as opinions change" {
  with_server(() => {
    log_in(["ana", "ben", "cam", "sue", "tom"])
    expect send("sue", "SUBSCRIBE bivalve") == "OK 0"
    expect send("tom", "SUBSCRIBE limpet") == "OK 0"

    identify(["ana", "ben"], "f1 mussel")
    identify(["cam"], "f1 shellfish")
    expect receive("sue") == "ENTER bivalve f1 mussel 1"
    expect receive("tom") == ""

    identify(["cam"], "f1 limpet")
    expect receive("sue") == "DISPUTE bivalve f1 mussel 1"
    expect receive("tom") == "DISPUTE limpet f1 mussel 0"

    identify(["ben"], "f1 limpet")
    expect receive("sue") == "LEAVE bivalve f1 limpet 0"
    expect receive("tom") == "ENTER limpet f1 limpet 1"

    expect send("ana", "WITHDRAW f1") == "OK 2"
    expect receive("sue") == "SETTLE bivalve f1 limpet 0"
    expect receive("tom") == "SETTLE limpet f1 limpet 1"
  })
}

test "a sorter who falls back to a broad group stops opposing a species, and stops supporting it" {
  with_server(() => {
    log_in(["ana", "ben", "cam", "dee", "sue"])
    identify(["ana", "ben"], "f1 mussel")
    identify(["cam", "dee"], "f1 pipi")
    expect send("sue", "SUBSCRIBE mussel") == "DISPUTE mussel f1 bivalve 0\nOK 0"

    identify(["cam", "dee"], "f1 shellfish")
    expect receive("sue") == "ENTER mussel f1 mussel 1\nSETTLE mussel f1 mussel 1"

    identify(["ben"], "f1 bivalve")
    expect receive("sue") == "LEAVE mussel f1 bivalve 0"
  })
}

test "a specialist who comes late, even after a power failure, hears how things stand" {
  with_server(() => {
    log_in(["ana", "ben"])
    identify(["ana", "ben"], "f1 pipi")
    identify(["ana", "ben"], "f2 snapper")
    identify(["ana"], "f3 mussel")
    identify(["ben"], "f3 fish")
    power_loss()
    start([])

    log_in(["sue", "cam"])
    expect send("sue", "SUBSCRIBE bivalve")
      == "ENTER bivalve f1 pipi 1\nDISPUTE bivalve f3 - 1\nOK 1"
    identify(["cam"], "f3 pipi")
    expect receive("sue") == "ENTER bivalve f3 bivalve 2"
  })
}

test "each subscription has its own count, and ends by itself" {
  with_server(() => {
    log_in(["ana", "ben", "sue"])
    expect send("sue", "SUBSCRIBE moa") == "ERR no_such_group"
    expect send("sue", "SUBSCRIBE shellfish") == "OK 0"
    identify(["ana", "ben"], "f1 limpet")
    expect send("sue", "SUBSCRIBE pipi") == "ENTER shellfish f1 limpet 1\nOK 0"
    expect send("sue", "SUBSCRIBE pipi") == "ERR already_subscribed"

    identify(["ana", "ben"], "f2 pipi")
    expect send("sue", "UNSUBSCRIBE shellfish")
      == "ENTER shellfish f2 pipi 2\nENTER pipi f2 pipi 1\nOK"
    expect send("sue", "UNSUBSCRIBE shellfish") == "ERR not_subscribed"

    identify(["ana", "ben"], "f3 pipi")
    expect send("sue", "PING") == "ENTER pipi f3 pipi 2\nOK"
  })
}

test "a sorter who subscribes hears of their own opinion before their next reply" {
  with_server("--quorum 1", () => {
    log_in(["ana"])
    expect send("ana", "SUBSCRIBE fish\nIDENTIFY f1 snapper\nPING")
      == "OK 0\nOK 1\nENTER fish f1 snapper 1\nOK"
  })
}

// Past 5,000 suggested finds, a branch is listed by a pass over the dig and not from the index.
test "a branch's listing is the same however many finds have been suggested for it" {
  with_example_dig(() => {
    log_in(["ana", "ben", "sue", "sue again"])
    for find in ["a", "b", "c"] { identify(["ana"], "{find} mussel") }
    for opinion in ["a paphies", "b fish", "c mussel"] { identify(["ben"], opinion) }
    listing = """
      ENTER bivalve a bivalve 1
      DISPUTE bivalve b - 1
      ENTER bivalve c mussel 2
      OK 2
      """

    fillers = first_finds(5_002).map(number => "g{number.zero_pad(4)}")
    identify_labels("ana", fillers[..4_996], "mussel")
    expect send_and_await("sue", ["SUBSCRIBE bivalve"]) == listing
    identify_labels("ana", fillers[4_996..], "mussel")
    expect send_and_await("sue again", ["SUBSCRIBE bivalve"]) == listing
  })
}

// ## Races

test "a specialist who subscribes while sorters are at work misses nothing, and hears nothing twice" {
  with_server(() => {
    log_in(["ana", "ben", "cam", "sue"])
    opinions = [("ana", Group.mussel), ("ben", Group.pipi), ("cam", Group.limpet)]
    var sue = Specialist {}
    _ = simulate(
      only: [],
      () => tasks.all(
        () => {
          wait(Duration.from_ms(Sim.below(8)))
          _ = subscribe(edit sue, "sue", :bivalve)
        },
        () => tasks.map(
          opinions,
          ((sorter, group)) => send(sorter, "IDENTIFY f1 {group.name}\nIDENTIFY f2 {group.name}"),
        ),
      ),
    )

    _ = ping(edit sue, "sue")
    expect sue.trays[:bivalve]
      == Tray { inside: Set.of(["f1", "f2"]), disputed: Set.of(["f1", "f2"]) }
  })
}

test "specialists who ask for long listings while sorters reroute the finds get the right trays" {
  with_server("--quorum 1", () => {
    log_in(["ana", "ben", "sue", "tom"])
    identify_all("ana", first_finds(long_listing), "snapper")

    // Ana moves some finds out of the branch, and Ben disputes some and adds others.
    moved = List.filled_by(10, i => 60 * i + 1)
    disputed = List.filled_by(10, i => 600 - 60 * i)
    added = [0, 601]
    specialists = simulate(
      only: [],
      () => tasks.all(
        () => tasks.map(["sue", "tom"], name => {
          wait(Duration.from_ms(Sim.below(20)))
          var specialist = Specialist {}
          _ = subscribe(edit specialist, name, :fish)
          specialist
        }),
        () => identify_all("ana", moved, "pipi"),
        () => {
          identify_all("ben", disputed, "limpet")
          identify_all("ben", added, "fish")
        },
      ),
    ).0

    inside = List.filled_by(602, i => i).filter(i => not moved.has(i) and not disputed.has(i))
    for index, name in ["sue", "tom"] {
      var specialist = copy specialists[index]
      _ = ping(edit specialist, name)
      expect specialist.trays[:fish] == Tray {
        inside: Set.of(inside.map(i => long_label(i))),
        disputed: Set.of(disputed.map(i => long_label(i))),
      }
    }
  })
}
