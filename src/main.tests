// Scenes about what the broker checks as it starts. Those about its commands are in scenes/.
import server/scenarios { start, write_file }
import ./scenes/helpers {
  asks_for, complaint_about, Ending, identify, log_in, members_file, send, start_with_members,
  start_with_quorum, stop, with_server,
}

with scenarios

// ## The tree and the quorum

test "the server won't start with a flawed tree, or one that lacks a group that someone named" {
  with_server(() => {
    log_in(["ana"])
    expect send("ana", "IDENTIFY f1 mussel") == "OK 1"
    expect complaint_about("tree.txt", "fish\n  fish\n").contains("line 2: the tree already has")
    expect complaint_about("tree.txt", "fish\n").contains("no mussel, which ana named for f1")
  })
}

test "a group that's commented out leaves its species to the group before it" {
  with_server(() => {
    write_file("tree.txt", "shellfish\n  mussel\n#  limpet\n    cellana_radians\n")
    start([])
    log_in(["ana", "ben", "sue"])
    identify(["ana", "ben"], "x cellana_radians")
    expect send("sue", "SUBSCRIBE mussel") == "ENTER mussel x cellana_radians 1\nOK 1"
  })
}

test "a restart weighs the saved opinions by the new tree and quorum" {
  with_server(() => {
    log_in(["ana"])
    expect send("ana", "IDENTIFY f1 pipi") == "OK 1"
    log_in(["ben"])
    expect send("ben", "IDENTIFY f1 bivalve") == "OK 1"

    write_file("tree.txt", "mollusc\n  bivalve\n    paphies\n      pipi\n")
    start_with_quorum(1)
    log_in(["sue"])
    expect send("sue", "SHOW f1") == "OPINION ana pipi 1\nOPINION ben bivalve 1\nOK pipi"
  })
}

// ## The members

test "the server won't start if someone's role is unclear" {
  roles = each("ana 2 the-secret-token-of-ana\n", "{members_file}\nana 0 another-token-of-ana\n")
  with_server(() => {
    expect complaint_about("members.txt", roles).contains("needs one role")
  })
}

const first_team = """
  ana 1 the-secret-token-of-ana
  ben 1 the-secret-token-of-ben
  sue 0 the-secret-token-of-sue
  """

// The same file with another name on Ana's line. She keeps her token.
fn with_ana_as(name: Str) -> Text { first_team.replace("ana 1", "{name} 1") }

test "a sorter who is renamed or removed stops the broker from starting, and nothing is lost" {
  ending = each(Ending.all)
  team = each(with_ana_as("Ana"), with_ana_as("ana_k"), first_team.replace("ana 1", "# ana 1"))
  with_server(() => {
    start_with_members(first_team)
    log_in(["ana"])
    expect send("ana", "IDENTIFY f1 mussel") == "OK 1"
    stop(ending, ["ana"])
    expect asks_for(complaint_about("members.txt", team), "ana", "f1")

    start_with_members(first_team)
    log_in(["ana", "sue"])
    expect send("sue", "SHOW f1") == "OPINION ana mussel 1\nOK -"
    expect send("ana", "IDENTIFY f1 mussel") == "OK 2"
    expect send("sue", "SUBSCRIBE bivalve") == "OK 0"
  })
}

test "a missing sorter is reported even if their group is missing too" {
  with_server(() => {
    log_in(["ana"])
    expect send("ana", "IDENTIFY f1 mussel") == "OK 1"
    stop(:shutdown, ["ana"])
    write_file("tree.txt", "fish\n")
    expect asks_for(complaint_about("members.txt", with_ana_as("Ana")), "ana", "f1")
  })
}

test "a sorter can be retired, and can be renamed once every opinion is withdrawn" {
  with_server(() => {
    start_with_members(first_team)
    log_in(["ana", "ben"])
    for revision in 1..=2 { expect send("ana", "IDENTIFY f1 mussel") == "OK {revision}" }
    expect send("ben", "IDENTIFY f1 mussel") == "OK 1"

    // Once she's retired she can't speak, and her opinion still counts.
    stop(:shutdown, ["ana", "ben"])
    start_with_members(
      first_team.replace("1 the-secret-token-of-ana", "0 a-new-secret-token-of-ana")
    )
    expect send("old token", "LOGIN the-secret-token-of-ana") == "ERR bad_token"
    expect send("ana", "LOGIN a-new-secret-token-of-ana") == "OK ana specialist"
    expect send("ana", "WITHDRAW f1") == "ERR not_a_sorter"
    log_in(["sue"])
    expect send("sue", "SUBSCRIBE bivalve") == "ENTER bivalve f1 mussel 1\nOK 1"

    // Withdrawing one opinion of two isn't enough.
    stop(:shutdown, ["ana", "sue"])
    start_with_members(first_team)
    log_in(["ana"])
    expect send("ana", "IDENTIFY f2 fish") == "OK 1"
    expect send("ana", "WITHDRAW f1") == "OK 3"
    stop(:shutdown, ["ana"])
    expect asks_for(complaint_about("members.txt", with_ana_as("Ana")), "ana", "f2")

    start_with_members(first_team)
    log_in(["ana"])
    expect send("ana", "WITHDRAW f2") == "OK 2"
    stop(:shutdown, ["ana"])
    start_with_members(with_ana_as("Ana"))
    expect send("ana", "LOGIN the-secret-token-of-ana") == "OK Ana sorter"
    expect send("ana", "IDENTIFY f1 mussel") == "OK 1"
    expect send("ana", "SHOW f1")
      == "OPINION Ana mussel 1\nOPINION ana - 3\nOPINION ben mussel 1\nOK mussel"

    // Someone who never spoke may go, and anyone may join.
    start_with_members(
      with_ana_as("Ana").replace("sue 0 the-secret-token-of-sue", "cy 1 the-secret-token-of-cy")
    )
    log_in(["cy"])
    expect send("cy", "SUBSCRIBE mussel") == "ENTER mussel f1 mussel 1\nOK 1"
  })
}
