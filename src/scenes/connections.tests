// Scenes about how a connection begins and ends, and how its lines are read.
import server/scenarios {
  checkpoint, count_writes_containing, send_sigterm, set_disk_fault, wait, write_bytes,
}
import ./helpers { exchange, identify, log_in, receive, send, with_server }

with scenarios

// ## Logging in

test "a sorter may publish, and a specialist may not" {
  with_server(() => {
    expect send("ana", "LOGIN the-secret-token-of-ana") == "OK ana sorter"
    expect send("sue", "login the-secret-token-of-sue") == "OK sue specialist"
    expect send("ana", "IDENTIFY f1 mussel") == "OK 1"
    expect send("sue", "IDENTIFY f1 mussel") == "ERR not_a_sorter"
  })
}

test "a stranger is turned away, and their later lines aren't run" {
  with_server(() => {
    for (line, reply) in [("LOGIN guess", "bad_token"), ("IDENTIFY f1 mussel", "login_first")] {
      answer = write_bytes(line, "{line}\nLOGIN the-secret-token-of-ana\n", 1s)
      expect answer.bytes() == "ERR {reply}\n" and answer.is_closed()
    }
  })
}

test "no token, right or wrong, is sent to anyone, logged or saved" {
  with_server("--quorum 1", () => {
    since = checkpoint()
    log_in(["ana", "sue"])
    expect send("sue", "SUBSCRIBE fish") == "OK 0"
    expect send("ana", "IDENTIFY f1 snapper") == "OK 1"
    expect send("sue", "SHOW f1") == "ENTER fish f1 snapper 1\nOPINION ana snapper 1\nOK snapper"

    // A guess that's nearly right gets the same answer as any other.
    for (line, reply) in [
      ("LOGIN the-secret-token-of-an", "bad_token"),
      ("LOGIN the-secret-token-of-anaa", "bad_token"),
      ("LOGIN THE-SECRET-TOKEN-OF-ANA", "bad_token"),
      ("LOGIN ana the-secret-token-of-ana", "login_first"),
    ] {
      expect send(line, line) == "ERR {reply}"
    }

    expect send("sue", "LOGIN the-secret-token-of-ana") == "ERR unknown_command"
    expect send("sue", "IDENTIFY f1 pipi") == "ERR not_a_sorter"

    set_disk_fault(:full)
    expect send("ana", "IDENTIFY f2 snapper") == "ERR try_later"
    expect since.was_logged("can't save an opinion") and count_writes_containing("snapper") > 0
    expect since.places_reached("secret-token").is_empty()
    expect count_writes_containing("secret-token") == 0
  })
}

test "someone who hasn't logged in is dropped for silence, and a member isn't" {
  with_server(() => {
    log_in(["ana", "sue"])
    expect send("sue", "SUBSCRIBE fish") == "OK 0"
    expect receive("stranger") == ""
    wait(2m)
    expect receive("stranger") == "BYE timeout"
    expect send("sue", "PING") == "OK"
    expect send("ana", "IDENTIFY f1 mussel") == "OK 1"
  })
}

// ## After the login

test "a member's typo is refused without ending their connection, unless it's too long to read" {
  with_server(() => {
    log_in(["ana", "ben"])
    expect send("ana", "IDENTIFY f1") == "ERR bad_arguments"
    expect send("ana", "IDENTIFY - mussel") == "ERR bad_arguments"
    expect send("ana", "HELLO\n\nIDENTIFY f1 mussel")
      == "ERR unknown_command\nERR unknown_command\nOK 1"
    expect send("ben", "x".repeat(1_025)) == "BYE too_long"
  })
}

test "a notice can go out while half of a command has arrived" {
  with_server("--quorum 1", () => {
    log_in(["ana", "sue"])
    expect exchange("sue", "SUBSCRIBE fish\nPI") == "OK 0"
    identify(["ana"], "f1 snapper")
    expect receive("sue") == "ENTER fish f1 snapper 1"
    expect send("sue", "NG") == "OK"
  })
}

test "a shutdown doesn't wait for an idle client" {
  with_server(() => {
    log_in(["sue"])
    expect send("sue", "SUBSCRIBE fish") == "OK 0"
    since = checkpoint()
    send_sigterm()
    expect since.exit_codes() == [0] and checkpoint().at - since.at < 1000
    expect receive("sue") == "BYE shutdown"
  })
}
