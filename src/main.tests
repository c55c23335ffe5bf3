// These tests run the real main on a simulated network, disk and clock.
import server/scenarios { checkpoint, run_command, send_sigterm, wait, write_bytes }

with scenarios

const arguments: List<Text> = ["--listen", "127.0.0.1:8090", "--members", "members.txt"]

const members_file = """
  ana 1 the-secret-token-of-ana
  ben 1 the-secret-token-of-ben
  cam 1 the-secret-token-of-cam
  sue 0 the-secret-token-of-sue
  tom 0 the-secret-token-of-tom
  """

fn with_server(scenario: fn()) {
  scenarios.run(
    main,
    settings: arguments.map(word => word[..]),
    files: [("members.txt", members_file)],
    scenario,
  )
}

// Sends text on the named connection, which stays open, and returns what arrives within a second.
fn exchange(connection: Str, text: Str) -> Text {
  write_bytes(connection, text, 1s).bytes().utf8_lossy().trim_end()
}

fn send(connection: Str, line: Str) -> Text { exchange(connection, "{line}\n") }

fn receive(connection: Str) -> Text { exchange(connection, "") }

// Opens a connection for each person, under their name.
fn log_in(people: [Str]) {
  for name in people {
    expect send(name, "LOGIN the-secret-token-of-{name}").starts_with("OK ")
  }
}

// ## Logging in

test "a sorter may publish, and a specialist may not" {
  with_server(() => {
    expect send("ana", "LOGIN the-secret-token-of-ana") == "OK ana sorter"
    expect send("sue", "login the-secret-token-of-sue") == "OK sue specialist"
    expect send("ana", "IDENTIFY f1 mussel") == "OK"
    expect send("sue", "IDENTIFY f1 mussel") == "ERR not_a_sorter"
  })
}

test "a stranger is turned away, and their later lines aren't run" {
  with_server(() => {
    for (line, reply) in [("LOGIN guess", "bad_token"), ("IDENTIFY f1 mussel", "login_first")] {
      answer = write_bytes(line, "{line}\nLOGIN the-secret-token-of-ana\n", 1s)
      expect answer.bytes() == "ERR {reply}\n" and answer.is_closed()
    }
  })
}

test "someone who hasn't logged in is dropped for silence, and a member isn't" {
  with_server(() => {
    log_in(["ana"])
    expect receive("stranger") == ""
    wait(2m)
    expect receive("stranger") == "BYE timeout"
    expect send("ana", "IDENTIFY f1 mussel") == "OK"
  })
}

test "the server won't start if someone's role is unclear" {
  roles = each("ana 2 the-secret-token-of-ana\n", "{members_file}\nana 0 another-token-of-ana\n")
  scenarios.run(main, autostart: false, files: [("members.txt", roles)], () => {
    ended = run_command(arguments.join(" "))
    expect ended.exit_code == 2 and ended.stderr.contains("needs one role")
  })
}

// ## Connections

test "bad arguments are refused, and a line that isn't a command closes the connection" {
  with_server(() => {
    log_in(["ana", "ben"])
    expect send("ana", "IDENTIFY f1") == "ERR bad_arguments"
    expect send("ana", "IDENTIFY - mussel") == "ERR bad_arguments"

    answer = write_bytes("ana", "HELLO\nIDENTIFY f1 mussel\n", 1s)
    expect answer.bytes() == "ERR unknown_command\n" and answer.is_closed()
    expect send("ben", "x".repeat(1_025)) == "BYE too_long"
  })
}

test "a shutdown doesn't wait for an idle client" {
  with_server(() => {
    log_in(["sue"])
    since = checkpoint()
    send_sigterm()
    expect since.exit_codes() == [0] and checkpoint().at - since.at < 1000
    expect receive("sue") == "BYE shutdown"
  })
}
