test "a revision is optional, and has to be in range" {
  expect parse_command("identify F1  Pipi")
    == :publish(Statement { find: "f1", group: "pipi", revision: none })
  expect parse_command("WITHDRAW f1 9000000000000000000")
    == :publish(Statement { find: "f1", group: none, revision: 9_000_000_000_000_000_000 })

  number =
    each("0", "-1", "+1", "1.5", "pipi", "9000000000000000001", "99999999999999999999", "1 2")
  expect parse_command("WITHDRAW f1 {number}") fails :bad_arguments
  expect parse_command("IDENTIFY f1 pipi {number}") fails :bad_arguments
}

test "a branch is optional" {
  expect parse_command("waiting") == :waiting(none)
  expect parse_command("WAITING Pipi") == :waiting("pipi")
  expect parse_command("next") == :next(none)
  expect parse_command("NEXT Pipi") == :next("pipi")
  expect parse_command("{each("WAITING", "NEXT")} {each("-", "pipi fish")}") fails :bad_arguments
}

test "RELABEL takes two labels, which are read like any others" {
  expect parse_command("relabel B8  Ma\u{df}e") == :relabel("b8", "masse")
  expect parse_command("RELABEL {each("", "b7", "b7 b9 3")}") fails :bad_arguments

  label = each<Text>("-", "b7\u{2800}", "b".repeat(201))
  expect parse_command("RELABEL {label} b9") fails :bad_arguments
  expect parse_command("RELABEL b9 {label}") fails :bad_arguments
}

test "each verb takes just its own number of arguments" {
  (verb, fewest, most) = each(
    ("IDENTIFY", 2, 3),
    ("WITHDRAW", 1, 2),
    ("RELABEL", 2, 2),
    ("SUBSCRIBE", 1, 1),
    ("UNSUBSCRIBE", 1, 1),
    ("SHOW", 1, 1),
    ("WAITING", 0, 1),
    ("NEXT", 0, 1),
    ("RELEASE", 0, 0),
    ("TREE", 0, 0),
    ("PING", 0, 0),
  )
  for count in 0..=4 {
    arguments = " 7".repeat(count)  // This is both a name and a revision.
    if fewest <= count <= most {
      expect parse_command("{verb}{arguments}") succeeds
    } else {
      expect parse_command("{verb}{arguments}") fails :bad_arguments
    }

    expect parse_command("{verb}S{arguments}") fails :unknown_command
  }
}

test "any line is read or refused" (rest: List<u8>) {
  line = concat([each("", "IDENTIFY ", "IDENTIFY f1 pipi ", "RELABEL f1 ", "LOGIN "), rest])
  _ = parse_command(line) catch _ {}
  _ = parse_login(line) catch _ {}
}
