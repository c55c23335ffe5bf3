test "a revision is optional, and has to be in range" {
  expect parse_command("identify F1  Pipi")
    == :publish(Statement { find: "f1", group: "pipi", revision: none })
  expect parse_command("WITHDRAW f1 9000000000000000000")
    == :publish(Statement { find: "f1", group: none, revision: 9_000_000_000_000_000_000 })

  number =
    each("0", "-1", "+1", "1.5", "pipi", "9000000000000000001", "99999999999999999999", "1 2")
  expect parse_command("WITHDRAW f1 {number}") fails :bad_arguments
  expect parse_command("IDENTIFY f1 pipi {number}") fails :bad_arguments
}

test "a branch is optional" {
  expect parse_command("waiting") == :waiting(none)
  expect parse_command("WAITING Pipi") == :waiting("pipi")
  expect parse_command("next") == :next(none)
  expect parse_command("NEXT Pipi") == :next("pipi")
  expect parse_command("{each("WAITING", "NEXT")} {each("-", "pipi fish")}") fails :bad_arguments
}

test "any line is read or refused" (rest: List<u8>) {
  line = concat([each("", "IDENTIFY ", "IDENTIFY f1 pipi ", "LOGIN "), rest])
  _ = parse_command(line) catch _ {}
  _ = parse_login(line) catch _ {}
}
