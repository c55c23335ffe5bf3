// Reads a client's lines.
import ./finds { Revision }
import ./names { Name }
import ./refusal { Refusal }
import ./state { Statement }

pub const max_line_size = 1_024

// This allows a time in nanoseconds, and leaves room for any number of unnumbered opinions after
// it.
const max_revision = 9_000_000_000_000_000_000

pub type Command =
  | publish(Statement)
  | relabel(wrong: Name, right: Name)
  | subscribe(group: Name)
  | unsubscribe(group: Name)
  | show(find: Name)
  | waiting(branch: Name?)
  | next(branch: Name?)
  | release
  | tree
  | ping

// Returns the token in a connection's first line.
pub fn parse_login(line: [u8]) -> Text fails Refusal {
  text = line.utf8() else fail Refusal.login_first
  [verb, token] = text.words().list() else fail Refusal.login_first
  if verb.upper_ascii() != "LOGIN" { fail Refusal.login_first }
  token
}

pub fn parse_command(line: [u8]) -> Command fails Refusal {
  words = (line.utf8() else fail Refusal.bad_arguments).words().list()
  verb = words.first() else fail Refusal.unknown_command
  match (verb.upper_ascii()[..], words[1..]) {
    ("IDENTIFY", [find, group, ..]) => parse_statement(find, parse_name(group), words[3..])
    ("WITHDRAW", [find, ..]) => parse_statement(find, none, words[2..])
    ("RELABEL", [wrong, right]) => :relabel(parse_name(wrong), parse_name(right))
    ("SUBSCRIBE", [group]) => :subscribe(parse_name(group))
    ("UNSUBSCRIBE", [group]) => :unsubscribe(parse_name(group))
    ("SHOW", [find]) => :show(parse_name(find))
    ("WAITING", _) => :waiting(parse_branch(words[1..]))
    ("NEXT", _) => :next(parse_branch(words[1..]))
    ("RELEASE", []) => :release
    ("TREE", []) => :tree
    ("PING", []) => :ping
    ("IDENTIFY" | "WITHDRAW" | "RELABEL" | "SUBSCRIBE" | "UNSUBSCRIBE" | "SHOW", _) =>
      fail Refusal.bad_arguments
    ("RELEASE" | "TREE" | "PING", _) => fail Refusal.bad_arguments
    else => fail Refusal.unknown_command
  }
}

fn parse_statement(find: Str, group: Name?, rest: [Str]) -> Command fails Refusal {
  revision: Revision? = match rest {
    [] => none
    [word] if word.parse_digits(10) is some(number) and 1 <= number <= max_revision => number
    else => fail Refusal.bad_arguments
  }

  :publish(Statement { find: parse_name(find), group, revision })
}

fn parse_branch(words: [Str]) -> Name? fails Refusal {
  match words {
    [] => none
    [group] => parse_name(group)
    else => fail Refusal.bad_arguments
  }
}

fn parse_name(word: Str) -> Name fails Refusal { names.parse(word) else fail Refusal.bad_arguments }
