// Reads a client's lines.
import ./names { Name }
import ./refusal { Refusal }

pub const max_line_size = 1_024

pub type Command = identify(find: Name, group: Name) | show(find: Name) | tree

// Returns the token in a connection's first line.
pub fn parse_login(line: [u8]) -> Text fails Refusal {
  text = line.utf8() else fail Refusal.login_first
  [verb, token] = text.words().list() else fail Refusal.login_first
  if verb.upper_ascii() != "LOGIN" { fail Refusal.login_first }
  token
}

pub fn parse_command(line: [u8]) -> Command fails Refusal {
  words = (line.utf8() else fail Refusal.bad_arguments).words().list()
  verb = words.first() else fail Refusal.unknown_command
  match (verb.upper_ascii()[..], words[1..]) {
    ("IDENTIFY", [find, group]) => :identify(parse_name(find), parse_name(group))
    ("SHOW", [find]) => :show(parse_name(find))
    ("TREE", []) => :tree
    ("IDENTIFY" | "SHOW" | "TREE", _) => fail Refusal.bad_arguments
    else => fail Refusal.unknown_command
  }
}

fn parse_name(word: Str) -> Name fails Refusal { names.parse(word) else fail Refusal.bad_arguments }
