// Reads a client's lines.
import ./finds { Revision }
import ./names { Name }
import ./refusal { Refusal }
import ./state { Statement }

pub const max_line_size = 1_024

// This allows a time in nanoseconds, and leaves room for any number of unnumbered opinions after
// it.
const max_revision = 9_000_000_000_000_000_000

pub type Command =
  | publish(Statement)
  | relabel(wrong: Name, right: Name)
  | subscribe(group: Name)
  | unsubscribe(group: Name)
  | show(find: Name)
  | waiting(branch: Name?)
  | next(branch: Name?)
  | release
  | tree
  | ping

// Returns the token in a connection's first line.
pub fn parse_login(line: [u8]) -> Text fails Refusal {
  text = line.utf8() else fail Refusal.login_first
  [verb, token] = text.words().list() else fail Refusal.login_first
  if verb.upper_ascii() != "LOGIN" { fail Refusal.login_first }
  token
}

pub fn parse_command(line: [u8]) -> Command fails Refusal {
  words = (line.utf8() else fail Refusal.bad_arguments).words().list()
  verb = words.first() else fail Refusal.unknown_command
  var arguments = Arguments { unread: words[1..] }
  command: Command = match verb.upper_ascii()[..] {
    "IDENTIFY" => :publish(Statement {
      find: arguments.name(),
      group: arguments.name(),
      revision: arguments.optional_revision(),
    })
    "WITHDRAW" => :publish(Statement {
      find: arguments.name(),
      group: none,
      revision: arguments.optional_revision(),
    })
    "RELABEL" => :relabel(arguments.name(), arguments.name())
    "SUBSCRIBE" => :subscribe(arguments.name())
    "UNSUBSCRIBE" => :unsubscribe(arguments.name())
    "SHOW" => :show(arguments.name())
    "WAITING" => :waiting(arguments.optional_name())
    "NEXT" => :next(arguments.optional_name())
    "RELEASE" => :release
    "TREE" => :tree
    "PING" => :ping
    else => fail Refusal.unknown_command
  }

  if not arguments.unread.is_empty() { fail Refusal.bad_arguments }
  command
}

// The words after a verb, which are read from left to right.
type Arguments { unread: [Str] }

fn Arguments.name(edit self) -> Name fails Refusal {
  @optional_name() else fail Refusal.bad_arguments
}

fn Arguments.optional_name(edit self) -> Name? fails Refusal {
  word = try @next_word()
  some(names.parse(word) else fail Refusal.bad_arguments)
}

fn Arguments.optional_revision(edit self) -> Revision? fails Refusal {
  word = try @next_word()
  if word.parse_digits(10) is some(number) and 1 <= number <= max_revision { return number }
  fail Refusal.bad_arguments
}

fn Arguments.next_word(edit self) -> Str? {
  word = try @unread.first()
  @unread = @unread[1..]
  word
}
