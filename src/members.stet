// Who may connect, and which of them are sorters.
import net
import server/auth_throttle
import server/config
import ./refusal { Refusal }

// The roles in the members file.
const specialist_role = 0
const sorter_role = 1

pub type Members { tokens: config.Tokens, pub readonly names: Set<Text> }

// Someone who has logged in. Only this module can make one.
pub type Member { pub readonly name: Text, pub readonly is_sorter: Bool }

pub fn load(file: Path) -> Members {
  tokens = config.tokens_from_file(file)
  specialists = tokens.names_with(specialist_role)
  sorters = tokens.names_with(sorter_role)
  for name in tokens.names() {
    if specialists.has(name) == sorters.has(name) {
      fail config.exit_error(2, "{file}: {name} needs one role: 0 (specialist) or 1 (sorter)")
    }
  }

  Members { tokens, names: Set.of(tokens.names()) }
}

pub fn Members.log_in(self, socket: net.Conn, token: Str) -> Member fails Refusal {
  match auth_throttle.verify_token_text(socket, token, @tokens) {
    :valid(name) => Member { name, is_sorter: @tokens.names_with(sorter_role).has(name) }
    :invalid => fail Refusal.bad_token
    :try_later => fail Refusal.try_later
  }
}

pub fn Member.check_sorter(self) fails Refusal {
  if not @is_sorter { fail Refusal.not_a_sorter }
}
