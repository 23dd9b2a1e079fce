// Who may do what. A connection begins with a token, whose name gives its role.
import server/auth_throttle
import server/config
import server/listener
import ./refusal { Refusal }
import ./request { Command }

pub type Role = operator | client | peer

// A token's name is its role, with or without a dash and a label, as in "operator-ann".
fn role_of(token_name: Str) -> Role? { Role.from_name(token_name.cut('-').0) }

pub fn read_tokens() -> config.Tokens {
  tokens = config.tokens_from_env("TOKENS")
  if tokens.names().any(name => role_of(name) is none) {
    fail config.exit_error(2, "each name in TOKENS has to be operator, client or peer")
  }

  tokens
}

pub fn sign_in(edit connection: listener.Connection, tokens: config.Tokens) -> Role {
  line = connection.read_line(request.max_line_size).utf8_lossy()
  ["AUTH", token] = line.words().list() else fail Refusal.denied
  match auth_throttle.verify_token_text(connection.socket, token, tokens) {
    :valid(name) => role_of(name) else panic("read_tokens checked the names")
    :invalid => fail Refusal.denied
    :try_later => fail Refusal.down
  }
}

pub table may_run(role: Role, command: Command) -> Bool {
  _         | :status or :fallback        => true
  :operator | :create(_) or :sync         => true
  :operator | :promote or :demote         => true
  :operator | :discard(_, _) or :keep     => true
  :operator | :revert(_) or :release(_)   => true
  :client   | :read(_, _) or :write(_, _) => true
  :client   | :trim(_, _)                 => true
  :peer     | :meet(_, _)                 => true
  _         | _                           => false
}
