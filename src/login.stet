// The control port, where services and operators log in. A token's name in TOKENS is its role.
import server/auth_throttle
import server/config
import server/listener
import ./operator
import ./protocol { Role }
import ./service
import ./shutdown

const max_login_size = 1024

// It has its own listener, so that a primary can dial in again while clients fill theirs.
pub const options: listener.Options = listener.Options {
  shutdown_timeout: shutdown.timeout,
  max_connections: 64,
  files_per_connection: 0,
}

pub fn read_tokens() -> config.Tokens {
  tokens = config.tokens_from_env("TOKENS")
  for name in tokens.names() {
    if Role.from_name(name) is none and name != operator.name {
      fail config.exit_error(2, "TOKENS has no such role: {name}")
    }
  }

  if not tokens.has("primary") {
    fail config.exit_error(2, "TOKENS needs a token for the primary")
  }

  tokens
}

pub fn serve(edit connection: listener.Connection, tokens: config.Tokens) {
  // Nobody acts as a service or as the operator without that role's token.
  claim before operator.serve(_) {
    last auth_throttle.verify_token_text returned :valid(name) and name == "operator"
  }

  claim before service.serve(_, role) {
    last auth_throttle.verify_token_text returned :valid(name) and name == role.name
  }

  claim before auth_throttle.verify_token_text(_, token, _) {
    last listener.Connection.read_until returned line and line == "login ".bytes + token.bytes
  }

  connection.mark_idle()
  line = connection.read_until('\n', max_login_size)
  token = protocol.parse_login(line) else return connection.send("error bad_line\n")
  match auth_throttle.verify_token_text(connection.socket, token, tokens) {
    :valid(name) if name == operator.name => operator.serve(edit connection)
    :valid(name) => {
      service.serve(edit connection, Role.from_name(name) else panic("read_tokens checked it"))
    }
    :invalid => connection.send("error denied\n")
    :try_later => connection.send("error try_later\n")
  }
}
