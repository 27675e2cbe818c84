// Decides from a connection's first line who is calling, and hands the connection over.
import net
import server/auth_throttle
import server/config
import server/listener
import ./client
import ./operator
import ./protocol { Role }
import ./service

pub const options: listener.Options = listener.Options {
  shutdown_timeout: 10s,
  files_per_connection: 0,
  memory_per_connection: 64 << 10,
}

pub fn handle_connection(
  edit connection: listener.Connection,
  tokens: config.Tokens,
  timeout: Duration,
) {
  connection.mark_idle()
  line = connection.read_until('\n', protocol.max_line_size)
  token = protocol.parse_login(line) else return client.serve(edit connection, line, timeout)
  match auth_throttle.verify_token_text(connection.socket, token, tokens) {
    :valid(name) if name == operator.name => operator.serve(edit connection)
    :valid(name) => {
      service.serve(edit connection, Role.from_name(name) else panic("main checked the names"))
    }
    :invalid => connection.send("error denied\n")
    :try_later => connection.send("error try_later\n")
  }
}

// The listener calls this whenever a connection ends, unless handle_connection returned normally.
pub fn send_goodbye(socket: net.Conn, reason: listener.EndReason) {
  match reason {
    :full => _ = Net.write(socket, "error full\n")
    :too_long => _ = Net.write(socket, "error too_long\n")
    :draining | :idle | :stopped(_) | :closed | :aborted => {}
  }
}
