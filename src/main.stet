// shadow --listen HOST:PORT [--timeout DURATION]
//
// Relays requests to a primary service, and compares its answers with those of two shadows. TOKENS
// holds comma-separated `role:token` pairs. README.md has the protocol.

import cli
import net
import tasks
import server/config
import server/listener
import ./comparer
import ./operator
import ./protocol { Role }
import ./relay { Relay }
import ./report { Reports }
import ./talk

type Timeout = Duration where it > 0s

data Options is cli.Cli {
  listen: net.Address,     // where clients, services and operators connect
  timeout: Timeout = 30s,  // how long a service has to answer
}

fn read_tokens() -> config.Tokens {
  tokens = config.tokens_from_env("TOKENS")
  for name in tokens.names() {
    if Role.from_name(name) is none and name != operator.name {
      fail config.exit_error(2, "TOKENS has no such role: {name}")
    }
  }

  if not tokens.has("primary") {
    fail config.exit_error(2, "TOKENS needs a token for the primary")
  }

  tokens
}

// The exit code is 2 for a bad option or setting, and 1 for any other failure.
fn main() {
  Options { listen: address, timeout } = cli.read<Options>("shadow")
  tokens = read_tokens()
  with Relay = relay.new(), Reports = report.new() {
    has_listened = listener.serve(
      address.host,
      address.port,
      talk.options,
      port => Console.line("listening on {address.line_with_port(port)}"),
      connection => talk.handle_connection(edit connection, tokens, timeout),
      talk.send_goodbye,
      background: comparer.run,
    )
    if not has_listened { tasks.quit(1) }
  }
}
