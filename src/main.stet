// shadow --listen HOST:PORT --control HOST:PORT [--timeout DURATION] [--resend]
//
// Relays requests to a primary service, and compares its answers with those of two shadows. TOKENS
// holds comma-separated `role:token` pairs. README.md has the protocol.

import cli
import net
import tasks
import server/config
import server/listener
import ./budget { Budget }
import ./client
import ./comparer
import ./login
import ./operator
import ./relay { Relay }
import ./report { Reports }
import ./rulebook { Rules }
import ./service

// The claims on these functions say who may call what. These rule out any way around them.
claim never uses service.serve except [login.serve]
claim never uses operator.serve except [login.serve]
claim never uses Relay.join except [service.serve]
claim never uses Relay.oust_if_stalled except [service.serve]
claim never uses Relay.receive except [service.read_answers]
claim never uses Relay.refuse_long_answer except [service.read_answers]
claim never uses Relay.take_for_primary except [service.write_calls]
claim never uses Relay.submit except [client.ask_primary]
claim never uses Relay.give_up_if_no_primary except [client.release_at_shutdown]
claim never uses Relay.status except [operator.serve]
claim never uses Relay.abandon_pending except [operator.serve]

claim never uses Reports except [
  operator.serve,
  comparer.add_to_report,
  comparer.max_noise_rows,
  comparer.noisy_fields,
]

claim never uses Rules.set except [operator.serve]
claim never uses Rules.remove except [operator.serve]
claim never uses Rules.clear_uses except [operator.serve]
claim never uses Rules.list except [operator.serve]

type Timeout = Duration where it > 0s

data Options is cli.Cli {
  listen: net.Address,     // where clients connect
  control: net.Address,    // where services and operators connect
  timeout: Timeout = 30s,  // how long a service has to answer
  resend: Bool,            // carry waiting reads and unsent writes over to the next primary, once
}

// The exit code is 2 for a bad option or setting, and 1 for any other failure.
fn main() {
  options = cli.read<Options>("shadow")
  tokens = login.read_tokens()
  memory = budget.for_this_process()
  with Relay = relay.new(memory.trial_bytes, options.resend),
      Reports = report.new(memory.report_rows),
      Rules = rulebook.new() {
    _ = tasks.all(
      () => serve_clients(options.listen, options.timeout),
      () => serve_control(options.control, tokens, memory),
    )
  }
}

fn serve_clients(address: net.Address, timeout: Duration) {
  has_listened = listener.serve(
    address.host,
    address.port,
    client.options,
    port => Console.line("listening for clients on {address.line_with_port(port)}"),
    connection => client.serve(edit connection, timeout),
    send_goodbye,
    background: client.release_at_shutdown,
  )
  if not has_listened { tasks.quit(1) }
}

fn serve_control(address: net.Address, tokens: config.Tokens, memory: Budget) {
  has_listened = listener.serve(
    address.host,
    address.port,
    login.options,
    port => Console.line("listening for services on {address.line_with_port(port)}"),
    connection => login.serve(edit connection, tokens),
    send_goodbye,
    background: () => comparer.run(memory.comparison_bytes),
  )
  if not has_listened { tasks.quit(1) }
}

// A listener calls this whenever a connection ends, unless its handler returned normally.
fn send_goodbye(socket: net.Conn, reason: listener.EndReason) {
  match reason {
    :full => _ = Net.write(socket, "error full\n")
    :too_long => _ = Net.write(socket, "error too_long\n")
    :draining | :idle | :stopped(_) | :closed | :aborted => {}
  }
}
