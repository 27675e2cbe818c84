// The connection of an operator, who reads the report, clears it and sets the rules.
import cores
import json
import shared_state
import server/listener
import ./protocol
import ./relay { Relay }
import ./report { Reports }
import ./rulebook { Rules }

// The name of the operator's token in TOKENS.
pub const name = "operator"

pub fn serve(edit connection: listener.Connection) {
  connection.send("ok {name}\n")
  loop {
    connection.mark_idle()
    line = connection.read_until('\n', protocol.max_line_size)
    command = protocol.parse_command(line) else return connection.send("error bad_line\n")
    match command {
      :report => connection.send(render_report() else fail listener.EndReason.aborted)
      :reset => {
        Relay.abandon_pending()  // Those requests may have gone to another candidate.
        shared_state.change(Reports, (state, _) => state.reset())
        Rules.clear_uses()
        Log.line("the report was reset")
        connection.send("ok\n")
      }
      :rule(rule) =>
        connection.send(if Rules.set(rule) { "ok\n" } else { "error too_many_rules\n" })
      :unrule(endpoint, field) =>
        connection.send(if Rules.remove(endpoint, field) { "ok\n" } else { "error no_rule\n" })
      :bad_rule => connection.send("error bad_rule\n")
    }
  }
}

// Returns none if the connection is canceled meanwhile.
fn render_report() -> Text? {
  status = Relay.status()
  snapshot = shared_state.read(Reports, state => state.snapshot())
  rule_rows = Rules.list()

  // A full report is megabytes long, so it's sorted and written where clients don't wait for it.
  cores.compute(() => {
    lines = ["relay {json.encode(status)}"] + snapshot.lines() + rulebook.lines(rule_rows)
    "ok {lines.size}\n{lines.join("\n")}\n"
  })
}
