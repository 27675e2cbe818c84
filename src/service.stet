// The connection of a service that has logged in.
import server/listener
import ./protocol { Role }
import ./relay { Relay }

// However the connection ends, even in a panic, dropping its Seat frees the role.
unique type Seat { role: Role } cleanup leave(role)

fn leave(role: Role) {
  Relay.leave(role)
  Log.line("the {role.name} left")
}

pub fn serve(edit connection: listener.Connection, role: Role) {
  if not Relay.join(role) { return connection.send("error taken\n") }
  seat = Seat { role }
  Log.line("the {role.name} joined")

  connection.idle_timeout = forever  // There may be no traffic. TCP keepalive drops a dead service.
  connection.send("ok {seat.role.name}\n")
  connection.mark_idle()
  _ = connection.read_until('\n', protocol.max_line_size)
  connection.send("error bad_line\n")
}
