// The connection of a client. Its requests are relayed one at a time, so replies keep their order.
import server/listener
import ./protocol { CallId, Reply, Request }
import ./relay { Relay }

pub const options: listener.Options = listener.Options {
  shutdown_timeout: 10s,
  files_per_connection: 0,
  memory_per_connection: 2 * protocol.max_line_size,  // a request and its answer
}

// However the connection ends, even in a panic, the relay forgets its call.
unique type OpenCall { id: CallId } cleanup Relay.close(id)

pub fn serve(edit connection: listener.Connection, timeout: Duration) {
  loop {
    connection.mark_idle()

    // A bad line closes the connection, since the client may be speaking some other protocol.
    request = protocol.parse_request(connection.read_until('\n', protocol.max_line_size))
      else return connection.send("error bad_line\n")
    connection.flush()  // An earlier reply mustn't wait for this one.
    connection.send(protocol.reply_line(ask_primary(request, timeout)))
  }
}

fn ask_primary(take request: Request, timeout: Duration) -> Reply {
  id = Relay.submit(Frozen.of(request), Clock.monotonic() + timeout) else return :unavailable
  call = OpenCall { id }
  _ = relay.on_reply(call.id).wait_until(timeout, () => Relay.has_reply(call.id))
  Relay.close(call.id) else :timeout
}
