// The connection of a client. Its requests are relayed one at a time, so replies keep their order.
import server/listener
import ./protocol { CallId, Reply, Request }
import ./relay { Relay }

// However the connection ends, even in a panic, the relay forgets its call.
unique type OpenCall { id: CallId } cleanup Relay.close(id)

pub fn serve(edit connection: listener.Connection, take first_line: List<u8>, timeout: Duration) {
  var line = first_line
  loop {
    // A bad line closes the connection, since the client may be speaking some other protocol.
    request = protocol.parse_request(line) else return connection.send("error bad_line\n")
    connection.flush()  // An earlier reply mustn't wait for this one.
    connection.send(protocol.reply_line(ask_primary(request, timeout)))
    connection.mark_idle()
    line = connection.read_until('\n', protocol.max_line_size)
  }
}

fn ask_primary(take request: Request, timeout: Duration) -> Reply {
  id = Relay.submit(Frozen.of(request), Clock.monotonic() + timeout) else return :unavailable
  call = OpenCall { id }
  _ = relay.on_reply(call.id).wait_until(timeout, () => Relay.has_reply(call.id))
  Relay.close(call.id) else :timeout
}
