// The connection of a client. Its requests are relayed one at a time, so replies keep their order.
import tasks
import server/listener
import ./protocol { CallId, Reply, Request }
import ./relay { Relay }
import ./rulebook { Rules }
import ./shutdown

pub const options: listener.Options = listener.Options {
  shutdown_timeout: shutdown.timeout,
  http: true,  // The listener's own check would drop `read search HTTP/2`, so `serve` has one.
  files_per_connection: 0,
  memory_per_connection: 2 * protocol.max_line_size,  // a request and its answer
}

// However the connection ends, even in a panic, the relay forgets its call.
unique type OpenCall { id: CallId } cleanup Relay.close(id)

pub fn serve(edit connection: listener.Connection, timeout: Duration) {
  // Each line is relayed at most once, as the request that it spells.
  claim before Relay.submit(request, _, _) {
    Relay.submit.calls.size < listener.Connection.read_until.calls.size
      and last listener.Connection.read_until returned line
      and protocol.parse_request(line) == request.value
  }

  // A client is sent nothing but a refusal of its line, or the reply to its latest request.
  claim before listener.Connection.send(_, bytes) {
    bytes == "error bad_line\n".bytes
      or (last ask_primary returned reply and bytes == protocol.reply_line(reply))
  }

  var is_first = true
  loop {
    invariant Relay.submit.calls.size <= listener.Connection.read_until.calls.size

    connection.mark_idle()

    // A bad line closes the connection, since the client may be speaking some other protocol.
    request = protocol.parse_request(connection.read_until('\n', protocol.max_line_size))
      else return connection.send("error bad_line\n")
    if is_first and could_be_from_browser(request) { return connection.send("error bad_line\n") }
    is_first = false

    connection.flush()  // An earlier reply mustn't wait for this one.
    connection.send(protocol.reply_line(ask_primary(request, timeout)))
  }
}

// No primary can log in during a shutdown, so a client that waited for one would only hold it up.
pub fn release_at_shutdown() {
  claim before Relay.give_up_if_no_primary() { last listener.is_draining returned true }

  while tasks.sleep(shutdown.check_interval) is :woke {
    if listener.is_draining() { Relay.give_up_if_no_primary() }
  }
}

// A web page can choose a browser's method and path, as in `write /pay HTTP/1.1`. Any other line
// that a browser begins with isn't a request.
fn could_be_from_browser(request: Request) -> Bool {
  request.endpoint.starts_with("/") and request.body == "HTTP/1.1\r".bytes
}

fn ask_primary(take request: Request, timeout: Duration) -> Reply {
  claim Relay.submit.calls.size == 1

  // The reply is the one that the relay kept under this request's id.
  claim if Relay.submit returned none { result is :unavailable }
  claim if succeeds {
    Relay.close.calls.all(call => Relay.submit.calls[0].result == some(some(call.args.id)))
  }

  // The first `close` has it, and the cleanup's finds nothing.
  claim if succeeds and not Relay.submit returned none {
    Relay.close.calls.first()?.result is some(reply) and result == (reply else :timeout)
  }

  // It's submitted with the rules that its own endpoint has just then.
  claim before Rules.in_force(endpoint) { endpoint == (old request).endpoint }
  claim before Relay.submit(_, submitted, _) {
    last Rules.in_force returned in_force and submitted == in_force
  }

  rules = Rules.in_force(request.endpoint)
  id = Relay.submit(Frozen.of(request), rules, Clock.monotonic() + timeout) else return :unavailable
  call = OpenCall { id }
  _ = relay.on_reply(call.id).wait_until(timeout, () => Relay.has_reply(call.id))
  Relay.close(call.id) else :timeout
}
