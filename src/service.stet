// The connection of a service that has logged in.
import net
import tasks
import server/listener
import ./protocol { CallId, Request, Role }
import ./relay { Relay }
import ./seats
import ./shutdown

const stall_timeout = 60s  // How long a service may read nothing, or pause in the middle of a line.
const last_answers_timeout = 2s  // How long a service that has to leave is still read.
const handover_timeout = last_answers_timeout + 500ms  // How long a newcomer waits for its role.
const batch_size = 64 << 10  // Small requests are joined into writes of about this size.

// `wait_for_input_or` needs a Notify, even where only input or its timeout should end the wait.
const never_woken = tasks.Notify.new()

// However the connection ends, even in a panic, dropping its Seat frees the role.
unique type Seat { role: Role } cleanup leave(role)

fn leave(role: Role) {
  Relay.leave(role)
  Log.line("the {role.name} left")
}

pub fn serve(edit connection: listener.Connection, role: Role) {
  // A service acts only in the role that it logged in for, and only once it has the seat.
  claim before Relay.oust_if_stalled(ousted, _) { ousted == role }
  claim before Relay.join(joining) { joining == role }
  claim before read_answers(_, acting) { acting == role and Relay.join returned true }
  claim before write_calls(_, acting) { acting == role and Relay.join returned true }

  // It frees its own seat when it goes, and one that was turned away frees nobody's.
  claim if succeeds or fails {
    every Relay.leave(leaving) returned _ { leaving == role }
  }

  claim if succeeds or fails { (Relay.leave called) == (Relay.join returned true) }

  Relay.oust_if_stalled(role, Clock.monotonic())
  if not wait_for_seat(edit connection, role) or not Relay.join(role) {
    return connection.send("error taken\n")
  }

  seat = Seat { role }
  Log.line("the {role.name} joined")

  connection.send("ok {seat.role.name}\n")
  connection.flush()

  // Writing has its own task, so that answers are read even while the service is slow to read.
  socket = connection.socket
  tasks.cancel_when(
    () => read_answers(edit connection, role),
    () => tasks.cancel_when(
      () => write_while_possible(socket, role),
      () => wait_until_ousted(socket, role),
    ),
  )
}

// A holder that has hung up looks like one that's still there until all that it sent has been read,
// so a newcomer waits for either. Returns false if the role stays taken. It also does if the
// newcomer hangs up first, since that one would only use up the requests' one carry-over.
fn wait_for_seat(edit connection: listener.Connection, role: Role) -> Bool {
  Relay.is_free(role)
    or connection.wait_for(seats.on_change(role), handover_timeout, () => Relay.is_free(role))
      is :condition_met
}

fn write_while_possible(socket: net.ConnId, role: Role) {
  write_calls(socket, role) catch reason {
    if not tasks.is_canceled() { Log.line("can't write to the {role.name}: {reason}") }

    // If it has hung up, the reader ends by itself, after the answers that had arrived.
    _ = tasks.sleep(last_answers_timeout)
  }
}

fn wait_until_ousted(socket: net.ConnId, role: Role) {
  if not seats.on_change(role).wait_until(forever, () => Relay.is_ousted(role)) { return }
  Log.line("the {role.name} has stopped answering, and another wants its role")

  // It may have answered and hung up just now. The reader then ends by itself, after those answers.
  if Net.peek(socket) is not :quiet { _ = tasks.sleep(last_answers_timeout) }
}

fn read_answers(edit connection: listener.Connection, role: Role) {
  // An answer is passed on under this connection's role, and the id in its own line.
  claim before Relay.receive(sender, id, answer) {
    sender == role
      and last listener.Connection.read_until returned line
      and protocol.parse_answer(line) is some((line_id, line_answer))
      and id == line_id
      and answer.value == line_answer
  }

  claim before Relay.refuse_long_answer(_) { role is :primary }

  // The primary is never held back, since clients are waiting for it.
  claim before hold_back(_) { role is not :primary }

  connection.idle_timeout = forever  // There may be no traffic. TCP keepalive drops a dead service.
  connection.read_timeout = stall_timeout
  loop {
    if role is :primary { wait_while_needed(edit connection) } else { connection.mark_idle() }
    line = connection.read_until('\n', protocol.max_line_size) catch :too_long {
      skip_long_answer(edit connection, role)
      continue
    }

    // There's no goodbye for a bad line, since it could land inside a request that's being written.
    (id, answer) = protocol.parse_answer(line) else {
      Log.line("the {role.name} sent a line that isn't an answer")
      return
    }

    Relay.receive(role, id, Frozen.of(copy answer))
    if protocol.as_shadow(role) is some(shadow) and not Relay.count_line(shadow) {
      hold_back(line.size)
    }
  }
}

// Pauses a shadow that has sent `bytes` that nobody asked for, for far longer than they took to
// read. Clients share its core, and a flood would keep them waiting for their turn on it. Merely
// yielding isn't enough, since the network is polled only every millisecond or so on a busy core.
fn hold_back(bytes: Size) {
  _ = tasks.sleep(100us + 1us * (bytes / 64))

  // A flood never lets up, so the listener wouldn't find this connection idle.
  if listener.is_draining() { fail listener.EndReason.draining }
}

// Waits for the primary's next line. It isn't marked as idle, since a shutdown would then drop it
// while clients are still waiting for its answers.
fn wait_while_needed(edit connection: listener.Connection) {
  while connection.wait_for_input_or(never_woken, shutdown.check_interval, () => false)
      is not :input {
    if listener.is_draining() and not Relay.has_waiting_clients() {
      fail listener.EndReason.draining
    }
  }
}

// One answer that's too long mustn't cost the other clients theirs, so the connection stays open.
fn skip_long_answer(edit connection: listener.Connection, role: Role) {
  (id, _) = protocol.parse_answer(connection.buffered()) else fail listener.EndReason.aborted
  Log.line("the {role.name}'s answer to request {id} is too long")
  shadow = protocol.as_shadow(role) else {
    Relay.refuse_long_answer(id)
    return connection.skip_line()
  }

  // A shadow's line may never end, so it's dropped at the pace of any other unwanted input.
  _ = Relay.count_line(shadow)
  loop {
    end = connection.buffered().find('\n')
    size = if end is some(at) { at + 1 } else { connection.buffered().size }
    connection.skip(size)
    hold_back(size)
    if end is not none { return }
    connection.fill_buffer()
  }
}

fn write_calls(socket: net.ConnId, role: Role) {
  // No request with side effects is ever written to a shadow.
  claim before protocol.call_line(_, request) { role is :primary or request.effect is :read }

  // A line is made only for a request that was just taken from this role's outbox, under its own
  // id.
  claim before take_unsent(taker, _) { taker == role }
  claim before protocol.call_line(id, request) {
    last take_unsent(_, taken_id) returned some(taken) and taken_id == id and taken.value == request
  }

  // A request may end while a write waits, so none that was taken before a write is sent after it.
  claim before protocol.call_line(_, _) {
    after listener.Connection.send(_, _) returned _ { take_unsent called }
  }

  var connection = listener.wrap_outgoing(socket, stall_timeout)
  while relay.on_unsent(role).wait_until(forever, () => Relay.has_unsent(role)) {
    var batch = List<u8>()

    // The oldest goes first. An outbox isn't in order once a request has ended or been carried
    // over.
    for id in Relay.unsent_ids(role).sorted() {
      request = take_unsent(role, id) else continue
      batch.append(protocol.call_line(id, request.value))
      if batch.size >= batch_size { connection.send(replace(edit batch, [])) }
    }

    connection.send(batch)
  }
}

// Returns none if the request has ended.
fn take_unsent(role: Role, id: CallId) -> Frozen<Request>? {
  claim before Relay.take_for_primary(taken) { role is :primary and taken == id }
  claim before Relay.take_for_shadow(shadow, taken, now) {
    role == shadow.role and taken == id and last Clock.monotonic returned now
  }

  shadow = protocol.as_shadow(role) else return Relay.take_for_primary(id)
  Relay.take_for_shadow(shadow, id, Clock.monotonic())?.request
}
