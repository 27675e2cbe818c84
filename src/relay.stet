// The state that the connections share. It's edited in place, where a panic would end the process,
// so every guard in it has to be proved. Nothing here waits.
must only panic explicitly

import tasks
import ./calls { Calls }
import ./protocol { CallId, Outbox, Reply, Request, Role }

const reply_arrived = tasks.Notify.new()
const outbox_filled = tasks.Notify.new()

pub fn on_reply(id: CallId) -> tasks.Notify { reply_arrived.derive(id) }

pub fn on_unsent(role: Role) -> tasks.Notify { outbox_filled.derive(Int(role)) }

pub shared port Relay = Switchboard {
  join,
  leave,
  submit,
  has_unsent,
  take_unsent,
  receive,
  refuse_long_answer,
  has_waiting_clients,
  has_reply,
  close,
}

pub type Switchboard { connected: Set<Role> = Set(), calls: Calls = Calls() }

pub fn new() -> Switchboard { Switchboard {} }

// Returns false if another service already has this role.
pub fn Switchboard.join(edit self, role: Role) -> Bool { @connected.add(role) }

pub fn Switchboard.leave(edit self, role: Role) {
  @connected.swap_remove(role)

  // These may have taken effect, so they're never sent again.
  if role is :primary {
    for id in @calls.waiting.keys() { @reply(id, :lost) }
  }
}

// Returns none if there's no primary to send the request to.
pub fn Switchboard.submit(edit self, request: Frozen<Request>) -> CallId? {
  if not @connected.has(:primary) { return none }
  id = @calls.open(request)
  on_unsent(:primary).wake_all()
  id
}

pub fn Switchboard.has_unsent(self, role: Role) -> Bool {
  role is :primary and not @calls.unsent.is_empty()
}

pub fn Switchboard.take_unsent(edit self, role: Role) -> Outbox {
  if role is :primary { @calls.take_unsent() } else { Map() }
}

pub fn Switchboard.receive(edit self, role: Role, id: CallId, answer: protocol.Answer) {
  if role is :primary { @reply(id, :answer(answer)) }
}

pub fn Switchboard.refuse_long_answer(edit self, id: CallId) { @reply(id, :answer_too_long) }

pub fn Switchboard.has_waiting_clients(self) -> Bool { not @calls.waiting.is_empty() }

fn Switchboard.reply(edit self, id: CallId, take reply: Reply) {
  @calls.settle(id, reply)
  on_reply(id).wake_all()
}

pub fn Switchboard.has_reply(self, id: CallId) -> Bool { @calls.replies.has(id) }

// Ends a client's wait, and returns its reply if one has arrived.
pub fn Switchboard.close(edit self, id: CallId) -> Reply? { @calls.close(id) }
