// Who holds each role, and how well it's keeping up. This module knows nothing of the requests.
// It's edited in place, where a panic would end the process, so every guard in it has to be proved.
must only panic explicitly

import tasks
import ./protocol { Role, Shadow }

const seat_changed = tasks.Notify.new()

// It's woken when the role's holder leaves or is ousted.
pub fn on_change(role: Role) -> tasks.Notify { seat_changed.derive(Int(role)) }

pub data Holder {
  // The deadline of the first request that it's had since its last answer. From then on, a newcomer
  // may take its role.
  takeover_from: MonotonicTime? = none,
  is_ousted: Bool = false,  // whether it has to leave, so that another can have its role
}

pub type Seats {
  pub readonly holders: Map<Role, Holder> = Map(),

  // For each shadow, the requests that it's been sent since it joined, less the lines it sent back.
  // The primary has no such allowance, since it's never read slowly.
  lines_owed: Map<Shadow, Int> = Map(),
}

pub fn Seats.new() -> Seats { Seats {} }

pub fn Seats.is_held(self, role: Role) -> Bool { @holders.has(role) }

pub fn Seats.is_ousted(self, role: Role) -> Bool {
  @holders.get(role) is some(holder) and holder.is_ousted
}

pub spec fn Seats.takeover_from(self, role: Role) -> MonotonicTime? {
  (try @holders.get(role)).takeover_from
}

// Returns false if another service already has this role.
pub fn Seats.join(edit self, role: Role) -> Bool {
  // A service that joins isn't judged by what the last one in its role did.
  claim if result { @takeover_from(role) is none and not @is_ousted(role) }

  if @is_held(role) { return false }
  @holders[role] = Holder {}
  true
}

pub fn Seats.leave(edit self, role: Role) {
  @holders.swap_remove(role)
  if protocol.as_shadow(role) is some(shadow) { @lines_owed.swap_remove(shadow) }
  on_change(role).wake_all()
}

// Call this when a request has been queued for a service. A clock that's running isn't put back.
pub fn Seats.start_takeover_clock(edit self, role: Role, deadline: MonotonicTime) {
  edit holder = @holders.get(role) else return
  if holder.takeover_from is none { holder.takeover_from = deadline }
}

// Call this when a service has answered. It isn't stalled then, however late it is.
pub fn Seats.stop_takeover_clock(edit self, role: Role) {
  edit holder = @holders.get(role) else return
  holder.takeover_from = none
}

// Tells a service to leave if it has let a request time out, and has answered nothing since it was
// asked. One that has frozen or lost its network can look connected for as long as it likes.
pub fn Seats.oust_if_stalled(edit self, role: Role, now: MonotonicTime) {
  edit holder = @holders.get(role) else return
  if holder.takeover_from is some(deadline) and deadline <= now {
    holder.is_ousted = true
    on_change(role).wake_all()
  }
}

// Counts a request that a shadow is being sent, which allows it one line.
pub fn Seats.count_request(edit self, shadow: Shadow) {
  edit owed = @lines_owed.get_or_insert(shadow, 0)
  owed += 1
}

// Counts a line from a shadow. Returns false if it has sent more lines than it was sent requests.
// A late answer is still owed, so a shadow that has fallen behind can catch up at full speed.
pub fn Seats.count_line(edit self, shadow: Shadow) -> Bool {
  edit owed = @lines_owed.get(shadow) else return false
  if owed <= 0 { return false }
  owed -= 1
  true
}
