// The state that the connections share, which routes requests and answers among the seats, the
// calls and the trials. It's edited in place, where a panic would end the process, so every guard
// in it has to be proved. Nothing here waits.
must only panic explicitly

import json { Json }
import tasks
import ./calls { Calls }
import ./protocol { Answer, CallId, Outbox, Reply, Request, Role, Shadow }
import ./rules { RuleSet }
import ./seats { Seats }
import ./trials { CopiedRequest, Outcome, Sample, Trials }

const reply_arrived = tasks.Notify.new()
const outbox_filled = tasks.Notify.new()
pub const sample_ready = tasks.Notify.new()

pub fn on_reply(id: CallId) -> tasks.Notify { reply_arrived.derive(id) }

pub fn on_unsent(role: Role) -> tasks.Notify { outbox_filled.derive(Int(role)) }

pub shared port Relay = Switchboard {
  join,
  leave,
  give_up_if_no_primary,
  oust_if_stalled,
  is_ousted,
  is_free,
  submit,
  has_unsent,
  unsent_ids,
  take_for_primary,
  take_for_shadow,
  receive,
  count_line,
  refuse_long_answer,
  has_waiting_clients,
  has_reply,
  close,
  expire,
  take_samples,
  has_taken_samples,
  end_samples,
  abandon_pending,
  status,
}

// Each count is of requests that were queued for the primary since the relay started.
pub data Status is Json {
  connected: List<Role>,
  writes: Int,
  copied: Int,
  not_copied: Int,  // reads that came while a shadow was absent, or while there was no room
  abandoned: Int,   // copied, but ended without a comparison
  pending: Int,     // copied, and neither abandoned nor in the report yet
}

// What a client is told depends only on `calls` and on whether the primary keeps its seat. The
// claims below say that nothing a shadow does can touch either.
pub type Switchboard {
  seats: Seats,
  calls: Calls,
  trials: Trials,
  writes: Int = 0,
  not_copied: Int = 0,
}
  // Every request that was accepted is counted, and only once.
  claim @calls.next_id - 1 == @writes + @trials.started + @not_copied

  // No trial is left over from an earlier request with the same id.
  claim every id, _ in @trials.open { id < @calls.next_id }

  // Nothing forgets what was taken, not even a new primary. `take_for_primary` relies on this.
  claim every method { (old @calls.taken).is_prefix_of(@calls.taken) }

  // A request that waits for the primary is never changed. Only `submit` adds one, and only `leave`
  // queues one again.
  claim every method except [submit, leave, carry_or_lose] {
    every id, request in @calls.unsent { (old @calls.unsent).get(id) == request }
  }

  claim every method except [oust_if_stalled] {
    every role: Role { not @seats.is_ousted(role) or (old @seats).is_ousted(role) }
  }

  // No client is left waiting for a primary that has gone, unless its request is carried over.
  claim every _, call in @calls.waiting { @seats.is_held(:primary) or call.is_carried }

  // A request that has been carried over stays marked while it waits, so it can't be carried again.
  claim every method {
    every id, call in old @calls.waiting {
      not @calls.waiting.has(id)
        or (@calls.kept(id) == call.kept and (@calls.is_carried(id) or not call.is_carried))
    }
  }

  // A trial has no answer from a primary while its client still waits for one. And once a carried
  // request's wait is over, its trial stays open only if it has the answer that the client got.
  claim every id, trial in @trials.open { trial.primary is none or not @calls.waiting.has(id) }
  claim every method {
    every id: CallId {
      if (old @calls).is_carried(id) { has_the_clients_answer(@trials, @calls, id) }
    }
  }

pub fn new(max_trial_bytes: Size, resends: Bool = false) -> Switchboard {
  Switchboard { seats: Seats(), calls: Calls(resends), trials: Trials(max_trial_bytes) }
}

spec fn looks_the_same_to_clients(a: Switchboard, b: Switchboard) -> Bool {
  identical(a.calls, b.calls) and a.seats.holders.get(:primary) == b.seats.holders.get(:primary)
}

spec fn has_the_clients_answer(copies: Trials, state: Calls, id: CallId) -> Bool {
  trial = copies.open.get(id) else return true
  state.waiting.has(id)
    or (trial.primary is some(answer) and state.replies.get(id) == :answer(answer))
}

// Returns false if another service already has this role.
pub fn Switchboard.join(edit self, role: Role) -> Bool {
  claim role is :primary or looks_the_same_to_clients(self, old self)
  claim result == not (old @seats).is_held(role)
  claim every other: Role {
    @seats.is_held(other) == (other == role or (old @seats).is_held(other))
  }

  claim identical(@calls, old @calls) and identical(@trials, old @trials)

  if not @seats.join(role) { return false }

  // A new primary owes answers to the requests that were carried over.
  if role is :primary and @calls.first_deadline() is some(deadline) {
    @seats.start_takeover_clock(role, deadline)
    on_unsent(role).wake_all()
  }

  true
}

// Whether just this request has changed. Its trial has ended if it had already been carried over.
spec fn has_changed_only(id: CallId, before: Switchboard, after: Switchboard) -> Bool {
  (if before.calls.is_carried(id) {
    not after.trials.open.has(id)
  } else {
    identical(after.trials, before.trials)
  })
    and calls.has_changed_only(id, before.calls, after.calls)
    and trials.has_changed_only(id, before.trials, after.trials)
}

pub fn Switchboard.leave(edit self, role: Role) {
  claim role is :primary or looks_the_same_to_clients(self, old self)
  claim every other: Role {
    @seats.is_held(other) == (other != role and (old @seats).is_held(other))
  }

  // No trial is touched, unless its request has now lost two primaries.
  claim (role is :primary and @calls.resends) or identical(@trials, old @trials)
  claim @trials.started == old @trials.started and identical(@trials.ready, old @trials.ready)
  claim every id: CallId {
    if role is :primary and (old @calls).is_carried(id) {
      not @trials.open.has(id)
    } else {
      trials.is_untouched(old @trials, @trials, id)
    }
  }

  // A request that's carried over is queued as it was. The next primary is sent none of the others.
  claim if role is :primary {
    every id: CallId { calls.is_carried_or_lost(old @calls, @calls, id) }
  }

  if role is :primary {
    ids = @calls.waiting.keys()
    for at, id in ids {
      invariant identical(@seats, old @seats)
      invariant @calls.resends == old @calls.resends
      invariant @calls.resends or identical(@trials, old @trials)
      invariant every other: CallId {
        if ids[..at].has(other) {
          calls.is_carried_or_lost(old @calls, @calls, other)
        } else {
          calls.is_untouched(old @calls, @calls, other)
        }
      }

      invariant every other: CallId {
        if ids[..at].has(other) and (old @calls).is_carried(other) {
          not @trials.open.has(other)
        } else {
          trials.is_untouched(old @trials, @trials, other)
        }
      }

      prove not ids[..at].has(id)
      @carry_or_lose(id)
    }

    prove every id, call in @calls.waiting { call.is_carried } by {
      prove calls.is_carried_or_lost(old @calls, @calls, id)
    }
  }

  @seats.leave(role)
}

fn Switchboard.carry_or_lose(edit self, id: CallId) {
  claim calls.is_carried_or_lost(old @calls, @calls, id)
  claim has_changed_only(id, old self, self)

  if not @calls.carry_over(id) { @give_up(id, :lost) }
}

// Call this when no further primary can log in.
pub fn Switchboard.give_up_if_no_primary(edit self) {
  claim if @seats.is_held(:primary) {
    identical(self, old self)
  } else {
    every id: CallId { calls.is_lost(old @calls, @calls, id) }
  }

  if @seats.is_held(:primary) { return }
  ids = @calls.waiting.keys()
  for at, id in ids {
    invariant every other: CallId {
      if ids[..at].has(other) {
        calls.is_lost(old @calls, @calls, other) and not @trials.open.has(other)
      } else {
        calls.is_untouched(old @calls, @calls, other)
      }
    }

    @give_up(id, :lost)
  }
}

pub fn Switchboard.oust_if_stalled(edit self, role: Role, now: MonotonicTime) {
  claim role is :primary or looks_the_same_to_clients(self, old self)
  claim every other: Role {
    @seats.is_ousted(other)
      == ((old @seats).is_ousted(other)
        or (other == role and (old @seats).takeover_from(role) is some(due) and due <= now))
  }

  @seats.oust_if_stalled(role, now)
}

pub fn Switchboard.is_ousted(self, role: Role) -> Bool { @seats.is_ousted(role) }

pub fn Switchboard.is_free(self, role: Role) -> Bool { not @seats.is_held(role) }

// Queues a request for the primary, and for both shadows if it can be copied. Returns none if
// there's no primary.
pub fn Switchboard.submit(
  edit self,
  request: Frozen<Request>,
  rules: Frozen<RuleSet>,
  deadline: MonotonicTime,
) -> CallId? {
  // The state of the shadows is never a reason to refuse a request.
  claim (result is not none) == (old @seats).is_held(:primary)
  claim if result is some(id) { @calls.unsent.get(id) == request and not @has_reply(id) }

  // Nor is it a reason to drop another client's.
  claim identical(@calls.replies, old @calls.replies)
  claim every id, _ in old @calls.waiting {
    @calls.waiting.has(id) and @calls.unsent.get(id) == (old @calls.unsent).get(id)
  }

  // A trial has the id and the request that the primary is sent, and the shadows are sent the same.
  claim if result is some(id) and @trials.started > old @trials.started {
    @trials.open.get(id)?.request == request
      and @trials.open.get(id)?.rules == rules
      and every shadow: Shadow { @trials.outbox(shadow).get(id) == request }
  }

  // A read is copied whenever both shadows are there and it fits.
  claim (@trials.started > old @trials.started)
    == (request.effect is :read
      and (every role: Role { @seats.is_held(role) })
      and (old @trials).has_room_for(request.value))

  if not @seats.is_held(:primary) { return none }
  id = @calls.open(request, deadline)
  @seats.start_takeover_clock(:primary, deadline)
  on_unsent(:primary).wake_all()

  has_shadows = Shadow.all.all(shadow => @seats.is_held(shadow.role))
  if request.effect is :write {
    @writes += 1
  } else if has_shadows and @trials.start(id, request, rules, deadline) {
    for shadow in Shadow.all {
      @seats.start_takeover_clock(shadow.role, deadline)
      on_unsent(shadow.role).wake_all()
    }
  } else {
    @not_copied += 1
  }

  id
}

fn Switchboard.outbox(self, role: Role) -> read Outbox {
  if protocol.as_shadow(role) is some(shadow) { @trials.outbox(shadow) } else { @calls.unsent }
}

pub fn Switchboard.has_unsent(self, role: Role) -> Bool { not @outbox(role).is_empty() }

// They're in no set order.
pub fn Switchboard.unsent_ids(self, role: Role) -> List<CallId> { @outbox(role).keys() }

// Takes a request that's about to be written. Returns none if it has ended.
pub fn Switchboard.take_for_primary(edit self, id: CallId) -> Frozen<Request>? {
  claim result == (old @calls.unsent).get(id)
  claim calls.has_changed_only(id, old @calls, @calls)

  // No primary is sent a request whose client has its reply.
  claim result is none or (@calls.waiting.has(id) and not @has_reply(id))

  // No request is handed out twice, to this primary or to a later one. The one exception is a read
  // that's carried over.
  claim if result is some(request) {
    @calls.taken.has(id)
      and (not (old @calls.taken).has(id) or (@calls.is_carried(id) and request.effect is :read))
  }

  @calls.take_unsent(id)
}

pub fn Switchboard.take_for_shadow(
  edit self,
  shadow: Shadow,
  id: CallId,
  now: MonotonicTime,
) -> CopiedRequest? {
  claim looks_the_same_to_clients(self, old self)
  claim result?.request == trials.copy_to_send(old @trials, shadow, id, now)
  claim not @trials.outbox(shadow).has(id)
  claim trials.has_changed_only(id, old @trials, @trials)

  copied = try @trials.take_unsent(shadow, id, now)
  @seats.count_request(shadow)
  copied
}

pub fn Switchboard.receive(edit self, role: Role, id: CallId, answer: Answer) {
  claim role is :primary or looks_the_same_to_clients(self, old self)

  // The primary's answer is ready for its client at once, whatever the shadows have done.
  claim if role is :primary and (old @calls.waiting).has(id) {
    @calls.replies.get(id) == :answer(answer)
  }

  claim calls.has_changed_only(id, old @calls, @calls)
  claim trials.has_recorded(old @trials, @trials, role, id, answer)

  // A service that answers isn't stalled, however late it is.
  claim @seats.takeover_from(role) is none

  if role is :primary {
    @calls.settle(id, :answer(answer))
    on_reply(id).wake_all()
  }

  @seats.stop_takeover_clock(role)
  @trials.record(role, id, answer)
  if not @trials.ready.is_empty() { sample_ready.wake_all() }
}

pub fn Switchboard.count_line(edit self, shadow: Shadow) -> Bool {
  claim looks_the_same_to_clients(self, old self) and identical(@trials, old @trials)

  @seats.count_line(shadow)
}

pub fn Switchboard.refuse_long_answer(edit self, id: CallId) {
  claim every other: CallId {
    @calls.replies.get(other)
      == if other == id and (old @calls.waiting).has(id) {
        :answer_too_long
      } else {
        (old @calls.replies).get(other)
      }
  }

  @seats.stop_takeover_clock(:primary)
  @give_up(id, :answer_too_long)
}

pub fn Switchboard.has_waiting_clients(self) -> Bool { not @calls.waiting.is_empty() }

fn Switchboard.give_up(edit self, id: CallId, take error: Reply) {
  claim not @calls.waiting.has(id)
  claim @calls.replies.get(id)
    == if (old @calls.waiting).has(id) { old error } else { (old @calls.replies).get(id) }
  claim has_changed_only(id, old self, self)

  @abandon_if_carried(id)
  @calls.settle(id, error)
  on_reply(id).wake_all()
}

// Call this when a client's wait is about to end with no answer. Its trial could otherwise take a
// late one, which the client never got.
fn Switchboard.abandon_if_carried(edit self, id: CallId) {
  if @calls.is_carried(id) { @trials.abandon(id) }
}

pub fn Switchboard.has_reply(self, id: CallId) -> Bool { @calls.replies.has(id) }

// Ends a client's wait, and returns its reply if one has arrived.
pub fn Switchboard.close(edit self, id: CallId) -> Reply? {
  claim result == (old @calls.replies).get(id)
  claim not @calls.waiting.has(id) and not @calls.unsent.has(id) and not @has_reply(id)
  claim calls.has_changed_only(id, old @calls, @calls)

  @abandon_if_carried(id)
  @calls.close(id)
}

pub fn Switchboard.expire(edit self, now: MonotonicTime) {
  claim looks_the_same_to_clients(self, old self)
  claim trials.has_expired(old @trials, @trials, now)

  @trials.expire(now)
  if not @trials.ready.is_empty() { sample_ready.wake_all() }
}

// Takes the oldest samples, until they come to `enough_bytes`. Returns none if there aren't any.
// They stay pending until `end_samples`.
pub fn Switchboard.take_samples(edit self, enough_bytes: Size) -> List<Sample>? {
  claim looks_the_same_to_clients(self, old self)
  claim (result else []) + @trials.ready.items() == (old @trials.ready).items()
  claim @trials.taken == old @trials.taken + (result?.size else 0)
  claim if enough_bytes > 0 { (result is none) == (old @trials.ready).is_empty() }

  var samples = List<Sample>(), bytes = 0
  while bytes < enough_bytes and @trials.take_ready() is some(sample) {
    invariant samples + @trials.ready.items() == (old @trials.ready).items()
    invariant @trials.taken == old @trials.taken + samples.size

    bytes += sample.size
    samples.push(sample)
  }

  if samples.is_empty() { none } else { samples }
}

// It's false once the samples that were taken have been ended or abandoned.
pub fn Switchboard.has_taken_samples(self) -> Bool { @trials.taken > 0 }

// Ends all the samples that have been taken, so only one batch may be compared at a time.
pub fn Switchboard.end_samples(edit self, outcome: Outcome) {
  claim looks_the_same_to_clients(self, old self)
  claim @trials.taken == 0
  claim @trials.compared
    == old @trials.compared + if outcome is :compared { old @trials.taken } else { 0 }

  @trials.end_taken(outcome)
}

pub fn Switchboard.abandon_pending(edit self) {
  claim looks_the_same_to_clients(self, old self)
  claim @trials.open.is_empty() and @trials.ready.is_empty() and not @has_taken_samples()
  claim @trials.started == old @trials.started and @trials.compared == old @trials.compared

  @trials.abandon_all()
}

pub fn Switchboard.status(self) -> Status {
  // Every copied request is compared, abandoned or pending.
  claim result.copied == @trials.compared + result.abandoned + result.pending
  claim result.abandoned == @trials.abandoned
  claim result.writes + result.copied + result.not_copied == @calls.next_id - 1

  Status {
    connected: Role.all.filter(role => @seats.is_held(role)),
    writes: @writes,
    copied: @trials.started,
    not_copied: @not_copied,
    abandoned: @trials.abandoned,
    pending: @trials.open.size + @trials.ready.size + @trials.taken,
  }
}
