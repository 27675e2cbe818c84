// The requests that clients are waiting on. This module knows nothing of the shadows.
import ./protocol { CallId, Outbox, Reply, Request }

pub data Call {
  // It's none without `--resend`, so that a request is freed once it's sent.
  kept: Frozen<Request>?,
  deadline: MonotonicTime,
  is_carried: Bool = false,  // whether a primary has already left it unanswered
}

// Each client has one call at a time, so the listener's limit on connections also limits these.
pub type Calls {
  pub readonly resends: Bool,
  pub readonly next_id: CallId = 1,
  pub readonly unsent: Outbox = Map(),
  pub readonly waiting: Map<CallId, Call> = Map(),
  pub readonly replies: Map<CallId, Reply> = Map(),
  pub readonly taken: ProofOnly<List<CallId>> = proof_only([]),  // for any primary, ever
}
  // An id is never used twice, so a late answer can't reach a later client.
  claim every id, _ in @waiting { id < @next_id }
  claim every id, _ in @replies { id < @next_id and not @waiting.has(id) }

  // A request doesn't stay in the outbox once its client has been told how it ended.
  claim every id, _ in @unsent { @waiting.has(id) }

  // What's kept for a second primary is what the first is sent.
  claim every _, call in @waiting { (call.kept is not none) == @resends }
  claim every id, request in @unsent { not @resends or @kept(id) == request }
  claim every _, call in @waiting { @resends or not call.is_carried }

  // Nothing that has been taken for a primary is in the outbox again, but a read that's carried
  // over.
  claim every id, request in @unsent {
    not @taken.has(id) or (@is_carried(id) and request.effect is :read)
  }

  claim every id in @taken { id < @next_id }

pub spec fn is_untouched(before: Calls, after: Calls, id: CallId) -> Bool {
  after.waiting.get(id) == before.waiting.get(id)
    and after.unsent.get(id) == before.unsent.get(id)
    and after.replies.get(id) == before.replies.get(id)
}

pub spec fn has_changed_only(id: CallId, before: Calls, after: Calls) -> Bool {
  every other: CallId { other == id or is_untouched(before, after, other) }
}

// Whether a request should go on waiting if the primary leaves just now.
spec fn outlasts_primary(state: Calls, id: CallId) -> Bool {
  state.resends
    and state.kept(id) is some(request)
    and not state.is_carried(id)
    and (request.effect is :read or state.unsent.has(id))
}

// Whether a client that was waiting has been told that its request was lost. A reply that had
// already arrived is kept.
pub spec fn is_lost(before: Calls, after: Calls, id: CallId) -> Bool {
  not after.waiting.has(id)
    and after.replies.get(id) == if before.waiting.has(id) { :lost } else { before.replies.get(id) }
}

pub spec fn is_carried_or_lost(before: Calls, after: Calls, id: CallId) -> Bool {
  if not outlasts_primary(before, id) { return is_lost(before, after, id) }
  after.is_carried(id) and after.unsent.get(id) == before.kept(id)
}

pub fn Calls.new(resends: Bool) -> Calls { Calls { resends } }

pub fn Calls.kept(self, id: CallId) -> Frozen<Request>? { (try @waiting.get(id)).kept }

pub fn Calls.is_carried(self, id: CallId) -> Bool {
  @waiting.get(id) is some(call) and call.is_carried
}

pub fn Calls.first_deadline(self) -> MonotonicTime? {
  @waiting.map((_, call) => call.deadline).min()
}

pub fn Calls.open(edit self, request: Frozen<Request>, deadline: MonotonicTime) -> CallId {
  claim not (old @waiting).has(result) and not @replies.has(result) and @waiting.has(result)
  claim @unsent.get(result) == request
  claim identical(@replies, old @replies)

  id = @next_id
  @next_id += 1
  @waiting[id] = Call { kept: if @resends { request } else { none }, deadline }
  @unsent[id] = request
  id
}

// Queues a call for the next primary. Returns false if it can't be carried over.
pub fn Calls.carry_over(edit self, id: CallId) -> Bool {
  edit call = @waiting.get(id) else return false
  request = call.kept else return false

  // It may be what crashes the service.
  if call.is_carried { return false }

  // A write that has left the outbox may have taken effect.
  if request.effect is :write and not @unsent.has(id) { return false }
  call.is_carried = true
  @unsent[id] = request
  true
}

// Only the first reply to a call counts, and only while its client is waiting.
pub fn Calls.settle(edit self, id: CallId, take reply: Reply) {
  claim @replies.get(id) == if (old @waiting).has(id) { old reply } else { (old @replies).get(id) }
  claim has_changed_only(id, old self, self)

  if not @waiting.has(id) { return }
  @unsent.swap_remove(id)
  @waiting.swap_remove(id)
  @replies[id] = reply
}

// Forgets a call, and returns its reply if it has one.
pub fn Calls.close(edit self, id: CallId) -> Reply? {
  claim result == (old @replies).get(id)
  claim has_changed_only(id, old self, self)

  @unsent.swap_remove(id)
  @waiting.swap_remove(id)
  @replies.swap_remove(id)
}

pub fn Calls.take_unsent(edit self, id: CallId) -> Frozen<Request>? {
  request = try @unsent.swap_remove(id)
  @taken = proof_only(@taken + [id])
  request
}
