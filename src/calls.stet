// The requests that clients are waiting on. This module knows nothing of the shadows.
import ./protocol { CallId, Outbox, Reply, Request }

// Each client has one call at a time, so the listener's limit on connections also limits these.
pub type Calls {
  pub readonly next_id: CallId = 1,
  pub readonly unsent: Outbox = Map(),
  pub readonly waiting: Set<CallId> = Set(),
  pub readonly replies: Map<CallId, Reply> = Map(),
  // `next_id` at the latest `take_unsent`
  pub readonly taken_below: ProofOnly<CallId> = proof_only(1),
}
  // An id is never used twice, so a late answer can't reach a later client.
  claim every id in @waiting { id < @next_id }
  claim every id, _ in @replies { id < @next_id and not @waiting.has(id) }

  // A request doesn't stay in the outbox once its client has been told how it ended.
  claim every id, _ in @unsent { @waiting.has(id) }

  // Nothing that has been taken for a primary is in the outbox again.
  claim every id, _ in @unsent { id >= @taken_below }
  claim @taken_below <= @next_id

pub fn Calls.new() -> Calls { Calls {} }

pub fn Calls.open(edit self, request: Frozen<Request>) -> CallId {
  claim not (old @waiting).has(result) and not @replies.has(result) and @waiting.has(result)
  claim @unsent.get(result) == request
  claim identical(@replies, old @replies)

  id = @next_id
  @next_id += 1
  @waiting.add(id)
  @unsent[id] = request
  id
}

// Only the first reply to a call counts, and only while its client is waiting.
pub fn Calls.settle(edit self, id: CallId, take reply: Reply) {
  claim @replies.get(id) == if (old @waiting).has(id) { old reply } else { (old @replies).get(id) }
  claim every other: CallId {
    other == id or @replies.get(other) == (old @replies).get(other)
  }

  if not @waiting.has(id) { return }
  @unsent.swap_remove(id)
  @waiting.swap_remove(id)
  @replies[id] = reply
}

// Forgets a call, and returns its reply if it has one.
pub fn Calls.close(edit self, id: CallId) -> Reply? {
  claim result == (old @replies).get(id)
  claim every other: CallId {
    other == id or @replies.get(other) == (old @replies).get(other)
  }

  @unsent.swap_remove(id)
  @waiting.swap_remove(id)
  @replies.swap_remove(id)
}

pub fn Calls.take_unsent(edit self) -> Outbox {
  claim identical(result, old @unsent) and @unsent.is_empty()

  @taken_below = proof_only(@next_id)
  replace(edit @unsent, Map())
}
