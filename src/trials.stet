// A trial is a request that has been copied to the shadows, and the answers to it so far. Nothing
// here holds a client up: when there's no room, it's the trial that's given up.
import ./protocol { Answer, CallId, Outbox, Request, Role, Shadow }
import ./rules { RuleSet }

const overhead = 512  // roughly what a trial takes in memory, apart from its request and answers

// A trial that's ready to be compared. `candidate` is none if it didn't answer in time.
pub data Sample {
  request: Frozen<Request>,
  rules: Frozen<RuleSet>,
  primary: Answer,
  secondary: Answer,
  candidate: Answer?,
  size: Size,
}

pub data Trial {
  request: Frozen<Request>,
  rules: Frozen<RuleSet>,  // those that were in force when the request came
  deadline: MonotonicTime,
  size: Size,
  primary: Answer? = none,
  secondary: Answer? = none,
  candidate: Answer? = none,
}

// How a trial ends. It's `compared` once its findings are in the report.
pub type Outcome = compared | abandoned

// A request on its way to a shadow. The type carries the rule to the task that writes it.
pub type CopiedRequest { pub readonly request: Frozen<Request> }
  claim @request.effect is :read

pub type Trials {
  pub readonly max_bytes: Size,
  pub readonly bytes: Size = 0,
  pub readonly open: Map<CallId, Trial> = Map(),
  pub readonly ready: Deque<Sample> = Deque(),
  pub readonly outboxes: [Outbox; 2] = [Map(), Map()],  // one for each shadow
  pub readonly started: Int = 0,
  pub readonly taken: Int = 0,  // samples that are being compared just now
  pub readonly compared: Int = 0,
  pub readonly abandoned: Int = 0,  // trials that ended without a comparison
}
  // Every trial is in just one of these stages, so none goes missing.
  claim @started == @open.size + @ready.size + @taken + @compared + @abandoned
  claim @taken >= 0 and @compared >= 0 and @abandoned >= 0

  // A request with side effects is never copied.
  claim every outbox in @outboxes {
    every _, request in outbox { request.effect is :read }
  }

  // A shadow is asked just what its answer will be kept under.
  claim every outbox in @outboxes {
    every id, request in outbox { @open.get(id)?.request == request }
  }

  // However slow the shadows are, what's kept for them stays within the budget.
  claim @bytes
    == @open.values().sum(trial => trial.size) + @ready.items().sum(sample => sample.size)
  claim @bytes <= @max_bytes

pub spec fn answer_from(trial: Trial, role: Role) -> Answer? {
  match role {
    :primary => trial.primary
    :secondary => trial.secondary
    :candidate => trial.candidate
  }
}

spec fn with_answer(trial: Trial, role: Role, answer: Answer, size: Size) -> Trial {
  match role {
    :primary => Trial { ..trial, primary: answer, size }
    :secondary => Trial { ..trial, secondary: answer, size }
    :candidate => Trial { ..trial, candidate: answer, size }
  }
}

// What's left to compare when a trial ends: one sample, or none if an old copy hasn't answered.
spec fn samples_of(ended: Trial?) -> [Sample] {
  trial = ended else return []
  primary = trial.primary else return []
  secondary = trial.secondary else return []
  [
    Sample {
      request: trial.request,
      rules: trial.rules,
      primary,
      secondary,
      candidate: trial.candidate,
      size: trial.size,
    },
  ]
}

pub spec fn is_untouched(before: Trials, after: Trials, id: CallId) -> Bool {
  after.open.get(id) == before.open.get(id) and every shadow: Shadow {
    after.outbox(shadow).get(id) == before.outbox(shadow).get(id)
  }
}

pub spec fn has_changed_only(id: CallId, before: Trials, after: Trials) -> Bool {
  every other: CallId { other == id or is_untouched(before, after, other) }
}

// Whether `after` is `before` with `answer` kept under its own request and role, and nowhere else.
pub spec fn has_recorded(
  before: Trials,
  after: Trials,
  role: Role,
  id: CallId,
  answer: Answer,
) -> Bool {
  trial = before.open.get(id) else return identical(after, before)
  if answer_from(trial, role) is not none { return identical(after, before) }
  if not has_changed_only(id, before, after) { return false }

  (was_ready, ready) = (before.ready.items(), after.ready.items())
  if before.bytes + answer.size > before.max_bytes {
    return not after.open.has(id) and ready == was_ready and after.abandoned == before.abandoned + 1
  }

  size = Size.of(trial.size + answer.size) else return false
  kept = with_answer(trial, role, answer, size)
  if kept.primary is none or kept.secondary is none or kept.candidate is none {
    after.open.get(id) == kept and ready == was_ready
  } else {
    not after.open.has(id) and ready == was_ready + samples_of(kept)
  }
}

// Whether `after` is `before` with just the trials that are due ended, and their samples ready.
pub spec fn has_expired(before: Trials, after: Trials, now: MonotonicTime) -> Bool {
  due = before.due(now)
  after.ready.items() == before.ready.items() + due.flat_map(id => samples_of(before.open.get(id)))
    and every id: CallId {
      after.open.get(id) == if due.has(id) { none } else { before.open.get(id) }
    }
}

// What a shadow should be sent under `id`: nothing if it has had it, or if the trial has timed out,
// been compared or been abandoned.
pub spec fn copy_to_send(
  state: Trials,
  shadow: Shadow,
  id: CallId,
  now: MonotonicTime,
) -> Frozen<Request>? {
  trial = try state.open.get(id)
  if state.outbox(shadow).has(id) and now < trial.deadline { trial.request } else { none }
}

pub fn Trials.new(max_bytes: Size) -> Trials { Trials { max_bytes } }

pub fn Trials.outbox(self, shadow: Shadow) -> read Outbox { @outboxes[Int(shadow)] }

pub spec fn Trials.has_room_for(self, request: Request) -> Bool {
  @bytes + overhead + request.endpoint.size + request.body.size <= @max_bytes
}

// Copies a request to both shadows. Returns false if it has side effects, or if there's no room.
pub fn Trials.start(
  edit self,
  id: CallId,
  request: Frozen<Request>,
  rules: Frozen<RuleSet>,
  deadline: MonotonicTime,
) -> Bool {
  claim result
    == (request.effect is :read
      and (old self).has_room_for(request.value)
      and not (old @open).has(id))
  claim @started == old @started + Int(result)
  claim if result {
    every shadow: Shadow { @outbox(shadow).get(id) == request }
  }

  // A trial begins with its own request and no answers, and leaves the others alone.
  claim if result {
    @open.get(id) is some(trial)
      and (trial.request, trial.rules, trial.deadline) == (request, rules, deadline)
      and (every role: Role { answer_from(trial, role) is none })
  }

  claim result or identical(self, old self)
  claim @ready.items() == (old @ready).items()
  claim has_changed_only(id, old self, self)

  size = overhead + request.endpoint.size + request.body.size
  if request.effect is not :read or size > @max_bytes - @bytes or @open.has(id) { return false }
  @started += 1
  @bytes += size
  @open[id] = Trial { request, rules, deadline, size }
  for edit outbox in @outboxes { outbox[id] = request }
  true
}

// Only a service's first answer counts.
pub fn Trials.record(edit self, role: Role, id: CallId, answer: Answer) {
  claim has_recorded(old self, self, role, id, answer)

  edit trial = @open.get(id) else return
  edit slot = match role {
    :primary => trial.primary
    :secondary => trial.secondary
    :candidate => trial.candidate
  }

  if slot is not none { return }
  if answer.size > @max_bytes - @bytes { return @abandon(id) }
  slot = answer
  trial.size += answer.size
  @bytes += answer.size
  if trial.primary is not none and trial.secondary is not none and trial.candidate is not none {
    @finish(id)
  }
}

pub fn Trials.expire(edit self, now: MonotonicTime) {
  claim has_expired(old self, self, now)

  due_ids = @due(now)
  for at, id in due_ids {
    invariant every other: CallId {
      @open.get(other) == if due_ids[..at].has(other) { none } else { (old @open).get(other) }
    }

    @finish(id)
  }
}

fn Trials.due(self, now: MonotonicTime) -> List<CallId> {
  claim every id: CallId {
    result.has(id) == (@open.get(id) is some(trial) and trial.deadline <= now)
  }

  claim every i in 0..result.size { not result[..i].has(result[i]) }

  @open.filter_map((id, trial) => if trial.deadline <= now { id } else { none })
}

// Without both old copies' answers, noise can't be told from a real difference.
fn Trials.finish(edit self, id: CallId) {
  claim @ready.items() == (old @ready).items() + samples_of((old @open).get(id))
  claim not @open.has(id) and has_changed_only(id, old self, self)

  trial = @open.get(id) else return
  primary = trial.primary else return @abandon(id)
  secondary = trial.secondary else return @abandon(id)
  sample = Sample {
    request: trial.request,
    rules: trial.rules,
    primary,
    secondary,
    candidate: trial.candidate,
    size: trial.size,
  }

  @open.swap_remove(id)
  for edit outbox in @outboxes { outbox.swap_remove(id) }
  @ready.push_back(sample)
}

pub fn Trials.abandon(edit self, id: CallId) {
  trial = @open.swap_remove(id) else return
  for edit outbox in @outboxes { outbox.swap_remove(id) }
  @bytes -= trial.size
  @abandoned += 1
}

pub fn Trials.take_unsent(
  edit self,
  shadow: Shadow,
  id: CallId,
  now: MonotonicTime,
) -> CopiedRequest? {
  request = try @outboxes[Int(shadow)].swap_remove(id)
  if @is_in_time(id, now) { CopiedRequest { request } } else { none }
}

// A trial that has timed out stays open until the next `expire`.
fn Trials.is_in_time(self, id: CallId, now: MonotonicTime) -> Bool {
  @open.get(id) is some(trial) and now < trial.deadline
}

pub fn Trials.take_ready(edit self) -> Sample? {
  claim result == (old @ready).items().first()
  claim if result is some(sample) { [sample] + @ready.items() == (old @ready).items() }
  claim identical(@open, old @open)

  sample = try @ready.pop_front()
  @bytes -= sample.size
  @taken += 1
  sample
}

// Ends the trials whose samples have been taken.
pub fn Trials.end_taken(edit self, outcome: Outcome) {
  match outcome {
    :compared => @compared += @taken
    :abandoned => @abandoned += @taken
  }

  @taken = 0
}

// Gives up every trial, including those whose samples have been taken.
pub fn Trials.abandon_all(edit self) {
  self = Trials {
    max_bytes: @max_bytes,
    started: @started,
    compared: @compared,
    abandoned: @started - @compared,
  }
}
