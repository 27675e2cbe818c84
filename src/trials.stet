// A trial is a request that has been copied to the shadows, and the answers to it so far. Nothing
// here holds a client up: when there's no room, it's the trial that's given up.
import ./protocol { Answer, CallId, Outbox, Request, Role }

const overhead = 512  // roughly what a trial takes in memory, apart from its request and answers

// A trial that's ready to be compared. `candidate` is none if it didn't answer in time.
pub data Sample {
  request: Frozen<Request>,
  primary: Answer,
  secondary: Answer,
  candidate: Answer?,
  size: Size,
}

pub data Trial {
  request: Frozen<Request>,
  deadline: MonotonicTime,
  size: Size,
  primary: Answer? = none,
  secondary: Answer? = none,
  candidate: Answer? = none,
}

// How a trial ends. It's `compared` once its findings are in the report.
pub type Outcome = compared | abandoned

// Requests on their way to a shadow. The type carries the rule to the task that writes them.
pub type Copies { pub readonly outbox: Outbox }
  claim every _, request in @outbox { request.effect is :read }

pub type Trials {
  pub readonly max_bytes: Size,
  pub readonly bytes: Size = 0,
  pub readonly open: Map<CallId, Trial> = Map(),
  pub readonly ready: Deque<Sample> = Deque(),
  pub readonly for_secondary: Outbox = Map(),
  pub readonly for_candidate: Outbox = Map(),
  pub readonly started: Int = 0,
  pub readonly taken: Int = 0,  // samples that are being compared just now
  pub readonly compared: Int = 0,
  pub readonly abandoned: Int = 0,  // trials that ended without a comparison
}
  // Every trial is in just one of these stages, so none goes missing.
  claim @started == @open.size + @ready.size + @taken + @compared + @abandoned
  claim @taken >= 0 and @compared >= 0 and @abandoned >= 0

  // A request with side effects is never copied.
  claim every _, request in @for_secondary { request.effect is :read }
  claim every _, request in @for_candidate { request.effect is :read }

  // However slow the shadows are, what's kept for them stays within the budget.
  claim @bytes
    == @open.values().sum(trial => trial.size) + @ready.items().sum(sample => sample.size)
  claim @bytes <= @max_bytes
  claim every id, _ in @for_secondary { @open.has(id) }
  claim every id, _ in @for_candidate { @open.has(id) }

pub fn Trials.new(max_bytes: Size) -> Trials { Trials { max_bytes } }

// Copies a request to both shadows. Returns false if it has side effects, or if there's no room.
pub fn Trials.start(
  edit self,
  id: CallId,
  request: Frozen<Request>,
  deadline: MonotonicTime,
) -> Bool {
  claim if result {
    @for_secondary.get(id) == request and @for_candidate.get(id) == request
  }

  size = overhead + request.endpoint.size + request.body.size
  if request.effect is not :read or size > @max_bytes - @bytes or @open.has(id) { return false }
  @started += 1
  @bytes += size
  @open[id] = Trial { request, deadline, size }
  @for_secondary[id] = request
  @for_candidate[id] = request
  true
}

// Only a service's first answer counts.
pub fn Trials.record(edit self, role: Role, id: CallId, answer: Answer) {
  edit trial = @open.get(id) else return
  edit slot = match role {
    :primary => trial.primary
    :secondary => trial.secondary
    :candidate => trial.candidate
  }

  if slot is not none { return }
  if answer.size > @max_bytes - @bytes { return @abandon(id) }
  slot = answer
  trial.size += answer.size
  @bytes += answer.size
  if trial.primary is not none and trial.secondary is not none and trial.candidate is not none {
    @finish(id)
  }
}

pub fn Trials.expire(edit self, now: MonotonicTime) {
  for id in @open.filter_map((id, trial) => if trial.deadline <= now { id } else { none }) {
    @finish(id)
  }
}

// Without both old copies' answers, noise can't be told from a real difference.
fn Trials.finish(edit self, id: CallId) {
  trial = @open.get(id) else return
  primary = trial.primary else return @abandon(id)
  secondary = trial.secondary else return @abandon(id)
  sample = Sample {
    request: trial.request,
    primary,
    secondary,
    candidate: trial.candidate,
    size: trial.size,
  }

  @open.swap_remove(id)
  @for_secondary.swap_remove(id)
  @for_candidate.swap_remove(id)
  @ready.push_back(sample)
}

fn Trials.abandon(edit self, id: CallId) {
  trial = @open.swap_remove(id) else return
  @for_secondary.swap_remove(id)
  @for_candidate.swap_remove(id)
  @bytes -= trial.size
  @abandoned += 1
}

pub fn Trials.take_for_secondary(edit self) -> Copies {
  Copies { outbox: replace(edit @for_secondary, Map()) }
}

pub fn Trials.take_for_candidate(edit self) -> Copies {
  Copies { outbox: replace(edit @for_candidate, Map()) }
}

pub fn Trials.take_ready(edit self) -> Sample? {
  sample = try @ready.pop_front()
  @bytes -= sample.size
  @taken += 1
  sample
}

// Ends the trials whose samples have been taken.
pub fn Trials.end_taken(edit self, outcome: Outcome) {
  match outcome {
    :compared => @compared += @taken
    :abandoned => @abandoned += @taken
  }

  @taken = 0
}
