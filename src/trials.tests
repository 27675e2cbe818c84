fn request_of(line: Str) -> Frozen<Request> {
  Frozen.of(protocol.parse_request(line) else panic("a bad request"))
}

fn no_rules() -> Frozen<RuleSet> { Frozen.of(rules.no_rules) }

fn answer_of(text: Str) -> Answer { Frozen.of(copy text.bytes) }

test "answers are matched to their request and role, in any order" {
  var trials = Trials(10_000), roles = copy Role.all[..]
  roles.swap(0, each(0..3))
  roles.swap(1, each(1..3))
  for id in 1..=2 {
    expect trials.start(id, request_of("read user {id}"), no_rules(), Clock.monotonic() + 1s)
  }

  for role in roles {
    expect trials.take_ready() is none
    trials.record(role, 2, answer_of(role.name))
    trials.record(role, 2, answer_of("again"))
  }

  sample = trials.take_ready() else panic("all three answered")
  expect sample.request == request_of("read user 2")
  expect sample.primary == answer_of("primary") and sample.secondary == answer_of("secondary")
  expect sample.candidate == answer_of("candidate")
  expect trials.take_ready() is none and trials.open.keys() == [1]
}

test "at its deadline a trial is compared only if both old copies answered" {
  var trials = Trials(10_000)
  (silent, deadline) = (each(Role.all), Clock.monotonic() + 1s)
  expect trials.start(1, request_of("read user"), no_rules(), deadline)
  for role in Role.all {
    if role != silent { trials.record(role, 1, answer_of("yes")) }
  }

  trials.expire(deadline - 1ms)
  expect trials.open.size == 1
  trials.expire(deadline)
  expect (trials.take_ready() is not none) == (silent is :candidate)
  expect trials.abandoned == if silent is :candidate { 0 } else { 1 }
  expect trials.bytes == 0 and trials.outbox(:candidate).is_empty()
}

test "a request or an answer that doesn't fit gives up its trial, and frees the room" {
  var trials = Trials(1000)
  deadline = Clock.monotonic() + 1s
  expect trials.start(1, request_of("read user"), no_rules(), deadline)
  expect not trials.start(2, request_of("read user"), no_rules(), deadline)
  trials.record(:candidate, 1, answer_of("x".repeat(500)))
  expect trials.abandoned == 1
  expect trials.start(3, request_of("read user"), no_rules(), deadline)
  expect trials.outbox(:secondary).keys() == [3]
}

test "a sample that's been taken ends once, in the way that's said first" {
  var trials = Trials(10_000)
  outcome = each(Outcome.all)
  expect trials.start(1, request_of("read user"), no_rules(), Clock.monotonic() + 1s)
  for role in Role.all { trials.record(role, 1, answer_of("yes")) }
  expect trials.take_ready() is not none
  expect (trials.taken, trials.compared, trials.abandoned) == (1, 0, 0)

  trials.end_taken(outcome)
  trials.end_taken(:abandoned)
  expect (trials.taken, trials.compared, trials.abandoned)
    == if outcome is :compared { (0, 1, 0) } else { (0, 0, 1) }
}
