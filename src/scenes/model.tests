// The relay against a plain model of it. Each request comes from a client of its own.
import server/scenarios { close, wait }
import ../protocol { Effect, Role }
import ./harness {
  answer, ask_for_role, is_last_reply, operate, poll, read_report, send_and_poll, send_and_wait,
  token_of, use_control_port, with_services,
}

with scenarios

type Age = Int where 0 <= it <= 2  // how many requests have come since

type Action =
  | request(Effect)
  | answer(Role, Age, Bool)
  | all_answer(Age, Bool)  // The Bool says whether the candidate's answer is like the others.
  | leave(Role)
  | rejoin
  | restart_primary
  | rival(Role)  // Another service logs in with this role's token.
  | time_out
  | reset

data ModelCall {
  effect: Effect,
  is_waiting: Bool,
  is_pending: Bool,
  is_carried: Bool = false,
  answers: Map<Role, Text> = Map(),
}

data Model {
  resends: Bool,
  connected: Set<Role> = Set.of(Role.all),
  calls: List<ModelCall> = [],
  counts: Map<Text, Int> = Map(),
  due: Map<Text, Text> = Map(),  // what each connection should be sent next
  asked: Set<Role> = Set(),      // those that have had a request since their last answer
  stalled: Set<Role> = Set(),    // those of them that have let its time run out
}

fn Model.tell(edit self, id: Int, reply: Str) {
  if @calls[id - 1].is_waiting { @due["client-{id}"] = "{reply}\n" }
  @calls[id - 1].is_waiting = false
}

fn Model.end_trial(edit self, id: Int) {
  if not replace(edit @calls[id - 1].is_pending, false) { return }
  answers = @calls[id - 1].answers
  if not answers.has(:primary) or not answers.has(:secondary) {
    @counts.increment("abandoned")
    return
  }

  @counts.increment("compared")
  if not answers.has(:candidate) { @counts.increment("unanswered") }
  expected = answers.get(:primary)
  if answers.get(:secondary) != expected { @counts.increment("unchecked") }
  if answers.get(:secondary) == expected and answers.get(:candidate) != expected {
    @counts.increment("differed")
  }
}

fn Model.request(edit self, effect: Effect) {
  id = @calls.size + 1
  reply = send_and_poll("client-{id}", "{effect.name} user body {id}\n")
  if not @connected.has(:primary) {
    expect reply == "error unavailable\n"
    return close("client-{id}")
  }

  expect reply == ""
  is_copied = effect is :read and @connected.size == 3
  @counts.increment(
    if is_copied { "copied" } else if effect is :read { "not_copied" } else { "writes" }
  )
  @calls.push(ModelCall { effect, is_waiting: true, is_pending: is_copied })
  for role in Role.all {
    if role is :primary or is_copied {
      @due[role.name] = "{effect.name} {id} user body {id}\n"
      @asked.add(role)
    }
  }
}

fn Model.answer(edit self, role: Role, age: Age, is_usual: Bool) {
  id = @calls.size - age
  if id < 1 or not @connected.has(role) { return }
  text = if is_usual { "usual {id}" } else { "{role.name} {id}" }
  expect send_and_poll(role.name, "answer {id} {text}\n") == ""
  @asked.swap_remove(role)
  @stalled.swap_remove(role)
  if role is :primary { @tell(id, "ok {text}") }
  _ = @calls[id - 1].answers.get_or_insert(role, text)
  if @calls[id - 1].answers.size == 3 { @end_trial(id) }
}

fn Model.leave(edit self, role: Role) {
  @connected.swap_remove(role)
  @asked.swap_remove(role)
  @stalled.swap_remove(role)
  close(role.name)
  if role is :primary { @lose_primary() }
}

// Each write here has reached the primary, so none is carried over.
fn Model.lose_primary(edit self) {
  for id in 1..=@calls.size {
    call = @calls[id - 1]
    if not call.is_waiting { continue }
    if call.is_carried {
      @tell(id, "error lost")
      @end_trial(id)
    } else if @resends and call.effect is :read {
      @calls[id - 1].is_carried = true
    } else {
      @tell(id, "error lost")
    }
  }
}

// All that a service is sent when it gets its role.
fn Model.welcome(self, role: Role) -> Text {
  var lines = "ok {role.name}\n"
  for i, call in @calls {
    if role is :primary and call.is_waiting { lines.add("read {i + 1} user body {i + 1}\n") }
  }

  lines
}

fn Model.join(edit self, role: Role) {
  if not @connected.add(role) { return }
  use_control_port(role.name)
  expect send_and_wait(role.name, "login {token_of(role.name)}\n") == @welcome(role)
  if role is :primary and @calls.any(call => call.is_waiting) { @asked.add(role) }
}

// A rival gets a role just when its service has stalled. This one leaves again at once.
fn Model.rival(edit self, role: Role) {
  reply = ask_for_role("rival", role.name)
  close("rival")
  if @stalled.has(role) {
    expect is_last_reply(role.name, "", "")
    @leave(role)
    expect reply == @welcome(role)
    if role is :primary { @lose_primary() }  // The rival has left too.
  } else {
    expect reply == "error taken\n"
  }
}

fn Model.act(edit self, action: Action) {
  match action {
    :request(effect) => @request(effect)
    :answer(role, age, is_usual) => @answer(role, age, is_usual)
    :all_answer(age, is_alike) => {
      for role in Role.all { @answer(role, age, is_alike or role is not :candidate) }
    }
    :leave(role) => if @connected.has(role) { @leave(role) }
    :rival(role) => if @connected.has(role) { @rival(role) }
    :rejoin => for role in Role.all { @join(role) }
    :restart_primary => {
      if @connected.has(:primary) { @leave(:primary) }
      @join(:primary)
    }
    :time_out => {
      wait(51s)
      @stalled = @asked
      for id in 1..=@calls.size {
        @tell(id, "error timeout")
        @end_trial(id)
      }
    }
    :reset => {
      // From here on, the report tells only of requests that are yet to come.
      operate(["reset"])
      for name in ["compared", "differed", "unchecked", "unanswered"] { @counts[name] = 0 }
      for id in 1..=@calls.size {
        if replace(edit @calls[id - 1].is_pending, false) { @counts.increment("abandoned") }
      }
    }
  }
}

// Every service and every client that's still there has been sent just what's due.
fn Model.expect_lines(edit self) {
  for role in @connected {
    expect poll(role.name) == (@due.swap_remove(role.name) else "")
  }

  for i, call in @calls {
    if call.is_waiting { expect poll("client-{i + 1}") == "" }
  }

  for client, reply in replace(edit @due, Map()) { expect poll(client) == reply }
}

fn Model.expect_counts(self) {
  report = read_report().join("\n")
  expect report.contains(`"pending":` + "{@calls.count(call => call.is_pending)}}")
  for name in ["writes", "copied", "not_copied", "abandoned", "compared", "differed", "unchecked"] {
    expect report.contains("\"{name}\":{@counts.get(name) else 0},")
  }

  expect report.contains(`"unanswered":` + "{@counts.get("unanswered") else 0}" + `,"excused":0}`)
}

fn check_against_model(actions: [Action], resends: Bool) {
  // Each rival that's turned away may take 3 s, and that mustn't add up to a timeout.
  with_services(timeout: "50s", resends: resends, scenario: () => {
    var model = Model { resends }
    opening: List<Action> = [:request(:read), :request(:write), :request(:read)]
    for action in opening + copy actions[..] {
      model.act(action)
      model.expect_lines()
    }

    model.expect_counts()
    model.act(:time_out)
    model.expect_lines()
    model.expect_counts()
  })
}

test "the relay agrees with a plain model, as services come and go" (actions: [Action; 14]) {
  check_against_model(actions, resends: false)
}

test "the relay agrees with that model when it carries requests over" (actions: [Action; 14]) {
  check_against_model(actions, resends: true)
}
