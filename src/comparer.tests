import ./protocol { Request, Role }

test "each sample of a batch is reported with its own request, and is pending until then"
    with Relay = relay.new(10_000), Reports = report.new(10), Rules = rulebook.new() {
  for role in Role.all { expect Relay.join(role) }
  for name in ["a", "b", "c"] {
    request = Request { effect: :read, endpoint: name, body: [] }
    id = Relay.submit(Frozen.of(request), Rules.in_force(name), Clock.monotonic() + 1s)
      else panic("there's a primary")
    for role in Role.all {
      answer = if role is :candidate { "\{\"{name}\":1}" } else { "\{}" }
      Relay.receive(role, id, Frozen.of(copy answer.bytes))
    }
  }

  samples = Relay.take_samples(batch_bytes) else panic("all three answered")
  expect samples.size == 3 and Relay.status().pending == 3
  compare_or_abandon(samples, 1 << 20)
  expect Relay.status().pending == 0 and Relay.status().abandoned == 0

  rows = shared_state.read(Reports, state => state.snapshot()).differences
  expect rows.map(row => "{row.endpoint} {row.field}").sorted() == ["a $.a", "b $.b", "c $.c"]
}
