import ./protocol { Request, Role }

test "each sample of a batch is reported with its own request, and is pending until then"
    with Relay = relay.new(10_000), Reports = report.new(10), Rules = rulebook.new() {
  for role in Role.all { expect Relay.join(role) }
  for name in ["a", "b", "c"] {
    request = Request { effect: :read, endpoint: name, body: [] }
    id = Relay.submit(Frozen.of(request), Rules.in_force(name), Clock.monotonic() + 1s)
      else panic("there's a primary")
    for role in Role.all {
      answer = if role is :candidate { "\{\"{name}\":1}" } else { "\{}" }
      Relay.receive(role, id, Frozen.of(copy answer.bytes))
    }
  }

  samples = Relay.take_samples(batch_bytes) else panic("all three answered")
  expect samples.size == 3 and Relay.status().pending == 3
  compare_or_abandon(samples, 1 << 20)
  expect Relay.status().pending == 0 and Relay.status().abandoned == 0

  rows = shared_state.read(Reports, state => state.snapshot()).differences
  expect rows.map(row => "{row.endpoint} {row.field}").sorted() == ["a $.a", "b $.b", "c $.c"]
}

type Place = user | cart
type Member = Int where 0 <= it <= 7
data NoisyRead { endpoint: Place, members: List<Member>, ends_batch: Bool }

fn compare_ready_samples() {
  while Relay.take_samples(batch_bytes) is some(samples) { compare_or_abandon(samples, 1 << 20) }
}

test "noise is counted exactly in any batches, though a request has more of it than there are rows" (
  reads: [NoisyRead; 6],
) with Relay = relay.new(10_000), Reports = report.new(3), Rules = rulebook.new() {
  for role in Role.all { expect Relay.join(role) }
  var expected = Map<(Text, Text), Int>()
  for NoisyRead { endpoint, members, ends_batch } in reads {
    names = Set.of(members).keys()
    request = Request { effect: :read, endpoint: endpoint.name, body: [] }
    id = Relay.submit(Frozen.of(request), Rules.in_force(endpoint.name), Clock.monotonic() + 1s)
      else panic("there's a primary")
    for role in Role.all {
      answer = "\{{names.map(name => "\"{name}\":{Int(role)}").join(",")}}"
      Relay.receive(role, id, Frozen.of(copy answer.bytes))
    }

    for name in names { expected.increment((endpoint.name, "$.{name}")) }
    if ends_batch { compare_ready_samples() }
  }

  compare_ready_samples()

  // The first three fields to be found have the rows.
  rows = shared_state.read(Reports, state => state.snapshot()).noise
  expect Map.of(rows, row => ((row.endpoint, row.field), row.count))
    == Map.of(expected.keys().first_items(3), key => (key, expected[key]))
}
