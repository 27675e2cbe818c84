test "a shadow may send a line for each request that it was sent, however late" {
  var relay = new(10_000)
  for role in Role.all { expect relay.join(role) }
  request = Frozen.of(Request { effect: :read, endpoint: "user", body: [] })
  for _ in 0..2 {
    _ = relay.submit(request, Frozen.of(rules.no_rules), Clock.monotonic() + 1s)
  }

  expect not relay.count_line(:secondary)

  for id in 1..=2 {
    for shadow in Shadow.all { _ = relay.take_for_shadow(shadow, id, Clock.monotonic()) }
  }

  relay.expire(Clock.monotonic() + 1s)
  expect relay.count_line(:secondary) and relay.count_line(:secondary)
  expect not relay.count_line(:secondary)

  // What one candidate left unanswered isn't the next one's to send.
  expect relay.count_line(:candidate)
  relay.leave(:candidate)
  expect relay.join(:candidate) and not relay.count_line(:candidate)
}
