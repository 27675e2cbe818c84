// Carrying requests over to the next primary.
import tasks
import server/scenarios { close, wait }
import ../protocol
import ./harness {
  answer, ask_for_role, is_last_reply, log_in, next_primary, poll, read_report, send_and_poll,
  send_and_wait, token_of, use_control_port, wait_for_text, with_server, with_services,
}

with scenarios

// Both shadows have been sent just `requests`, and answer each with 1.
fn shadows_answer(requests: Str) {
  answers = requests.lines().map(line => "answer {line.words().list()[1]} 1\n").join("")
  for shadow in ["secondary", "candidate"] { expect send_and_poll(shadow, answers) == requests }
}

// Nothing is pending, and the report has these counts.
fn expect_counts(counts: [(Str, Int)]) {
  report = read_report()[..2].join("")
  expect report.contains(`"pending":0}`)
  for (name, count) in counts { expect report.contains("\"{name}\":{count},") }
}

test "a request is carried over to the next primary, and the shadows aren't asked again" {
  with_services(timeout: "2s", resends: true, scenario: () => {
    _ = send_and_poll("a", "read e a\n")
    shadows_answer("read 1 e a\n")
    expect poll("primary") == "read 1 e a\n"
    if each(true, false) { close("primary") } else { expect is_last_reply("primary", "oops\n", "") }
    wait(300ms)
    expect poll("a") == ""

    expect next_primary("q") == "read 1 e a\n"
    answer("q", 1, "1")
    expect poll("a") == "ok 1\n"
    shadows_answer("")
    expect_counts([
      ("copied", 1),
      ("compared", 1),
      ("not_copied", 0),
      ("abandoned", 0),
      ("differed", 0),
    ])
  })
}

test "without --resend, a read is lost with its primary" {
  with_services(timeout: "1s", scenario: () => {
    _ = send_and_poll("a", "read e a\n")
    shadows_answer("read 1 e a\n")
    expect poll("primary") == "read 1 e a\n"
    close("primary")
    expect poll("a") == "error lost\n"
    expect next_primary("q") == ""
    wait(2s)
    expect_counts([("abandoned", 1)])
  })
}

test "only unanswered requests are carried over, and none is taken while there's no primary" {
  with_services(timeout: "5s", resends: true, scenario: () => {
    for client in ["a", "b", "c"] { _ = send_and_poll(client, "read e {client}\n") }
    expect send_and_poll("primary", "answer 2 1\n") == "read 1 e a\nread 2 e b\nread 3 e c\n"
    shadows_answer("read 1 e a\nread 2 e b\nread 3 e c\n")
    close("primary")
    expect poll("b") == "ok 1\n"
    expect read_report()[0].starts_with(`relay {"connected":["secondary","candidate"],`)
    expect send_and_poll("b", "read e d\n") == "error unavailable\n"

    expect next_primary("q") == "read 1 e a\nread 3 e c\n"
    _ = send_and_poll("b", "read e f\n")
    shadows_answer("read 4 e f\n")
    expect send_and_poll("q", "answer 1 1\nanswer 3 1\nanswer 4 1\n") == "read 4 e f\n"
    for client in ["a", "b", "c"] { expect poll(client) == "ok 1\n" }
    expect_counts([("copied", 4), ("compared", 4)])
  })
}

test "a request is carried over only once" {
  with_services(timeout: "2s", resends: true, scenario: () => {
    _ = send_and_poll("a", "read e a\n")
    expect poll("primary") == "read 1 e a\n"
    close("primary")
    expect next_primary("q") == "read 1 e a\n"
    _ = send_and_poll("b", "read e b\n")
    shadows_answer("read 1 e a\nread 2 e b\n")
    expect poll("q") == "read 2 e b\n"
    close("q")
    expect poll("a") == "error lost\n"

    expect next_primary("r") == "read 2 e b\n"
    answer("r", 2, "1")
    expect poll("b") == "ok 1\n"
    expect_counts([("copied", 2), ("compared", 1), ("abandoned", 1)])
  })
}

test "a carried request's timeout runs from when it came, and then no primary is sent it" {
  with_services(timeout: "2s", resends: true, scenario: () => {
    deadline = Clock.monotonic() + 2s
    _ = send_and_poll("a", "read e a\n")
    shadows_answer("read 1 e a\n")
    expect poll("primary") == "read 1 e a\n"
    wait(deadline - 500ms - Clock.monotonic())
    close("primary")
    wait(deadline - 50ms - Clock.monotonic())
    expect poll("a") == ""
    expect wait_for_text("a") == "error timeout\n"
    expect next_primary("q") == ""
    expect_counts([("copied", 1), ("abandoned", 1)])
  })
}

test "a primary that takes over is sent the requests that are still waiting" {
  with_services(timeout: "2s", resends: true, scenario: () => {
    _ = send_and_poll("a", "read e a\n")
    shadows_answer("read 1 e a\n")
    wait(2s)
    expect send_and_poll("a", "read e b\n") == "error timeout\n"
    shadows_answer("read 2 e b\n")
    expect poll("primary") == "read 1 e a\nread 2 e b\n"

    expect next_primary("q") == "read 2 e b\n"
    answer("q", 2, "2")
    expect poll("a") == "ok 2\n"
    expect_counts([("copied", 2), ("abandoned", 1), ("compared", 1), ("unchecked", 1)])
  })
}

test "a request that wasn't copied when it came isn't copied when it's carried over" {
  with_server(timeout: "2s", resends: true, scenario: () => {
    for role in ["primary", "secondary"] { log_in(role) }
    _ = send_and_poll("a", "read e a\n")
    expect poll("primary") == "read 1 e a\n"
    close("primary")
    log_in("candidate")

    expect next_primary("q") == "read 1 e a\n"
    answer("q", 1, "1")
    expect poll("a") == "ok 1\n"
    shadows_answer("")
    expect_counts([("not_copied", 1), ("copied", 0), ("compared", 0)])
  })
}

test "a write is carried over only if no primary has been sent it" {
  with_services(timeout: "2s", resends: true, scenario: () => {
    _ = send_and_poll("a", "write pay 1\n")
    expect poll("primary") == "write 1 pay 1\n"

    // This fills the primary's socket, so the next stays in the relay.
    _ = send_and_poll("b", "write pay {"x".repeat(200_000)}\n")
    _ = send_and_poll("c", "write pay 3\n")
    close("primary")
    for client in ["a", "b"] { expect poll(client) == "error lost\n" }

    expect next_primary("q") == "write 3 pay 3\n"
    answer("q", 3, "paid")
    expect poll("c") == "ok paid\n"
    shadows_answer("")
    expect_counts([("writes", 3), ("copied", 0)])
  })
}

test "the next primary gets the oldest request first, whichever others have ended" {
  (answered, timed_out) = (each(1..=6), each(0..=2))
  with_services(timeout: "10s", resends: true, scenario: () => {
    first_deadline = Clock.monotonic() + 10s
    for id in 1..=6 {
      _ = send_and_poll("client-{id}", "read e {id}\n")
      wait(1s)
    }

    answer("primary", answered, "1")
    close("primary")
    wait(first_deadline - 500ms + 1s * timed_out - Clock.monotonic())

    left = List.filled_by(6, i => i + 1).filter(id => id > timed_out and id != answered)
    expect next_primary("q") == left.map(id => "read {id} e {id}\n").join("")
  })
}

test "a carried request isn't compared by an answer that its client didn't get" {
  error = each("timeout", "lost", "answer_too_long")
  with_services(timeout: "2s", resends: true, scenario: () => {
    // The relay looks for overdue trials every 250 ms, and the late answer may come before it does.
    wait(50ms * each(0..5))
    deadline = Clock.monotonic() + 2s
    _ = send_and_poll("a", "read e a\n")
    shadows_answer("read 1 e a\n")
    close("primary")
    expect next_primary("q") == "read 1 e a\n"
    match error {
      "timeout" => wait(deadline + 10ms - Clock.monotonic())
      "lost" => {
        close("q")
        expect next_primary("q") == ""
      }
      else => answer("q", 1, "x".repeat(protocol.max_line_size))
    }

    answer("q", 1, "1")
    expect poll("a") == "error {error}\n"
    expect_counts([("copied", 1), ("compared", 0), ("abandoned", 1)])
  })
}

test "a primary can be taken over once a carried request that it was sent has timed out" {
  with_services(timeout: "10s", resends: true, scenario: () => {
    for client in ["a", "b", "c"] {
      _ = send_and_poll(client, "read e {client}\n")
      wait(3s)
    }

    // The first times out before the new primary comes, so it isn't held against that one.
    close("primary")
    wait(2s)
    expect next_primary("q") == "read 2 e b\nread 3 e c\n"
    expect ask_for_role("early", "primary") == "error taken\n"

    // That took long enough for the second to time out.
    expect next_primary("r") == ""
    for client in ["a", "b"] { expect poll(client) == "error timeout\n" }
    expect poll("c") == "error lost\n"
  })
}

test "a newcomer that gives up waiting doesn't use up a request's carry-over" {
  with_services(timeout: "10s", resends: true, scenario: () => {
    _ = send_and_poll("a", "read e a\n")
    expect poll("primary") == "read 1 e a\n"
    use_control_port("impatient")
    expect send_and_wait("impatient", "login {token_of("primary")}\n") == ""
    close("impatient")
    wait(100ms)
    close("primary")
    wait(100ms)

    expect next_primary("q") == "read 1 e a\n"
    answer("q", 1, "1")
    expect poll("a") == "ok 1\n"
  })
}

test "clients that act while the primary changes each get one reply to each request, in order" {
  with_services(timeout: "30s", resends: true, scenario: () => {
    simulate(only: [], () => {
      _ = tasks.map_index(3, i => send_and_wait("client-{i}", "read e {i}\nread e 1{i}\n"))
      close("primary")
      use_control_port("primary")
      (early, _) = tasks.all(
        () => send_and_poll("late", "read e 9\n"),
        () => {
          lines =
            send_and_wait("primary", "login {token_of("primary")}\n").lines().map(line => "{line}")
          for i, line in lines[1..] {
            body = line.strip_prefix("read {i + 1} e ") else panic("out of order")
            answer("primary", i + 1, body)
          }
        },
      )

      // It may have come before or after the login.
      expect "{early}{wait_for_text("late")}" is "error unavailable\n" | "ok 9\n"
    })

    close("primary")
    for line in next_primary("r").lines() {
      [_, id, _, body] = line.words().list() else panic("not a request")
      expect send_and_poll("r", "answer {id} {body}\n") == ""
    }

    for i in 0..3 { expect wait_for_text("client-{i}") == "ok {i}\nok 1{i}\n" }
  })
}
