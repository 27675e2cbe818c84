// What is copied to the shadows, and services that fall behind or send too much.
import server/scenarios { close, wait }
import ../protocol { Role }
import ./harness {
  Kilobytes, SlowService, answer, comparisons, log_in, operate, read_comparisons, read_report,
  send_and_poll, send_and_wait, wait_for_text, with_server, with_services,
}

with scenarios

test "a read goes to all three services, and a write only to the primary" {
  with_services(() => {
    _ = send_and_wait("a", "write pay 5\n")
    _ = send_and_wait("b", "read user 7\n")
    expect wait_for_text("primary") == "write 1 pay 5\nread 2 user 7\n"
    expect wait_for_text("secondary") == "read 2 user 7\n"
    expect wait_for_text("candidate") == "read 2 user 7\n"
  })
}

test "a client gets no shadow's answer, and waits for none" {
  with_services(() => {
    _ = send_and_wait("a", "read user 7\n")
    _ = send_and_wait("candidate", "answer 1 new\n")
    _ = send_and_wait("secondary", "answer 1 second\n")
    expect wait_for_text("a") == ""
    _ = send_and_wait("primary", "answer 1 first\n")
    expect wait_for_text("a") == "ok first\n"

    _ = send_and_wait("a", "read user 8\n")
    close("candidate")
    _ = send_and_wait("primary", "answer 2 alone\n")
    expect wait_for_text("a") == "ok alone\n"
  })
}

test "shadows that have stopped reading hold nobody up" {
  with_services(() => {
    body = "x".repeat(40_000)
    for id in 1..=8 {
      _ = send_and_wait("a", "read big {body}\n")
      expect send_and_wait("primary", "answer {id} done\n") == "read {id} big {body}\n"
      expect wait_for_text("a") == "ok done\n"
    }
  })
}

test "a shadow's flood is read slowly, and holds up no client and no other service" {
  shadow = each("secondary", "candidate")
  with_services(() => {
    _ = send_and_wait("a", "read user 7\n")
    _ = send_and_wait(shadow, "answer 9 x\n".repeat(5000) + "answer 1 same\n")
    for role in ["primary", "secondary", "candidate"] {
      if role != shadow { answer(role, 1, "same") }
    }

    expect wait_for_text("a") == "ok same\n"
    expect read_comparisons() == comparisons(compared: 0)
    wait(5s)  // The simulated clock rounds each pause up to a millisecond.
    expect read_comparisons() == comparisons(compared: 1)
  })
}

test "a shadow's answer that's too long counts as none, and its next one is read" {
  with_services(() => {
    _ = send_and_wait("a", "read huge\n")
    _ = send_and_wait("b", "read small\n")
    for role in ["primary", "secondary"] { _ = send_and_wait(role, "answer 1 1\nanswer 2 2\n") }
    _ = send_and_wait(
      "candidate",
      "answer 1 {"x".repeat(protocol.max_line_size + 100_000)}\nanswer 2 2\n",
    )
    expect wait_for_text("a") == "ok 1\n"
    expect read_comparisons() == comparisons(compared: 1)
    wait(30s)
    expect read_report()[2].contains(`"endpoint":"huge","field":"$","kind":"unanswered"`)
  })
}

test "a shadow that catches up isn't slowed, and each of its answers is reported with its request" {
  with_services(() => {
    log_in("operator")
    ids = List.filled_by(40, i => i + 1)
    for id in ids {
      _ = send_and_poll("client-{id}", "read endpoint-{id} body {id}\n")
    }

    for role in ["primary", "secondary"] {
      _ = send_and_wait(role, ids.map(id => "answer {id} {id}\n").join(""))
    }

    _ = wait_for_text("candidate")
    _ = send_and_poll("candidate", ids.map(id => "answer {id} -{id}\n").join(""))
    report = send_and_poll("operator", "report\n")
    expect report.contains(comparisons(compared: 40, differed: 40))
    for id in ids {
      expect report.lines().any(
        line => line.contains("\"endpoint-{id}\"")
          and line.contains("\"body {id}\"")
          and line.ends_with("\"old_copies\":{id},\"candidate\":-{id}}}")
      )
    }
  })
}

// What ends the requests that a slow service has yet to be sent.
type Ending = timeout | reset | answered

fn check_slow_service(role: Role, ending: Ending, sizes: [Kilobytes], head_start: Int) {
  with_server(() => {
    for other in Role.all {
      if other != role { log_in(other.name) }
    }

    var service = SlowService(role)
    lines = List.filled_by(sizes.size, i => {
      effect = if role is :primary and i % 2 == 1 { "write" } else { "read" }
      (effect, "e {"x".repeat(sizes[i] * 1000)}\n")
    })

    for i, (effect, rest) in lines { _ = send_and_poll("client-{i}", "{effect} {rest}") }
    last_deadline = Clock.monotonic() + 30s
    service.read(head_start)
    wait(10ms)
    match ending {
      :timeout => wait(last_deadline - Clock.monotonic())
      :reset => operate(["reset"])
      :answered => {
        answers = List.filled_by(sizes.size, i => "answer {i + 1} 1\n").join("")
        expect Net.write(service.socket, answers) is :sent
        for other in Role.all {
          if other != role { _ = send_and_poll(other.name, answers) }
        }
      }
    }

    read_in_time = service.received.size
    _ = send_and_poll("newest", "read e y\n")
    service.read(10 << 20)

    // It gets the oldest requests, whole and in order, and then the newest.
    received = service.received.utf8_lossy()
    older = received.strip_suffix("read {sizes.size + 1} e y\n") else panic("the newest is missing")
    count = older.count("\n")
    expect older == List.filled_by(count, i => "{lines[i].0} {i + 1} {lines[i].1}").join("")
    if role is :primary and ending is :reset {
      expect count == sizes.size  // Its clients are still waiting.
    } else {
      // The last had been begun: it starts within the socket's 64 KB and the relay's.
      last_start = older.trim_suffix("\n").find_last('\n') else 0
      expect last_start <= read_in_time + (128 << 10)
    }
  })
}

test "a slow service is sent no request that ended before the relay began to write it" (
  role: Role,
  ending: Ending,
  sizes: [Kilobytes; 8],
  head_start: Kilobytes,
) {
  // The first fills the socket, so that the others queue up.
  check_slow_service(role, ending, [100] + copy sizes[..] + [100, 0], head_start * 3000)
}
