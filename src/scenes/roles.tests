// Who gets a role, who keeps it and who loses it.
import tasks
import server/scenarios { close, wait, write_bytes }
import ../protocol { Role }
import ./harness {
  Kilobytes, SlowService, answer, ask_for_role, comparisons, is_last_reply, log_in, log_in_on, poll,
  read_comparisons, read_report, send_and_poll, send_and_wait, token_of, use_control_port,
  wait_for_text, with_server, with_services,
}

with scenarios

test "a role has one service at a time, however long it's quiet" {
  with_server(() => {
    log_in("primary")
    wait(5m)
    expect ask_for_role("rival", "primary") == "error taken\n"
    close("primary")
    log_in("primary")
  })
}

test "of several services that log in at once, one gets the role" {
  with_server(() => {
    replies = simulate(only: [], () => {
      tasks.map_index(3, i => ask_for_role("service-{i}", "candidate"))
    })

    expect replies.sorted() == ["error taken\n", "error taken\n", "ok candidate\n"]
  })
}

test "a service keeps its role while it has time to answer, or if it answers other requests" {
  with_server(() => {
    log_in("primary")
    _ = send_and_wait("a", "read slow\n")
    wait(29s)
    expect ask_for_role("early", "primary") == "error taken\n"

    _ = send_and_wait("b", "read other\n")
    answer("primary", 2, each("fine", "x".repeat(protocol.max_line_size)))
    wait(40s)
    expect ask_for_role("late", "primary") == "error taken\n"
  })
}

test "a service that stalls loses its role, so that another can take over" {
  with_services(() => {
    _ = send_and_wait("a", "read big {"x".repeat(200_000)}\n")
    _ = send_and_wait("primary", "answer 1 half a li")
    _ = wait_for_text("secondary")
    wait(65s)
    expect wait_for_text("a") == "error timeout\n"
    expect read_report()[0].starts_with(`relay {"connected":["secondary"],`)
  })
}

test "a service that sends an endless line of nonsense is dropped without a word" {
  with_server(() => {
    log_in("candidate")
    expect is_last_reply("candidate", "x".repeat(protocol.max_line_size + 1), "")
  })
}

test "a primary that has frozen doesn't keep its replacement out" {
  with_server(() => {
    log_in("primary")
    _ = send_and_wait("a", "read user 7\n")
    wait(40s)
    expect wait_for_text("a") == "error timeout\n"

    log_in_on("replacement", "primary")
    _ = send_and_wait("a", "read user 8\n")
    expect send_and_wait("replacement", "answer 2 back\n") == "read 2 user 8\n"
    expect wait_for_text("a") == "ok back\n"
  })
}

test "of several services that come to replace a stalled one, one gets the role" {
  role = each(Role.all)
  with_services(() => {
    // It may be stuck anywhere: with its socket full, or in the middle of a line.
    _ = send_and_wait("a", "read big {"x".repeat(each(1, 200_000))}\n")
    if each(true, false) { _ = write_bytes(role.name, "answer 1 half a li", 0s) }
    wait(31s)
    replies = simulate(only: [], () => {
      tasks.map_index(3, i => ask_for_role("service-{i}", role.name))
    })

    expect replies.sorted() == ["error taken\n", "error taken\n", "ok {role.name}\n"]
  })
}

test "of several services that wait for a role, one gets it when its holder hangs up" {
  role = each(Role.all).name
  with_server(() => {
    log_in(role)
    (replies, _) = simulate(only: [], () => {
      tasks.all(
        () => tasks.map_index(3, i => ask_for_role("service-{i}", role)),
        () => {
          wait(1s)
          close(role)
        },
      )
    })

    expect replies.sorted() == ["error taken\n", "error taken\n", "ok {role}\n"]
  })
}

test "what a service sent before it hung up counts, whatever is being written to it" {
  (role, backlog, late_requests) = (each(Role.all), each(0, 50), each(0..3))
  with_services(() => {
    _ = send_and_wait("a", "read user 7\n")
    for other in Role.all {
      if other != role { answer(other.name, 1, "same") }
    }

    // The answer may be behind lines that take a while to read.
    _ = wait_for_text(role.name)
    _ = send_and_poll(role.name, "answer 0 x\n".repeat(backlog) + "answer 1 same\n")
    close(role.name)
    for i in 0..late_requests { _ = send_and_poll("late-{i}", "read user 8\n") }

    expect wait_for_text("a") == "ok same\n"
    wait(31s)
    expect read_comparisons() == comparisons(compared: 1)
  })
}

type Count = Int where 0 <= it <= 4

// How things stand with a service when it hangs up.
data Farewell {
  role: Role,
  answers: Count,  // that it sends just before
  size: Kilobytes,
  had_stalled: Bool,
  has_full_socket: Bool,
  stops_mid_line: Bool,
}

fn check_handover(farewell: Farewell) {
  Farewell { role, answers, size, .. } = farewell
  with_server(() => {
    for other in Role.all {
      if other != role { log_in(other.name) }
    }

    var holder = SlowService(role)
    _ = send_and_poll("early", "read e early\n")
    if farewell.had_stalled { wait(31s) }
    text = "x".repeat(size * 1000)
    last_lines = List.filled_by(answers, i => "answer {i + 2} {text}\n").join("")
    for i in 0..answers { _ = send_and_poll("client-{i}", "read e {i}\n") }
    for other in Role.all {
      if other != role { _ = send_and_poll(other.name, last_lines) }
    }

    holder.read(1000)
    if farewell.has_full_socket { _ = send_and_poll("late", "read e {"x".repeat(200_000)}\n") }
    use_control_port("newcomer")
    expect send_and_poll("newcomer", "login ") == ""
    reply = simulate(only: [], () => {
      expect Net.write(holder.socket, last_lines) is :sent
      if farewell.stops_mid_line {
        expect Net.write(holder.socket, "answer 1 half a li") is :sent
      }

      // Closing a full socket resets it, and the simulated network then drops what's still unread.
      if farewell.has_full_socket { wait(100ms) }
      Net.close(holder.socket)
      write_bytes("newcomer", "{token_of(role.name)}\n", 3s)
    })

    expect reply.bytes() == "ok {role.name}\n".bytes
    for i in 0..answers { expect poll("client-{i}") == "ok {text}\n" }
    expect read_comparisons() == comparisons(compared: answers)
  })
}

test "a newcomer gets a role whose holder has hung up, and the holder's last answers count" (
  farewell: Farewell,
) {
  check_handover(farewell)
}
