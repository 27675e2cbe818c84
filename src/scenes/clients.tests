// What a client may send, and the reply that it gets.
import tasks
import server/scenarios { close, wait, write_bytes }
import ../protocol { Effect, Role }
import ./harness {
  comparisons, is_last_reply, log_in, play, read_report, send_and_wait, wait_for_text, with_server,
  with_services,
}

with scenarios

test "each client gets the answer to its own request, byte for byte" {
  with_server(() => {
    log_in("primary")
    expect send_and_wait("a", "read user 7\n") == ""
    expect send_and_wait("b", "write pay  two spaces\r\n") == ""
    expect wait_for_text("primary") == "read 1 user 7\nwrite 2 pay  two spaces\r\n"

    _ = send_and_wait("primary", "answer 2  paid \r\nanswer 2 again\nanswer 9 unasked\nanswer 1 \n")
    expect wait_for_text("a") == "ok \n"
    expect wait_for_text("b") == "ok  paid \r\n"
  })
}

test "a reply doesn't wait for the client's next request to be answered" {
  with_server(() => {
    log_in("primary")
    _ = send_and_wait("a", "read one\nread two\n")
    expect wait_for_text("primary") == "read 1 one \n"
    expect send_and_wait("primary", "answer 1 first\n") == "read 2 two \n"
    expect wait_for_text("a") == "ok first\n"
  })
}

test "a client is told when the primary is absent or leaves, and nothing is sent again" {
  with_server(() => {
    expect send_and_wait("a", "write pay 1\n") == "error unavailable\n"
    log_in("primary")
    _ = send_and_wait("a", "write pay 2\n")
    expect is_last_reply("primary", "nonsense\n", "write 1 pay 2\n")
    expect wait_for_text("a") == "error lost\n"

    close("primary")
    log_in("primary")
    expect wait_for_text("primary") == ""
  })
}

test "an answer that's too late isn't taken for the next one" {
  with_server(() => {
    log_in("primary")
    _ = send_and_wait("a", "read slow\n")
    wait(29s)
    expect wait_for_text("a") == ""
    wait(1s)
    expect send_and_wait("a", "read quick\n") == "error timeout\n"
    _ = send_and_wait("primary", "answer 1 late\nanswer 2 prompt\n")
    expect wait_for_text("a") == "ok prompt\n"
  })
}

test "a line that's too long fails only its own request" {
  with_server(() => {
    log_in("primary")
    _ = send_and_wait("a", "read huge\n")
    _ = send_and_wait("b", "read small\n")
    filler = "x".repeat(protocol.max_line_size)
    _ = send_and_wait("primary", "answer 1 {filler}\nanswer 2 fine\n")
    expect wait_for_text("a") == "error answer_too_long\n"
    expect wait_for_text("b") == "ok fine\n"

    expect send_and_wait("a", "read huge {filler}\n") == "error too_long\n"
    expect wait_for_text("primary") == ""
  })
}

test "a client and an operator that are idle for 60 s are disconnected, and the primary isn't" {
  with_services(() => {
    play(1, "read e 1", ["1", "1", "1"])
    log_in("operator")
    wait(59s)
    for idle in ["client", "operator"] {
      reply = write_bytes(idle, "", 5ms)
      expect reply.bytes().is_empty() and not reply.is_closed()
    }

    wait(1s)
    for idle in ["client", "operator"] { expect is_last_reply(idle, "", "") }

    _ = send_and_wait("newcomer", "read e 2\n")
    expect send_and_wait("primary", "answer 2 2\n") == "read 2 e 2\n"
    expect wait_for_text("newcomer") == "ok 2\n"
  })
}

test "a burst of writes reaches the primary once each, and none reaches the next primary" {
  with_services(() => {
    // The first fills the primary's socket, so the others queue up and go out in several batches.
    bodies = List.filled_by(6, i => "{i}".repeat(if i == 0 { 100_000 } else { 30_000 }))
    for i, body in bodies { _ = send_and_wait("client-{i}", "write pay {body}\n") }
    has_read = each(true, false)
    if has_read {
      expected = List.filled_by(6, i => "write {i + 1} pay {bodies[i]}")
      expect wait_for_text("primary").lines().map(line => "{line}").sorted() == expected
    }

    close("primary")
    log_in("primary")
    for i in 0..6 { expect wait_for_text("client-{i}") == "error lost\n" }
    for role in Role.all { expect wait_for_text(role.name) == "" }
  })
}

// Answers the requests that have arrived, last first, with the role's name and the request's body.
fn echo(role: Str) -> List<Text> {
  calls = wait_for_text(role).lines().map(line => "{line}")
  for call in calls.reversed() {
    [_, id, _, body] = call.words().list() else panic("not a request")
    source = if role == "candidate" { "new" } else { "old" }
    _ = send_and_wait(role, "answer {id} [\"{source}\",\"{role}\",{body}]\n")
  }

  calls
}

test "clients and services that all act at once are never mixed up" {
  with_services(() => {
    simulate(only: [], () => {
      _ = tasks.map_index(
        4,
        i => send_and_wait("client-{i}", "{if i == 0 { "write" } else { "read" }} echo {i}\n"),
      )
      seen = tasks.map(["primary", "secondary", "candidate"], role => echo(role))
      expect seen.map(calls => calls.size) == [4, 3, 3]
      expect (seen[1] + seen[2]).all(call => call.starts_with("read "))
    })

    for i in 0..4 {
      expect wait_for_text("client-{i}") == "ok [\"old\",\"primary\",{i}]\n"
    }

    report = read_report()
    expect report[1] == comparisons(compared: 3, differed: 3)
    expect report.size == 4 and report[2].contains(`"at":"$[0]"`)
  })
}

test "a first request whose body is the name of a version of HTTP is relayed" {
  with_server(() => {
    log_in("primary")
    expect not write_bytes("a", "read search HTTP/2\n", 200ms).is_closed()
    expect send_and_wait("primary", "answer 1 found\n") == "read 1 search HTTP/2\n"
    expect wait_for_text("a") == "ok found\n"
  })
}

test "a first request is relayed whatever protocol it resembles, unless a browser could send it" {
  effect = each(Effect.all)
  endpoint = each("search", "/users/7", "*", "http://shop/")
  body = each("HTTP/1.1", "HTTP/1.1\r", "HTTP/", "GET / HTTP/1.1\r", "\u{16}\u{3}\u{1}")
  line = "{effect.name} {endpoint} {body}\n"
  with_server(() => {
    log_in("primary")
    if endpoint.starts_with("/") and body == "HTTP/1.1\r" {
      expect is_last_reply("a", line + "write pay 1\n", "error bad_line\n")
      expect wait_for_text("primary") == ""
    } else {
      expect not write_bytes("a", line, 200ms).is_closed()
      expect send_and_wait("primary", "answer 1 done\n") == "{effect.name} 1 {endpoint} {body}\n"
      expect wait_for_text("a") == "ok done\n"
    }
  })
}

test "a web page can't slip a request in behind a browser's own lines" {
  opening = each("POST / HTTP/1.1\r\nHost: relay\r\n\r\n", "\u{16}\u{3}\u{1}\0\u{5}\u{1}hello\n")
  with_server(() => {
    log_in("primary")
    expect write_bytes("a", opening + "write pay 1\n", 200ms).is_closed()
    expect wait_for_text("primary") == ""
  })
}
