// These tests run the real main on a simulated network and clock.
import tasks
import server/scenarios { checkpoint, close, send_sigterm, start, wait }
import ./protocol
import ./scenes/harness {
  answer, ask_for_role, comparisons, is_last_reply, log_in, log_in_on, next_primary, operate, play,
  poll, read_report, send_and_poll, send_and_wait, settled_report, token_of, use_control_port,
  wait_for_text, with_server, with_services,
}

with scenarios

test "it doesn't start with a misspelled role, or with no token for the primary" {
  tokens = each("primary:{token_of("a")},canidate:{token_of("b")}", "candidate:{token_of("a")}")
  scenarios.run(main, autostart: false, () => {
    since = checkpoint()
    start(["--listen", "127.0.0.1:8090", "--control", "127.0.0.1:7001", "TOKENS={tokens}"])
    expect since.exit_codes() == [2]
  })
}

test "a shutdown waits for the primary's last answer, and for nobody who is idle" {
  with_server(() => {
    log_in("primary")
    log_in("candidate")
    _ = wait_for_text("idle")
    _ = send_and_wait("a", "write pay 1\n")
    since = checkpoint()
    _ = tasks.all(send_sigterm, () => {
      wait(2s)
      _ = send_and_wait("primary", "answer 1 paid\n")
    })

    expect wait_for_text("a") == "ok paid\n"
    expect since.exit_codes() == [0]
    expect checkpoint().at - since.at < 3000
  })
}

test "the report tells a real difference from noise, until it's reset" {
  with_services(() => {
    _ = send_and_wait("a", "read user 7\n")
    answer("candidate", 1, `{"name":"ann","at":3}`)
    answer("primary", 1, `{"name":"Ann","at":1}`)
    answer("secondary", 1, `{"name":"Ann","at":2}`)

    // This time the old copies disagree on the name, so it doesn't count.
    _ = send_and_wait("a", "read user 8\n")
    answer("primary", 2, `{"name":"Bo","at":4}`)
    answer("secondary", 2, `{"name":"Bob","at":5}`)
    answer("candidate", 2, `{"name":"bo","at":6}`)

    expect read_report() == [
      `relay {"connected":["primary","secondary","candidate"],"writes":0,"copied":2,"not_copied":0,"abandoned":0,"pending":0}`,
      comparisons(compared: 2, differed: 1),
      `difference {"endpoint":"user","field":"$.name","kind":"wrong_value","count":1,"request":"7","example":{"at":"$.name","old_copies":"Ann","candidate":"ann"}}`,
      `noise {"endpoint":"user","field":"$.at","count":2}`,
      `noise {"endpoint":"user","field":"$.name","count":1}`,
    ]

    operate(["reset"])
    expect read_report()[1..] == [comparisons(compared: 0)]
  })
}

test "every request is accounted for, and only the candidate's silence counts against it" {
  with_server(() => {
    log_in("primary")
    log_in("candidate")
    _ = send_and_wait("a", "read early\n")
    expect wait_for_text("candidate") == ""
    log_in("secondary")
    _ = send_and_wait("b", "write pay\n")
    _ = send_and_wait("c", "read hangs\n")
    _ = send_and_wait("d", "read flaky\n")
    for role in ["primary", "secondary", "candidate"] { answer(role, 2, "to a write, from {role}") }
    for role in ["primary", "secondary"] { answer(role, 3, "1") }
    answer("primary", 4, "1")
    answer("candidate", 4, "2")
    expect read_report()[0].ends_with(`"abandoned":0,"pending":2}`)

    wait(30s)
    answer("candidate", 3, "1")
    expect read_report() == [
      `relay {"connected":["primary","secondary","candidate"],"writes":1,"copied":2,"not_copied":1,"abandoned":1,"pending":0}`,
      comparisons(compared: 1, differed: 1, unanswered: 1),
      `difference {"endpoint":"hangs","field":"$","kind":"unanswered","count":1,"request":"","example":{"at":"$","old_copies":1}}`,
    ]
  })
}

test "a new candidate isn't blamed for what the old one left unanswered before a reset" {
  with_services(() => {
    _ = send_and_wait("a", "read user 7\n")
    for role in ["primary", "secondary"] { answer(role, 1, "1") }
    close("candidate")
    log_in("candidate")
    operate(["reset"])

    wait(31s)
    expect read_report()[1..] == [comparisons(compared: 0)]
  })
}

test "a candidate that never answers is reported, though the old copies' answers are noise" {
  with_services(timeout: "1s", scenario: () => {
    for i in 0..5 { play(i + 1, "read clock {i}", ["at 1", "at 2"]) }
    expect settled_report() == [
      comparisons(compared: 5, unchecked: 5, unanswered: 5),
      `unchecked {"endpoint":"clock","answered":false,"count":5,"request":"0"}`,
      `noise {"endpoint":"clock","field":"$","count":5}`,
    ]

    operate(["reset"])
    expect settled_report() == [comparisons(compared: 0)]
  })
}

// What a candidate may do with a request.
type Conduct = answers | answers_with_nothing | hangs | is_late | leaves | restarts | says_too_much

test "a request is unanswered just when the candidate gave no answer, whatever the old copies gave" {
  conduct = each(Conduct.all)
  (primary, secondary) = each(("1", "1"), ("1", "2"), ("[1]", "[2]"), ("[]", `{}`), ("", ""))
  with_services(timeout: "1s", scenario: () => {
    play(1, "read user 7", [copy primary.bytes, copy secondary.bytes])
    match conduct {
      :answers => answer("candidate", 1, "null")
      :answers_with_nothing => answer("candidate", 1, "")
      :hangs => {}
      :is_late => {
        wait(1.5s)
        answer("candidate", 1, primary)
      }
      :leaves => close("candidate")
      :restarts => {
        close("candidate")
        log_in("candidate")
      }
      :says_too_much => answer("candidate", 1, "x".repeat(protocol.max_line_size))
    }

    has_answered = conduct is :answers | :answers_with_nothing
    counts = settled_report()[0]
    expect counts.starts_with(`comparisons {"compared":1,`)
    expect counts.ends_with(`"unanswered":` + "{Int(not has_answered)}" + `,"excused":0}`)
  })
}

// Writes each `?` as the one byte that is é in Latin-1.
fn latin_1(text: Str) -> List<u8> {
  text.bytes.map(byte => if byte == '?' { 0xe9 } else { byte })
}

test "a request whose answers are all noise is reported as unchecked" {
  with_services(timeout: "1s", scenario: () => {
    play(1, "read user 7", [
      latin_1(`{"t":1,"name":"Ren?","cents":5}`),
      latin_1(`{"t":2,"name":"Ren?","cents":5}`),
      latin_1(`{"t":3,"name":"Ren?","cents":6}`),
    ])

    expect settled_report() == [
      comparisons(compared: 1, unchecked: 1),
      `unchecked {"endpoint":"user","answered":true,"count":1,"request":"7"}`,
      `noise {"endpoint":"user","field":"$","count":1}`,
    ]
  })
}

test "two objects are checked, though all that they hold is noise" {
  with_services(timeout: "1s", scenario: () => {
    play(1, "read cart 1", [`{"t":1}`, `{"t":2}`, `{"t":3}`])
    play(2, "read cart 2", [`{"t":1}`, `{"t":2}`])
    expect settled_report() == [
      comparisons(compared: 2, differed: 1, unanswered: 1),
      `difference {"endpoint":"cart","field":"$","kind":"unanswered","count":1,"request":"2","example":{"at":"$","old_copies":"{…}"}}`,
      `noise {"endpoint":"cart","field":"$.t","count":1}`,
    ]
  })
}

test "unchecked requests are grouped by endpoint and by whether the candidate answered" {
  with_services(timeout: "1s", scenario: () => {
    play(1, "read a 1", [`{}`, "[]", ""])
    play(2, "read a 2", [`{}`, "[]"])
    answer("candidate", 2, "x".repeat(protocol.max_line_size))
    play(3, "read b 1", [`{}`, "[]", "x"])
    play(4, "read b 2", [`{}`, "[]", "x"])
    expect settled_report() == [
      comparisons(compared: 4, unchecked: 4, unanswered: 1),
      `unchecked {"endpoint":"b","answered":true,"count":2,"request":"1"}`,
      `unchecked {"endpoint":"a","answered":false,"count":1,"request":"2"}`,
      `unchecked {"endpoint":"a","answered":true,"count":1,"request":"1"}`,
      `noise {"endpoint":"a","field":"$","count":2}`,
      `noise {"endpoint":"b","field":"$","count":2}`,
    ]
  })
}

test "an abandoned request is neither unchecked nor unanswered" {
  with_services(timeout: "1s", scenario: () => {
    play(1, "read clock 0", ["at 1"])
    expect settled_report() == [comparisons(compared: 0)]
    expect read_report()[0].contains(`"abandoned":1,`)
  })
}

// Plays `read e 1`, `read e 2` and so on. A line has its answers between slashes.
fn play_all(lines: [Str]) {
  for i, line in lines {
    play(i + 1, "read e {i + 1}", line.split_text(" / ").map(text => copy text.bytes))
  }
}

test "an ignored field excuses a request, and its rule outlasts a reset" {
  with_services(timeout: "1s", scenario: () => {
    operate(["rule e ignore $.host", "rule e ignore $.hots"])
    play_all([
      `{"host":"a","n":1} / {"host":"a","n":1} / {"host":"b","n":1}`,
      `{"host":"a","n":1} / {"host":"b","n":1} / {"host":"c","n":1}`,
      `{"host":"a","n":1} / {"host":"a","n":1} / {"n":2}`,
      `{"host":"a","n":1} / {"host":"a","n":1}`,
    ])

    expect settled_report() == [
      comparisons(compared: 4, differed: 2, unanswered: 1, excused: 1),
      `difference {"endpoint":"e","field":"$","kind":"unanswered","count":1,"request":"4","example":{"at":"$","old_copies":"{…}"}}`,
      `difference {"endpoint":"e","field":"$.n","kind":"wrong_value","count":1,"request":"3","example":{"at":"$.n","old_copies":1,"candidate":2}}`,
      `rule {"endpoint":"e","field":"$.host","how":"ignore","used":3}`,
      `rule {"endpoint":"e","field":"$.hots","how":"ignore","used":0}`,
    ]

    operate(["reset"])
    expect settled_report() == [
      comparisons(compared: 0),
      `rule {"endpoint":"e","field":"$.host","how":"ignore","used":0}`,
      `rule {"endpoint":"e","field":"$.hots","how":"ignore","used":0}`,
    ]

    play(5, "read e 5", [`{"host":"a"}`, `{"host":"a"}`, `{}`])
    expect settled_report()[0] == comparisons(compared: 1, excused: 1)
  })
}

test "a request is judged by the rules that its endpoint had when it came" {
  with_services(() => {
    old_answers: List<List<u8>> = [`{"a":1}`, `{"a":1}`]
    play(1, "read e 1", old_answers)
    operate(["rule e ignore $.a"])
    play(2, "read e 2", old_answers)
    play(3, "read f 3", old_answers)
    operate(["unrule e $.a"])
    play(4, "read e 4", old_answers)
    for id in 1..=4 { answer("candidate", id, `{"a":2}`) }

    expect settled_report() == [
      comparisons(compared: 4, differed: 3, excused: 1),
      `difference {"endpoint":"e","field":"$.a","kind":"wrong_value","count":2,"request":"1","example":{"at":"$.a","old_copies":1,"candidate":2}}`,
      `difference {"endpoint":"f","field":"$.a","kind":"wrong_value","count":1,"request":"3","example":{"at":"$.a","old_copies":1,"candidate":2}}`,
    ]
  })
}

test "a rule that's set again counts only the requests that come afterward, and rows stay" {
  with_services(() => {
    answers: List<List<u8>> = [`{"a":1}`, `{"a":1}`, `{}`]
    play(1, "read e 1", answers)
    operate(["rule e ignore $.a", "rule d ignore $.b", "rule e ignore $.B"])
    play(2, "read e 2", answers)
    play(3, "read e 3", answers[..2])
    operate(["rule e ignore $.a"])
    answer("candidate", 3, `{}`)
    play(4, "read e 4", answers)

    expect settled_report() == [
      comparisons(compared: 4, differed: 1, excused: 3),
      `difference {"endpoint":"e","field":"$.a","kind":"missing","count":1,"request":"1","example":{"at":"$.a","old_copies":1}}`,
      `rule {"endpoint":"d","field":"$.b","how":"ignore","used":0}`,
      `rule {"endpoint":"e","field":"$.B","how":"ignore","used":0}`,
      `rule {"endpoint":"e","field":"$.a","how":"ignore","used":1}`,
    ]
  })
}

test "a rule that's refused changes nothing, and leaves the connection open" {
  with_services(timeout: "1s", scenario: () => {
    log_in("operator")
    for line in [
      "rule",
      "unrule e",
      "rule e ignore $",
      "rule e ignore host",
      "rule e sorted $.a",
      "rule e key $.a",
      "rule e within -1 $.a",
      "rule e within .5 $.a",
      "rule e within 1e3 $.a",
    ] {
      expect send_and_poll("operator", "{line}\n") == "error bad_rule\n"
    }

    expect send_and_poll("operator", "unrule e $.a\n") == "error no_rule\n"
    many = List.filled_by(1000, i => "rule e ignore $.f{i + 1}\n")
    expect send_and_wait("operator", many.join("")) == "ok\n".repeat(1000)
    expect send_and_poll("operator", "rule g map $\n") == "error too_many_rules\n"
    expect send_and_poll("operator", "rule e map $.f1\n") == "ok\n"
    close("operator")
    lines = settled_report()[1..]
    expect lines.size == 1000 and lines.all(line => line.starts_with(`rule {"endpoint":"e",`))

    operate(["unrule e $.f2", "rule g ignore $.a"])
  })
}

test "of several operators who act at once, one gets the last place, and one removes a rule" {
  with_server(() => {
    log_in("operator")
    many = List.filled_by(999, i => "rule e{i} ignore $.a\n")
    expect send_and_wait("operator", many.join("")) == "ok\n".repeat(999)
    for i in 0..3 { log_in_on("operator-{i}", "operator") }

    simulate(only: [], () => {
      set = tasks.map_index(3, i => send_and_wait("operator-{i}", "rule e ignore $.f{i}\n"))
      expect set.sorted() == ["error too_many_rules\n", "error too_many_rules\n", "ok\n"]
      removed = tasks.map_index(3, i => send_and_wait("operator-{i}", "unrule e0 $.a\n"))
      expect removed.sorted() == ["error no_rule\n", "error no_rule\n", "ok\n"]
    })
  })
}

test "numbers agree within an amount, exactly" {
  with_services(timeout: "1s", scenario: () => {
    operate(["rule e within 0.10 $"])
    play_all([
      "1 / 1 / 1.1",
      "1 / 1 / 1.10000000000000000001",
      "1 / 1.1 / 1.2",
      "1 / 1.1 / 1.3",
      "1 / 1.2 / 9",
      `1 / 1 / "1"`,
      "1e999999999 / 1e999999999 / 1",
    ])

    expect settled_report() == [
      comparisons(compared: 7, differed: 4, unchecked: 1, excused: 1),
      `difference {"endpoint":"e","field":"$","kind":"wrong_value","count":3,"request":"2","example":{"at":"$","old_copies":1,"candidate":1.10000000000000000001}}`,
      `difference {"endpoint":"e","field":"$","kind":"wrong_type","count":1,"request":"6","example":{"at":"$","old_copies":1,"candidate":"1"}}`,
      `unchecked {"endpoint":"e","answered":true,"count":1,"request":"5"}`,
      `noise {"endpoint":"e","field":"$","count":1}`,
      `rule {"endpoint":"e","field":"$","how":"within 0.10","used":7}`,
    ]
  })
}

test "an unordered list's items are matched by their whole value" {
  with_services(timeout: "1s", scenario: () => {
    operate(["rule e unordered $"])
    play_all([
      `["a",1,{"x":1,"y":2}] / ["a",1,{"x":1,"y":2}] / [{"y":2,"x":1},1.0,"a"]`,
      `["a","b","a"] / ["b","a","a"] / ["b","a"]`,
      `["a","b"] / ["b","a"] / ["c","b","a"]`,
      `["a","b"] / ["a","c"] / ["a","d"]`,
    ])

    expect settled_report() == [
      comparisons(compared: 4, differed: 2, excused: 1),
      `difference {"endpoint":"e","field":"$[*]","kind":"missing","count":1,"request":"2","example":{"at":"$[2]","old_copies":"a"}}`,
      `difference {"endpoint":"e","field":"$[*]","kind":"extra","count":1,"request":"3","example":{"at":"$[0]","candidate":"c"}}`,
      `noise {"endpoint":"e","field":"$[*]","count":1}`,
      `rule {"endpoint":"e","field":"$","how":"unordered","used":4}`,
    ]
  })
}

test "items are matched by a key, and then judged as usual" {
  with_services(timeout: "1s", scenario: () => {
    operate(["rule e key id $", "rule e within 1 $[*].p"])
    usual = `[{"id":1,"p":10},{"id":2,"p":20},{"id":3,"p":30},"end"] / `.repeat(2)
    first = usual + `["end",{"id":3,"p":31},{"id":1,"p":10},{"id":2,"p":20}]`
    second = usual + `[{"id":2,"p":20},{"id":3,"p":32},"end"]`
    play_all([first, second])

    expect settled_report() == [
      comparisons(compared: 2, differed: 1, excused: 1),
      `difference {"endpoint":"e","field":"$[*]","kind":"missing","count":1,"request":"2","example":{"at":"$[0]","old_copies":"{…}"}}`,
      `difference {"endpoint":"e","field":"$[*].p","kind":"wrong_value","count":1,"request":"2","example":{"at":"$[2].p","old_copies":30,"candidate":32}}`,
      `rule {"endpoint":"e","field":"$","how":"key id","used":2}`,
      `rule {"endpoint":"e","field":"$[*].p","how":"within 1","used":2}`,
    ]
  })
}

// Both shadows have been sent just `requests`, and answer each with 1.
fn shadows_answer(requests: Str) {
  answers = requests.lines().map(line => "answer {line.words().list()[1]} 1\n").join("")
  for shadow in ["secondary", "candidate"] { expect send_and_poll(shadow, answers) == requests }
}

// Nothing is pending, and the report has these counts.
fn expect_counts(counts: [(Str, Int)]) {
  report = read_report()[..2].join("")
  expect report.contains(`"pending":0}`)
  for (name, count) in counts { expect report.contains("\"{name}\":{count},") }
}

test "a request is carried over to the next primary, and the shadows aren't asked again" {
  with_services(timeout: "2s", resends: true, scenario: () => {
    _ = send_and_poll("a", "read e a\n")
    shadows_answer("read 1 e a\n")
    expect poll("primary") == "read 1 e a\n"
    if each(true, false) { close("primary") } else { expect is_last_reply("primary", "oops\n", "") }
    wait(300ms)
    expect poll("a") == ""

    expect next_primary("q") == "read 1 e a\n"
    answer("q", 1, "1")
    expect poll("a") == "ok 1\n"
    shadows_answer("")
    expect_counts([
      ("copied", 1),
      ("compared", 1),
      ("not_copied", 0),
      ("abandoned", 0),
      ("differed", 0),
    ])
  })
}

test "without --resend, a read is lost with its primary" {
  with_services(timeout: "1s", scenario: () => {
    _ = send_and_poll("a", "read e a\n")
    shadows_answer("read 1 e a\n")
    expect poll("primary") == "read 1 e a\n"
    close("primary")
    expect poll("a") == "error lost\n"
    expect next_primary("q") == ""
    wait(2s)
    expect_counts([("abandoned", 1)])
  })
}

test "only unanswered requests are carried over, and none is taken while there's no primary" {
  with_services(timeout: "5s", resends: true, scenario: () => {
    for client in ["a", "b", "c"] { _ = send_and_poll(client, "read e {client}\n") }
    expect send_and_poll("primary", "answer 2 1\n") == "read 1 e a\nread 2 e b\nread 3 e c\n"
    shadows_answer("read 1 e a\nread 2 e b\nread 3 e c\n")
    close("primary")
    expect poll("b") == "ok 1\n"
    expect read_report()[0].starts_with(`relay {"connected":["secondary","candidate"],`)
    expect send_and_poll("b", "read e d\n") == "error unavailable\n"

    expect next_primary("q") == "read 1 e a\nread 3 e c\n"
    _ = send_and_poll("b", "read e f\n")
    shadows_answer("read 4 e f\n")
    expect send_and_poll("q", "answer 1 1\nanswer 3 1\nanswer 4 1\n") == "read 4 e f\n"
    for client in ["a", "b", "c"] { expect poll(client) == "ok 1\n" }
    expect_counts([("copied", 4), ("compared", 4)])
  })
}

test "a request is carried over only once" {
  with_services(timeout: "2s", resends: true, scenario: () => {
    _ = send_and_poll("a", "read e a\n")
    expect poll("primary") == "read 1 e a\n"
    close("primary")
    expect next_primary("q") == "read 1 e a\n"
    _ = send_and_poll("b", "read e b\n")
    shadows_answer("read 1 e a\nread 2 e b\n")
    expect poll("q") == "read 2 e b\n"
    close("q")
    expect poll("a") == "error lost\n"

    expect next_primary("r") == "read 2 e b\n"
    answer("r", 2, "1")
    expect poll("b") == "ok 1\n"
    expect_counts([("copied", 2), ("compared", 1), ("abandoned", 1)])
  })
}

test "a carried request's timeout runs from when it came, and then no primary is sent it" {
  with_services(timeout: "2s", resends: true, scenario: () => {
    deadline = Clock.monotonic() + 2s
    _ = send_and_poll("a", "read e a\n")
    shadows_answer("read 1 e a\n")
    expect poll("primary") == "read 1 e a\n"
    wait(deadline - 500ms - Clock.monotonic())
    close("primary")
    wait(deadline - 50ms - Clock.monotonic())
    expect poll("a") == ""
    expect wait_for_text("a") == "error timeout\n"
    expect next_primary("q") == ""
    expect_counts([("copied", 1), ("abandoned", 1)])
  })
}

test "a primary that takes over is sent the requests that are still waiting" {
  with_services(timeout: "2s", resends: true, scenario: () => {
    _ = send_and_poll("a", "read e a\n")
    shadows_answer("read 1 e a\n")
    wait(2s)
    expect send_and_poll("a", "read e b\n") == "error timeout\n"
    shadows_answer("read 2 e b\n")
    expect poll("primary") == "read 1 e a\nread 2 e b\n"

    expect next_primary("q") == "read 2 e b\n"
    answer("q", 2, "2")
    expect poll("a") == "ok 2\n"
    expect_counts([("copied", 2), ("abandoned", 1), ("compared", 1), ("unchecked", 1)])
  })
}

test "a request that wasn't copied when it came isn't copied when it's carried over" {
  with_server(timeout: "2s", resends: true, scenario: () => {
    for role in ["primary", "secondary"] { log_in(role) }
    _ = send_and_poll("a", "read e a\n")
    expect poll("primary") == "read 1 e a\n"
    close("primary")
    log_in("candidate")

    expect next_primary("q") == "read 1 e a\n"
    answer("q", 1, "1")
    expect poll("a") == "ok 1\n"
    shadows_answer("")
    expect_counts([("not_copied", 1), ("copied", 0), ("compared", 0)])
  })
}

test "a write is carried over only if no primary has been sent it" {
  with_services(timeout: "2s", resends: true, scenario: () => {
    _ = send_and_poll("a", "write pay 1\n")
    expect poll("primary") == "write 1 pay 1\n"

    // This fills the primary's socket, so the next stays in the relay.
    _ = send_and_poll("b", "write pay {"x".repeat(200_000)}\n")
    _ = send_and_poll("c", "write pay 3\n")
    close("primary")
    for client in ["a", "b"] { expect poll(client) == "error lost\n" }

    expect next_primary("q") == "write 3 pay 3\n"
    answer("q", 3, "paid")
    expect poll("c") == "ok paid\n"
    shadows_answer("")
    expect_counts([("writes", 3), ("copied", 0)])
  })
}

test "the next primary gets the oldest request first, whichever others have ended" {
  (answered, timed_out) = (each(1..=6), each(0..=2))
  with_services(timeout: "10s", resends: true, scenario: () => {
    first_deadline = Clock.monotonic() + 10s
    for id in 1..=6 {
      _ = send_and_poll("client-{id}", "read e {id}\n")
      wait(1s)
    }

    answer("primary", answered, "1")
    close("primary")
    wait(first_deadline - 500ms + 1s * timed_out - Clock.monotonic())

    left = List.filled_by(6, i => i + 1).filter(id => id > timed_out and id != answered)
    expect next_primary("q") == left.map(id => "read {id} e {id}\n").join("")
  })
}

test "a carried request isn't compared by an answer that its client didn't get" {
  error = each("timeout", "lost", "answer_too_long")
  with_services(timeout: "2s", resends: true, scenario: () => {
    // The relay looks for overdue trials every 250 ms, and the late answer may come before it does.
    wait(50ms * each(0..5))
    deadline = Clock.monotonic() + 2s
    _ = send_and_poll("a", "read e a\n")
    shadows_answer("read 1 e a\n")
    close("primary")
    expect next_primary("q") == "read 1 e a\n"
    match error {
      "timeout" => wait(deadline + 10ms - Clock.monotonic())
      "lost" => {
        close("q")
        expect next_primary("q") == ""
      }
      else => answer("q", 1, "x".repeat(protocol.max_line_size))
    }

    answer("q", 1, "1")
    expect poll("a") == "error {error}\n"
    expect_counts([("copied", 1), ("compared", 0), ("abandoned", 1)])
  })
}

test "a primary can be taken over once a carried request that it was sent has timed out" {
  with_services(timeout: "10s", resends: true, scenario: () => {
    for client in ["a", "b", "c"] {
      _ = send_and_poll(client, "read e {client}\n")
      wait(3s)
    }

    // The first times out before the new primary comes, so it isn't held against that one.
    close("primary")
    wait(2s)
    expect next_primary("q") == "read 2 e b\nread 3 e c\n"
    expect ask_for_role("early", "primary") == "error taken\n"

    // That took long enough for the second to time out.
    expect next_primary("r") == ""
    for client in ["a", "b"] { expect poll(client) == "error timeout\n" }
    expect poll("c") == "error lost\n"
  })
}

test "a shutdown doesn't keep a client waiting for a primary that can't come" {
  leaves_first = each(true, false)
  with_services(timeout: "30s", resends: true, scenario: () => {
    _ = send_and_poll("a", "read e a\n")
    if leaves_first { close("primary") }
    since = checkpoint()
    _ = tasks.all(send_sigterm, () => {
      wait(1s)
      if not leaves_first { close("primary") }
    })

    expect wait_for_text("a") == "error lost\n"
    expect since.exit_codes() == [0]
    expect checkpoint().at - since.at < 3000
  })
}

test "a shutdown waits for the answer to a carried request that a primary has" {
  with_services(timeout: "30s", resends: true, scenario: () => {
    _ = send_and_poll("a", "read e a\n")
    close("primary")
    expect next_primary("q") == "read 1 e a\n"
    _ = tasks.all(send_sigterm, () => {
      wait(2s)
      answer("q", 1, "1")
    })

    expect wait_for_text("a") == "ok 1\n"
  })
}

test "clients that act while the primary changes each get one reply to each request, in order" {
  with_services(timeout: "30s", resends: true, scenario: () => {
    simulate(only: [], () => {
      _ = tasks.map_index(3, i => send_and_wait("client-{i}", "read e {i}\nread e 1{i}\n"))
      close("primary")
      use_control_port("primary")
      (early, _) = tasks.all(
        () => send_and_poll("late", "read e 9\n"),
        () => {
          lines =
            send_and_wait("primary", "login {token_of("primary")}\n").lines().map(line => "{line}")
          for i, line in lines[1..] {
            body = line.strip_prefix("read {i + 1} e ") else panic("out of order")
            answer("primary", i + 1, body)
          }
        },
      )

      // It may have come before or after the login.
      expect "{early}{wait_for_text("late")}" is "error unavailable\n" | "ok 9\n"
    })

    close("primary")
    for line in next_primary("r").lines() {
      [_, id, _, body] = line.words().list() else panic("not a request")
      expect send_and_poll("r", "answer {id} {body}\n") == ""
    }

    for i in 0..3 { expect wait_for_text("client-{i}") == "ok {i}\nok 1{i}\n" }
  })
}

test "a newcomer that gives up waiting doesn't use up a request's carry-over" {
  with_services(timeout: "10s", resends: true, scenario: () => {
    _ = send_and_poll("a", "read e a\n")
    expect poll("primary") == "read 1 e a\n"
    use_control_port("impatient")
    expect send_and_wait("impatient", "login {token_of("primary")}\n") == ""
    close("impatient")
    wait(100ms)
    close("primary")
    wait(100ms)

    expect next_primary("q") == "read 1 e a\n"
    answer("q", 1, "1")
    expect poll("a") == "ok 1\n"
  })
}

test "a name that's cut isn't taken for one that wasn't, and can't have a rule" {
  a = "a".repeat(197)
  usual = "\{\"{a}\":1,\"{a}😀x\":1}"
  with_services(timeout: "1s", scenario: () => {
    play(1, "read e 1", [usual, usual, "\{\"{a}\":1,\"{a}😀x\":2}"].map(text => copy text.bytes))
    row = `difference {"endpoint":"e","field":"$.A…","kind":"wrong_value","count":1,"request":"1","example":{"at":"$.A…","old_copies":1,"candidate":2}}`.replace(
      "A",
      a,
    )
    expect settled_report()[1..] == [row]

    log_in("operator")
    for line in ["rule e ignore $.{a}…", "rule e ignore $.a…", "unrule e $.a…"] {
      expect send_and_poll("operator", "{line}\n") == "error bad_rule\n"
    }

    expect send_and_poll("operator", "rule e ignore $.{a}\n") == "ok\n"
    close("operator")
    play(2, "read e 2", [usual, usual, "\{\"{a}\":2,\"{a}😀x\":2}"].map(text => copy text.bytes))
    expect settled_report().filter(line => line.starts_with("difference "))
      == [row.replace(`"count":1`, `"count":2`)]
  })
}
