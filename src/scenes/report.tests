// What the report counts and lists.
import server/scenarios { close, wait }
import ../protocol
import ./harness {
  answer, comparisons, log_in, operate, play, read_report, send_and_wait, settled_report,
  wait_for_text, with_server, with_services,
}

with scenarios

test "the report tells a real difference from noise, until it's reset" {
  with_services(() => {
    _ = send_and_wait("a", "read user 7\n")
    answer("candidate", 1, `{"name":"ann","at":3}`)
    answer("primary", 1, `{"name":"Ann","at":1}`)
    answer("secondary", 1, `{"name":"Ann","at":2}`)

    // This time the old copies disagree on the name, so it doesn't count.
    _ = send_and_wait("a", "read user 8\n")
    answer("primary", 2, `{"name":"Bo","at":4}`)
    answer("secondary", 2, `{"name":"Bob","at":5}`)
    answer("candidate", 2, `{"name":"bo","at":6}`)

    expect read_report() == [
      `relay {"connected":["primary","secondary","candidate"],"writes":0,"copied":2,"not_copied":0,"abandoned":0,"pending":0}`,
      comparisons(compared: 2, differed: 1),
      `difference {"endpoint":"user","field":"$.name","kind":"wrong_value","count":1,"request":"7","example":{"at":"$.name","old_copies":"Ann","candidate":"ann"}}`,
      `noise {"endpoint":"user","field":"$.at","count":2}`,
      `noise {"endpoint":"user","field":"$.name","count":1}`,
    ]

    operate(["reset"])
    expect read_report()[1..] == [comparisons(compared: 0)]
  })
}

test "plain text is compared by value only if it's a JSON number" {
  with_services(() => {
    play(1, "read e 1", ["1.10", "1.10", "1.1"])
    play(2, "read e 2", ["1.10.0", "1.10.0", "1.1.0"])
    expect settled_report() == [
      comparisons(compared: 2, differed: 1),
      `difference {"endpoint":"e","field":"$","kind":"wrong_value","count":1,"request":"2","example":{"at":"$","old_copies":{"not_json":"1.10.0"},"candidate":{"not_json":"1.1.0"}}}`,
    ]
  })
}

test "a request is compared though its client has hung up" {
  with_services(() => {
    _ = send_and_wait("a", "read e a\n")
    for role in ["primary", "secondary", "candidate"] {
      expect wait_for_text(role) == "read 1 e a\n"
    }

    close("a")
    answer("primary", 1, "1")
    answer("secondary", 1, "1")
    answer("candidate", 1, "2")
    expect settled_report()[0] == comparisons(compared: 1, differed: 1)
    expect read_report()[0].contains(`"abandoned":0,`)
  })
}

test "every request is accounted for, and only the candidate's silence counts against it" {
  with_server(() => {
    log_in("primary")
    log_in("candidate")
    _ = send_and_wait("a", "read early\n")
    expect wait_for_text("candidate") == ""
    log_in("secondary")
    _ = send_and_wait("b", "write pay\n")
    _ = send_and_wait("c", "read hangs\n")
    _ = send_and_wait("d", "read flaky\n")
    for role in ["primary", "secondary", "candidate"] { answer(role, 2, "to a write, from {role}") }
    for role in ["primary", "secondary"] { answer(role, 3, "1") }
    answer("primary", 4, "1")
    answer("candidate", 4, "2")
    expect read_report()[0].ends_with(`"abandoned":0,"pending":2}`)

    wait(30s)
    answer("candidate", 3, "1")
    expect read_report() == [
      `relay {"connected":["primary","secondary","candidate"],"writes":1,"copied":2,"not_copied":1,"abandoned":1,"pending":0}`,
      comparisons(compared: 1, differed: 1, unanswered: 1),
      `difference {"endpoint":"hangs","field":"$","kind":"unanswered","count":1,"request":"","example":{"at":"$","old_copies":1}}`,
    ]
  })
}

test "a new candidate isn't blamed for what the old one left unanswered before a reset" {
  with_services(() => {
    _ = send_and_wait("a", "read user 7\n")
    for role in ["primary", "secondary"] { answer(role, 1, "1") }
    close("candidate")
    log_in("candidate")
    operate(["reset"])

    wait(31s)
    expect read_report()[1..] == [comparisons(compared: 0)]
  })
}

test "a candidate that never answers is reported, though the old copies' answers are noise" {
  with_services(timeout: "1s", scenario: () => {
    for i in 0..5 { play(i + 1, "read clock {i}", ["at 1", "at 2"]) }
    expect settled_report() == [
      comparisons(compared: 5, unchecked: 5, unanswered: 5),
      `unchecked {"endpoint":"clock","answered":false,"count":5,"request":"0"}`,
      `noise {"endpoint":"clock","field":"$","count":5}`,
    ]

    operate(["reset"])
    expect settled_report() == [comparisons(compared: 0)]
  })
}

// What a candidate may do with a request.
type Conduct = answers | answers_with_nothing | hangs | is_late | leaves | restarts | says_too_much

test "a request is unanswered just when the candidate gave no answer, whatever the old copies gave" {
  conduct = each(Conduct.all)
  (primary, secondary) = each(("1", "1"), ("1", "2"), ("[1]", "[2]"), ("[]", `{}`), ("", ""))
  with_services(timeout: "1s", scenario: () => {
    play(1, "read user 7", [copy primary.bytes, copy secondary.bytes])
    match conduct {
      :answers => answer("candidate", 1, "null")
      :answers_with_nothing => answer("candidate", 1, "")
      :hangs => {}
      :is_late => {
        wait(1.5s)
        answer("candidate", 1, primary)
      }
      :leaves => close("candidate")
      :restarts => {
        close("candidate")
        log_in("candidate")
      }
      :says_too_much => answer("candidate", 1, "x".repeat(protocol.max_line_size))
    }

    has_answered = conduct is :answers | :answers_with_nothing
    counts = settled_report()[0]
    expect counts.starts_with(`comparisons {"compared":1,`)
    expect counts.ends_with(`"unanswered":` + "{Int(not has_answered)}" + `,"excused":0}`)
  })
}

// Writes each `?` as the one byte that is é in Latin-1.
fn latin_1(text: Str) -> List<u8> {
  text.bytes.map(byte => if byte == '?' { 0xe9 } else { byte })
}

test "a request whose answers are all noise is reported as unchecked" {
  with_services(timeout: "1s", scenario: () => {
    play(1, "read user 7", [
      latin_1(`{"t":1,"name":"Ren?","cents":5}`),
      latin_1(`{"t":2,"name":"Ren?","cents":5}`),
      latin_1(`{"t":3,"name":"Ren?","cents":6}`),
    ])

    expect settled_report() == [
      comparisons(compared: 1, unchecked: 1),
      `unchecked {"endpoint":"user","answered":true,"count":1,"request":"7"}`,
      `noise {"endpoint":"user","field":"$","count":1}`,
    ]
  })
}

test "two objects are checked, though all that they hold is noise" {
  with_services(timeout: "1s", scenario: () => {
    play(1, "read cart 1", [`{"t":1}`, `{"t":2}`, `{"t":3}`])
    play(2, "read cart 2", [`{"t":1}`, `{"t":2}`])
    expect settled_report() == [
      comparisons(compared: 2, differed: 1, unanswered: 1),
      `difference {"endpoint":"cart","field":"$","kind":"unanswered","count":1,"request":"2","example":{"at":"$","old_copies":"{…}"}}`,
      `noise {"endpoint":"cart","field":"$.t","count":1}`,
    ]
  })
}

test "unchecked requests are grouped by endpoint and by whether the candidate answered" {
  with_services(timeout: "1s", scenario: () => {
    play(1, "read a 1", [`{}`, "[]", ""])
    play(2, "read a 2", [`{}`, "[]"])
    answer("candidate", 2, "x".repeat(protocol.max_line_size))
    play(3, "read b 1", [`{}`, "[]", "x"])
    play(4, "read b 2", [`{}`, "[]", "x"])
    expect settled_report() == [
      comparisons(compared: 4, unchecked: 4, unanswered: 1),
      `unchecked {"endpoint":"b","answered":true,"count":2,"request":"1"}`,
      `unchecked {"endpoint":"a","answered":false,"count":1,"request":"2"}`,
      `unchecked {"endpoint":"a","answered":true,"count":1,"request":"1"}`,
      `noise {"endpoint":"a","field":"$","count":2}`,
      `noise {"endpoint":"b","field":"$","count":2}`,
    ]
  })
}

test "an abandoned request is neither unchecked nor unanswered" {
  with_services(timeout: "1s", scenario: () => {
    play(1, "read clock 0", ["at 1"])
    expect settled_report() == [comparisons(compared: 0)]
    expect read_report()[0].contains(`"abandoned":1,`)
  })
}
