// Setting rules, and how they change what's reported.
import tasks
import server/scenarios { close }
import ./harness {
  answer, comparisons, log_in, log_in_on, operate, play, send_and_poll, send_and_wait,
  settled_report, with_server, with_services,
}

with scenarios

// Plays `read e 1`, `read e 2` and so on. A line has its answers between slashes.
fn play_all(lines: [Str]) {
  for i, line in lines {
    play(i + 1, "read e {i + 1}", line.split_text(" / ").map(text => copy text.bytes))
  }
}

test "an ignored field excuses a request, and its rule outlasts a reset" {
  with_services(timeout: "1s", scenario: () => {
    operate(["rule e ignore $.host", "rule e ignore $.hots"])
    play_all([
      `{"host":"a","n":1} / {"host":"a","n":1} / {"host":"b","n":1}`,
      `{"host":"a","n":1} / {"host":"b","n":1} / {"host":"c","n":1}`,
      `{"host":"a","n":1} / {"host":"a","n":1} / {"n":2}`,
      `{"host":"a","n":1} / {"host":"a","n":1}`,
    ])

    expect settled_report() == [
      comparisons(compared: 4, differed: 2, unanswered: 1, excused: 1),
      `difference {"endpoint":"e","field":"$","kind":"unanswered","count":1,"request":"4","example":{"at":"$","old_copies":"{…}"}}`,
      `difference {"endpoint":"e","field":"$.n","kind":"wrong_value","count":1,"request":"3","example":{"at":"$.n","old_copies":1,"candidate":2}}`,
      `rule {"endpoint":"e","field":"$.host","how":"ignore","used":3}`,
      `rule {"endpoint":"e","field":"$.hots","how":"ignore","used":0}`,
    ]

    operate(["reset"])
    expect settled_report() == [
      comparisons(compared: 0),
      `rule {"endpoint":"e","field":"$.host","how":"ignore","used":0}`,
      `rule {"endpoint":"e","field":"$.hots","how":"ignore","used":0}`,
    ]

    play(5, "read e 5", [`{"host":"a"}`, `{"host":"a"}`, `{}`])
    expect settled_report()[0] == comparisons(compared: 1, excused: 1)
  })
}

test "a request is judged by the rules that its endpoint had when it came" {
  with_services(() => {
    old_answers: List<List<u8>> = [`{"a":1}`, `{"a":1}`]
    play(1, "read e 1", old_answers)
    operate(["rule e ignore $.a"])
    play(2, "read e 2", old_answers)
    play(3, "read f 3", old_answers)
    operate(["unrule e $.a"])
    play(4, "read e 4", old_answers)
    for id in 1..=4 { answer("candidate", id, `{"a":2}`) }

    expect settled_report() == [
      comparisons(compared: 4, differed: 3, excused: 1),
      `difference {"endpoint":"e","field":"$.a","kind":"wrong_value","count":2,"request":"1","example":{"at":"$.a","old_copies":1,"candidate":2}}`,
      `difference {"endpoint":"f","field":"$.a","kind":"wrong_value","count":1,"request":"3","example":{"at":"$.a","old_copies":1,"candidate":2}}`,
    ]
  })
}

test "a rule that's set again counts only the requests that come afterward, and rows stay" {
  with_services(() => {
    answers: List<List<u8>> = [`{"a":1}`, `{"a":1}`, `{}`]
    play(1, "read e 1", answers)
    operate(["rule e ignore $.a", "rule d ignore $.b", "rule e ignore $.B"])
    play(2, "read e 2", answers)
    play(3, "read e 3", answers[..2])
    operate(["rule e ignore $.a"])
    answer("candidate", 3, `{}`)
    play(4, "read e 4", answers)

    expect settled_report() == [
      comparisons(compared: 4, differed: 1, excused: 3),
      `difference {"endpoint":"e","field":"$.a","kind":"missing","count":1,"request":"1","example":{"at":"$.a","old_copies":1}}`,
      `rule {"endpoint":"d","field":"$.b","how":"ignore","used":0}`,
      `rule {"endpoint":"e","field":"$.B","how":"ignore","used":0}`,
      `rule {"endpoint":"e","field":"$.a","how":"ignore","used":1}`,
    ]
  })
}

test "a rule that's refused changes nothing, and leaves the connection open" {
  with_services(timeout: "1s", scenario: () => {
    log_in("operator")
    for line in [
      "rule",
      "unrule e",
      "rule e ignore $",
      "rule e ignore host",
      "rule e sorted $.a",
      "rule e key $.a",
      "rule e within -1 $.a",
      "rule e within .5 $.a",
      "rule e within 1e3 $.a",
    ] {
      expect send_and_poll("operator", "{line}\n") == "error bad_rule\n"
    }

    expect send_and_poll("operator", "unrule e $.a\n") == "error no_rule\n"
    many = List.filled_by(1000, i => "rule e ignore $.f{i + 1}\n")
    expect send_and_wait("operator", many.join("")) == "ok\n".repeat(1000)
    expect send_and_poll("operator", "rule g map $\n") == "error too_many_rules\n"
    expect send_and_poll("operator", "rule e map $.f1\n") == "ok\n"
    close("operator")
    lines = settled_report()[1..]
    expect lines.size == 1000 and lines.all(line => line.starts_with(`rule {"endpoint":"e",`))

    operate(["unrule e $.f2", "rule g ignore $.a"])
  })
}

test "of several operators who act at once, one gets the last place, and one removes a rule" {
  with_server(() => {
    log_in("operator")
    many = List.filled_by(999, i => "rule e{i} ignore $.a\n")
    expect send_and_wait("operator", many.join("")) == "ok\n".repeat(999)
    for i in 0..3 { log_in_on("operator-{i}", "operator") }

    simulate(only: [], () => {
      set = tasks.map_index(3, i => send_and_wait("operator-{i}", "rule e ignore $.f{i}\n"))
      expect set.sorted() == ["error too_many_rules\n", "error too_many_rules\n", "ok\n"]
      removed = tasks.map_index(3, i => send_and_wait("operator-{i}", "unrule e0 $.a\n"))
      expect removed.sorted() == ["error no_rule\n", "error no_rule\n", "ok\n"]
    })
  })
}

test "numbers agree within an amount, exactly" {
  with_services(timeout: "1s", scenario: () => {
    operate(["rule e within 0.10 $"])
    play_all([
      "1 / 1 / 1.1",
      "1 / 1 / 1.10000000000000000001",
      "1 / 1.1 / 1.2",
      "1 / 1.1 / 1.3",
      "1 / 1.2 / 9",
      `1 / 1 / "1"`,
      "1e999999999 / 1e999999999 / 1",
    ])

    expect settled_report() == [
      comparisons(compared: 7, differed: 4, unchecked: 1, excused: 1),
      `difference {"endpoint":"e","field":"$","kind":"wrong_value","count":3,"request":"2","example":{"at":"$","old_copies":1,"candidate":1.10000000000000000001}}`,
      `difference {"endpoint":"e","field":"$","kind":"wrong_type","count":1,"request":"6","example":{"at":"$","old_copies":1,"candidate":"1"}}`,
      `unchecked {"endpoint":"e","answered":true,"count":1,"request":"5"}`,
      `noise {"endpoint":"e","field":"$","count":1}`,
      `rule {"endpoint":"e","field":"$","how":"within 0.10","used":7}`,
    ]
  })
}

test "an unordered list's items are matched by their whole value" {
  with_services(timeout: "1s", scenario: () => {
    operate(["rule e unordered $"])
    play_all([
      `["a",1,{"x":1,"y":2}] / ["a",1,{"x":1,"y":2}] / [{"y":2,"x":1},1.0,"a"]`,
      `["a","b","a"] / ["b","a","a"] / ["b","a"]`,
      `["a","b"] / ["b","a"] / ["c","b","a"]`,
      `["a","b"] / ["a","c"] / ["a","d"]`,
    ])

    expect settled_report() == [
      comparisons(compared: 4, differed: 2, excused: 1),
      `difference {"endpoint":"e","field":"$[*]","kind":"missing","count":1,"request":"2","example":{"at":"$[2]","old_copies":"a"}}`,
      `difference {"endpoint":"e","field":"$[*]","kind":"extra","count":1,"request":"3","example":{"at":"$[0]","candidate":"c"}}`,
      `noise {"endpoint":"e","field":"$[*]","count":1}`,
      `rule {"endpoint":"e","field":"$","how":"unordered","used":4}`,
    ]
  })
}

test "items are matched by a key, and then judged as usual" {
  with_services(timeout: "1s", scenario: () => {
    operate(["rule e key id $", "rule e within 1 $[*].p"])
    usual = `[{"id":1,"p":10},{"id":2,"p":20},{"id":3,"p":30},"end"] / `.repeat(2)
    first = usual + `["end",{"id":3,"p":31},{"id":1,"p":10},{"id":2,"p":20}]`
    second = usual + `[{"id":2,"p":20},{"id":3,"p":32},"end"]`
    play_all([first, second])

    expect settled_report() == [
      comparisons(compared: 2, differed: 1, excused: 1),
      `difference {"endpoint":"e","field":"$[*]","kind":"missing","count":1,"request":"2","example":{"at":"$[0]","old_copies":"{…}"}}`,
      `difference {"endpoint":"e","field":"$[*].p","kind":"wrong_value","count":1,"request":"2","example":{"at":"$[2].p","old_copies":30,"candidate":32}}`,
      `rule {"endpoint":"e","field":"$","how":"key id","used":2}`,
      `rule {"endpoint":"e","field":"$[*].p","how":"within 1","used":2}`,
    ]
  })
}

test "a timestamp in each item hides a wrong price from unordered, but not from key" {
  how = each("unordered", "key id")
  with_services(() => {
    operate(["rule e {how} $", "rule e ignore $[*].t"])
    play_all([`[{"id":1,"p":5,"t":1}] / [{"id":1,"p":5,"t":2}] / [{"id":1,"p":6,"t":3}]`])
    lines = settled_report().filter(line => not line.starts_with("rule "))
    if how == "unordered" {
      expect lines
        == [comparisons(compared: 1, excused: 1), `noise {"endpoint":"e","field":"$[*]","count":1}`]
    } else {
      expect lines == [
        comparisons(compared: 1, differed: 1),
        `difference {"endpoint":"e","field":"$[*].p","kind":"wrong_value","count":1,"request":"1","example":{"at":"$[0].p","old_copies":5,"candidate":6}}`,
      ]
    }
  })
}

test "a key's name has the form of an endpoint" {
  with_services(() => {
    operate(["rule e key {"k".repeat(128)} $"])
    log_in("operator")
    for name in ["k".repeat(129), "é"] {
      expect send_and_poll("operator", "rule e key {name} $\n") == "error bad_rule\n"
    }
  })
}

test "a name that's cut isn't taken for one that wasn't, and can't have a rule" {
  a = "a".repeat(197)
  usual = "\{\"{a}\":1,\"{a}😀x\":1}"
  with_services(timeout: "1s", scenario: () => {
    play(1, "read e 1", [usual, usual, "\{\"{a}\":1,\"{a}😀x\":2}"].map(text => copy text.bytes))
    row = `difference {"endpoint":"e","field":"$.A…","kind":"wrong_value","count":1,"request":"1","example":{"at":"$.A…","old_copies":1,"candidate":2}}`.replace(
      "A",
      a,
    )
    expect settled_report()[1..] == [row]

    log_in("operator")
    for line in ["rule e ignore $.{a}…", "rule e ignore $.a…", "unrule e $.a…"] {
      expect send_and_poll("operator", "{line}\n") == "error bad_rule\n"
    }

    expect send_and_poll("operator", "rule e ignore $.{a}\n") == "ok\n"
    close("operator")
    play(2, "read e 2", [usual, usual, "\{\"{a}\":2,\"{a}😀x\":2}"].map(text => copy text.bytes))
    expect settled_report().filter(line => line.starts_with("difference "))
      == [row.replace(`"count":1`, `"count":2`)]
  })
}

test "a rule further out applies to a member whose name is cut" {
  how = each("ignore", "map")
  with_services(() => {
    operate(["rule e {how} $.o"])
    play_all([`{"o":{"A":1}} / {"o":{"A":1}} / {"o":{"A":2}}`.replace("A", "a".repeat(210))])
    lines = settled_report().filter(line => not line.starts_with("rule "))
    if how == "ignore" {
      expect lines == [comparisons(compared: 1, excused: 1)]
    } else {
      row = `difference {"endpoint":"e","field":"$.o.*","kind":"wrong_value","count":1,"request":"1","example":{"at":"$.o.A…","old_copies":1,"candidate":2}}`
      expect lines == [comparisons(compared: 1, differed: 1), row.replace("A", "a".repeat(196))]
    }
  })
}
