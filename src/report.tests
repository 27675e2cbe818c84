import ./compare { findings_of }

fn Report.add(edit self, line: Str, primary: Str, secondary: Str, candidate: Str?) {
  request = protocol.parse_request(line) else panic("a bad request")
  @record(request, findings_of(primary, secondary, candidate))
}

test "differences are grouped, counted once a request, and shown by their first example" {
  var report = Report(Limits { rows: 100 })
  report.add("read user 1", `{"at":1}`, `{"at":2}`, `{"at":3,"debug":true}`)
  report.add("read user 2", `{"at":1}`, `{"at":2}`, `{"at":3}`)
  report.add("read prices a", "[1,2,3]", "[1,2,3]", "[1,20,30]")
  report.add("read prices b", "[4]", "[4]", "[40]")
  report.add("read stock", "[4]", "[4]", "[40]")
  expect report.snapshot().lines() == [
    `comparisons {"compared":5,"differed":4,"partly_listed":0,"unchecked":0,"unanswered":0,"excused":0}`,
    `difference {"endpoint":"prices","field":"$[*]","kind":"wrong_value","count":2,"request":"a","example":{"at":"$[1]","old_copies":2,"candidate":20}}`,
    `difference {"endpoint":"stock","field":"$[*]","kind":"wrong_value","count":1,"request":"","example":{"at":"$[0]","old_copies":4,"candidate":40}}`,
    `difference {"endpoint":"user","field":"$.debug","kind":"extra","count":1,"request":"1","example":{"at":"$.debug","candidate":true}}`,
    `noise {"endpoint":"user","field":"$.at","count":2}`,
  ]
}

test "a full report goes on counting what it lists, and says what it left out" {
  var report = Report(Limits { rows: 3, patterns_per_endpoint: 2 })
  report.add("read a", `{}`, `{}`, `{"x":1,"y":1,"z":1}`)
  report.add("read b", "1", "1", "2")
  report.add("read c", "1", "1", "2")
  report.add("read b", "1", "1", "2")
  report.add("read d", `{"w":1,"x":1,"y":1,"z":1}`, `{}`, `{}`)

  snapshot = report.snapshot()
  expect snapshot.totals == Totals { compared: 5, differed: 4, partly_listed: 2 }
  expect snapshot.differences.map(row => "{row.endpoint} {row.field} {row.count}").sorted()
    == ["a $.x 1", "a $.y 1", "b $ 2"]
  expect snapshot.noise.size == 3
}

test "a comparison that left something out is counted too" {
  var report = Report(Limits { rows: 100 })
  report.record(Request { effect: :read, endpoint: "a", body: [] }, Findings { is_partial: true })
  expect report.snapshot().totals.partly_listed == 1
}

test "a reset gives all the room back" {
  var report = Report(Limits { rows: 1, patterns_per_endpoint: 1 })
  report.add("read a", `{"at":1}`, `{"at":2}`, `{"x":1}`)
  report.reset()
  report.add("read a", `{"on":1}`, `{"on":2}`, `{"y":1}`)

  snapshot = report.snapshot()
  expect snapshot.totals == Totals { compared: 1, differed: 1 }
  expect snapshot.differences.map(row => row.field) == ["$.y"]
  expect snapshot.noise.map(row => row.field) == ["$.on"]
}

// Two of these agree as a whole just when they have the same `whole`.
table Reply      | text: Str         | whole: Str {
  empty          | ""                | "empty"
  null           | "null"            | "null"
  one            | "1"               | "one"
  one_again      | "1.0"             | "one"
  two            | "2"               | "two"
  not_json       | `{"t":1,"n":NaN}` | "not JSON"
  other_not_json | `{"t":2,"n":NaN}` | "other, and not JSON"
  empty_list     | "[]"              | "list"
  list           | "[1]"             | "list"
  object         | `{"a":1}`         | "object"
  other_object   | `{"b":1}`         | "object"
}

type Place = user | cart | clock
type Room = Int where 0 <= it <= 7
data Call { endpoint: Place, primary: Reply, secondary: Reply, candidate: Reply? }

// A plain model of the `unchecked` lines. A request's body is its position in `calls`.
fn unchecked_lines(calls: [Call], room: Room) -> List<Text> {
  var groups = Map<(Text, Bool), List<Int>>()
  for i, call in calls {
    if call.primary.whole == call.secondary.whole { continue }
    groups.get_or_insert((call.endpoint.name, call.candidate is not none), []).push(i)
  }

  var lines = List<Text>()
  for count in reverse 1..=calls.size {
    for endpoint in ["cart", "clock", "user"] {
      for answered in [false, true] {
        group: (Text, Bool) = (endpoint, answered)
        if not groups.keys().first_items(room).has(group) or groups[group].size != count {
          continue
        }

        lines.push(
          "unchecked \{\"endpoint\":\"{endpoint}\",\"answered\":{answered},"
            + "\"count\":{count},\"request\":\"{groups[group][0]}\"}"
        )
      }
    }
  }

  lines
}

test "what wasn't checked is counted however full the report is, and listed while there's room" (
  calls: List<Call>,
  room: Room,
) {
  var report = Report(Limits { rows: room })
  for i, call in calls {
    line = "read {call.endpoint.name} {i}"
    report.add(line, call.primary.text, call.secondary.text, call.candidate?.text)
  }

  unchecked = calls.count(call => call.primary.whole != call.secondary.whole)
  unanswered = calls.count(call => call.candidate is none)
  lines = report.snapshot().lines()
  expect lines[0].ends_with(",\"unchecked\":{unchecked},\"unanswered\":{unanswered},\"excused\":0}")
  expect lines[1..]
    == lines.filter(line => line.starts_with("difference "))
      + unchecked_lines(calls, room)
      + lines.filter(line => line.starts_with("noise "))
}

// How many noisy members an answer has before its noisy `total`, and how many rows there's room
// for.
const widths = [0, 3, 999, 1000, 1001, 2500]
type Width = Int where 0 <= it < 6

test "noise is listed while there's room, and counted exactly however much a request has" (
  calls: [(Place, Width); 4],
  room: Width,
) {
  var report = Report(Limits { rows: widths[room] + 1 }), expected = Map<(Text, Text), Int>()
  for (place, width) in calls {
    names = List.filled_by(widths[width], i => "u{i}") + ["total"]
    answers = ["1", "2"].map(value => "\{{names.map(name => "\"{name}\":{value}").join(",")}}")
    report.add("read {place.name}", answers[0], answers[1], answers[1])
    for name in names { expected.increment((place.name, "$.{name}")) }
  }

  rows = report.snapshot().noise
  expect rows.size == min(expected.size, widths[room] + 1)
  for row in rows { expect row.count == expected[(row.endpoint, row.field)] }
}
