import ./fields { parse }

fn findings_of(primary: Str, secondary: Str, candidate: Str) -> Findings {
  compare(Answers {
    primary: parse(primary),
    secondary: parse(secondary),
    candidate: parse(candidate),
  })
}

fn describe(findings: Findings) -> Text {
  differences = findings.differences.keys().map(pattern => "{pattern.kind.name} {pattern.field}")
  (differences + findings.noise.keys().map(field => "noise {field}")).join(", ")
}

fn judge(primary: Str, secondary: Str, candidate: Str) -> Text {
  describe(findings_of(primary, secondary, candidate))
}

expect judge(`{"a":1,"b":2}`, `{"b":2,"a":1}`, `{"b":2.0, "a":1}`) == ""
expect judge(`{"at":1,"n":1}`, `{"at":2,"n":1}`, `{"at":3,"n":2}`) == "wrong_value $.n, noise $.at"

expect judge(`{"a":1,"b":1}`, `{"a":1,"b":1}`, `{"b":"1","c":null}`)
  == "missing $.a, wrong_type $.b, extra $.c"

expect judge("pong", "pong", "PONG") == "wrong_value $"
expect judge("at 1", "at 2", "at 3") == "noise $"

// A field that only one old copy has is noise, and so is all of one whose type varies.
expect judge(`{"a":1}`, `{}`, `{"a":2}`) == "noise $.a"
expect judge(`{}`, `{"a":1}`, `{"a":2}`) == "noise $.a"
expect judge(`{"a":1}`, "busy", `{"a":2}`) == "noise $"

// A lost object is one difference, whatever it held.
expect judge(`{"u":{"at":1,"n":1}}`, `{"u":{"at":2,"n":1}}`, `{}`) == "missing $.u"

expect judge("[1,2,3]", "[1,2,3]", "[9,9]") == "wrong_value $[*], missing $[*]"
expect judge("[1]", "[1]", "[1,2]") == "extra $[*]"
expect judge("[1]", "[1,2]", "[1,3,4,5]") == "noise $[*]"
expect judge("[1]", "[1,2]", "[]") == "missing $[*], noise $[*]"

test "noise in one item doesn't excuse the same field in another" {
  findings = findings_of("[1,5,6]", "[2,5,6]", "[3,7,8]")
  expect describe(findings) == "wrong_value $[*], noise $[*]"
  expect findings.differences.values().map(difference => difference.example.at) == ["$[1]"]
}

test "a candidate that gave no answer is reported" {
  expect describe(compare(Answers {
    primary: parse("[1]"),
    secondary: parse("[2]"),
    candidate: absent,
  })) == "unanswered $"
}

test "findings say when there were too many to list" {
  count = each(max_findings, max_findings + 1)
  wide = "\{" + List.filled_by(count, i => `"k` + "{i}" + `":0`).join(",") + "}"
  findings = findings_of(wide, wide, "\{}")
  expect findings.differences.size == max_findings
  expect findings.is_partial == (count > max_findings)
}

// The model builds small answers from cells, and knows what's in each without reading any JSON.
type Cell = gone | zero | one | word
data Row { x: Cell, y: Cell }
data Sketch { top: Cell, rows: [Row; 2] }

fn object_of(cells: [(Str, Cell)]) -> List<Text> {
  cells.filter_map(((name, cell)) => match cell {
    :gone => none
    :zero => "\"{name}\":0"
    :one => "\"{name}\":1"
    :word => "\"{name}\":\"w\""
  })
}

fn Sketch.json(self) -> Text {
  rows = @rows.map(row => "\{{object_of([("x", row.x), ("y", row.y)]).join(",")}}").join(",")
  "\{{(object_of([("top", @top)]) + ["\"rows\":[{rows}]"]).join(",")}}"
}

fn Sketch.cells(self) -> List<Cell> { [@top, @rows[0].x, @rows[0].y, @rows[1].x, @rows[1].y] }

test "it finds just what a plain model does" (a: Sketch, b: Sketch, c: Sketch, is_quiet: Bool) {
  secondary = if is_quiet { a } else { b }
  var expected = Set<Text>()
  for i, name in ["$.top", "$.rows[*].x", "$.rows[*].y", "$.rows[*].x", "$.rows[*].y"] {
    (first, second, found) = (a.cells()[i], secondary.cells()[i], c.cells()[i])
    if first != second {
      expected.add("noise {name}")
    } else if found != first {
      kind = match (first, found) {
        (_, :gone) => "missing"
        (:gone, _) => "extra"
        (:word, _) | (_, :word) => "wrong_type"
        else => "wrong_value"
      }

      expected.add("{kind} {name}")
    }
  }

  actual = judge(a.json(), secondary.json(), c.json())
  expect Set.of(actual.split_text(", ").filter(line => line != "").map(line => "{line}"))
    == expected
}
