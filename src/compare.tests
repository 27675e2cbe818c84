import ./fields { parse }

const room_for_all = NoiseRoom { size: Size.max_items() }

// A candidate that's none gave no answer.
pub fn findings_of(
  primary: Str,
  secondary: Str,
  candidate: Str?,
  rules: RuleSet = no_rules,
) -> Findings {
  answers = Answers {
    primary: parse(primary),
    secondary: parse(secondary),
    candidate: if candidate is some(answer) { parse(answer) } else { absent },
  }

  compare(answers, rules, room_for_all)
}

fn lines_of(findings: Findings) -> List<Text> {
  differences = findings.differences.keys().map(pattern => "{pattern.kind.name} {pattern.field}")
  differences + findings.noise.keys().map(field => "noise {field}")
}

fn describe(findings: Findings) -> Text { lines_of(findings).join(", ") }

fn judge(primary: Str, secondary: Str, candidate: Str) -> Text {
  describe(findings_of(primary, secondary, candidate))
}

expect judge(`{"a":1,"b":2}`, `{"b":2,"a":1}`, `{"b":2.0, "a":1}`) == ""
expect judge(`{"at":1,"n":1}`, `{"at":2,"n":1}`, `{"at":3,"n":2}`) == "wrong_value $.n, noise $.at"

expect judge(`{"a":1,"b":1}`, `{"a":1,"b":1}`, `{"b":"1","c":null}`)
  == "missing $.a, wrong_type $.b, extra $.c"

expect judge("pong", "pong", "PONG") == "wrong_value $"
expect judge("at 1", "at 2", "at 3") == "noise $"

// A field that only one old copy has is noise, and so is all of one whose type varies.
expect judge(`{"a":1}`, `{}`, `{"a":2}`) == "noise $.a"
expect judge(`{}`, `{"a":1}`, `{"a":2}`) == "noise $.a"
expect judge(`{"a":1}`, "busy", `{"a":2}`) == "noise $"

// A lost object is one difference, whatever it held.
expect judge(`{"u":{"at":1,"n":1}}`, `{"u":{"at":2,"n":1}}`, `{}`) == "missing $.u"

expect judge("[1,2,3]", "[1,2,3]", "[9,9]") == "wrong_value $[*], missing $[*]"
expect judge("[1]", "[1]", "[1,2]") == "extra $[*]"
expect judge("[1]", "[1,2]", "[1,3,4,5]") == "noise $[*]"
expect judge("[1]", "[1,2]", "[]") == "missing $[*], noise $[*]"

test "noise in one item doesn't excuse the same field in another" {
  findings = findings_of("[1,5,6]", "[2,5,6]", "[3,7,8]")
  expect describe(findings) == "wrong_value $[*], noise $[*]"
  expect findings.differences.values().map(difference => difference.example.at) == ["$[1]"]
}

test "a candidate that gave no answer is reported" {
  expect describe(findings_of("[1]", "[2]", none)) == "unanswered $"
}

test "findings say when there were too many to list" {
  count = each(max_differences, max_differences + 1)
  wide = "\{" + List.filled_by(count, i => `"k` + "{i}" + `":0`).join(",") + "}"
  findings = findings_of(wide, wide, "\{}")
  expect findings.differences.size == max_differences
  expect findings.is_partial == (count > max_differences)
}

// The model builds small answers from cells, and knows what's in each without reading any JSON.
type Cell = gone | zero | one | word
data Row { x: Cell, y: Cell }
data Sketch { top: Cell, rows: [Row; 2] }

fn Cell.json(self) -> Text? {
  match self {
    :gone => none
    :zero => "0"
    :one => "1"
    :word => `"w"`
  }
}

fn object_of(cells: [(Str, Cell)]) -> List<Text> {
  cells.filter_map(((name, cell)) => "\"{name}\":{try cell.json()}")
}

fn Sketch.json(self) -> Text {
  rows = @rows.map(row => "\{{object_of([("x", row.x), ("y", row.y)]).join(",")}}").join(",")
  "\{{(object_of([("top", @top)]) + ["\"rows\":[{rows}]"]).join(",")}}"
}

fn Sketch.cells(self) -> List<Cell> { [@top, @rows[0].x, @rows[0].y, @rows[1].x, @rows[1].y] }

test "it finds just what a plain model does" (a: Sketch, b: Sketch, c: Sketch, is_quiet: Bool) {
  secondary = if is_quiet { a } else { b }
  var expected = Set<Text>()
  for i, name in ["$.top", "$.rows[*].x", "$.rows[*].y", "$.rows[*].x", "$.rows[*].y"] {
    (first, second, found) = (a.cells()[i], secondary.cells()[i], c.cells()[i])
    if first != second {
      expected.add("noise {name}")
    } else if found != first {
      kind = match (first, found) {
        (_, :gone) => "missing"
        (:gone, _) => "extra"
        (:word, _) | (_, :word) => "wrong_type"
        else => "wrong_value"
      }

      expected.add("{kind} {name}")
    }
  }

  actual = judge(a.json(), secondary.json(), c.json())
  expect Set.of(actual.split_text(", ").filter(line => line != "").map(line => "{line}"))
    == expected
}

// Three answers of any shape. They're alike except where the plan forks, and there each takes its
// own branch. A cell that's gone is left out, so lists vary in length too.
type Plan = cell(Cell) | list(List<Plan>) | object(Plan, Plan) | fork(Plan, Plan, Plan)

// Each of an answer's fields by its exact name, with its value as an example would show it.
type Listing = Map<Text, Text>

// Returns one answer's JSON, or none if it's gone, and adds its fields to `shown`.
fn Plan.write(self, branch: Int, name: Str, edit shown: Listing) -> Text? {
  var parts = List<Text>()
  match self {
    :fork(first, _, _) if branch == 0 => return first.write(branch, name, edit shown)
    :fork(_, second, _) if branch == 1 => return second.write(branch, name, edit shown)
    :fork(_, _, third) => return third.write(branch, name, edit shown)
    :cell(cell) => {
      shown[name] = try cell.json()
      cell.json()
    }
    :list(items) => {
      shown[name] = `"[…]"`
      for item in items {
        if item.write(branch, "{name}[{parts.size}]", edit shown) is some(text) { parts.push(text) }
      }

      "[{parts.join(",")}]"
    }
    :object(x, y) => {
      shown[name] = `"{…}"`
      if x.write(branch, "{name}.x", edit shown) is some(text) { parts.push(`"x":` + text) }
      if y.write(branch, "{name}.y", edit shown) is some(text) { parts.push(`"y":` + text) }
      "\{{parts.join(",")}}"
    }
  }
}

fn general(name: Str) -> Text {
  name.bytes.filter(byte => not byte.is_digit()).utf8_lossy().replace("[]", "[*]")
}

// Returns "noise", the kind of difference, or none if there's nothing to say of this field.
fn verdict(name: Str, primary: Listing, secondary: Listing, candidate: Listing) -> Text? {
  for outer in primary.keys() + secondary.keys() + candidate.keys() {
    is_inside = name.starts_with("{outer}.") or name.starts_with("{outer}[")
    if is_inside and [secondary, candidate].any(each => each.get(outer) != primary.get(outer)) {
      return none
    }
  }

  if primary.get(name) != secondary.get(name) { return "noise" }
  if primary.get(name) == candidate.get(name) { return none }
  found = candidate.get(name) else return if name == "$" { "unanswered" } else { "missing" }
  if primary.get(name) is some(expected) {
    return if [expected, found].all(value => value.to_int() is not none) {
      "wrong_value"
    } else {
      "wrong_type"
    }
  }

  (list, _) = name.cut_last('[')
  has_noisy_length = name.ends_with("]")
    and any i in 0..=primary.size { primary.has("{list}[{i}]") != secondary.has("{list}[{i}]") }
  if has_noisy_length { none } else { "extra" }
}

fn expect_as_the_model(plan: Plan, branches: [Int]) {
  var shown = List.filled(3, Listing()), values = List<Value>()
  for role, branch in branches {
    values.push(plan.write(branch, "$", edit shown[role]).map(text => parse(text)) else absent)
  }

  answers = Answers { primary: values[0], secondary: values[1], candidate: values[2] }
  findings = compare(answers, no_rules, room_for_all)
  expected = shown.flat_map(each => each.keys()).filter_map(name => {
    "{try verdict(name, shown[0], shown[1], shown[2])} {general(name)}"
  })

  expect Set.of(lines_of(findings)) == Set.of(expected)
  for pattern, difference in findings.differences {
    example = difference.example
    expect general(example.at) == pattern.field
    expect verdict(example.at, shown[0], shown[1], shown[2]) == pattern.kind.name
    expect example.old_copies?.json() == shown[0].get(example.at)
    expect example.candidate?.json() == shown[2].get(example.at)
  }
}

// The model is slow, so a plan is drawn as a few parts, with each before those that it holds.
type Length = Int where 0 <= it <= 3
type Part = cell(Cell) | list(Length) | object | fork

fn plan_of(parts: [Part], edit used: Int) -> Plan {
  part = parts.get(used) else return :cell(:zero)
  used += 1
  var inner = List<Plan>()
  count = match part {
    :cell(_) => 0
    :list(length) => length
    :object => 2
    :fork => 3
  }

  for _ in 0..count { inner.push(plan_of(parts, edit used)) }

  match part {
    :cell(cell) => :cell(cell)
    :list(_) => :list(inner)
    :object => :object(inner[0], inner[1])
    :fork => :fork(inner[0], inner[1], inner[2])
  }
}

test "it agrees with a plain model on answers of any shape" (parts: [Part; 16]) {
  var used = 0
  while used < parts.size {
    plan = plan_of(parts, edit used)
    expect_as_the_model(plan, [0, 1, 2])
    expect_as_the_model(plan, [0, 0, 2])
  }
}

test "it agrees with a plain model on every three of some small answers" {
  lists: List<List<Cell>> = [
    [],
    [:zero],
    [:one],
    [:zero, :zero],
    [:zero, :word],
    [:one, :zero, :zero],
  ]
  objects: List<(Cell, Cell)> = [(:gone, :gone), (:zero, :gone), (:zero, :one), (:gone, :word)]
  answers = Cell.all.map(cell => Plan.cell(cell))
    + lists.map(cells => Plan.list(cells.map(cell => Plan.cell(cell))))
    + objects.map(((x, y)) => Plan.object(:cell(x), :cell(y)))
  for a in answers {
    for b in answers {
      for c in answers { expect_as_the_model(:fork(a, b, c), [0, 1, 2]) }
    }
  }
}

// Each rule's id is its position.
fn rules_of(hows: [(Str, How)]) -> RuleSet {
  var rules = no_rules
  for id, (field, how) in hows { rules.put(Rule { id, field, how }) }
  rules
}

fn findings_under(hows: [(Str, How)], primary: Str, secondary: Str, candidate: Str) -> Findings {
  findings_of(primary, secondary, candidate, rules_of(hows))
}

fn judge_under(hows: [(Str, How)], primary: Str, secondary: Str, candidate: Str) -> Text {
  findings = findings_under(hows, primary, secondary, candidate)
  var lines = lines_of(findings)
  if findings.is_excused { lines.push("excused") }
  lines.join(", ")
}

test "an ignored field gives no difference or noise, whatever each answer has there" {
  answers = [`{}`, `{"a":1}`, `{"a":2}`, `{"a":[1]}`, `{"a":[2]}`]
  (a, b, c) = (each(answers), each(answers), each(answers))
  would_differ = not findings_of(a, b, c).differences.is_empty()
  expect judge_under([("$.a", :ignore)], a, b, c) == if would_differ { "excused" } else { "" }
}

expect judge_under([("$.a", :ignore)], `{"a":1,"ab":1}`, `{"a":1,"ab":1}`, `{}`) == "missing $.ab"

test "a rule is used if its field is reached in any answer" {
  hows: List<(Str, How)> = [
    ("$.a", :ignore),
    ("$.a.b", :ignore),
    ("$.c", :ignore),
    ("$.d.e", :ignore),
  ]
  findings = findings_under(hows, `{"a":{"b":1}}`, `{"a":{"b":1},"d":{"e":1}}`, `{"a":{},"c":1}`)
  expect findings.used == Set.of([0, 2])
}

// The candidate may be close to either old copy, and only numbers are ever close.
expect judge_under([("$[*]", :within("1"))], "[2,2]", "[3,3]", "[1,4]") == ""
expect judge_under([("$[*]", :within("1"))], "[2]", "[3]", "[]") == "missing $[*]"
expect judge_under([("$", :within("1"))], `"1"`, `"1"`, `"2"`) == "wrong_value $"
expect judge_under([("$", :within("1"))], "[1]", "[1]", "[2]") == "wrong_value $[*]"

test "where the old copies are only close, an example shows the primary's number" {
  differences = findings_under([("$", :within("1"))], "2", "3", "5").differences.values()
  expect differences.filter_map(difference => difference.example.old_copies?.json()) == ["2"]
}

// A map's new name is extra only if the old copies have the same names.
expect judge_under([("$", :map)], `{"a":1}`, `{"a":2}`, `{"c":1}`) == "extra $.*, noise $.*"
expect judge_under([("$", :map)], `{}`, `{"b":1}`, `{"c":1}`) == "noise $.*, excused"
expect judge_under([("$", :map)], `{"a":1,"b":1}`, `{"a":1}`, `{"c":1}`) == "missing $.*, noise $.*"
expect judge_under([("$", :map)], "[1]", "[1]", "[2]") == "wrong_value $[*]"

test "items match just when their values are equal" {
  values = ["1", "1.0", `"1"`, "null", "[1,2]", "[12]", "[[1],2]", "[[1,2]]", "[]", `{}`, `{"a":1}`]
  (a, b) = (each(values), each(values))
  expect judge_under([("$", :unordered), ("$[*]", :within("99"))], "[{a}]", "[{a}]", "[{b}]")
    == if parse(a) == parse(b) { "" } else { "missing $[*], extra $[*]" }
}

expect judge_under([("$", :key("k"))], `[{"k":null},{}]`, `[{"k":null},{}]`, `[{},{"k":null}]`)
  == "excused"

test "an unordered list is judged by how often each value is in it" (
  a: [Cell; 4],
  b: [Cell; 4],
  c: [Cell; 4],
  is_quiet: Bool,
) {
  lists = [a, if is_quiet { a } else { b }, c].map(cells => cells.filter_map(cell => cell.json()))
  counts = ["0", "1", `"w"`].map(value => lists.map(list => list.count(item => item == value)))
  is_noisy = counts.any(n => n[0] != n[1])
  var expected = Set<Text>()
  if is_noisy { expected.add("noise $[*]") }
  if counts.any(n => n[2] < min(n[0], n[1])) { expected.add("missing $[*]") }
  if not is_noisy and counts.any(n => n[2] > n[0]) { expected.add("extra $[*]") }
  texts = lists.map(list => "[{list.join(",")}]")
  expect Set.of(lines_of(findings_under([("$", :unordered)], texts[0], texts[1], texts[2])))
    == expected
}
