expect parse(`{"a":1.0,"b":["\u0041",null]}`) == parse(` { "b": ["A", null], "a": 10e-1 }`)
expect parse("9007199254740993") != parse("9007199254740992")
expect parse("1") != parse(`"1"`)
expect parse("[1,2]") != parse("[2,1]")
expect parse("1e99999999999999999999999") is :leaf(:number(_))
expect parse("[".repeat(100) + "7" + "]".repeat(100)) is :list(_)

test "what isn't plain JSON is kept whole" {
  answer: Text = each(
    "",
    "pong",
    "\{",
    `{"a":1,"a":2}`,
    `["\ud83d"]`,
    "\u{feff}1",
    "[".repeat(101) + "]".repeat(101),
  )
  expect parse(answer) == :leaf(:opaque(copy answer.bytes))
}

test "any bytes can be parsed" (answer: List<u8>) { expect parse(answer) != :leaf(:absent) }

test "any JSON is split into fields" (sample: json.Sample) {
  expect parse(sample.tree().json()) is not :leaf(:opaque(_))
}

expect exact_name([]) == "$"
expect exact_name([:member("items"), :item(2), :member("unit_price")]) == "$.items[2].unit_price"
expect general_name([:item(0), :item(2), :member("id")]) == "$[*][*].id"
expect general_name([:member("a.b"), :member(""), :member("\n")]) == `$["a.b"][""]["\n"]`
expect general_name([:member("n".repeat(5000)), :item(1)]) == "$.{"n".repeat(198)}…"

// What comes before or after a long member, with its exact and its general spelling.
const neighbors: List<(List<Step>, Text, Text)> = [
  ([], "", ""),
  ([:member("b")], ".b", ".b"),
  ([:entry("bc")], ".bc", ".*"),
  ([:item(10)], "[10]", "[*]"),
]

fn expect_whole_or_marked(shown: Str, whole: Str) {
  if whole.size <= 200 {
    expect shown == whole and not shown.ends_with("…")
  } else {
    expect shown.ends_with("…") and shown.size <= 200 + "…".size
  }
}

test "a name is whole if it fits, and otherwise ends in …, whichever characters are at the limit" {
  (before, after) = (each(neighbors), each(neighbors))
  characters = ["", "a", " ", "\"", "é", "…", "😀"]
  for length in 185..=202 {
    for tail in characters.flat_map(first => characters.map(second => "{first}{second}")) {
      member = "a".repeat(length) + tail
      spelling = if tail.bytes.all(byte => byte == 'a') {
        ".{member}"
      } else {
        "[\"{member.replace("\"", "\\\"")}\"]"
      }

      for (step, general) in [(Step.member(member), spelling), (Step.entry(member), ".*")] {
        path = before.0 + [step] + after.0
        expect_whole_or_marked(exact_name(path), "${before.1}{spelling}{after.1}")
        expect_whole_or_marked(general_name(path), "${before.2}{general}{after.2}")
      }
    }
  }
}
