expect parse(`{"a":1.0,"b":["\u0041",null]}`) == parse(` { "b": ["A", null], "a": 10e-1 }`)
expect parse("9007199254740993") != parse("9007199254740992")
expect parse("1") != parse(`"1"`)
expect parse("[1,2]") != parse("[2,1]")
expect parse("1e99999999999999999999999") is :leaf(:number(_))
expect parse("[".repeat(100) + "7" + "]".repeat(100)) is :list(_)

test "what isn't plain JSON is kept whole" {
  answer: Text = each(
    "",
    "pong",
    "\{",
    `{"a":1,"a":2}`,
    `["\ud83d"]`,
    "\u{feff}1",
    "[".repeat(101) + "]".repeat(101),
  )
  expect parse(answer) == :leaf(:opaque(copy answer.bytes))
}

test "any bytes can be parsed" (answer: List<u8>) { expect parse(answer) != :leaf(:absent) }

test "any JSON is split into fields" (sample: json.Sample) {
  expect parse(sample.tree().json()) is not :leaf(:opaque(_))
}

expect exact_name([]) == "$"
expect exact_name([:member("items"), :item(2), :member("unit_price")]) == "$.items[2].unit_price"
expect general_name([:item(0), :item(2), :member("id")]) == "$[*][*].id"
expect general_name([:member("a.b"), :member(""), :member("\n")]) == `$["a.b"][""]["\n"]`
expect general_name([:member("n".repeat(5000)), :item(1)]) == "$.{"n".repeat(198)}…"
