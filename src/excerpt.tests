fn show(answer: Str, other: Str = "null") -> Text {
  of_value(fields.parse(answer), fields.parse(other))?.json() else "nothing"
}

expect show("12.50") == "12.5"
expect show(`"12.50"`) == `"12.50"`
expect show("null") == "null"
expect show("not json") == `"not json"`
expect show(`{"a":1}`) == `"{…}"`
expect of_value(:leaf(:absent), :leaf(:null)) is none
expect of_bytes("x" + "é".repeat(50)) == "x{"é".repeat(39)}…"

test "a long text is shown where it differs" {
  (before, after) = ("é".repeat(500) + "-", "z".repeat(500))
  expect show("{before}A{after}", "{before}B{after}") == "\"…{"é".repeat(10)}-A{"z".repeat(58)}…\""
}

test "an excerpt is short, whatever the bytes" (bytes: List<u8>, other: List<u8>, copies: u8) {
  long = List.filled(Int(copies), bytes).join([])
  expect around_difference(long, long + other).char_count() <= 82
  expect around_difference(long + other, long).char_count() <= 82
}
