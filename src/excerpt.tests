fn show(answer: Str, other: Str = "null") -> Text {
  of_value(fields.parse(answer), fields.parse(other))?.json() else "nothing"
}

expect show("12.50") == "12.5"
expect show(`"12.50"`) == `"12.50"`
expect show("null") == "null"
expect show("not json") == `{"not_json":"not json"}`
expect show(`{"a":1}`) == `"{…}"`
expect of_value(:leaf(:absent), :leaf(:null)) is none
expect of_bytes(concat(["é", [0xe9], `\xe9\n`])) == `é\xe9\x5cxe9\n`
expect of_bytes("x" + "é".repeat(50)) == "x{"é".repeat(39)}…"

test "a long text is shown where it differs" {
  (before, after) = ("é".repeat(500) + "-", "z".repeat(500))
  shown = "\"…{"é".repeat(10)}-A{"z".repeat(58)}…\""
  expect show("{before}A{after}", "{before}B{after}") == `{"not_json":` + "{shown}}"
  expect show(json.quote("{before}A{after}"), json.quote("{before}B{after}")) == shown
}

test "an excerpt is short, whatever the bytes" (bytes: List<u8>, other: List<u8>, copies: u8) {
  long = List.filled(Int(copies), bytes).join([])
  expect around_difference(long, long + other).utf8_lossy().char_count() <= 82
  expect around_difference(long + other, long).utf8_lossy().char_count() <= 82
  expect of_bytes(long).size <= 4 * 80 + "…".size
}

// A number is respelled before it's shown, and a spelling that wasn't JSON would lose the
// comparison.
test "a number of any size is shown as the same number" {
  number = each("0", "-0", "-1.50", "0.000001", "9".repeat(30))
    + each("", "e0", "E+400", "e-400", "e99999999999999999999999", "e-99999999999999999999999")
  expect fields.parse(show(number)) == fields.parse(number)
}

fn look_alike(a: [u8], b: [u8]) -> Bool {
  (first, second) = (fields.parse(a), fields.parse(b))
  of_value(first, second)?.json() == of_value(second, first)?.json()
}

expect not look_alike([0x08, 0x96, 0x01], [0x08, 0x97, 0x01])
expect not look_alike("pong", `"pong"`)

// The ways in which a rewrite might garble some bytes.
fn respellings(bytes: [u8]) -> List<List<u8>> {
  [
    copy bytes,
    bytes.utf8_lossy().into_bytes(),
    json.quote(bytes.utf8_lossy()).into_bytes(),
    bytes.map(byte => if byte < 0x80 { byte } else { byte ^ 1 }),
    bytes.flat_map(byte => if byte < 0x80 { [byte] } else { "\\x{byte.hex(2)}".into_bytes() }),
  ]
}

// Two lists or two objects are never an example, since what's inside them is compared instead.
fn differ_as_a_whole(a: [u8], b: [u8]) -> Bool {
  match (fields.parse(a), fields.parse(b)) {
    (:list(_), :list(_)) | (:object(_), :object(_)) => false
    (first, second) => first != second
  }
}

test "two answers that differ never look alike" (bytes: List<u8>, filler: u8, length: u8) {
  for padding in [List<u8>(), List.filled(Int(length), filler)] {
    answers = respellings(bytes).map(spelling => padding + spelling + padding)
    for a in answers {
      for b in answers { expect not differ_as_a_whole(a, b) or not look_alike(a, b) }
    }
  }
}

test "two short requests that differ never look alike" (bytes: [u8; 12]) {
  for a in respellings(bytes) {
    for b in respellings(bytes) { expect (of_bytes(a) == of_bytes(b)) == (a == b) }
  }
}
