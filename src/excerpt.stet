// Shortens what a report shows as an example. Each cut is marked with `…`.
import json
import ./fields { Value }

const max_size = 80  // in bytes of the original
const lead_in = 20   // How much is shown before the first byte that differs.

// Shows the start of a request's body.
pub fn of_bytes(bytes: [u8]) -> Text { escaped(part_of(bytes, from: 0)) }

// Returns the part of `bytes` that begins at `from`, or a few bytes earlier to keep a character
// whole.
fn part_of(bytes: [u8], from: Size) -> List<u8> {
  require from <= bytes.size

  start = bytes[..from].trim_partial_char().size
  rest = bytes[start..]
  before = if start > 0 { "…" } else { "" }
  if rest.size <= max_size { return concat([before, rest]) }
  concat([before, rest[..max_size].trim_partial_char(), "…"])
}

// Writes each byte that isn't UTF-8 as `\xe9`, and so too a backslash that could be taken for the
// start of one.
fn escaped(bytes: [u8]) -> Text {
  var text = "", at = 0
  while at < bytes.size {
    if not bytes[at..].starts_with(`\x`) and bytes.decode_char(at) is some((char, size)) {
      text.push_char(char)
      at += size
    } else {
      text.add("\\x{bytes[at].hex(2)}")
      at += 1
    }
  }

  text
}

// Shows `value`, or returns none if it's absent. Of a long one, it shows where `other` differs.
pub fn of_value(value: Value, other: Value) -> json.Tree? {
  claim (result is none) == (value is :leaf(:absent))
  claim if value is :leaf(:null) { result is some(:null) }
  claim if value is :leaf(:bool(truth)) { result is some(:bool(shown)) and shown == truth }
  claim if value is :leaf(:string(text)) and text.size <= 80 {
    result is some(:text(shown)) and shown == text
  }

  claim if value is :leaf(:number(digits)) and digits.size <= 80 {
    result is some(:number(shown)) and shown == json.Number.of(digits)
  }

  match value {
    :leaf(:absent) => none
    :leaf(:null) => some(:null)
    :leaf(:bool(truth)) => some(:bool(truth))
    :leaf(:number(digits)) if digits.size <= max_size =>
      some(:number(json.Number.of(digits) else panic("it came from JSON")))
    :leaf(:string(text)) if text.size <= max_size => some(:text(text))
    :leaf(:number(text) | :string(text)) =>
      some(:text(around_difference(text.bytes, bytes_of(other)).utf8_lossy()))
    :leaf(:opaque(bytes)) => some(not_json(escaped(around_difference(bytes, bytes_of(other)))))
    :list(_) => some(:text("[…]"))
    :object(_) => some(:text("\{…}"))
  }
}

// It's wrapped in an object, so that `pong` isn't taken for the string `"pong"`.
fn not_json(take text: Text) -> json.Tree { json.from_members([("not_json", :text(text))]) }

fn bytes_of(value: Value) -> [u8] {
  match value {
    :leaf(:number(text) | :string(text)) => text.bytes
    :leaf(:opaque(bytes)) => bytes
    :leaf(:absent | :null | :bool(_)) | :list(_) | :object(_) => []
  }
}

fn around_difference(bytes: [u8], other: [u8]) -> List<u8> {
  if bytes.size <= max_size { return copy bytes }
  var same = 0
  while same < bytes.size and same < other.size and bytes[same] == other[same] { same += 1 }
  part_of(bytes, from: max(same - lead_in, 0))
}
