// Shortens what a report shows as an example. Each cut is marked with `…`.
import json
import ./fields { Value }

const max_size = 80  // in bytes of the original
const lead_in = 20   // How much is shown before the first byte that differs.

// Returns the part of `bytes` that begins at `from`, or a few bytes earlier to keep a character
// whole.
pub fn of_bytes(bytes: [u8], from: Size = 0) -> Text {
  require from <= bytes.size

  start = bytes[..from].trim_partial_char().size
  rest = bytes[start..]
  before = if start > 0 { "…" } else { "" }
  if rest.size <= max_size { return "{before}{rest.utf8_lossy()}" }
  "{before}{rest[..max_size].trim_partial_char().utf8_lossy()}…"
}

// Shows `value`, or returns none if it's absent. Of a long one, it shows where `other` differs.
pub fn of_value(value: Value, other: Value) -> json.Tree? {
  claim (result is none) == (value is :leaf(:absent))
  claim if value is :leaf(:null) { result is some(:null) }
  claim if value is :leaf(:bool(truth)) { result is some(:bool(shown)) and shown == truth }
  claim if value is :leaf(:string(text)) and text.size <= 80 {
    result is some(:text(shown)) and shown == text
  }

  claim if value is :leaf(:number(digits)) and digits.size <= 80 {
    result is some(:number(shown)) and shown == json.Number.of(digits)
  }

  match value {
    :leaf(:absent) => none
    :leaf(:null) => some(:null)
    :leaf(:bool(truth)) => some(:bool(truth))
    :leaf(:number(digits)) if digits.size <= max_size =>
      some(:number(json.Number.of(digits) else panic("it came from JSON")))
    :leaf(:number(_) | :string(_) | :opaque(_)) =>
      some(:text(around_difference(bytes_of(value), bytes_of(other))))
    :list(_) => some(:text("[…]"))
    :object(_) => some(:text("\{…}"))
  }
}

fn bytes_of(value: Value) -> [u8] {
  match value {
    :leaf(:number(text) | :string(text)) => text.bytes
    :leaf(:opaque(bytes)) => bytes
    :leaf(:absent | :null | :bool(_)) | :list(_) | :object(_) => []
  }
}

fn around_difference(bytes: [u8], other: [u8]) -> Text {
  if bytes.size <= max_size { return of_bytes(bytes) }
  var same = 0
  while same < bytes.size and same < other.size and bytes[same] == other[same] { same += 1 }
  of_bytes(bytes, from: max(same - lead_in, 0))
}
