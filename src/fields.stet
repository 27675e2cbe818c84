// An answer as a tree of fields, and the names that a report gives them.
import json

const max_name_size = 200
const cut_mark = "…"
const plain_name = ascii_set_where(c => c is 'a'..='z' | 'A'..='Z' | '0'..='9' | '_' | '-')

// Each value has one spelling here, so `==` compares values.
pub type Leaf =
  | absent
  | null
  | bool(Bool)
  | number(Text)
  | string(Text)
  | opaque(List<u8>)  // a whole answer that isn't JSON

pub type Value = leaf(Leaf) | list(List<Value>) | object(Map<Text, Value>)

// A path of these leads from a whole answer to one of its fields.
pub type Step =
  | member(Text)
  | entry(Text)  // a member of an object that has a `map` rule
  | item(Size)
  | matched(Match)  // an item of a list that has an `unordered` or `key` rule

// Where one item is in each answer's list, if it's there.
pub data Match { primary: Size?, secondary: Size?, candidate: Size? }

// The position that an example shows. What only the secondary has is noise, and has no example.
pub fn Match.position(self) -> Size? { @primary else @candidate }

// JSON that could be read in two ways, with a repeated name or half a surrogate pair, is opaque
// too. So is JSON that's over 100 levels deep.
pub fn parse(answer: [u8]) -> Value {
  claim result is not :leaf(:absent)

  if json.has_lone_surrogate(answer) { return :leaf(:opaque(copy answer)) }
  document = json.parse_with(answer, json.Options { from_request: true }) catch _ {
    return :leaf(:opaque(copy answer))
  }

  from_json(document.root())
}

// allow(may-not-terminate): each call goes one level into a document of at most 100.
fn from_json(node: json.Node) -> Value {
  claim result is not :leaf(:absent)

  match node.value() {
    :null => :leaf(:null)
    :bool(truth) => :leaf(:bool(truth))
    :number(digits) => :leaf(:number(json.normalize(digits) catch _ { panic("it was parsed") }))
    :text(text) => :leaf(:string(text))
    :list(items) => :list(items.map(item => from_json(item)))
    :object(members) => {
      var values = Map<Text, Value>()
      for member in members { values[member.name] = from_json(member.value) }
      :object(values)
    }
    :missing | :raw => panic("the whole document was parsed")
  }
}

// Names one field, as in `$.items[2].price`.
pub fn exact_name(path: [Step]) -> Text { name(path, has_positions: true) }

// Names a field together with its likes in a list's other items, as in `$.items[*].price`.
pub fn general_name(path: [Step]) -> Text { name(path, has_positions: false) }

// A name that's cut ends in `cut_mark`, and no other does.
fn name(path: [Step], has_positions: Bool) -> Text {
  var text = "$"
  for step in path {
    match step {
      :item(position) => text.add(if has_positions { "[{position}]" } else { "[*]" })
      :matched(item) =>
        text.add(if has_positions and item.position() is some(at) { "[{at}]" } else { "[*]" })
      :entry(_) if not has_positions => text.add(".*")
      :member(member) | :entry(member) => {
        shown = member.first_bytes(max_name_size)
        is_plain = not shown.is_empty() and shown.bytes.all(byte => plain_name.has(byte))
        text.add(if is_plain { ".{shown}" } else { "[{json.quote(shown)}]" })

        // A member is cut between characters, so what's left of it may fit.
        if shown.size < member.size { return cut(text) }
      }
    }

    if text.size > max_name_size { return cut(text) }
  }

  text
}

fn cut(text: Str) -> Text { "{text.first_bytes(max_name_size)}{cut_mark}" }

// Whether `text` could be a field's name that wasn't cut.
pub fn is_whole_name(text: Str) -> Bool {
  text.size <= max_name_size and text.starts_with("$") and not text.ends_with(cut_mark)
}
