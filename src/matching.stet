// Matches the items of three lists by value, for the rules `unordered` and `key`.
import json
import ./fields { Match, Value }
import ./rules { How }

// Where each key is in one list, in order.
type Positions = Map<Text, List<Size>>

// Repeats are matched first with first, and second with second. What only the candidate has is left
// out, unless all of the old copies' items match each other's. The lowest positions come first.
pub fn match_items(
  how: How,
  primary: [Value],
  secondary: [Value],
  candidate: [Value],
) -> List<Match> {
  // Two lists that are the same are matched item for item.
  claim if identical(candidate, primary) {
    every each in result { each.candidate == each.primary }
  }

  claim if identical(candidate, secondary) {
    every each in result { each.candidate == each.secondary }
  }

  match_keys(positions(how, primary), positions(how, secondary), positions(how, candidate))
}

fn match_keys(a: Positions, b: Positions, c: Positions) -> List<Match> {
  claim if identical(c, a) {
    every each in result { each.candidate == each.primary }
  }

  claim if identical(c, b) {
    every each in result { each.candidate == each.secondary }
  }

  old_copies_match = a.size == b.size and a.all((key, places) => count_of(b, key) == places.size)
  var keys = Set.of(a.keys()), matches = List<Match>()
  keys.extend(b.keys())
  keys.extend(c.keys())
  for key in keys {
    others = if old_copies_match { count_of(c, key) } else { count_of(b, key) }
    for repeat in 0..max(count_of(a, key), others) {
      invariant if identical(c, a) {
        every each in matches { each.candidate == each.primary }
      }

      invariant if identical(c, b) {
        every each in matches { each.candidate == each.secondary }
      }

      matches.push(Match {
        primary: position_of(a, key, repeat),
        secondary: position_of(b, key, repeat),
        candidate: position_of(c, key, repeat),
      })
    }
  }

  matches.sort_by(each => each.position() else Int.max_value())
  matches
}

fn count_of(list: Positions, key: Str) -> Size { list.get(key)?.size else 0 }

fn position_of(list: Positions, key: Str, repeat: Size) -> Size? { (try list.get(key)).get(repeat) }

fn positions(how: How, items: [Value]) -> Positions {
  var found = Positions()
  for position, item in items { found.get_or_insert(key_of(how, item), []).push(position) }
  found
}

// It's empty for an item that lacks the member, so those are matched like repeats.
fn key_of(how: How, item: Value) -> Text {
  var key = ""
  if how is :key(name) {
    if item is :object(members) and members.get(name) is some(value) { spell(value, edit key) }
  } else {
    spell(item, edit key)
  }

  key
}

// Two values are spelled alike just when they're equal.
// allow(may-not-terminate): each call goes one level into a value of at most 100.
fn spell(value: Value, edit text: Text) {
  match value {
    :leaf(:null) => text.add("null")
    :leaf(:bool(truth)) => text.add("{truth}")
    :leaf(:number(digits)) => text.add(digits)
    :leaf(:string(string)) => text.add(json.quote(string))
    :leaf(:absent | :opaque(_)) => panic("only a whole answer can be that")
    :list(items) => {
      text.push('[')
      for item in items {
        spell(item, edit text)
        text.push(',')
      }

      text.push(']')
    }
    :object(members) => {
      text.push('{')
      for name in members.keys().sorted() {
        text.add(json.quote(name))
        spell(members[name], edit text)
        text.push(',')
      }

      text.push('}')
    }
  }
}
