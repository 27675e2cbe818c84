// The rules that are in force, and how often each was used. It's edited in place, where a panic
// would end the process, so every guard in it has to be proved.
must only panic explicitly

import json { Json }
import ./protocol { NewRule }
import ./rules { Rule, RuleId, RuleSet, no_rules }

const max_rules = 1000

pub shared port Rules = Rulebook { set, remove, in_force, count_uses, clear_uses, list }

pub data RuleRow is Json { endpoint: Text, field: Text, how: Text, used: Int = 0 }

pub type Rulebook {
  sets: Map<Text, Frozen<RuleSet>> = Map(),  // for each endpoint that has a rule
  empty: Frozen<RuleSet>,                    // for all the others
  rows: Map<RuleId, RuleRow> = Map(),
  next_id: RuleId = 0,
}
  claim @rows.size <= 1000
  claim every id, _ in @rows { id < @next_id }
  claim @empty.all.is_empty()

pub fn new() -> Rulebook { Rulebook { empty: Frozen.of(no_rules) } }

// Later changes to the rules leave the result as it is.
pub fn Rulebook.in_force(self, endpoint: Str) -> Frozen<RuleSet> { @sets.get(endpoint) else @empty }

// Returns false if there's no room for another rule.
pub fn Rulebook.set(edit self, rule: NewRule) -> Bool {
  claim result or identical(self, old self)
  claim result or @rows.size == 1000

  // It's in force at once, and no request that came before it can add to its count.
  claim if result {
    @in_force(rule.endpoint).get(rule.field) is some(kept)
      and kept.how == rule.how
      and kept.id == old @next_id
      and @rows.get(kept.id)?.used == 0
  }

  claim every other: Text {
    other == rule.endpoint or @sets.get(other) == (old @sets).get(other)
  }

  var changed = copy @in_force(rule.endpoint).value
  if changed.get(rule.field) is some(replaced) { @rows.swap_remove(replaced.id) }
  if @rows.size >= max_rules { return false }
  changed.put(Rule { id: @next_id, field: rule.field, how: rule.how })
  @sets[rule.endpoint] = Frozen.of(changed)
  @rows[@next_id] = RuleRow { endpoint: rule.endpoint, field: rule.field, how: rule.how_as_written }
  @next_id += 1
  true
}

// Returns false if the field has no rule.
pub fn Rulebook.remove(edit self, endpoint: Str, field: Str) -> Bool {
  claim result == ((old self).in_force(endpoint).get(field) is not none)
  claim result or identical(self, old self)
  claim @in_force(endpoint).get(field) is none
  claim every other: Text {
    other == endpoint or @sets.get(other) == (old @sets).get(other)
  }

  var changed = copy @in_force(endpoint).value
  id = changed.get(field)?.id else return false
  changed.remove(field)
  if changed.all.is_empty() {
    @sets.swap_remove(endpoint)
  } else {
    @sets[endpoint] = Frozen.of(changed)
  }

  @rows.swap_remove(id)
  true
}

// Counts one request. A rule that has been replaced or removed since it came has no row any more.
pub fn Rulebook.count_uses(edit self, used: Set<RuleId>) {
  claim identical(@sets, old @sets)

  for id in used {
    if edit @rows.get(id) is some(row) { row.used += 1 }
  }
}

pub fn Rulebook.clear_uses(edit self) {
  claim identical(@sets, old @sets)

  for _, edit row in @rows { row.used = 0 }
}

pub fn Rulebook.list(self) -> List<RuleRow> { @rows.values() }

pub fn lines(rows: [RuleRow]) -> List<Text> {
  rows.sorted_by(row => (row.endpoint[..], row.field[..])).map(row => "rule {json.encode(row)}")
}
