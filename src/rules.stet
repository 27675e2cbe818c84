// An operator's rules, each of which says how one field is compared.
import ./fields
import ./tolerance { Amount }

pub type Field = Text where fields.is_whole_name(it)

pub type How =
  | ignore
  | within(Amount)  // Numbers agree if they're at most this far apart.
  | unordered       // A list's items are matched by their whole value.
  | key(Text)       // A list's items are matched by the value of this member.
  | map             // An object's members are all spelled `.*`.

// A rule gets a new one whenever it's set.
pub type RuleId = Int

pub data Rule { id: RuleId, field: Field, how: How } where suits(how, field)

// Ignoring a whole answer would leave nothing to judge.
pub fn suits(how: How, field: Str) -> Bool { how is not :ignore or field != "$" }

// One endpoint's rules. Each pending request keeps the version that it came under, so there may be
// many. They share their rules, and a version takes only a pointer for each.
pub type RuleSet { pub readonly all: List<Frozen<Rule>> = [] }
  // They're in order of field, and a field has one at most.
  claim every i in 0..@all.size {
    every j in 0..i { @all[j].field < @all[i].field }
  }

pub const no_rules: RuleSet = RuleSet {}

pub fn RuleSet.get(self, field: Str) -> read Rule? {
  claim if result is some(rule) { rule.field == field and @all.any(each => each.value == rule) }
  claim result is not none or every rule in @all { rule.field != field }

  // A name that was cut may stand for many fields, so it never has a rule.
  claim if field.ends_with("…") { result is none }

  rule = try @all.get(@place_of(field))
  if rule.field == field { rule.value } else { none }
}

// Replaces any rule that the field has.
pub fn RuleSet.put(edit self, take rule: Rule) {
  claim @get(rule.field) == rule
  claim every other: Frozen<Rule> {
    other.field == rule.field or @all.has(other) == (old @all).has(other)
  }

  at = @place_of(rule.field)
  if @get(rule.field) is none {
    @all.insert(at, Frozen.of(rule))
  } else {
    @all[at] = Frozen.of(rule)
  }
}

pub fn RuleSet.remove(edit self, field: Str) {
  claim every rule: Frozen<Rule> {
    @all.has(rule) == ((old @all).has(rule) and rule.field != field)
  }

  @all.retain(rule => rule.field != field)
}

fn RuleSet.place_of(self, field: Str) -> Size {
  claim result <= @all.size
  claim every i, rule in @all { (rule.field < field) == (i < result) }

  @all.partition_point(rule => rule.field < field)
}
