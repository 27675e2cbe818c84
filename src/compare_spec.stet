// The terms that compare.stet's claims use, and the lemmas behind their proofs. None of this runs.
part of compare

spec fn inside(value: Value, role: Role, step: Step) -> Value {
  match step {
    :member(name) | :entry(name) => if value is :object(members) {
      members.get(name) else absent
    } else {
      absent
    }
    :item(position) => if value is :list(items) { items.get(position) else absent } else { absent }
    :matched(item) => {
      position = match role {
        :primary => item.primary
        :secondary => item.secondary
        :candidate => item.candidate
      }

      if value is :list(items) and position is some(at) {
        items.get(at) else absent
      } else {
        absent
      }
    }
  }
}

spec fn field_at(answer: Value, role: Role, path: [Step]) -> Value {
  last = path.last() else return answer
  inside(field_at(answer, role, path[..path.size - 1]), role, last)
}

spec fn how_at(rules: RuleSet, path: [Step]) -> How? { rule_at(rules, path)?.how }

// What a list or an object holds are fields of their own.
spec fn agree(how: How?, a: Value, b: Value) -> Bool {
  (a is :list(_) and b is :list(_))
    or (a is :object(_) and b is :object(_))
    or (a is :leaf(x) and b is :leaf(y) and x == y)
    or (how is some(:within(amount))
      and a is :leaf(:number(m))
      and b is :leaf(:number(n))
      and tolerance.is_within(m, n, amount))
}

spec fn counts_against_candidate(answers: Answers, rules: RuleSet, path: [Step]) -> Bool {
  how = how_at(rules, path)
  primary = field_at(answers.primary, :primary, path)
  secondary = field_at(answers.secondary, :secondary, path)
  candidate = field_at(answers.candidate, :candidate, path)
  how is not some(:ignore)
    and agree(how, primary, secondary)
    and not agree(how, primary, candidate)
    and not agree(how, secondary, candidate)
}

spec fn have_one_type(a: Value, b: Value) -> Bool {
  (a is :leaf(:bool(_)) and b is :leaf(:bool(_)))
    or (a is :leaf(:number(_)) and b is :leaf(:number(_)))
    or (a is :leaf(:string(_)) and b is :leaf(:string(_)))
    or (a is :leaf(:opaque(_)) and b is :leaf(:opaque(_)))
}

spec fn kind_at(answers: Answers, path: [Step]) -> Kind {
  (expected, found) =
    (field_at(answers.primary, :primary, path), field_at(answers.candidate, :candidate, path))
  if answers.candidate is :leaf(:absent) and path.size == 0 { return :unanswered }
  if found is :leaf(:absent) { return :missing }
  if expected is :leaf(:absent) { return :extra }
  if have_one_type(expected, found) { :wrong_value } else { :wrong_type }
}

// Whether `example` names the field at `path`, and shows the values that it had.
spec fn shows(example: Example, answers: Answers, path: [Step]) -> Bool {
  (expected, found) =
    (field_at(answers.primary, :primary, path), field_at(answers.candidate, :candidate, path))
  example.at == fields.exact_name(path)
    and identical(example.old_copies, excerpt.of_value(expected, found))
    and identical(example.candidate, excerpt.of_value(found, expected))
}

spec fn are_fair(findings: Findings, answers: Answers, rules: RuleSet) -> Bool {
  every pattern, difference in findings.differences {
    difference.path.size <= Size.max_items()
      and is_real_difference(answers, rules, difference.path)
      and pattern.field == fields.general_name(difference.path)
      and pattern.kind == kind_at(answers, difference.path)
      and shows(difference.example, answers, difference.path)
  }
}

spec fn have_same_names(a: Map<Text, Value>, b: Map<Text, Value>) -> Bool {
  (every name, _ in a { b.has(name) }) and every name, _ in b { a.has(name) }
}

// Whether the field that `step` leads to from `parent` is judged by itself. It isn't if the parent
// is ignored, noise or a difference, or if it's an item beyond two old lists of different lengths.
// Nor is what only the candidate has in a map, unless the old copies have the same names.
spec fn leads_on(answers: Answers, rules: RuleSet, parent: [Step], step: Step) -> Bool {
  how = how_at(rules, parent)
  if how is some(:ignore) { return false }
  primary = field_at(answers.primary, :primary, parent)
  secondary = field_at(answers.secondary, :secondary, parent)
  candidate = field_at(answers.candidate, :candidate, parent)
  match step {
    :member(_) => how is not some(:map)
      and primary is :object(_)
      and secondary is :object(_)
      and candidate is :object(_)
    :entry(name) => how is some(:map)
      and primary is :object(a)
      and secondary is :object(b)
      and candidate is :object(_)
      and (a.has(name) or b.has(name) or have_same_names(a, b))
    :matched(item) => how is some(by_value)
      and by_value is :unordered | :key(_)
      and primary is :list(a)
      and secondary is :list(b)
      and candidate is :list(c)
      and matching.match_items(by_value, a, b, c).has(item)
    :item(position) => how is not some(:unordered | :key(_))
      and primary is :list(a)
      and secondary is :list(b)
      and candidate is :list(_)
      and (a.size == b.size or position < max(a.size, b.size))
  }
}

spec fn is_real_difference(answers: Answers, rules: RuleSet, path: [Step]) -> Bool {
  counts_against_candidate(answers, rules, path) and is_reached(answers, rules, path)
}

spec fn is_noise(answers: Answers, rules: RuleSet, path: [Step]) -> Bool {
  how = how_at(rules, path)
  primary = field_at(answers.primary, :primary, path)
  secondary = field_at(answers.secondary, :secondary, path)
  how is not some(:ignore)
    and not agree(how, primary, secondary)
    and is_reached(answers, rules, path)
}

// A finding is a real difference or noise. No field is both.
spec fn is_finding(answers: Answers, rules: RuleSet, path: [Step]) -> Bool {
  is_real_difference(answers, rules, path) or is_noise(answers, rules, path)
}

spec fn is_reached(answers: Answers, rules: RuleSet, path: [Step]) -> Bool {
  every depth in 0..path.size { leads_on(answers, rules, path[..depth], path[depth]) }
}

// Whether the pattern of the difference at `path` is listed, or the findings say that they're
// partial.
spec fn accounts_for_difference(findings: Findings, answers: Answers, path: [Step]) -> Bool {
  findings.is_partial or any pattern, _ in findings.differences {
    pattern.field == fields.general_name(path) and pattern.kind == kind_at(answers, path)
  }
}

// Whether the noisy field at `path` is listed, or there was no room for it and it isn't wanted.
spec fn accounts_for_noise(findings: Findings, room: NoiseRoom, path: [Step]) -> Bool {
  name = fields.general_name(path)
  findings.noise.has(name) or (findings.noise.size >= room.size and not room.wanted.has(name))
}

// Findings only grow, and they become partial only when they're full.
spec fn keeps_all(before: Findings, after: Findings) -> Bool {
  after.differences.size >= before.differences.size
    and (after.is_partial == before.is_partial
      or (after.is_partial and after.differences.size >= 1000))
    and after.noise.size >= before.noise.size
    and (every field in before.noise { after.noise.has(field) })
    and every pattern, _ in before.differences { after.differences.has(pattern) }
}

// Whether the walk is at a field that's judged, and these are that field's values.
spec fn Walk.is_at(self, primary: Value, secondary: Value, candidate: Value) -> Bool {
  is_reached(@answers, @rules, @path)
    and identical(primary, field_at(@answers.primary, :primary, @path))
    and identical(secondary, field_at(@answers.secondary, :secondary, @path))
    and identical(candidate, field_at(@answers.candidate, :candidate, @path))
}

// Whether `field` is a finding, and is the field that the walk is at or one inside it.
spec fn Walk.has_to_find(self, field: [Step]) -> Bool {
  @path.is_prefix_of(field) and is_finding(@answers, @rules, field)
}

spec fn Walk.accounts_for_finding(self, field: [Step]) -> Bool {
  if is_real_difference(@answers, @rules, field) {
    accounts_for_difference(@findings, @answers, field)
  } else {
    accounts_for_noise(@findings, @room, field)
  }
}

spec fn has_only_added_findings(before: Walk, after: Walk) -> Bool {
  after.path == before.path and keeps_all(before.findings, after.findings)
}

// Whether the walk is back where it was, and has missed nothing in that field or inside it.
spec fn has_judged_its_field(before: Walk, after: Walk) -> Bool {
  has_only_added_findings(before, after) and every field: List<Step> {
    if after.has_to_find(field) { after.accounts_for_finding(field) }
  }
}

// There's something to find inside a field only if the step into that field is judged.
proof fn goes_on_inside(answers: Answers, rules: RuleSet, path: [Step]) {
  claim every field: List<Step> {
    if path.is_prefix_of(field) and is_finding(answers, rules, field) and field != path {
      leads_on(answers, rules, path, field[path.size])
    }
  }
}

proof fn reaches_next(answers: Answers, rules: RuleSet, path: [Step], step: Step) {
  require is_reached(answers, rules, path) and leads_on(answers, rules, path, step)
  claim is_reached(answers, rules, path + [step])
}

// Each field on the way to a finding is in at least one answer.
proof fn is_in_an_answer(answers: Answers, rules: RuleSet, field: [Step], depth: Int) {
  claim if is_finding(answers, rules, field) and 0 <= depth < field.size {
    inside(field_at(answers.primary, :primary, field[..depth]), :primary, field[depth])
        is not :leaf(:absent)
      or inside(field_at(answers.secondary, :secondary, field[..depth]), :secondary, field[depth])
        is not :leaf(:absent)
      or inside(field_at(answers.candidate, :candidate, field[..depth]), :candidate, field[depth])
        is not :leaf(:absent)
  }

  if is_finding(answers, rules, field) and 0 <= depth < field.size - 1 {
    prove leads_on(answers, rules, field[..depth + 1], field[depth + 1])
  }
}

// Answers that are the same have the same value in every field that's reached.
proof fn same_throughout(answers: Answers, rules: RuleSet, path: [Step]) {
  require is_reached(answers, rules, path)
  claim if identical(answers.candidate, answers.primary) {
    identical(
      field_at(answers.candidate, :candidate, path),
      field_at(answers.primary, :primary, path),
    )
  }

  claim if identical(answers.candidate, answers.secondary) {
    identical(
      field_at(answers.candidate, :candidate, path),
      field_at(answers.secondary, :secondary, path),
    )
  }

  if path.size > 0 { same_throughout(answers, rules, path[..path.size - 1]) }
}
