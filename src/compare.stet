// Compares the three answers to one request, field by field.
part compare_spec

import json
import ./excerpt
import ./fields { Step, Value }
import ./matching
import ./protocol { Role }
import ./rules { How, Rule, RuleId, RuleSet, no_rules }
import ./tolerance

// One comparison lists at most this many patterns of difference.
pub const max_differences = 1000

const absent: Value = :leaf(:absent)

// A candidate that didn't answer is absent.
pub data Answers { primary: Value, secondary: Value, candidate: Value }

pub type Kind =
  | unanswered  // The candidate gave no answer at all.
  | missing     // Only the old copies have the field.
  | extra       // Only the candidate has the field.
  | wrong_type
  | wrong_value

// Differences are grouped by this. The field's name leaves out positions in lists.
pub data Pattern { field: Text, kind: Kind }

// The field's exact name, and short forms of the values that it had.
pub data Example { at: Text, old_copies: json.Tree?, candidate: json.Tree? }

pub data Difference { path: ProofOnly<List<Step>>, example: Example }

// Which noisy fields a comparison keeps: the first `size` that it finds, and any that are `wanted`.
// One request can have hundreds of thousands, and clients wait while they're recorded. So it should
// keep only those that the report has rows for.
pub data NoiseRoom { size: Size, wanted: Set<Text> = Set() }

pub data Findings {
  differences: Map<Pattern, Difference> = Map(),  // the first of each pattern
  noise: Set<Text> = Set(),
  is_partial: Bool = false,     // whether a difference was left out for lack of room
  is_unchecked: Bool = false,   // whether the old copies disagreed on the answer as a whole
  is_unanswered: Bool = false,  // whether the candidate gave no answer
  is_excused: Bool = false,     // whether it's only thanks to the rules that there's no difference
  used: Set<RuleId> = Set(),    // the rules whose fields were reached
}

pub fn compare(answers: Answers, rules: RuleSet, room: NoiseRoom) -> Findings {
  // A field counts against the candidate only when both old copies agreed on it. Its kind is
  // right, and its example is of that field.
  claim are_fair(result, answers, rules)

  // A candidate that answers just as either old copy did is never blamed.
  claim if identical(answers.candidate, answers.primary)
      or identical(answers.candidate, answers.secondary) {
    result.differences.is_empty()
  }

  // No real difference is missed, unless there are too many to list and the findings say so.
  claim every field: List<Step> {
    if is_real_difference(answers, rules, field) { accounts_for_difference(result, answers, field) }
  }

  claim if result.is_partial { result.differences.size >= 1000 }

  // No noisy field is missed, unless there was no room for it and it isn't wanted.
  claim every field: List<Step> {
    if is_noise(answers, rules, field) { accounts_for_noise(result, room, field) }
  }

  // Silence is noted whether or not it's a difference.
  claim result.is_unanswered == (answers.candidate is :leaf(:absent))

  // Nothing can be judged if the old copies disagree on the answer as a whole.
  claim result.is_unchecked == not agree(how_at(rules, []), answers.primary, answers.secondary)

  // A request looks like a pass only if the candidate's answer is like an old copy's as a whole.
  // It's then like both, unless a `within` rule lets them differ.
  claim if result.differences.is_empty() and not result.is_unchecked {
    agree(how_at(rules, []), answers.primary, answers.candidate)
      or agree(how_at(rules, []), answers.secondary, answers.candidate)
  }

  // A rule never silently makes a request pass, and no other request is excused.
  claim result.is_excused
    == (result.differences.is_empty()
      and any field: List<Step> { is_real_difference(answers, no_rules, field) })

  var findings = visit_all(answers, rules, room)
  prove every _, difference in findings.differences {
    not identical(answers.candidate, answers.primary)
      and not identical(answers.candidate, answers.secondary)
  } by {
    same_throughout(answers, rules, difference.path)
  }

  findings.is_unchecked = not is_alike(rule_at(rules, [])?.how, answers.primary, answers.secondary)
  findings.is_unanswered = answers.candidate is :leaf(:absent)
  findings.is_excused =
    findings.differences.is_empty() and not rules.all.is_empty() and differs_without_rules(answers)
  findings
}

fn differs_without_rules(answers: Answers) -> Bool {
  claim result == any field: List<Step> { is_real_difference(answers, no_rules, field) }

  not visit_all(answers, no_rules, NoiseRoom { size: 0 }).differences.is_empty()
}

fn visit_all(answers: Answers, rules: RuleSet, room: NoiseRoom) -> Findings {
  var walk = Walk { answers: proof_only(answers), rules, room }
  walk.visit(answers.primary, answers.secondary, answers.candidate)
  take walk.findings
}

// A walk through three answers in step, which has come to the field at `path`.
type Walk {
  answers: ProofOnly<Answers>,
  rules: read RuleSet,
  room: read NoiseRoom,
  path: List<Step> = [],
  findings: Findings = Findings {},
}
  claim are_fair(@findings, @answers, @rules)

// Judges the field that the walk is at, and all that it holds.
// allow(may-not-terminate): each call goes one level into answers of at most 100.
fn Walk.visit(edit self, primary: Value, secondary: Value, candidate: Value) {
  proved require @is_at(primary, secondary, candidate)
  claim has_judged_its_field(old self, self)

  proof goes_on_inside(@answers, @rules, @path)
  rule = rule_at(@rules, @path)
  if rule is some(found) { @findings.used.add(found.id) }
  how = rule?.how
  if how is some(:ignore) { return }
  if not is_alike(how, primary, secondary) { return @add_noise() }
  if not is_alike(how, primary, candidate) and not is_alike(how, secondary, candidate) {
    return @add_difference(primary, candidate)
  }

  if primary is :list(a) and secondary is :list(b) and candidate is :list(c) {
    if how is some(by_value) and by_value is :unordered | :key(_) {
      @visit_matches(by_value, a, b, c)
    } else {
      @visit_items(a, b, c)
    }
  } else if primary is :object(a) and secondary is :object(b) and candidate is :object(c) {
    @visit_members(how is some(:map), a, b, c)
  }
}

// allow(may-not-terminate): it's part of `visit`.
fn Walk.visit_items(edit self, a: List<Value>, b: List<Value>, c: List<Value>) {
  proved require @is_at(:list(a), :list(b), :list(c))
  proved require how_at(@rules, @path) is not some(:ignore | :unordered | :key(_))
  claim has_judged_its_field(old self, self)

  // If the old copies disagree on the length, then so may the candidate.
  length = if a.size == b.size { max(a.size, c.size) } else { max(a.size, b.size) }
  prove every field: List<Step> {
    if @has_to_find(field) {
      field.get(@path.size) is some(:item(position)) and position < length
    }
  } by {
    is_in_an_answer(@answers, @rules, field, @path.size)
  }

  for position in 0..length {
    invariant has_only_added_findings(old self, self)
    invariant every field: List<Step> {
      if @has_to_find(field) and field.get(@path.size) is some(:item(done)) and done < position {
        @accounts_for_finding(field)
      }
    }

    step: Step = :item(position)
    proof reaches_next(@answers, @rules, @path, step)
    @path.push(step)
    @visit(a.get(position) else absent, b.get(position) else absent, c.get(position) else absent)
    @path.pop()
  }
}

// allow(may-not-terminate): it's part of `visit`.
fn Walk.visit_matches(edit self, how: How, a: List<Value>, b: List<Value>, c: List<Value>) {
  proved require @is_at(:list(a), :list(b), :list(c))
  proved require how_at(@rules, @path) == how and how is :unordered | :key(_)
  claim has_judged_its_field(old self, self)

  matches = matching.match_items(how, a, b, c)
  for at, item in matches {
    invariant has_only_added_findings(old self, self)
    invariant every field: List<Step> {
      if @has_to_find(field)
          and field.get(@path.size) is some(:matched(done))
          and matches[..at].has(done) {
        @accounts_for_finding(field)
      }
    }

    @path.push(:matched(item))
    @visit(item_at(a, item.primary), item_at(b, item.secondary), item_at(c, item.candidate))
    @path.pop()
  }
}

// allow(may-not-terminate): it's part of `visit`.
fn Walk.visit_members(
  edit self,
  is_map: Bool,
  a: Map<Text, Value>,
  b: Map<Text, Value>,
  c: Map<Text, Value>,
) {
  proved require @is_at(:object(a), :object(b), :object(c))
  proved require how_at(@rules, @path) is not some(:ignore)
  proved require is_map == (how_at(@rules, @path) is some(:map))
  claim has_judged_its_field(old self, self)

  proof goes_on_inside(@answers, @rules, @path)
  prove not is_finding(@answers, @rules, @path)
  names = names_to_judge(is_map, a, b, c)
  prove every field: List<Step> {
    if @has_to_find(field) {
      field.get(@path.size) is some(:member(name) | :entry(name)) and names.has(name)
    }
  } by {
    is_in_an_answer(@answers, @rules, field, @path.size)
  }

  for name in names {
    invariant has_only_added_findings(old self, self)
    invariant every field: List<Step> {
      if @has_to_find(field)
          and field.get(@path.size) is some(:member(done) | :entry(done))
          and not _rest.has(done) {
        @accounts_for_finding(field)
      }
    }

    step: Step = if is_map { :entry(name) } else { :member(name) }
    proof reaches_next(@answers, @rules, @path, step)
    @path.push(step)
    @visit(a.get(name) else absent, b.get(name) else absent, c.get(name) else absent)
    @path.pop()
  }
}

fn Walk.add_noise(edit self) {
  has_room = @findings.noise.size < @room.size
  if not has_room and @room.wanted.is_empty() { return }  // It's slow to spell every field's name.
  name = fields.general_name(@path)
  if has_room or @room.wanted.has(name) { @findings.noise.add(name) }
}

fn Walk.add_difference(edit self, primary: Value, candidate: Value) {
  proved require identical(primary, field_at(@answers.primary, :primary, @path))
  proved require identical(candidate, field_at(@answers.candidate, :candidate, @path))
  proved require is_real_difference(@answers, @rules, @path)
  claim has_only_added_findings(old self, self)
  claim accounts_for_difference(@findings, @answers, @path)

  pattern = Pattern { field: fields.general_name(@path), kind: kind_of(@path, primary, candidate) }
  if @findings.differences.has(pattern) { return }
  if @findings.differences.size >= max_differences {
    @findings.is_partial = true
    return
  }

  example = Example {
    at: fields.exact_name(@path),
    old_copies: excerpt.of_value(primary, candidate),
    candidate: excerpt.of_value(candidate, primary),
  }

  @findings.differences[pattern] = Difference { path: proof_only(@path), example }
}

fn rule_at(rules: RuleSet, path: [Step]) -> read Rule? {
  if rules.all.is_empty() { return none }  // It's slow to spell every field's name.
  rules.get(fields.general_name(path))
}

fn item_at(items: [Value], position: Size?) -> read Value {
  if position is some(at) { items[at] } else { absent }
}

fn names_to_judge(
  is_map: Bool,
  a: Map<Text, Value>,
  b: Map<Text, Value>,
  c: Map<Text, Value>,
) -> Set<Text> {
  claim every name: Text {
    result.has(name)
      == (a.has(name) or b.has(name) or (c.has(name) and (not is_map or have_same_names(a, b))))
  }

  var names = Set.of(a.keys())
  names.extend(b.keys())
  if not is_map or (a.all((name, _) => b.has(name)) and b.all((name, _) => a.has(name))) {
    names.extend(c.keys())
  }

  names
}

fn is_alike(how: How?, a: Value, b: Value) -> Bool {
  if how is some(:within(amount)) and a is :leaf(:number(x)) and b is :leaf(:number(y)) {
    return tolerance.is_within(x, y, amount)
  }

  match a {
    :leaf(leaf) => b is :leaf(other) and leaf == other
    :list(_) => b is :list(_)
    :object(_) => b is :object(_)
  }
}

fn kind_of(path: [Step], primary: Value, candidate: Value) -> Kind {
  if candidate is :leaf(:absent) {
    return if path.is_empty() { :unanswered } else { :missing }
  }

  if primary is :leaf(:absent) { return :extra }
  :leaf(expected) = primary else return :wrong_type
  :leaf(found) = candidate else return :wrong_type
  match (expected, found) {
    (:bool(_), :bool(_)) | (:number(_), :number(_)) => :wrong_value
    (:string(_), :string(_)) | (:opaque(_), :opaque(_)) => :wrong_value
    else => :wrong_type
  }
}
