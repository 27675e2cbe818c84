type Name = Int where 0 <= it <= 12

test "a field has the last rule that was put for it" (names: List<Name>) {
  var rules = no_rules
  for id, name in names { rules.put(Rule { id, field: "$.{name}", how: :ignore }) }
  for name in 0..=12 {
    expect rules.get("$.{name}")?.id == names.find_last_where(each => each == name)
  }
}
