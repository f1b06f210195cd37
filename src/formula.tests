test "each operator takes in the customers that it should" {
  (in_a, in_b) = (each(false, true), each(false, true))
  var on = Set<Text>()
  if in_a { on.add("a") }
  if in_b { on.add("b") }

  expect Formula.union([:list("a"), :list("b")]).includes(on) == (in_a or in_b)
  expect Formula.intersection([:list("a"), :list("b")]).includes(on) == (in_a and in_b)
  expect Formula.difference(:list("a"), :list("b")).includes(on) == (in_a and not in_b)
}

test "an audience never takes in someone who is on none of its lists" (formula: Formula) {
  if formula.is_well_formed() { expect not formula.includes(Set()) }
}

test "lists that a formula doesn't name make no difference" (formula: Formula, on: List<Text>) {
  named = on.filter(name => formula.lists().has(name))
  expect formula.includes(Set.of(on)) == formula.includes(Set.of(named))
}
