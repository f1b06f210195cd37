fn with_ann_on(lists: [Text]) -> Members {
  var members: Members = store.Table()
  for list in lists { members.put((list, "ann"), Moment.epoch()) }
  members
}

test "each operator takes in the customers that it should" {
  (in_a, in_b) = (each(false, true), each(false, true))
  on = with_ann_on([if in_a { "a" } else { "c" }, if in_b { "b" } else { "c" }])
  expect Formula.union([:list("a"), :list("b")]).includes(on, "ann") == (in_a or in_b)
  expect Formula.intersection([:list("a"), :list("b")]).includes(on, "ann") == (in_a and in_b)
  expect Formula.difference(:list("a"), :list("b")).includes(on, "ann") == (in_a and not in_b)
}

test "an audience never takes in someone who is on none of its lists" (formula: Formula) {
  if formula.is_well_formed() {
    expect not formula.includes(with_ann_on(formula.lists()), "bo")
  }
}

test "lists that a formula doesn't name make no difference" (formula: Formula, on: List<Text>) {
  named = on.filter(name => formula.lists().has(name))
  expect formula.includes(with_ann_on(on), "ann") == formula.includes(with_ann_on(named), "ann")
}
