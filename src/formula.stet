// How an audience is made from lists.
import json { Json }
import server/store

// In JSON, buyers who haven't returned an order are
// {"difference":[{"list":"buyers"},{"list":"returns"}]}.
pub type Formula =
  | list(Text)
  | union(List<Formula>)
  | intersection(List<Formula>)
  | difference(Formula, Formula)

pub Formula is Json

// When each customer was added to each list, by list and customer.
pub type Members = store.Table<(Text, Text), Moment>

pub fn Formula.includes(self, members: Members, customer: Str) -> Bool {
  claim result == takes_in(self, members, customer)

  match self {
    :list(name) => members.has((name, customer))
    :union(parts) => parts.any(part => part.includes(members, customer))
    :intersection(parts) => parts.all(part => part.includes(members, customer))
    :difference(kept, left_out) =>
      kept.includes(members, customer) and not left_out.includes(members, customer)
  }
}

pub spec fn takes_in(formula: Formula, members: Members, customer: Str) -> Bool {
  match formula {
    :list(name) => members.row((name, customer)) is not none
    :union(parts) => any part in parts { takes_in(part, members, customer) }
    :intersection(parts) => every part in parts { takes_in(part, members, customer) }
    :difference(kept, left_out) =>
      takes_in(kept, members, customer) and not takes_in(left_out, members, customer)
  }
}

pub fn Formula.uses_list(self, list: Str) -> Bool {
  claim result == names(self, list)

  match self {
    :list(name) => name == list
    :union(parts) | :intersection(parts) => parts.any(part => part.uses_list(list))
    :difference(kept, left_out) => kept.uses_list(list) or left_out.uses_list(list)
  }
}

pub spec fn names(formula: Formula, list: Str) -> Bool {
  match formula {
    :list(name) => name == list
    :union(parts) | :intersection(parts) => any part in parts { names(part, list) }
    :difference(kept, left_out) => names(kept, list) or names(left_out, list)
  }
}

// So after an edit to a list, only its customers in the audiences that name it need another look.
pub proof fn only_named_lists_matter(
  formula: Formula,
  before: Members,
  after: Members,
  customer: Str,
) {
  require every list: Text {
    if names(formula, list) { before.row((list, customer)) == after.row((list, customer)) }
  }

  claim takes_in(formula, before, customer) == takes_in(formula, after, customer)

  match formula {
    :list(_) => {}
    :union(parts) | :intersection(parts) => prove every part in parts {
      takes_in(part, before, customer) == takes_in(part, after, customer)
    } by {
      only_named_lists_matter(part, before, after, customer)
    }
    :difference(kept, left_out) => {
      only_named_lists_matter(kept, before, after, customer)
      only_named_lists_matter(left_out, before, after, customer)
    }
  }
}

// The lists that it names, once for each mention.
pub fn Formula.lists(self) -> List<Text> {
  claim every list: Text { result.has(list) == names(self, list) }

  match self {
    :list(name) => [name]
    :union(parts) | :intersection(parts) => parts.flat_map(part => part.lists())
    :difference(kept, left_out) => kept.lists() + left_out.lists()
  }
}

// An intersection of nothing would take in everyone, and a union or an intersection of one part
// would let a formula grow without naming more lists.
pub fn Formula.is_well_formed(self) -> Bool {
  match self {
    :list(_) => true
    :union(parts) | :intersection(parts) =>
      parts.size >= 2 and parts.all(part => part.is_well_formed())
    :difference(kept, left_out) => kept.is_well_formed() and left_out.is_well_formed()
  }
}
