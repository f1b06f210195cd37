// How an audience is made from lists.
import json { Json }

// In JSON, buyers who haven't returned an order are
// {"difference":[{"list":"buyers"},{"list":"returns"}]}.
pub type Formula =
  | list(Text)
  | union(List<Formula>)
  | intersection(List<Formula>)
  | difference(Formula, Formula)

pub Formula is Json

// Whether the formula takes in a customer who is on just these lists.
pub fn Formula.includes(self, customer_lists: Set<Text>) -> Bool {
  match self {
    :list(name) => customer_lists.has(name)
    :union(parts) => parts.any(part => part.includes(customer_lists))
    :intersection(parts) => parts.all(part => part.includes(customer_lists))
    :difference(kept, left_out) =>
      kept.includes(customer_lists) and not left_out.includes(customer_lists)
  }
}

// The lists that it names, once for each mention.
pub fn Formula.lists(self) -> List<Text> {
  match self {
    :list(name) => [name]
    :union(parts) | :intersection(parts) => parts.flat_map(part => part.lists())
    :difference(kept, left_out) => kept.lists() + left_out.lists()
  }
}

// An intersection of nothing would take in everyone, and a union or an intersection of one part
// would let a formula grow without naming more lists.
pub fn Formula.is_well_formed(self) -> Bool {
  match self {
    :list(_) => true
    :union(parts) | :intersection(parts) =>
      parts.size >= 2 and parts.all(part => part.is_well_formed())
    :difference(kept, left_out) => kept.is_well_formed() and left_out.is_well_formed()
  }
}
