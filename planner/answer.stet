// An answer to what I can fill, or to what I lack.

import ../linear/whole { Whole, zero }
import ./book { numbers_below }
import ./terms { Cost, Quantity }
import ./vetted { Vetted }

pub data Answer {
  quantities: List<Quantity>,  // What each line gets, or what's lacking of each item.
  plan: Vetted,
  shortfalls: List<Whole>,  // What it gives up, with the most important first.
  is_curtailed: Bool,       // It would buy more, if its numbers would still fit in Ints.
}

pub fn Answer.is_complete(self) -> Bool { @shortfalls.all(short => short == zero) }

pub fn Answer.is_better_than(self, other: Answer) -> Bool {
  match @first_difference(other) {
    some(at) => @shortfalls[at].is_below(other.shortfalls[at])
    none => @plan.draft.cost < other.plan.draft.cost
  }
}

// The first shortfall that isn't the same in both.
pub fn Answer.first_difference(self, other: Answer) -> Size? {
  numbers_below(@shortfalls.size).first_where(at => @shortfalls[at] != other.shortfalls[at])
}

// How many of this quantity can be bought, with the cost so far, before the cost is beyond an Int.
pub fn affordable(quantity: Quantity, price: Cost?, cost: Cost) -> Quantity {
  each = price else return 0
  if each == 0 { quantity } else { min(quantity, (Int.max_value() - cost) / each) }
}
