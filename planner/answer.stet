// An answer to what I can fill, or to what I lack.

import ../linear/whole { Whole }
import ./search { Vetted }
import ./terms { Cost, Quantity }

pub data Answer {
  quantities: List<Quantity>,  // What each line gets, or what's lacking of each item.
  plan: Vetted,
  shortfalls: List<Whole>,  // What it gives up, with the most important first.
  is_curtailed: Bool,       // It would buy more, if the cost would still fit in an Int.
}

// How many of this quantity can be bought, with the cost so far, before the cost is beyond an Int.
pub fn affordable(quantity: Quantity, price: Cost?, cost: Cost) -> Quantity {
  each = price else return 0
  if each == 0 { quantity } else { min(quantity, (Int.max_value() - cost) / each) }
}
