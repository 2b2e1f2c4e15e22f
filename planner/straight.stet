// Cuts a book's circles. Then batches whose totals are enough always have an order, and never use a
// free circle, so an auction's plan can be trusted.

import ../linear/budget { Budget }
import ./book { Book, Flow, numbers_below }
import ./draft { Run }
import ./greedy

// Puts the items in the order that the greedy plan obtains them. A recipe on a circle loses what it
// gains of items that come no later than its inputs, unless these runs use it. The numbers stay the
// same, and any plan for the result is one for the book. Returns none if there's no circle.
pub fn straightened(book: Book, runs: [Run], edit budget: Budget) -> Book? {
  budget.spend(book.sweep() / 2)

  kept = Set.of(draft.recipes_of(runs))
  all = numbers_below(book.recipes.size)
  cut = on_circles(book, all).filter(number => not kept.has(number))
  if cut.is_empty() { return none }
  budget.spend(book.sweep())

  var places = List.filled(book.items.size, Int.max_value()), result = copy book
  for place, item in greedy.obtained_items(book) { places[item] = place }

  // These could make up a free circle, whether or not their gains are counted.
  risky = Set.of(on_circles(book, all.filter(number => book.recipes[number].is_costless)))
  for number in cut {
    edit flows = result.recipes[number].flows
    forward = forward_flows(flows, places)
    flows = if risky.has(number) and forward != flows { [] } else { forward }
  }

  result
}

// Those of these recipes that, between them, gain something that leads back to their inputs.
fn on_circles(book: Book, chosen: [Size]) -> List<Size> {
  labels = book.components(chosen, flow => flow.needs > 0, flow => flow.gain() > 0).labels
  numbers_below(chosen.size)
    .filter(at => {
      label = labels[book.items.size + at]
      book.recipes[chosen[at]].flows.any(flow => flow.gain() > 0 and labels[flow.item] == label)
    })
    .map(at => chosen[at])
}

fn forward_flows(flows: [Flow], places: [Int]) -> List<Flow> {
  last_input = flows.filter(flow => flow.needs > 0).map(flow => places[flow.item]).max() else -1
  flows
    .map(flow => {
      is_forward = places[flow.item] > last_input
      Flow { ..flow, gives: if is_forward { flow.gives } else { min(flow.gives, flow.needs) } }
    })
    .filter(flow => flow.needs > 0 or flow.gives > 0)
}
