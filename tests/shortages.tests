// When the stock for one way of making an item runs out, the planner has to go on to its other
// ways.

import makeorbuy { Quantity, Recipe, Request, items, plan }
import ./helpers { summary }

fn handles(wanted: Quantity, steel: Quantity = 0) -> Request {
  recipes = [
    Recipe("oak", [("oak", 1), ("steel", steel)], [("handle", 1)], cost: 1),
    Recipe("ash", [("ash", 1), ("steel", steel)], [("handle", 1)], cost: 2),
  ]

  Request(recipes, [("handle", wanted)], stock: [("oak", 3), ("ash", 10)])
}

// By themselves, they cost 150,000 at the least.
fn with_parts(take request: Request) -> Request {
  (request.prices["steel"], request.prices["brass"]) = (7, 9)
  for at in 0..2500 {
    part = "part {at}"
    request.recipes.push(Recipe("of steel", [("steel", 3)], [(part, 2)], cost: 1))
    request.recipes.push(Recipe("of brass", [("brass", 2)], [(part, 3)], cost: 2))
    request.wants[part] = 7
  }

  request
}

test "handles are made of ash once the oak runs out" {
  expect 7 <= plan(handles(5), budget: 0).cost <= 10

  found = plan(handles(5))
  expect summary(found) is "oak x3, ash x2" | "ash x2, oak x3"
  expect found.cost == 7 and found.leftovers == items([("ash", 8)]) and found.is_finished
}

test "more handles than there's wood for are impossible" {
  expect plan(handles(14)) fails :impossible
}

test "one small shortage doesn't lose a whole order" {
  set_time_limit(120s)

  expect 150_007 <= plan(with_parts(handles(5))).cost <= 150_010
}

test "nor does one whose recipes share an input with the rest" {
  set_time_limit(120s)

  expect 150_042 <= plan(with_parts(handles(5, steel: 1))).cost <= 150_045
}
