// When the stock for one way of making an item runs out, the planner has to go on to its other
// ways.

import makeorbuy { Quantity, Recipe, Request, items, plan }
import random { Rng }
import ../bench/additions { with_parts }
import ../bench/factories { factory }
import ../bench/samples { handles }
import ./support/answers { summary }
import ./support/oracle
import ./support/worlds { up_to }

test "handles are made of ash once the oak runs out" {
  expect 7 <= plan(handles(5), budget: 0).cost <= 10

  found = plan(handles(5))
  expect summary(found) is "oak x3, ash x2" | "ash x2, oak x3"
  expect found.cost == 7 and found.leftovers == items([("ash", 8)]) and found.is_finished
}

test "more handles than there's wood for are impossible" {
  expect plan(handles(14)) fails :impossible
}

test "one small shortage doesn't lose a whole order" {
  set_time_limit(120s)

  expect 150_007 <= plan(with_parts(handles(5))).cost <= 150_010
}

test "a small shortage whose recipes share an input with the rest doesn't lose a whole order" {
  set_time_limit(120s)

  expect 150_042 <= plan(with_parts(handles(5, steel: 1))).cost <= 150_045
}

// Adds a want that has two to four ways, each a chain of recipes from a wood of its own. There's
// just enough stock for the batches that are drawn, and the want is all that they give.
fn add_scarce_want(edit request: Request, name: Str, most_batches: Int, edit rng: Rng) {
  for way in 0..2 + rng.below(3) {
    var made: Text = name, lack = 0
    for depth in 0..up_to(edit rng, 3) {
      (input, needs, gives) = ("{name} {way}/{depth}", up_to(edit rng, 5), up_to(edit rng, 5))
      request.recipes.push(Recipe("", [(input, needs)], [(made, gives)], rng.below(10)))
      if depth == 0 {
        lack = gives * up_to(edit rng, most_batches)
        request.wants.get_or_insert(name, 0) += lack
      }

      (made, lack) = (input, lack.ceil_div(gives) * needs)
    }

    request.stock[made] = lack
  }
}

test "every way of making an item is used if need be, even with a budget of 0" {
  var rng = random.new(1)
  most_batches = each(3, 1000, 1_000_000_000)
  for _ in 0..1000 {
    var request = Request([], [])
    add_scarce_want(edit request, "handle", most_batches, edit rng)
    oracle.expect_sound(request, plan(request, budget: 0))
  }
}

test "shortages neither lose a large order nor make the rest of it dearer" {
  set_time_limit(120s)

  var rng = random.new(1), scarce = Request([], [])
  var order = factory(each(0..3), 3000, each(1, 1000), tool_count: 5)
  rest = plan(order, budget: 0).cost
  for at in 0..each(1, 200) {
    var same = copy rng
    add_scarce_want(edit scarce, "handle {at}", 1000, edit rng)
    add_scarce_want(edit order, "handle {at}", 1000, edit same)
  }

  expect plan(order, budget: 0).cost <= rest + plan(scarce, budget: 0).cost
}

test "a large order gets a plan even if all of its raw items are scarce" {
  set_time_limit(120s)

  var order = factory(each(0..3), 3000, each(1, 1000), tool_count: 5)
  for at in 0..600 {
    (raw, oak, ash) = ("item {at}", "oak {at}", "ash {at}")
    _ = order.prices.swap_remove(raw)
    order.recipes.push(Recipe("oak", [(oak, 1)], [(raw, 1)], cost: 1))
    order.recipes.push(Recipe("ash", [(ash, 1)], [(raw, 1)], cost: 2))
    (order.stock[oak], order.stock[ash]) = (3, 1_000_000_000)
  }

  expect plan(order, budget: 0).steps.any(step => step.name == "ash")
}

test "an item gets a plan that needs 500 of its 1,000 ways" {
  var request = Request([], [("coin", 1000)])
  for at in 0..1000 {
    request.recipes.push(Recipe("sell", [("trinket {at}", 1)], [("coin", 1)], cost: at))
    request.stock["trinket {at}"] = 2
  }

  expect plan(request).cost == 499 * 500
}

// Turning is cheaper than carving, but it needs a lathe, which has to be built of iron.
fn with_lathe(iron: Quantity, carvable: Int) -> Request {
  var request = Request(
    recipes: [Recipe("build", [("iron", 5)], [("lathe", 1)], cost: 1)],
    wants: [],
    stock: [("iron", iron), ("oak", 100)],
  )

  for at in 0..100 {
    leg = "leg {at}"
    request.wants[leg] = 1
    request.recipes.push(Recipe("turn", [("oak", 1), ("lathe", 1)], [(leg, 1), ("lathe", 1)], 1))
    if at < carvable {
      request.recipes.push(Recipe("carve", [("oak", 1)], [(leg, 1)], 3))
    }
  }

  request
}

test "a way is given up if the stock for its tool runs out" {
  expect plan(with_lathe(iron: 4, carvable: 100), budget: 0).cost == 300
}

test "a tool keeps its stock if some want has no way without it" {
  var request = with_lathe(iron: 5, carvable: 99)
  request.recipes.push(Recipe("iron hook", [("iron", 1)], [("hook", 1)], cost: 1))
  request.recipes.push(Recipe("tin hook", [("tin", 1)], [("hook", 1)], cost: 2))
  (request.stock["tin"], request.wants["hook"]) = (1, 1)
  expect plan(request, budget: 0).leftovers == items([("lathe", 1)])
}

test "the next way gets the tool that it needs" {
  var request = handles(5)
  (request.recipes[1].inputs["lathe"], request.recipes[1].outputs["lathe"]) = (1, 1)
  request.recipes.push(Recipe("build", [("iron", 5)], [("lathe", 1)], cost: 10))
  request.stock["iron"] = 5
  expect 17 <= plan(request, budget: 0).cost <= 20
}
