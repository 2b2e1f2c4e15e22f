// A line for something that can't be had gets 0, and makes no difference to the rest.

import makeorbuy { Line, Order, Recipe, fill, items }
import random
import ../bench/factories { factory }
import ../bench/orders { order_of }
import ../bench/workshops { Workshop }
import ./support/answers { summary }
import ./support/worlds { draw_order, up_to }

test "a line gets 0 if its recipes lead back to something that can't be had" {
  recipes = [
    Recipe("saw", [("log", 1)], [("plank", 4)], cost: 1),
    Recipe("cut", [("moonrock", 1)], [("gem", 1)], cost: 1),
    Recipe("wand", [("plank", 1), ("gem", 1)], [("wand", 1)], cost: 1),
  ]

  filled = fill(Order(recipes, [Line("wand", 2), Line("plank", 6)], [("log", 8)]))
  expect filled.amounts == [0, 6] and summary(filled.plan) == "buy 2 log, saw x2"
  expect filled.plan.leftovers == items([("plank", 2)])
  expect filled.plan.cost == 18 and filled.plan.is_finished
}

test "a line for the moon doesn't spoil an order from a deep book" {
  set_time_limit(120s)

  var order = Order([Recipe("", [("item 0", 1)], [("item 1", 1)], cost: 1)], [], [("item 0", 1)])
  for k in 2..=80 {
    order.recipes.push(Recipe("", [("item {k - 1}", 1), ("item {k - 2}", 1)], [("item {k}", 2)], 1))
  }

  for k in reverse 1..=80 { order.lines.push(Line("item {k}", 10_000)) }
  place = each(0, 80)
  order.lines.insert(place, Line("moon", 1))

  filled = fill(order)
  expect filled.amounts[place] == 0 and filled.amounts.sum() == 800_000
  expect filled.plan.cost == 11_957_560 and filled.plan.is_finished
}

test "any order gets the same answer with hopeless lines as without them" (seed: u32) {
  set_time_limit(120s)

  var rng = random.new(seed)
  scarce = Workshop { recipe_count: 60, most_wanted: 1000, choice: :drawn, spare_percent: -25 }
  order = each(
    draw_order(worlds.small_shapes[rng.below(3)], edit rng),
    order_of(factory(seed, 40, 1000, tool_count: 2)),
    order_of(scarce.draw(seed)),
  )

  var longer = copy order, places = List<Size>()
  for _ in 0..up_to(edit rng, 3) {
    place = rng.below(longer.lines.size + 1)
    longer.lines.insert(place, Line("moon {rng.below(2)}", up_to(edit rng, 9), rng.below(2) == 0))
    places.push(place)
  }

  for budget in [0, 3000, 300_000] {
    var expected = fill(order, budget)
    for place in places { expected.amounts.insert(place, 0) }
    expect fill(longer, budget) == expected
  }
}
