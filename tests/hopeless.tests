// A line for something that can't be had gets 0, and makes no difference to the rest.

import makeorbuy { Line, Order, Recipe, fill }

test "a line for the moon doesn't spoil an order from a deep book" {
  set_time_limit(120s)

  var order = Order([Recipe("", [("item 0", 1)], [("item 1", 1)], cost: 1)], [], [("item 0", 1)])
  for k in 2..=80 {
    order.recipes.push(Recipe("", [("item {k - 1}", 1), ("item {k - 2}", 1)], [("item {k}", 2)], 1))
  }

  for k in reverse 1..=80 { order.lines.push(Line("item {k}", 10_000)) }
  place = each(0, 80)
  order.lines.insert(place, Line("moon", 1))

  filled = fill(order)
  expect filled.amounts[place] == 0 and filled.amounts.sum() == 800_000
  expect filled.plan.cost == 11_957_560 and filled.plan.is_finished
}
