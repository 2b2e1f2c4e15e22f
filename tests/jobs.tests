// A small job is planned as cheaply in a large order that shares none of its items as it is alone.

import makeorbuy { Quantity, Recipe, Request, fill, lack, plan }
import ../bench/games { order_of, with_parts }

fn expect_cost(request: Request, cost: Int) {
  expect plan(request).cost == cost
  expect fill(order_of(request)).plan.cost == cost
  expect lack(request).plan.cost == cost
}

fn rings(gold: Quantity) -> Request {
  recipes = ["gold", "platinum"].map(metal => Recipe(metal, [(metal, 1)], [("ring", 1)], cost: 1))
  Request(recipes, [("ring", 10)], [("platinum", 100_000)], [("gold", gold)])
}

test "rings are made from my gold, though they're ordered with 2,500 parts" {
  set_time_limit(120s)

  expect_cost(with_parts(rings(gold: 100)), 150_010)
  expect_cost(with_parts(rings(gold: 4)), 750_010)
}

test "nor does such an order buy a press to save 1" {
  set_time_limit(120s)

  recipes = [
    Recipe("press", [("wire", 1), ("press", 1)], [("pin", 1), ("press", 1)], cost: 1),
    Recipe("by hand", [("wire", 1)], [("pin", 1)], cost: 2),
  ]

  pin = Request(recipes, [("pin", 1)], [("wire", 1), ("press", 10_000_000)])
  expect_cost(with_parts(pin), 150_003)
}
