// When a cheaper plan has too many steps for the budget, the search goes on to shorter ones.

import makeorbuy { Quantity, Recipe, Request, plan }

fn pipes(wanted: Quantity) -> Request {
  recipes = [
    Recipe("smelt", [("ore", 8)], [("iron", 1)], cost: 1),
    Recipe("sort", [("scrap", 2)], [("iron", 1), ("ore", 2)], cost: 1),
    Recipe("shred", [("pipe", 4)], [("scrap", 12)], cost: 1),
    Recipe("cast", [("scrap", 1), ("iron", 12), ("ore", 4)], [("pipe", 8)], cost: 1),
  ]

  Request(recipes, [("pipe", wanted)], [("pipe", 100)], [("ore", 9 * wanted)])
}

test "pipes are still made when the cheapest plan for them is too long" {
  set_time_limit(120s)

  expect plan(pipes(100_000)).cost <= 3_217_750
}

test "a tenth as many still get the cheapest plan" {
  set_time_limit(120s)

  found = plan(pipes(10_000))
  expect found.cost == 57_841 and found.is_finished
}
