// When a cheaper plan has too many steps for the budget, the search goes on to shorter ones.

import makeorbuy { Quantity, Recipe, Request, plan }
import random { Rng }
import ./worlds { up_to }

fn pipes(wanted: Quantity) -> Request {
  recipes = [
    Recipe("smelt", [("ore", 8)], [("iron", 1)], cost: 1),
    Recipe("sort", [("scrap", 2)], [("iron", 1), ("ore", 2)], cost: 1),
    Recipe("shred", [("pipe", 4)], [("scrap", 12)], cost: 1),
    Recipe("cast", [("scrap", 1), ("iron", 12), ("ore", 4)], [("pipe", 8)], cost: 1),
  ]

  Request(recipes, [("pipe", wanted)], [("pipe", 100)], [("ore", 9 * wanted)])
}

test "pipes are still made when the cheapest plan for them is too long" {
  set_time_limit(120s)

  expect plan(pipes(100_000)).cost <= 3_217_750
}

test "a tenth as many still get the cheapest plan" {
  set_time_limit(120s)

  found = plan(pipes(10_000))
  expect found.cost == 57_841 and found.is_finished
}

// Adds a circle that makes one cake at a time, and has just the buckets for that.
fn with_slow_circle(take request: Request, name: Str, cost: Int, edit rng: Rng) -> Request {
  (bucket, milk, count) = ("{name} bucket", "{name} milk", up_to(edit rng, 5))
  request.recipes.push(Recipe(name, [(bucket, 1)], [(milk, 1)]))
  request.recipes.push(Recipe(name, [(milk, count)], [("cake", 1), (bucket, count)], cost))
  request.stock[bucket] = count
  request
}

// Has ways to make a million cakes from stock that may run out, which the greedy plan passes over.
fn bakery(edit rng: Rng) -> Request {
  var request = Request([], [("cake", 1_000_000)], [("cake", 1000)])
  for way in 0..up_to(edit rng, 3) {
    (mix, cakes) = ("mix {way}", up_to(edit rng, 5))
    cost = cakes * (10 + rng.below(90))
    request.recipes.push(Recipe(mix, [(mix, up_to(edit rng, 5))], [("cake", cakes)], cost))
    request.stock[mix] = up_to(edit rng, 1_000_000)
  }

  request
}

test "adding cheap circles that are out of reach never makes a plan dearer" {
  set_time_limit(120s)

  var rng = random.new(1)
  for _ in 0..100 {
    var request = bakery(edit rng)
    short = plan(request, budget: 100_000)
    for circle in 0..up_to(edit rng, 3) {
      request = with_slow_circle(request, "circle {circle}", up_to(edit rng, 9), edit rng)
    }

    expect short.is_finished and plan(request, budget: 3_000_000).cost <= short.cost
  }
}
