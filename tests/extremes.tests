// The planner has to answer or refuse, and never panic, however large the numbers are.

import makeorbuy { Cost, Quantity, Recipe, Request, items, plan }
import random

const names: List<Text> = ["a", "b", "c", "d"]

const amounts: List<Int> = [
  0,
  1,
  1,
  2,
  3,
  1000,
  1 << 31,
  (1 << 32) + 1,
  1 << 62,
  Int.max_value() - 1,
  Int.max_value(),
]

fn some_items(edit rng: random.Rng) -> makeorbuy.Items {
  var chosen = makeorbuy.Items()
  for _ in 0..rng.below(4) {
    chosen[names[rng.below(4)]] = amounts[rng.below(amounts.size)]
  }

  chosen
}

test "huge numbers get a plan or a refusal" {
  set_time_limit(120s)

  var rng = random.new(2), plans = 0
  for _ in 0..3000 {
    var request = Request { stock: some_items(edit rng), wants: some_items(edit rng) }
    for item, price in some_items(edit rng) { request.prices[item] = Cost(price) }
    for _ in 0..rng.below(6) {
      (inputs, outputs) = (some_items(edit rng), some_items(edit rng))
      request.recipes.push(Recipe {
        name: "",
        inputs,
        outputs,
        cost: amounts[rng.below(amounts.size)],
      })
    }

    _ = plan(request, budget: 50_000) catch _ { continue }
    plans += 1
  }

  expect plans > 1000
}

test "any request gets a plan or a refusal" (request: Request) {
  _ = plan(request, budget: 50_000) catch _ { return }
}

test "a long chain of recipes doesn't need a deep stack" {
  recipes = List.filled_by(30_000, at => Recipe("step", [("{at}", 1)], [("{at + 1}", 1)], cost: 1))
  found = plan(Request(recipes, [("30000", 2)], [("0", 5)]), budget: 0)
  expect found.steps.size == 30_000 and found.cost == 60_010
}

test "many costless recipes that share a tool still get a first plan" {
  recipes = List.filled_by(
    2000,
    at => Recipe("step", [("{at}", 1), ("table", 1)], [("{at + 1}", 1), ("table", 1)]),
  )
  expect plan(Request(recipes, [("2000", 2)], [("0", 5), ("table", 7)]), budget: 0).cost == 17
}
