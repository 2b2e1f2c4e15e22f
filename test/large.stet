// Plans a factory of some 80,000 recipes, and a job whose cheapest plan has billions of steps.
// Both have to stop at the default budget, with a plan.

import makeorbuy { Recipe, Request, plan }
import ../bench/factories { factory }

fn main() -> u8 {
  cakes = Request(
    recipes: [
      Recipe("milk", [("bucket", 1)], [("milk", 1)], cost: 1),
      Recipe("bake", [("milk", 3)], [("cake", 1), ("bucket", 3)], cost: 1),
    ],
    wants: [("cake", 1_000_000_000)],
    prices: [("bucket", 5)],
  )

  for request in [factory(1, 50_000, 1000, tool_count: 5), cakes] {
    found = plan(request)
    Console.print("{request.recipes.size} recipes: {found.steps.size} steps cost {found.cost}")
    if found.is_finished { return 1 }
  }

  0
}
