// Plans a factory of some 80,000 recipes, and a job whose cheapest plan has billions of steps.
// Both have to stop at the default budget, with a plan.

import makeorbuy { Request, plan }
import ../bench/factories { factory }
import ../bench/samples { cakes }

fn main() -> u8 {
  bakery = Request { ..cakes(1_000_000_000), prices: Map.of_pairs([("bucket", 5)]), stock: Map() }

  for request in [factory(1, 50_000, 1000, tool_count: 5), bakery] {
    found = plan(request)
    Console.print("{request.recipes.size} recipes: {found.steps.size} steps cost {found.cost}")
    if found.is_finished { return 1 }
  }

  0
}
