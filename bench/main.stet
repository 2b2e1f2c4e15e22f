// Times the planner on made-up factories, and compares its plans with the greedy ones.

import makeorbuy { plan }
import ./factories { factory }

fn main() {
  for item_count in [30, 100, 300, 1000, 3000, 50_000] {
    for wanted in [1, 1000] {
      request = factory(1, item_count, wanted, tool_count: 5)
      greedy = plan(request, budget: 0)
      start = Clock.monotonic()
      found = plan(request)
      ending = if found.is_finished { "finished" } else { "unfinished" }
      Console.print(
        "{request.recipes.size} recipes, {wanted} of each want: {greedy.cost} -> {found.cost}, {found.steps.size} steps, {ending} in {(Clock.monotonic() - start).ms()} ms"
      )
    }
  }
}
