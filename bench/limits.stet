// Counts how many of 20 made-up books get a plan at the default budget, when nothing is sold. This
// is the table in README.md, and it takes about ten minutes.

import makeorbuy { plan }
import ./workshops { Choice, Workshop }

fn main() {
  for choice in Choice.all {
    for spare_percent in [20, 10, 0] {
      counts = [200, 400, 800, 5000, 80_000].map(recipe_count => {
        workshop = Workshop { recipe_count, most_wanted: 3, choice, spare_percent }
        List.filled_by(20, seed => has_plan(workshop.draw(seed))).count(found => found)
      })

      Console.print("{choice.name} recipes, {spare_percent}% to spare: {counts}")
    }
  }
}

fn has_plan(request: makeorbuy.Request) -> Bool {
  _ = plan(request) catch :out_of_budget { return false }
  true
}
