// Plans books of 80,000 recipes in which nothing is sold. The one with enough stock has to get a
// plan. The other has none, and looking for one has to stop when the budget is spent.

import makeorbuy { plan }
import tasks
import ../bench/workshops { Workshop }

fn main() {
  workshop = Workshop { recipe_count: 80_000, most_wanted: 10, choice: :drawn }
  Console.print("{plan(workshop.draw(1)).steps.size} steps")

  // An auction that paid no heed to the budget would take about ten seconds.
  hopeless = Workshop { ..workshop, spare_percent: -90 }.draw(1)
  tasks.isolated(limits: tasks.Limits { cpu: :total(5s) }, () => {
    _ = plan(hopeless, budget: 0) catch :out_of_budget { return }
    panic("a tenth of the stock was enough")
  })
}
