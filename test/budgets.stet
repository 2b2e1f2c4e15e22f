// Plans hard requests whose recipes have thousands of byproducts. The default budget has to stop
// each in good time, so no part of the search may go through a recipe without being charged for it.
// The same goes for both questions, with the shops open and with them shut.

import makeorbuy { Recipe, Request, fill, lack, plan }
import tasks
import ../bench/factories { factory }
import ../bench/orders { order_of }
import ../bench/samples { cakes }

const million = 1_000_000

// Its plan has millions of steps.
const long = cakes(million)

// Melting first gets stuck, so its batches are put in order one by one.
const slow_to_order = Request(
  recipes: [
    Recipe("melt", [("coin", 1)], [("ore", 1), ("slag", 1)], cost: 1),
    Recipe("show", [("coin", million)], [("coin", million), ("fame", 1)], cost: 1),
    Recipe("mint", [("ore", million), ("fame", 1)], [("coin", 1)], cost: 1),
  ],
  wants: [("coin", 1), ("slag", million)],
  stock: [("coin", million)],
)

fn widened(take request: Request, width: Int) -> Request {
  for edit recipe in request.recipes {
    for at in 0..width { recipe.outputs["scrap {at}"] = 1 }
  }

  request
}

fn with_shops_shut(take request: Request) -> Request {
  for item, _ in request.prices { request.stock[item] = million }
  Request { ..request, prices: Map() }
}

fn main() {
  for request in [long, slow_to_order]
      + List.filled_by(3, seed => factory(5 + seed, 30, million, tool_count: 5)) {
    for width in [0, 300, 10_000] {
      wide = widened(request, width)
      tasks.isolated(limits: tasks.Limits { cpu: :total(15s) }, () => {
        _ = plan(wide) catch :out_of_budget {}
      })

      // There are four of these, so they're narrower.
      narrower = widened(request, width / 5)
      for asked in [narrower, with_shops_shut(narrower)] {
        tasks.isolated(limits: tasks.Limits { cpu: :total(15s) }, () => {
          _ = fill(order_of(asked))
        })

        tasks.isolated(limits: tasks.Limits { cpu: :total(15s) }, () => { _ = lack(asked) })
      }
    }
  }
}
