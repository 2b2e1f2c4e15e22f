// Asks both questions of books of 80,000 recipes. Each has to stop in good time, with an answer
// that's of use.

import makeorbuy { Line, Request, fill, items, lack }
import tasks
import ../bench/additions { with_three_gems }
import ../bench/orders { order_of }
import ../bench/workshops { Workshop }

const limits = tasks.Limits { cpu: :total(20s), memory: 2 << 30 }

fn main() {
  var request =
    with_three_gems(Workshop { recipe_count: 80_000, most_wanted: 3, choice: :thriftiest }.draw(1))
  order = order_of(request, first: [Line("ring", 1000)])
  amounts = tasks.isolated(limits: limits, () => fill(order).amounts)
  if amounts[0] != 3 or amounts[1..] != request.wants.values() {
    panic("the rings spoiled the order")
  }

  request.wants["ring"] = 4
  if tasks.isolated(limits: limits, () => lack(request).items) != items([("gem", 1)]) {
    panic("one gem is all that's lacking")
  }

  made = Set.of(request.recipes.flat_map(recipe => recipe.outputs.keys()))
  bare = Request { ..request, stock: Map() }
  if tasks.isolated(limits: limits, () => lack(bare).items).any((item, _) => made.has(item)) {
    panic("the wants weren't traced back to raw items")
  }
}
