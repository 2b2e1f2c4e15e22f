// Asks both questions of 20 made-up books of each size, at the default budget. This is the table in
// README.md, and it takes about eight minutes.

import makeorbuy { Line, Request, fill, items, lack }
import ./additions { with_three_gems }
import ./orders { order_of }
import ./workshops { Workshop }

data Row {
  fills_finished: Int = 0,  // With three quarters of the stock that the known plan uses.
  lacks_finished: Int = 0,
  unspoiled: Int = 0,  // With a fifth to spare, and more rings wanted than there are gems.
  most_lines_lost: Int = 0,
  gem_only: Int = 0,
  traced: Int = 0,  // With no stock, the list is raw, and no longer than the known plan's.
}

fn Row.add(edit self, recipe_count: Size, seed: Int) {
  exact = Workshop { recipe_count, most_wanted: 3, choice: :thriftiest, spare_percent: 0 }
  short = Workshop { ..exact, spare_percent: -25 }.draw(seed)
  if fill(order_of(short)).plan.is_finished { @fills_finished += 1 }
  if lack(short).plan.is_finished { @lacks_finished += 1 }

  var request = with_three_gems(Workshop { ..exact, spare_percent: 20 }.draw(seed))
  amounts = fill(order_of(request, first: [Line("ring", 1000)])).amounts
  wanted = request.wants.values()
  lost = List.filled_by(wanted.size, at => amounts[at + 1] < wanted[at]).count(is_short => is_short)
  if lost == 0 and amounts[0] == 3 { @unspoiled += 1 }
  @most_lines_lost = max(@most_lines_lost, lost)

  request.wants["ring"] = 4
  request.stock["item 1"] += 1
  if lack(request).items == items([("gem", 1)]) { @gem_only += 1 }

  known = exact.draw(seed)
  made = Set.of(known.recipes.flat_map(recipe => recipe.outputs.keys()))
  list = lack(Request { ..known, stock: Map() }).items
  is_raw = list.all((item, _) => not made.has(item))
  if is_raw and list.values().sum() <= known.stock.values().sum() { @traced += 1 }
}

fn main() {
  for recipe_count in [Size(20), 40, 60, 100, 800, 5000, 20_000, 80_000] {
    var row = Row {}
    for seed in 0..20 { row.add(recipe_count, seed) }
    Console.print("{recipe_count} recipes: {row}")
  }
}
