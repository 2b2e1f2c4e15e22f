// Looks for plans of a few steps, each of any number of batches. That reaches the huge plans that
// the oracle can't. It may miss a plan, but all of its own are real.

import makeorbuy { Request }
import ./oracle { allowed_sets, amount, item_names, shopping_cost }

const most = i128(Int.max_value())

// The last steps of a plan: what they need on hand, what they add to each item, and their cost.
data Ending { needs: List<i128>, made: List<i128>, cost: i128 }

// The least cost among the plans that it finds. Only those count whose cost fits in an Int, as does
// each item's total of stock, purchases and gains.
pub fn least_cost(request: Request) -> Int? {
  names = item_names(request)
  needs = names.map(name => i128(amount(request.wants, name)))
  wants = Ending { needs, made: names.map(_ => i128(0)), cost: 0 }
  allowed_sets(request.recipes)
    .filter_map(recipes => least_with(Request { ..request, recipes }, names, wants, 3))
    .min()
}

fn least_with(request: Request, names: [Text], ending: Ending, steps_left: Int) -> Int? {
  if ending.cost > most or (ending.needs + ending.made).any(count => count > most) { return none }

  var costs = List<Int>()
  if cost_with_shopping(request, names, ending) is some(cost) { costs.push(cost) }
  if steps_left == 0 { return costs.min() }

  for recipe in request.recipes {
    flows = names.map(name => (amount(recipe.inputs, name), amount(recipe.outputs, name)))

    // For each item that's lacking, it tries enough batches to cover it, and one fewer.
    var counts = Set<i128>()
    for item, (takes, gives) in flows {
      lack = ending.needs[item] - amount(request.stock, names[item])
      if lack <= 0 or gives <= takes { continue }
      counts.extend([1, (lack - 1) / (gives - takes), (lack - 1) / (gives - takes) + 1])
    }

    for batches in counts {
      if batches == 0 { continue }
      var longer = Ending { ..ending, cost: ending.cost + batches * recipe.cost }
      for item, (takes, gives) in flows {
        gain = batches * (gives - takes)
        longer.needs[item] = max(max(ending.needs[item], gives) - gain, takes)
        longer.made[item] += max(gain, 0)
      }

      if least_with(request, names, longer, steps_left - 1) is some(cost) { costs.push(cost) }
    }
  }

  costs.min()
}

fn cost_with_shopping(request: Request, names: [Text], ending: Ending) -> Int? {
  for item, name in names {
    start = max(ending.needs[item], amount(request.stock, name))
    if start + ending.made[item] > most { return none }
  }

  Int.of(ending.cost + try shopping_cost(request, names, ending.needs))
}
