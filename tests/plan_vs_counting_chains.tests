// Compares the planner with counting batches, on long chains of intermediate items. The oracle goes
// one batch at a time, so it can't get this far.

import makeorbuy { Cost, Items, Recipe, Request }
import random { Rng }
import ./support/oracle { Tally, Truth, amount, is_within, truth_of }
import ./support/worlds { name, up_to }

const mold = "mold"

// Each item is made from the one before it, in one or two ways. A recipe may also take an earlier
// item, need a mold for each piece, or give some of the next item too. There are no other circles
// than the molds'.
fn chain(edit rng: Rng, length: Int, most_in_batch: Int, most_wanted: Int) -> Request {
  var request = Request { wants: Items() }
  request.wants[name(length)] = up_to(edit rng, most_wanted)
  request.wants[name(rng.below(length))] = rng.below(most_wanted)
  request.prices[mold] = up_to(edit rng, 20 * most_wanted / most_in_batch)
  if rng.below(2) == 0 {
    request.prices[name(0)] = up_to(edit rng, 5)
  } else {
    request.stock[name(0)] = up_to(edit rng, 3 * most_wanted)
  }

  for item in 1..=length {
    if rng.below(8) == 0 { request.prices[name(item)] = up_to(edit rng, 40 * item) }
    if rng.below(4) == 0 { request.stock[name(item)] = up_to(edit rng, most_in_batch) }
    for _ in 0..up_to(edit rng, 2) {
      size = up_to(edit rng, most_in_batch)
      var recipe = Recipe("", [], [(name(item), size)], up_to(edit rng, 3 * size))
      recipe.inputs[name(item - 1)] = size / 3 + up_to(edit rng, size)
      match rng.below(8) {
        0 if item > 1 => recipe.inputs[name(item - 2)] = up_to(edit rng, size)
        1 if item < length => recipe.outputs[name(item + 1)] = up_to(edit rng, size)
        2 => (recipe.inputs[mold], recipe.outputs[mold]) = (size, size)
        else => {}
      }

      request.recipes.push(recipe)
    }
  }

  request
}

// Goes from the last recipe to the first, and tries every number of batches that still adds to
// what's lacking. For each list of what has to be on hand, it keeps the least cost of getting
// there.
fn truth_by_counting(request: Request) -> Truth {
  names = oracle.item_names(request)
  stock = names.map(item => amount(request.stock, item))
  prices = names.map(item => request.prices.get(item))

  var costs = Map.of_pairs([(names.map(item => amount(request.wants, item)), 0)])
  for at, recipe in reverse request.recipes {
    flows = names.map(item => (amount(recipe.inputs, item), amount(recipe.outputs, item)))
    is_open = names.map(item => {
      request.recipes[..at].any(earlier => earlier.inputs.has(item) or earlier.outputs.has(item))
    })

    var next = Map<List<Int>, Int>()
    for later_needs, later_cost in costs {
      var needs = copy later_needs, cost = later_cost
      loop {
        if shop(needs, is_open, stock, prices) is some((rest, shopping)) {
          next[rest] = min(cost + shopping, next.get(rest) else Int.max_value())
        }

        var is_useful = false
        for item, (takes, gives) in flows {
          if gives > takes and needs[item] > 0 { is_useful = true }
          needs[item] = max(needs[item] - gives, 0) + takes
        }

        if not is_useful { break }
        cost += recipe.cost
      }
    }

    costs = unbeaten(next)
  }

  :least(costs.values().min() else return :impossible)
}

// Leaves out each list that needs no less of anything than a cheaper one.
fn unbeaten(costs: Map<List<Int>, Int>) -> Map<List<Int>, Int> {
  var kept = List<List<Int>>()
  for entry in costs.entry_list().sorted_by(entry => (entry.value, entry.key.sum())) {
    if kept.find_last_where(other => is_within(other, entry.key)) is none { kept.push(entry.key) }
  }

  Map.of(kept, needs => (needs, costs[needs]))
}

// Buys the items that no earlier recipe touches. Returns the remaining needs, and the cost.
fn shop(needs: [Int], is_open: [Bool], stock: [Int], prices: [Cost?]) -> (List<Int>, Int)? {
  var rest = copy needs, cost = 0
  for item, needed in needs {
    if is_open[item] { continue }
    if needed > stock[item] { cost += (needed - stock[item]) * try prices[item] }
    rest[item] = 0
  }

  (rest, cost)
}

test "counting agrees with the oracle on short chains" {
  var rng = random.new(1)
  for _ in 0..300 {
    request = chain(edit rng, length: 3, most_in_batch: 3, most_wanted: 4)
    expect truth_by_counting(request) == truth_of(request)
  }
}

fn tally_of(count: Int, length: Int, most_in_batch: Int, most_wanted: Int) -> Tally {
  var rng = random.new(1), tally = Tally {}
  for _ in 0..count {
    request = chain(edit rng, length, most_in_batch, most_wanted)
    tally.compare(request, truth_by_counting(request))
  }

  tally
}

test "plan agrees with counting batches for a chain of fifteen" {
  set_time_limit(120s)

  tally = tally_of(200, length: 15, most_in_batch: 4, most_wanted: 10)
  expect tally.cheapest > 170 and tally.impossible > 2 and tally.interim > 200
}

test "plan agrees with counting batches for a chain of eight, in batches of dozens" {
  set_time_limit(120s)

  tally = tally_of(200, length: 8, most_in_batch: 48, most_wanted: 150)
  expect tally.cheapest > 170 and tally.impossible > 2 and tally.interim > 200
}
