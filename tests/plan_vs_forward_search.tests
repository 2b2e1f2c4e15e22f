// Compares the planner with trying everything, in worlds of three items.

import makeorbuy { Plan, Recipe, Request, plan }
import random
import ./support/oracle { Tally, truth_of }

const names: List<Text> = ["a", "b", "c"]

// The model never holds more than this of an item. So it may miss a plan, but all of its own are
// real.
const most_held = 10

type Few = Int where 0 <= it <= 3
type Counts = [Few; 3]

data Rule { inputs: Counts, outputs: Counts, cost: Few }
data World { rules: [Rule?; 4], prices: [Few?; 3], stock: Counts, wants: Counts }

fn World.all_rules(self) -> List<Rule> { @rules.filter_map(rule => rule) }

fn named(counts: Counts) -> makeorbuy.Items {
  Map.of_pairs(List.filled_by(3, item => (names[item], makeorbuy.Quantity(counts[item]))))
}

fn Rule.recipe(self) -> Recipe {
  Recipe { name: "", inputs: named(@inputs), outputs: named(@outputs), cost: @cost }
}

fn World.request(self) -> Request {
  recipes = @all_rules().map(rule => rule.recipe())
  var request = Request { recipes, stock: named(@stock), wants: named(@wants) }
  for item, price in @prices {
    if price is some(few) { request.prices[names[item]] = 3 * few }
  }

  request
}

fn after_batch(held: [Int; 3], rule: Rule) -> [Int; 3]? {
  var next = held
  for item in 0..3 {
    if held[item] < rule.inputs[item] { return none }
    next[item] = held[item] - rule.inputs[item] + rule.outputs[item]
  }

  next
}

// Dijkstra's algorithm, where a move is one purchase or one batch.
fn World.least_cost(self, rules: [Rule]) -> Int? {
  var queue = Heap<(Int, [Int; 3])>(), seen = Set<[Int; 3]>()
  queue.push((0, [@stock[0], @stock[1], @stock[2]]), (a, b) => a.0 < b.0)
  while queue.pop((a, b) => a.0 < b.0) is some((cost, held)) {
    if seen.has(held) or held.any(count => count > most_held) { continue }
    seen.add(held)
    if [0, 1, 2].all(item => held[item] >= @wants[item]) { return cost }

    for rule in rules {
      if after_batch(held, rule) is some(next) {
        queue.push((cost + rule.cost, next), (a, b) => a.0 < b.0)
      }
    }

    for item, price in @prices {
      var next = held
      next[item] += 1
      if price is some(few) { queue.push((cost + 3 * few, next), (a, b) => a.0 < b.0) }
    }
  }

  none
}

fn gains_from_nothing(rules: [Rule]) -> Bool {
  oracle.gains_from_nothing(rules.map(rule => rule.recipe()))
}

fn World.least_honest_cost(self) -> Int? {
  rules = @all_rules()
  if not gains_from_nothing(rules) { return @least_cost(rules) }

  var subsets: List<List<Rule>> = [[]]
  for rule in rules { subsets.append(subsets.map(subset => subset + [rule])) }
  subsets
    .filter(subset => not gains_from_nothing(subset))
    .filter_map(subset => @least_cost(subset))
    .min()
}

// Follows the plan one batch at a time.
fn World.expect_sound(self, found: Plan) {
  var held = [0; 3], cost = 0
  for item, name in names {
    bought = Int(found.shopping_list.get(name) else 0)
    held[item] = bought + @stock[item]
    if bought > 0 {
      cost += bought * 3 * (@prices[item] else panic("it isn't sold"))
    }
  }

  for step in found.steps {
    rule = @all_rules()[step.recipe]
    for _ in 0..step.batches {
      held = after_batch(held, rule) else panic("the stock went below zero")
      cost += rule.cost
    }
  }

  expect not gains_from_nothing(found.steps.map(step => @all_rules()[step.recipe]))
  expect found.cost == cost
  for item, name in names {
    expect held[item] - @wants[item] == (found.leftovers.get(name) else 0)
  }
}

// Returns whether the search finished.
fn World.expect_agreement(self) -> Bool {
  least = @least_honest_cost()
  found = plan(@request(), budget: 300_000) catch e {
    expect e is :out_of_budget or (e is :impossible and least is none)
    return e is :impossible
  }

  @expect_sound(found)
  if found.is_finished and least is some(cost) { expect found.cost <= cost }
  found.is_finished
}

test "no plan is cheaper than that of a finished search" (world: World) {
  _ = world.expect_agreement()
}

fn random_counts(edit rng: random.Rng) -> Counts {
  var counts: Counts = [0; 3]
  for edit count in counts {
    count = if rng.below(2) == 0 { 0 } else { 1 + rng.below(3) }
  }

  counts
}

// Most of these have circles, since every recipe has an input.
fn random_world(edit rng: random.Rng) -> World {
  var world = World {
    rules: [none; 4],
    prices: [none; 3],
    stock: random_counts(edit rng),
    wants: random_counts(edit rng),
  }

  for edit rule in world.rules {
    var inputs = random_counts(edit rng)
    inputs[rng.below(3)] = 1 + rng.below(3)
    rule = Rule { inputs, outputs: random_counts(edit rng), cost: rng.below(3) }
  }

  for edit price in world.prices {
    if rng.below(3) == 0 { price = 1 + rng.below(3) }
  }

  world
}

test "plan agrees with the forward search in tangled worlds, and nearly always finishes" {
  set_time_limit(120s)

  var rng = random.new(1), unfinished = 0
  for _ in 0..3000 {
    if not random_world(edit rng).expect_agreement() { unfinished += 1 }
  }

  expect unfinished <= 10
}

test "the oracle, which searches backward, agrees with the forward search" {
  set_time_limit(120s)

  var rng = random.new(3), same = 0
  for _ in 0..1000 {
    world = random_world(edit rng)
    truth = truth_of(world.request())
    if world.least_honest_cost() is some(cost) {
      // The oracle may do better, by holding more than the model can.
      expect truth is :least(least) and least <= cost
      if truth == :least(cost) { same += 1 }
    } else if truth is :impossible {
      same += 1
    }
  }

  expect same >= 995
}

test "plan agrees with the oracle at every budget, in worlds of three items" (world: World) {
  var tally = Tally {}
  tally.compare(world.request(), truth_of(world.request()))
}

test "plan agrees with the oracle at every budget in tangled worlds" {
  set_time_limit(120s)

  var rng = random.new(4), tally = Tally {}
  for _ in 0..1000 {
    request = random_world(edit rng).request()
    tally.compare(request, truth_of(request))
  }

  expect tally.unknown == 0 and tally.unfinished <= 3
  expect tally.cheapest > 500 and tally.impossible > 300 and tally.interim > 20
}
