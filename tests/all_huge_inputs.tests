// The planner has to give the right answer, and never panic, however large the numbers are.

import makeorbuy { Cost, Effort, Line, Order, Quantity, Recipe, Request, fill, items, lack, plan }
import random
import sim
import tasks
import ../bench/orders { order_of, order_with_lines }
import ./support/answers { expect_sound_filling, expect_sound_list, summary }
import ./support/leaps
import ./support/oracle

const names: List<Text> = ["a", "b", "c", "d"]

const amounts: List<Int> = [
  0,
  1,
  1,
  2,
  3,
  1000,
  1 << 31,
  (1 << 32) + 1,
  1 << 62,
  Int.max_value() - 1,
  Int.max_value(),
]

fn some_items(edit rng: random.Rng) -> makeorbuy.Items {
  var chosen = makeorbuy.Items()
  for _ in 0..rng.below(4) {
    chosen[names[rng.below(4)]] = amounts[rng.below(amounts.size)]
  }

  chosen
}

fn huge_request(edit rng: random.Rng) -> Request {
  var request = Request { stock: some_items(edit rng), wants: some_items(edit rng) }
  for item, price in some_items(edit rng) { request.prices[item] = Cost(price) }
  for _ in 0..rng.below(6) {
    (inputs, outputs) = (some_items(edit rng), some_items(edit rng))
    request.recipes.push(Recipe {
      name: "",
      inputs,
      outputs,
      cost: amounts[rng.below(amounts.size)],
    })
  }

  request
}

// Compares the answer with the oracle's, and with the plans of a few huge steps. Returns what kind
// of answer it was, with a question mark if they couldn't settle the request.
fn checked_answer(request: Request) -> Text {
  truth = oracle.truth_of(request, most_needs: 60)
  fitting = leaps.least_cost(request)
  found = plan(request, budget: 50_000) catch e {
    expect e is :out_of_budget or fitting is none
    if e is :impossible { expect truth is not :least(_) }
    if e is :too_large { expect truth is not :impossible }
    return if truth is :unknown { "{e.name}?" } else { e.name }
  }

  oracle.expect_sound(request, found)
  expect truth is not :impossible
  if not found.is_finished { return "unfinished" }
  if fitting is some(cost) { expect found.cost <= cost }
  if truth is :least(cost) { expect found.cost == cost }
  if truth is :least(_) or fitting == found.cost { "finished" } else { "finished?" }
}

test "huge numbers get the right plan or the right refusal" {
  set_time_limit(120s)

  var rng = random.new(2), answers = Map<Text, Int>()
  for _ in 0..30_000 { answers.increment(checked_answer(huge_request(edit rng))) }

  expect answers["finished"] > 14_000
    and answers["impossible"] > 9000
    and answers["too_large"] > 2000
  expect answers["unfinished"] + answers["out_of_budget"] + answers["out_of_budget?"] < 400
}

test "any request gets a sound plan or a refusal" (request: Request) {
  oracle.expect_sound(request, plan(request, budget: 50_000) catch _ { return })
}

test "any request of up to five recipes gets the right answer" (request: Request) {
  _ = checked_answer(Request { ..request, recipes: request.recipes.first_items(5) })
}

test "a plan that fits is found, even if a cheaper one is too large" {
  recipes = [
    Recipe("sift", [("sand", 1 << 40)], [("gold", 1)]),
    Recipe("pan", [], [("gold", 1)], cost: 1),
  ]

  found = plan(Request(recipes, [("gold", 1 << 40)], [("sand", 0)]))
  expect found.cost == (1 << 40) - Int.max_value() / (1 << 40) and not found.is_finished

  dig = Recipe("dig", [], [("sand", 1 << 62), ("gold", 1)])
  request = Request([dig], [("gold", 2), ("sand", 1)], [("gold", 1000), ("sand", Int.max_value())])
  expect summary(plan(request)) == "buy 1 gold, dig x1"
}

test "a plan may make more sand than an Int holds, if it never holds it all at once" {
  most = Int.max_value()
  recipes = [
    Recipe("pack", [("sand", most)], [("brick", 1)], cost: 1),
    Recipe("crush", [("brick", 1)], [("sand", most), ("gem", 1)], cost: 1),
  ]

  found = plan(Request(recipes, [("gem", 2)], stock: [("sand", most)]))
  expect summary(found) == "pack x1, crush x1, pack x1, crush x1"
  expect found.leftovers == items([("sand", most)]) and found.cost == 4 and found.is_finished
}

test "a request that no plan meets is impossible, even if its totals would be too large" {
  breed = Recipe("breed", [("cow", 2)], [("cow", 3)], cost: 4)
  wants: List<(Str, Quantity)> = [("cow", Int.max_value())]
  expect plan(Request([breed], wants, stock: [("cow", 1)])) fails :impossible
  expect plan(Request([breed], wants, stock: [("cow", 2)])) fails :too_large

  // The only egg has to go for food before it can hatch, so the batches have no order.
  recipes = [
    Recipe("hatch", [("egg", 1), ("food", 1)], [("egg", Int.max_value())], cost: 2),
    Recipe("trade", [("egg", 1)], [("food", 1000), ("shell", 1)]),
  ]

  request = Request(recipes, [("egg", 1000)], stock: [("egg", 1), ("shell", Int.max_value())])
  expect plan(request) fails :impossible
}

test "a circle that can start and end, but has no order, isn't called too large" {
  most = Int.max_value()
  recipes = [
    Recipe("", [("a", 1), ("b", 1)], [("a", most)], cost: 2),
    Recipe("", [("a", 1)], [("d", 1 << 62), ("b", 1000)]),
    Recipe("", [("d", most), ("b", 3)], [("b", most - 1), ("d", 3), ("c", 2)], cost: 2),
  ]

  request = Request(recipes, [("a", 1000)], [("d", 1 << 31)], [("c", 1), ("a", 1)])
  expect oracle.truth_of(request) == :impossible

  // The search rules out its batch counts one by one, so it's one of those that never finish.
  expect plan(request, budget: 50_000) fails :out_of_budget
}

test "an item that's listed twice panics if its sum is beyond an Int" {
  most = Int.max_value()
  expect items([("log", most - 1), ("log", 1)]) == items([("log", most)])

  sim.allow_panics(1)
  expect tasks.isolated(() => items([("log", most), ("log", 1)])) fails tasks.StopReport { .. }
}

test "a long chain of recipes doesn't need a deep stack" {
  recipes = List.filled_by(30_000, at => Recipe("step", [("{at}", 1)], [("{at + 1}", 1)], cost: 1))
  found = plan(Request(recipes, [("30000", 2)], [("0", 5)]), budget: 0)
  expect found.steps.size == 30_000 and found.cost == 60_010
}

test "a long chain of free recipes that multiply doesn't need huge weights" {
  recipes = List.filled_by(30_000, at => Recipe("step", [("{at}", 1)], [("{at + 1}", 1 << 62)]))
  expect plan(Request(recipes, [("30000", 2)], [("0", 5)]), budget: 0).steps.size == 30_000
}

test "many costless recipes that share a tool still get a first plan" {
  recipes = List.filled_by(
    2000,
    at => Recipe("step", [("{at}", 1), ("table", 1)], [("{at + 1}", 1), ("table", 1)]),
  )
  expect plan(Request(recipes, [("2000", 2)], [("0", 5), ("table", 7)]), budget: 0).cost == 17
}

test "a recipe with thousands of inputs and outputs needs little memory" {
  parts = Map.of_pairs(List.filled_by(3000, at => ("part {at}", Quantity(1))))
  goods = Map.of_pairs(List.filled_by(3000, at => ("good {at}", Quantity(1))))
  recipe = Recipe { name: "trade", inputs: parts, outputs: goods }
  request = Request { recipes: [recipe], stock: parts, wants: items([("good 0", 1)]) }
  found = tasks.isolated(limits: tasks.Limits { memory: 32 << 20 }, () => plan(request, budget: 0))
  expect summary(found) == "trade x1"
}

// Two lines for each want, which each ask for half of it.
fn halved_order(request: Request) -> Order {
  lines = request.wants.map((item, wanted) => Line(item, wanted / 2, wanted % 3 == 0))
    + request.wants.map((item, wanted) => Line(item, wanted - wanted / 2))
  order_with_lines(request, lines)
}

// Returns how many of the two answers are finished.
fn expect_answers(request: Request, findable: [(Str, Effort)]) -> Int {
  order = halved_order(request)
  (first, filled) = (fill(order, budget: 0), fill(order, budget: 100_000))
  expect_sound_filling(order, first)
  expect_sound_filling(order, filled)
  expect filled.amounts >= first.amounts

  lacking = lack(request, findable, budget: 100_000)
  expect_sound_list(request, lack(request, findable, budget: 0))
  expect_sound_list(request, lacking)

  // If there's a plan, however large, then an answer that falls short isn't the best.
  if oracle.truth_of(request, most_needs: 60) is :least(_)
      or leaps.least_cost(request) is not none {
    expect not lacking.plan.is_finished or lacking.items.is_empty()
    expect not filled.plan.is_finished or filled.amounts == order.lines.map(line => line.quantity)
  }

  [filled.plan, lacking.plan].count(found => found.is_finished)
}

test "both questions get an answer that's enough, however large the numbers are" {
  set_time_limit(120s)

  var rng = random.new(3), finished = 0
  for _ in 0..10_000 {
    request = huge_request(edit rng)
    efforts = some_items(edit rng).filter((_, effort) => effort > 0)
    finished += expect_answers(request, efforts.map((item, effort) => (item[..], Effort(effort))))
  }

  expect finished > 14_000
}

test "any request gets answers that are enough" (request: Request) {
  _ = expect_answers(Request { ..request, recipes: request.recipes.first_items(5) }, [])
}

test "a long chain of recipes is traced back and filled without a deep stack" {
  set_time_limit(120s)

  recipes = List.filled_by(30_000, at => Recipe("step", [("{at}", 1)], [("{at + 1}", 1)], cost: 1))
  request = Request(recipes, [("30000", 5)], stock: [("0", 3)])
  expect lack(request, budget: 0).items == items([("0", 2)])
  expect fill(order_of(request)).amounts == [3]
}
