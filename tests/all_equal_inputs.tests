// Requests that mean the same have to get the same answer, down to the steps, at every budget.

import makeorbuy { Effort, Items, Line, NoPlan, Plan, Recipe, Request, fill, lack, plan }
import random { Rng }
import ../bench/orders { order_with_lines }
import ./support/oracle { amount, gains_from_nothing, item_names }
import ./support/worlds { Shape }

const shape = Shape {
  items: 8,
  recipes: 9,
  most_in_batch: 3,
  most_wanted: 6,
  costs: [0, 1, 2],
  most_price: 10,
}

type Answer = planned(Plan) | refused(NoPlan)

fn answer(request: Request, budget: Int) -> Answer {
  :planned(plan(request, budget) catch e { return :refused(e) })
}

fn expect_same_answers(request: Request, other: Request) {
  for budget in [0, 1000, 3000, 10_000, 100_000] {
    expect answer(other, budget) == answer(request, budget)
  }
}

fn shuffled<V: Plain>(items: Map<Text, V>, edit rng: Rng) -> Map<Text, V> {
  var names = items.keys()
  rng.shuffle(edit names)
  Map.of(names, name => (name, items[name]))
}

// The same quantities in another order, with some of the absent items listed as 0.
fn respelled(take items: Items, names: [Text], edit rng: Rng) -> Items {
  for name in names {
    if not items.has(name) and rng.below(2) == 0 { items[name] = 0 }
  }

  shuffled(items, edit rng)
}

fn reworded(request: Request, edit rng: Rng) -> Request {
  names = item_names(request)

  var other = copy request
  other.prices = shuffled(request.prices, edit rng)
  other.stock = respelled(request.stock, names, edit rng)
  other.wants = respelled(request.wants, names, edit rng)
  for edit recipe in other.recipes {
    recipe.inputs = respelled(recipe.inputs, names, edit rng)
    recipe.outputs = respelled(recipe.outputs, names, edit rng)
  }

  other
}

test "neither the order of the items nor a quantity of 0 changes the plan" (seed: u64) {
  var rng = random.new(seed)
  request = shape.draw(edit rng)
  expect_same_answers(request, reworded(request, edit rng))
}

test "neither the order of the items nor a quantity of 0 changes what I can fill or what I lack" (
  seed: u64,
) {
  var rng = random.new(seed)
  request = Request { ..shape.draw(edit rng), prices: Map() }
  other = reworded(request, edit rng)
  lines = item_names(request).map(item => Line(item, rng.below(6), rng.below(4) == 0))
  findable: List<(Str, Effort)> = [("item 0", 2), ("item 1", 1), ("item 2", 2)]
  named = findable.first_items(rng.below(4))
  for budget in [0, 10_000, 100_000] {
    expect lack(other, named.reversed(), budget) == lack(request, named, budget)
    expect fill(order_with_lines(other, lines), budget)
      == fill(order_with_lines(request, lines), budget)
  }
}

// Nothing gives a moon, and nothing needs dust.
fn is_useless(recipe: Recipe) -> Bool {
  gains_from_nothing([recipe])
    or amount(recipe.inputs, "moon") > 0
    or recipe.outputs.all((name, gives) => name == "dust" or gives <= amount(recipe.inputs, name))
}

test "recipes that can't help don't change the answer" (seed: u64) {
  var rng = random.new(seed)
  request = shape.draw(edit rng)

  var extras = shape.draw(edit rng).recipes
  for edit extra in extras {
    if rng.below(2) == 0 {
      for name, needs in extra.inputs { extra.outputs[name] = needs }
    }

    if rng.below(4) == 0 { extra.outputs.retain((name, _) => extra.inputs.has(name)) }
    if rng.below(4) == 0 { extra.outputs["dust"] = 1 }
    if rng.below(4) == 0 { extra.inputs["moon"] = 1 }
  }

  recipes = request.recipes + extras.filter(is_useless)
  expect_same_answers(request, Request { ..request, recipes })
}
