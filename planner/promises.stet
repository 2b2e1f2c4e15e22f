// What a plan promises, in the caller's own terms. None of this is compiled.

import ./terms { Items, Plan, Recipe, Request, Step }

pub spec fn amount(items: Items, item: Text) -> Int { items.get(item) else 0 }

// How one batch changes the stock of an item.
pub spec fn gain(recipe: Recipe, item: Text) -> Int {
  amount(recipe.outputs, item) - amount(recipe.inputs, item)
}

// How much of an item is on hand after the shopping and these steps.
pub spec fn on_hand(request: Request, bought: Items, steps: [Step], item: Text) -> Int {
  last = steps.last() else return amount(request.stock, item) + amount(bought, item)
  before = on_hand(request, bought, steps[..steps.size - 1], item)
  if request.recipes.get(last.recipe) is some(recipe) {
    before + last.batches * gain(recipe, item)
  } else {
    before
  }
}

// Whether the step at this position is one or more batches of a known recipe, and each of them
// finds all of its inputs on hand when it starts.
pub spec fn can_run(request: Request, bought: Items, earlier: [Step], step: Step) -> Bool {
  recipe = request.recipes.get(step.recipe) else return false
  step.name == recipe.name and step.batches >= 1 and every item: Text {
    every done in 0..step.batches {
      on_hand(request, bought, earlier, item) + done * gain(recipe, item)
        >= amount(recipe.inputs, item)
    }
  }
}

pub spec fn never_runs_short(request: Request, bought: Items, steps: [Step]) -> Bool {
  every at, step in steps { can_run(request, bought, steps[..at], step) }
}

// A leftover is a Quantity, so this also says that every want is met.
pub spec fn ends_with_wants_and_leftovers(request: Request, plan: Plan) -> Bool {
  every item: Text {
    on_hand(request, plan.shopping_list, plan.steps, item)
      == amount(request.wants, item) + amount(plan.leftovers, item)
  }
}

pub spec fn shopping_cost(request: Request, bought: Items) -> Int {
  bought.entry_list().sum(entry => entry.value * (request.prices.get(entry.key) else 0))
}

pub spec fn batch_cost(request: Request, steps: [Step]) -> Int {
  steps.sum(step => step.batches * (request.recipes.get(step.recipe)?.cost else 0))
}

pub spec fn costs_what_it_says(request: Request, plan: Plan) -> Bool {
  (every item, _ in plan.shopping_list { request.prices.has(item) })
    and plan.cost == shopping_cost(request, plan.shopping_list) + batch_cost(request, plan.steps)
}
