// What a plan promises, in the caller's own terms. None of this is compiled.

import ./terms { Items, Line, Plan, Quantity, Recipe, Request, Step }

pub spec fn amount(items: Items, item: Text) -> Int { items.get(item) else 0 }

// How one batch changes the stock of an item.
pub spec fn gain(recipe: Recipe, item: Text) -> Int {
  amount(recipe.outputs, item) - amount(recipe.inputs, item)
}

// How much of an item is on hand after the shopping and these steps.
pub spec fn on_hand(request: Request, bought: Items, steps: [Step], item: Text) -> Int {
  last = steps.last() else return amount(request.stock, item) + amount(bought, item)
  before = on_hand(request, bought, steps[..steps.size - 1], item)
  if request.recipes.get(last.recipe) is some(recipe) {
    before + last.batches * gain(recipe, item)
  } else {
    before
  }
}

// Whether the step at this position is one or more batches of a known recipe, and each of them
// finds all of its inputs on hand when it starts.
pub spec fn can_run(request: Request, bought: Items, earlier: [Step], step: Step) -> Bool {
  recipe = request.recipes.get(step.recipe) else return false
  step.name == recipe.name and step.batches >= 1 and every item: Text {
    every done in 0..step.batches {
      on_hand(request, bought, earlier, item) + done * gain(recipe, item)
        >= amount(recipe.inputs, item)
    }
  }
}

pub spec fn never_runs_short(request: Request, bought: Items, steps: [Step]) -> Bool {
  every at, step in steps { can_run(request, bought, steps[..at], step) }
}

// A leftover is a Quantity, so this also says that every want is met.
pub spec fn ends_with_wants_and_leftovers(request: Request, plan: Plan) -> Bool {
  every item: Text {
    on_hand(request, plan.shopping_list, plan.steps, item)
      == amount(request.wants, item) + amount(plan.leftovers, item)
  }
}

pub spec fn shopping_cost(request: Request, bought: Items) -> Int {
  bought.entry_list().sum(entry => entry.value * (request.prices.get(entry.key) else 0))
}

pub spec fn batch_cost(request: Request, steps: [Step]) -> Int {
  steps.sum(step => step.batches * (request.recipes.get(step.recipe)?.cost else 0))
}

pub spec fn costs_what_it_says(request: Request, plan: Plan) -> Bool {
  (every item, _ in plan.shopping_list { request.prices.has(item) })
    and plan.cost == shopping_cost(request, plan.shopping_list) + batch_cost(request, plan.steps)
}

// Whether a recipe turns inputs into outputs at no cost.
pub spec fn is_free(recipe: Recipe) -> Bool {
  recipe.cost == 0 and any _, needed in recipe.inputs { needed > 0 }
}

// A mix is any number of batches of each of some free recipes that the steps use. It needn't be in
// the plan's own proportions, and it may list a recipe more than once.
pub spec fn is_free_mix(request: Request, steps: [Step], mix: [Step]) -> Bool {
  every part in mix {
    part.batches >= 0
      and (any step in steps { step.recipe == part.recipe })
      and request.recipes.get(part.recipe) is some(recipe)
      and is_free(recipe)
  }
}

pub spec fn part_gain(request: Request, part: Step, item: Text) -> Int {
  recipe = request.recipes.get(part.recipe) else return 0
  part.batches * gain(recipe, item)
}

pub spec fn mix_gain(request: Request, mix: [Step], item: Text) -> Int {
  mix.sum(part => part_gain(request, part, item))
}

// A mix that uses nothing up gains nothing.
pub spec fn gains_nothing_for_free(request: Request, steps: [Step]) -> Bool {
  every mix: List<Step> {
    if is_free_mix(request, steps, mix) and every item: Text { mix_gain(request, mix, item) >= 0 } {
      every item: Text { mix_gain(request, mix, item) == 0 }
    }
  }
}

// All that a plan promises, apart from being the best.
pub spec fn is_sound(request: Request, plan: Plan) -> Bool {
  never_runs_short(request, plan.shopping_list, plan.steps)
    and ends_with_wants_and_leftovers(request, plan)
    and costs_what_it_says(request, plan)
    and gains_nothing_for_free(request, plan.steps)
}

// How much of an item the first lines get between them.
pub spec fn handed_over(lines: [Line], amounts: [Quantity], count: Int, item: Text) -> Int {
  if count <= 0 or count > lines.size or count > amounts.size { return 0 }
  last = if lines[count - 1].item == item { amounts[count - 1] } else { 0 }
  handed_over(lines, amounts, count - 1, item) + last
}

pub spec fn keeps_to_lines(lines: [Line], amounts: [Quantity]) -> Bool {
  amounts.size == lines.size and every at, line in lines {
    amounts[at] <= line.quantity
      and (not line.is_all_or_nothing or amounts[at] == 0 or amounts[at] == line.quantity)
  }
}
