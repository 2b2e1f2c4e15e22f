// Follows a proposed plan step by step. Every plan that a caller gets is built here, so the
// promises hold whatever the search does. It shares no code with the search.

import ./appraisal { Appraisal }
import ./promises { amount, gain, on_hand }
import ./terms { Cost, Items, Line, Plan, Quantity, Recipe, Request, Step }

// Works out the leftovers and the cost. Returns none if the plan can't be followed, doesn't meet
// the wants, or isn't cleared of free circles by the appraisal. The totals have to fit in an Int.
pub fn follow(
  request: Request,
  bought: Items,
  steps: [Step],
  worths: Appraisal,
  is_finished: Bool,
) -> Plan? {
  claim if result is some(plan) {
    promises.never_runs_short(request, plan.shopping_list, plan.steps)
      and promises.ends_with_wants_and_leftovers(request, plan)
      and promises.costs_what_it_says(request, plan)
      and promises.gains_nothing_for_free(request, plan.steps)
  }

  if not appraisal.clears(worths, request, steps) { return none }

  var held = copy request.stock
  add(edit held, bought)
  for at, step in steps {
    invariant every item: Text {
      amount(held, item) == on_hand(request, bought, steps[..at], item)
    }

    recipe = try request.recipes.get(step.recipe)
    if step.name != recipe.name or step.batches < 1 { return none }
    if not has_inputs(held, recipe, step.batches) { return none }
    run(edit held, recipe, step.batches)
  }

  Plan {
    shopping_list: bought,
    steps,
    leftovers: try without(held, request.wants),
    cost: try total_cost(request, bought, steps),
    is_finished,
  }
}

// Whether each line has an amount that it can accept.
pub fn accepts(lines: [Line], amounts: [Quantity]) -> Bool {
  claim result == promises.keeps_to_lines(lines, amounts)

  if amounts.size != lines.size { return false }
  for at, line in lines {
    is_split = 0 < amounts[at] < line.quantity
    if amounts[at] > line.quantity or (line.is_all_or_nothing and is_split) { return false }
  }

  true
}

fn add(edit held: Items, more: Items) {
  claim every item: Text {
    amount(held, item) == amount(old held, item) + amount(more, item)
  }

  for item, quantity in more { held[item] = (held.get(item) else 0) + quantity }
}

// An item's stock moves the same way with each batch, so it's lowest at the first or the last.
fn has_inputs(held: Items, recipe: Recipe, batches: Int) -> Bool {
  require batches >= 1
  claim if result {
    every item: Text {
      every done in 0..batches {
        amount(held, item) + done * gain(recipe, item) >= amount(recipe.inputs, item)
      }
    }
  }

  recipe.inputs.all((item, needed) => {
    spare = Int(held.get(item) else 0) - needed
    change = Int(recipe.outputs.get(item) else 0) - needed
    spare >= 0 and i128(batches - 1) * change + spare >= 0
  })
}

fn run(edit held: Items, recipe: Recipe, batches: Int) {
  claim every item: Text {
    amount(held, item) == amount(old held, item) + batches * gain(recipe, item)
  }

  for item, needed in recipe.inputs {
    invariant every other: Text {
      is_done = recipe.inputs.has(other) and not _rest.has(other)
      amount(held, other)
        == amount(old held, other) + if is_done { batches * gain(recipe, other) } else { 0 }
    }

    change = Int(recipe.outputs.get(item) else 0) - needed
    held[item] = (held.get(item) else 0) + batches * change
  }

  for item, made in recipe.outputs {
    invariant every other: Text {
      is_done = recipe.inputs.has(other) or not _rest.has(other)
      amount(held, other)
        == amount(old held, other) + if is_done { batches * gain(recipe, other) } else { 0 }
    }

    if not recipe.inputs.has(item) { held[item] = (held.get(item) else 0) + batches * made }
  }
}

fn without(held: Items, wants: Items) -> Items? {
  claim if result is some(rest) {
    every item: Text {
      amount(held, item) == amount(wants, item) + amount(rest, item)
    }
  }

  if wants.any((item, wanted) => (held.get(item) else 0) < wanted) { return none }

  var rest = Items()
  for item, quantity in held {
    spare = Int(quantity) - (wants.get(item) else 0)
    if spare > 0 { rest[item] = spare }
  }

  rest
}

fn total_cost(request: Request, bought: Items, steps: [Step]) -> Cost? {
  claim if result is some(total) {
    (every item, _ in bought { request.prices.has(item) })
      and total == promises.shopping_cost(request, bought) + promises.batch_cost(request, steps)
  }

  var total = 0
  for item, quantity in bought { total += quantity * try request.prices.get(item) }
  for step in steps {
    total += step.batches * (try request.recipes.get(step.recipe)).cost
  }

  total
}
