// Puts requests side by side in a larger one, and tells them apart again in its plan.

import makeorbuy { Items, Plan, Recipe, Request }

fn for_job(job: Int, items: Items) -> Items {
  Map.of(items.keys(), name => ("{job}/{name}", items[name]))
}

// Adds a request whose items are renamed, so that it shares none with the rest.
pub fn add_job(edit all: Request, job: Int, request: Request) {
  for name, price in request.prices { all.prices["{job}/{name}"] = price }
  for name, held in for_job(job, request.stock) { all.stock[name] = held }
  for name, wanted in for_job(job, request.wants) { all.wants[name] = wanted }
  for recipe in request.recipes {
    (inputs, outputs) = (for_job(job, recipe.inputs), for_job(job, recipe.outputs))
    all.recipes.push(Recipe { ..recipe, inputs, outputs })
  }
}

// What a plan spends on the items that add_job named for a job.
pub fn cost_of_job(request: Request, found: Plan, job: Int) -> Int {
  var cost = 0
  for item, quantity in found.shopping_list {
    if item.starts_with("{job}/") { cost += quantity * request.prices[item] }
  }

  for step in found.steps {
    recipe = request.recipes[step.recipe]
    if recipe.outputs.any((item, _) => item.starts_with("{job}/")) {
      cost += step.batches * recipe.cost
    }
  }

  cost
}
