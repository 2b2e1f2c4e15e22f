// This file is only here for its proofs, and the package's users can't import it.

import ./planner/promises { amount, mix_gain, never_runs_short, on_hand }
import ./planner/terms { Items, Request, Step }

// However many of a step's batches I've run, I don't hold less than 0 of anything.
pub proof fn no_stock_goes_below_zero(
  request: Request,
  bought: Items,
  steps: [Step],
  at: Int,
  done: Int,
) {
  require never_runs_short(request, bought, steps)
  require 0 <= at < steps.size, 1 <= done <= steps[at].batches

  claim every item: Text {
    on_hand(request, bought, steps[..at] + [Step { ..steps[at], batches: done }], item) >= 0
  }

  recipe = request.recipes[steps[at].recipe]
  prove every item: Text {
    on_hand(request, bought, steps[..at], item) + (done - 1) * promises.gain(recipe, item)
      >= amount(recipe.inputs, item)
  }
}

// Take any items of which none is in stock or bought, and which the plan only makes from one
// another, as on a circle with no seed. It never holds any of them, and never runs a recipe that
// needs one.
pub proof fn no_circle_starts_from_nothing(
  request: Request,
  bought: Items,
  steps: [Step],
  circle: Set<Text>,
) {
  require never_runs_short(request, bought, steps)
  require every item in circle {
    amount(request.stock, item) == 0 and amount(bought, item) == 0
  }

  require every step in steps {
    recipe = request.recipes[step.recipe]
    (every item in circle { amount(recipe.outputs, item) == 0 })
      or any item in circle { amount(recipe.inputs, item) > 0 }
  }

  claim every item in circle { on_hand(request, bought, steps, item) == 0 }
  claim every step in steps {
    every item in circle { amount(request.recipes[step.recipe].inputs, item) == 0 }
  }

  if steps.size > 0 {
    no_circle_starts_from_nothing(request, bought, steps[..steps.size - 1], circle)
  }
}

// Take any stretch of a plan whose recipes all have inputs and cost 0. If it leaves me with no less
// of anything, then it leaves me with no more of anything.
pub proof fn no_free_stretch_multiplies_a_seed(
  request: Request,
  bought: Items,
  steps: [Step],
  start: Int,
  end: Int,
) {
  require never_runs_short(request, bought, steps), promises.gains_nothing_for_free(request, steps)
  require 0 <= start <= end <= steps.size
  require every step in steps[start..end] {
    request.recipes.get(step.recipe) is some(recipe) and promises.is_free(recipe)
  }

  require every item: Text {
    on_hand(request, bought, steps[..end], item) >= on_hand(request, bought, steps[..start], item)
  }

  claim every item: Text {
    on_hand(request, bought, steps[..end], item) == on_hand(request, bought, steps[..start], item)
  }

  stretch_is_a_mix(request, bought, steps, start, end)
}

proof fn stretch_is_a_mix(request: Request, bought: Items, steps: [Step], start: Int, end: Int) {
  require 0 <= start <= end <= steps.size
  claim every item: Text {
    on_hand(request, bought, steps[..end], item)
      == on_hand(request, bought, steps[..start], item) + mix_gain(request, steps[start..end], item)
  }

  if end > start { stretch_is_a_mix(request, bought, steps, start, end - 1) }
}
