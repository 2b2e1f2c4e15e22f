// This file is only here for its proofs, and the package's users can't import it.

import ./planner/promises { amount, never_runs_short, on_hand }
import ./planner/terms { Items, Request, Step }

// Take any items of which none is in stock or bought, and which are only made from one another, as
// on a circle with no seed. A plan that never runs short never holds any of them.
pub proof fn no_circle_starts_from_nothing(
  request: Request,
  bought: Items,
  steps: [Step],
  circle: Set<Text>,
) {
  require never_runs_short(request, bought, steps)
  require every item in circle {
    amount(request.stock, item) == 0 and amount(bought, item) == 0
  }

  require every recipe in request.recipes {
    (every item in circle { amount(recipe.outputs, item) == 0 })
      or any item in circle { amount(recipe.inputs, item) > 0 }
  }

  claim every item in circle { on_hand(request, bought, steps, item) == 0 }

  if steps.size > 0 {
    no_circle_starts_from_nothing(request, bought, steps[..steps.size - 1], circle)
  }
}
