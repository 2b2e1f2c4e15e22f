// Checks the evidence that a plan has no circle that makes something from nothing.
//
// The evidence gives each item a rank and a weight. Any weight at one rank is worth more than all
// the weight at higher ranks. If no free recipe adds worth, then no mix of them can give back all
// that it takes, and more. Weights alone would do, but along a chain they'd grow exponentially.

import big { Integer }
import ./promises
import ./terms { Items, Recipe, Request, Step }
import ./worth as law

pub data Worth { rank: Size, weight: Integer }

pub type Appraisal = Map<Text, Worth>

// Whether the appraisal shows that the steps' recipes can't gain from nothing.
pub fn clears(appraisal: Appraisal, request: Request, steps: [Step]) -> Bool {
  claim if result { promises.gains_nothing_for_free(request, steps) } by {
    if result { law.harmless_recipes_gain_nothing(appraisal, request, steps) }
  }

  if appraisal.any((_, worth) => worth.weight.compare(Integer.from_int(0)) <= 0) { return false }

  Set.of(steps.map(step => step.recipe)).all(position => {
    request.recipes.get(position) is some(recipe)
      and (not is_free(recipe) or adds_no_worth(appraisal, recipe))
  })
}

fn is_free(recipe: Recipe) -> Bool { recipe.cost == 0 and recipe.inputs.any((_, n) => n > 0) }

// The lowest rank that the recipe changes decides. It has to lose weight there, or else keep the
// weight and change no other rank.
fn adds_no_worth(appraisal: Appraisal, recipe: Recipe) -> Bool {
  claim if result { law.is_harmless(appraisal, recipe) }

  var ranks = List<Size>()
  items = recipe.inputs.keys() + recipe.outputs.keys()
  for at, item in items {
    invariant every done in items[..at] {
      promises.gain(recipe, done) == 0
        or (appraisal.get(done) is some(worth) and ranks.has(worth.rank))
    }

    if (recipe.inputs.get(item) else 0) == (recipe.outputs.get(item) else 0) { continue }
    ranks.push(appraisal.get(item)?.rank else return false)
  }

  prove every item: Text { promises.gain(recipe, item) == 0 or items.has(item) }
  prove every rank: Int {
    law.added(appraisal, rank, recipe) == 0 or ranks.any(r => r == rank)
  } by {
    law.untouched_rank_adds_nothing(appraisal, rank, recipe)
  }

  lowest = ranks.min() else return true
  order = weigh(appraisal, lowest, recipe.outputs).compare(weigh(appraisal, lowest, recipe.inputs))
  proof law.added_is_outputs_less_inputs(appraisal, lowest, recipe)
  order < 0 or (order == 0 and ranks.all(rank => rank == lowest))
}

// The total weight of those items that have this rank.
fn weigh(appraisal: Appraisal, rank: Size, items: Items) -> Integer {
  claim result.value() == law.total_weight(appraisal, rank, items)

  var total = Integer.from_int(0)
  for item, quantity in items {
    if appraisal.get(item) is some(worth) and worth.rank == rank {
      total = total.add(worth.weight.mul_int(quantity))
    }
  }

  total
}
