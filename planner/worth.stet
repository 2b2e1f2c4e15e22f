// Proves that recipes which add no worth can't gain from nothing. None of this is compiled.

import ./appraisal { Appraisal, Worth }
import ./promises { amount, gain, is_free_mix, mix_gain, part_gain }
import ./terms { Items, Recipe, Request, Step }

pub spec fn weight_at(worth: Worth, rank: Int) -> Int {
  if worth.rank == rank { worth.weight.value() } else { 0 }
}

pub spec fn item_weight(appraisal: Appraisal, rank: Int, item: Text) -> Int {
  worth = appraisal.get(item) else return 0
  weight_at(worth, rank)
}

// The weight that one batch adds at a rank.
pub spec fn added(appraisal: Appraisal, rank: Int, recipe: Recipe) -> Int {
  appraisal.entry_list().sum(entry => weight_at(entry.value, rank) * gain(recipe, entry.key))
}

pub spec fn total_weight(appraisal: Appraisal, rank: Int, items: Items) -> Int {
  items.entry_list().sum(entry => item_weight(appraisal, rank, entry.key) * entry.value)
}

// All that the recipe changes is appraised, and it loses weight at the first rank where any moves.
pub spec fn is_harmless(appraisal: Appraisal, recipe: Recipe) -> Bool {
  (every item: Text { gain(recipe, item) == 0 or appraisal.has(item) }) and every rank: Int {
    added(appraisal, rank, recipe) <= 0
      or any lower in 0..rank { added(appraisal, lower, recipe) < 0 }
  }
}

pub spec fn is_positive(appraisal: Appraisal) -> Bool {
  every _, worth in appraisal { worth.weight.value() > 0 }
}

spec fn cell(rank: Int, held: MapEntry<Text, terms.Quantity>, entry: MapEntry<Text, Worth>) -> Int {
  if held.key == entry.key { weight_at(entry.value, rank) * held.value } else { 0 }
}

// Going through the items gives the same total as going through the appraisal.
proof fn total_weight_by_appraisal(appraisal: Appraisal, rank: Int, items: Items) {
  claim total_weight(appraisal, rank, items)
    == appraisal.entry_list().sum(entry => weight_at(entry.value, rank) * amount(items, entry.key))

  sum_by_rows_or_columns(
    items.entry_list(),
    appraisal.entry_list(),
    (held, entry) => cell(rank, held, entry),
    held => item_weight(appraisal, rank, held.key) * held.value,
    entry => weight_at(entry.value, rank) * amount(items, entry.key),
  )
}

pub proof fn added_is_outputs_less_inputs(appraisal: Appraisal, rank: Int, recipe: Recipe) {
  claim added(appraisal, rank, recipe)
    == total_weight(appraisal, rank, recipe.outputs) - total_weight(appraisal, rank, recipe.inputs)

  total_weight_by_appraisal(appraisal, rank, recipe.outputs)
  total_weight_by_appraisal(appraisal, rank, recipe.inputs)
}

pub proof fn untouched_rank_adds_nothing(appraisal: Appraisal, rank: Int, recipe: Recipe) {
  claim added(appraisal, rank, recipe) == 0
    or any item, worth in appraisal { worth.rank == rank and gain(recipe, item) != 0 }
}

spec fn part_added(appraisal: Appraisal, rank: Int, request: Request, part: Step) -> Int {
  recipe = request.recipes.get(part.recipe) else return 0
  part.batches * added(appraisal, rank, recipe)
}

// The weight that a mix adds can be counted by its recipes, or by the items.
proof fn added_by_parts_or_items(appraisal: Appraisal, rank: Int, request: Request, mix: [Step]) {
  claim mix.sum(part => part_added(appraisal, rank, request, part)) == appraisal.entry_list()
    .sum(entry => weight_at(entry.value, rank) * mix_gain(request, mix, entry.key))

  entries = appraisal.entry_list()
  prove every part in mix {
    part_added(appraisal, rank, request, part)
      == entries.sum(entry => weight_at(entry.value, rank) * part_gain(request, part, entry.key))
  } by {
    if request.recipes.get(part.recipe) is some(recipe) {
      sum_scaled(
        entries,
        part.batches,
        entry => weight_at(entry.value, rank) * gain(recipe, entry.key),
        entry => weight_at(entry.value, rank) * part_gain(request, part, entry.key),
      )
    }
  }

  sum_by_rows_or_columns(
    mix,
    entries,
    (part, entry) => weight_at(entry.value, rank) * part_gain(request, part, entry.key),
    part => part_added(appraisal, rank, request, part),
    entry => weight_at(entry.value, rank) * mix_gain(request, mix, entry.key),
  )
}

proof fn sums_meet_at_zero<A: Exact, B: Exact>(xs: [A], f: fn(A) -> Int, ys: [B], g: fn(B) -> Int) {
  require xs.sum(f) == ys.sum(g), every x in xs { f(x) <= 0 }, every y in ys { g(y) >= 0 }
  claim every x in xs { f(x) == 0 }
  claim every y in ys { g(y) == 0 }
}

spec fn is_harmless_mix(appraisal: Appraisal, request: Request, mix: [Step]) -> Bool {
  every part in mix {
    part.batches >= 0
      and request.recipes.get(part.recipe) is some(recipe)
      and is_harmless(appraisal, recipe)
  }
}

// By induction on the rank. Nothing moves at the lower ones, so no recipe adds weight at this one.
// No item is lost either, so both totals are 0.
proof fn nothing_moves_below(appraisal: Appraisal, request: Request, mix: [Step], limit: Int) {
  require is_positive(appraisal), is_harmless_mix(appraisal, request, mix), limit >= 0
  require every item: Text { mix_gain(request, mix, item) >= 0 }
  claim every part in mix {
    every rank in 0..limit { part_added(appraisal, rank, request, part) == 0 }
  }

  claim every item, worth in appraisal { worth.rank >= limit or mix_gain(request, mix, item) == 0 }

  if limit > 0 {
    rank = limit - 1
    nothing_moves_below(appraisal, request, mix, rank)
    added_by_parts_or_items(appraisal, rank, request, mix)
    sums_meet_at_zero(
      mix,
      part => part_added(appraisal, rank, request, part),
      appraisal.entry_list(),
      entry => weight_at(entry.value, rank) * mix_gain(request, mix, entry.key),
    )
  }
}

proof fn item_is_not_gained(appraisal: Appraisal, request: Request, mix: [Step], item: Text) {
  require is_positive(appraisal), is_harmless_mix(appraisal, request, mix)
  require every other: Text { mix_gain(request, mix, other) >= 0 }
  claim mix_gain(request, mix, item) == 0

  if appraisal.get(item) is some(worth) {
    nothing_moves_below(appraisal, request, mix, worth.rank + 1)
  }
}

pub proof fn harmless_recipes_gain_nothing(appraisal: Appraisal, request: Request, steps: [Step]) {
  require is_positive(appraisal)
  require every step in steps {
    request.recipes.get(step.recipe) is some(recipe)
      and (not promises.is_free(recipe) or is_harmless(appraisal, recipe))
  }

  claim promises.gains_nothing_for_free(request, steps)

  prove every mix: List<Step> {
    if is_free_mix(request, steps, mix) and every item: Text { mix_gain(request, mix, item) >= 0 } {
      every item: Text { mix_gain(request, mix, item) == 0 }
    }
  } by {
    if is_free_mix(request, steps, mix) and every item: Text { mix_gain(request, mix, item) >= 0 } {
      prove every item: Text { mix_gain(request, mix, item) == 0 } by {
        item_is_not_gained(appraisal, request, mix, item)
      }
    }
  }
}
