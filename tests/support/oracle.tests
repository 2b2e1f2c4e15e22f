// Says what's right for any request, slowly, and with none of the planner's code.

import big { Integer }
import makeorbuy { Items, Plan, Recipe, Request, Step, plan }

pub fn amount(items: Items, name: Text) -> Int { items.get(name) else 0 }

pub fn item_names(request: Request) -> List<Text> {
  in_recipes = request.recipes.flat_map(recipe => recipe.inputs.keys() + recipe.outputs.keys())
  Set.of(request.wants.keys() + request.stock.keys() + request.prices.keys() + in_recipes).keys()
}

fn is_free(recipe: Recipe) -> Bool { recipe.cost == 0 and recipe.inputs.any((_, n) => n > 0) }

// Recipes can't gain from nothing exactly if the items can be given positive weights, such that no
// costless recipe with inputs adds weight. Fourier and Motzkin's method says whether those exist.
pub fn gains_from_nothing(recipes: [Recipe]) -> Bool {
  free = recipes.filter(is_free)
  names = item_names(Request { recipes: free, wants: Items() })
  count = names.size

  // A row [a, b, c, d] says that a, b and c times the weights come to at least d.
  positive = List.filled_by(count, item => {
    List.filled_by(count + 1, at => if at == item or at == count { 1 } else { 0 })
  })

  losses = free.map(recipe => {
    names.map(name => amount(recipe.inputs, name) - amount(recipe.outputs, name)) + [0]
  })

  // Each row is filed under the first rows that it came from. By Chernikov's rule, one that came
  // from too many of them adds nothing.
  var rows = Map<List<Int>, List<Integer>>()
  for at, row in positive + losses { rows[[at]] = row.map(n => Integer.from_int(n)) }
  for item in 0..count {
    var next = rows.filter((_, row) => row[item].sign() == 0)
    for low_origins, low in rows.filter((_, row) => row[item].sign() > 0) {
      for high_origins, high in rows.filter((_, row) => row[item].sign() < 0) {
        origins = Set.of(low_origins + high_origins).keys().sorted()
        if origins.size > item + 2 { continue }
        next[origins] =
          List.filled_by(count + 1, at => { low[item].mul(high[at]).sub(high[item].mul(low[at])) })
      }
    }

    rows = next
  }

  rows.any((_, row) => row[count].sign() > 0)
}

// Lists of recipes that can't gain from nothing. Every allowed plan keeps to one of them.
pub fn allowed_sets(recipes: [Recipe]) -> List<List<Recipe>> {
  if not gains_from_nothing(recipes) { return [copy recipes] }

  var sets: List<List<Recipe>> = [recipes.filter(recipe => not is_free(recipe))]
  for recipe in recipes.filter(is_free) {
    sets.append(sets.map(set => set + [recipe]).filter(set => not gains_from_nothing(set)))
  }

  sets.filter(set => not sets.any(other => other.size > set.size and set.all(r => other.has(r))))
}

// A cost is an i128, so that it can be one that the planner finds too large.
pub type Truth = least(i128) | impossible | unknown

// The answer is exact, or else unknown if it takes more than this many lists of needs.
pub fn truth_of(request: Request, most_needs: Int = 1500) -> Truth {
  truths = allowed_sets(request.recipes)
    .map(recipes => { search_backward(Request { ..request, recipes }, most_needs) })

  if truths.has(:unknown) { return :unknown }
  costs = truths.filter_map(truth => if truth is :least(cost) { cost } else { none })
  :least(costs.min() else return :impossible)
}

// Dijkstra's algorithm from the wants back to the start, one batch at a time. A state is what has
// to be on hand. One that needs no less of anything than a cheaper one is dropped, which leaves
// only finitely many (Dickson's lemma), so holdings need no limit.
fn search_backward(request: Request, most_needs: Int) -> Truth {
  names = item_names(request)
  recipes = request.recipes.map(recipe => {
    flows = names.map(name => (amount(recipe.inputs, name), amount(recipe.outputs, name)))
    (Int(recipe.cost), flows)
  })

  var queue = Heap<(i128, List<i128>)>(), seen = List<List<i128>>(), best = Truth.impossible
  queue.push((0, names.map(name => i128(amount(request.wants, name)))), (a, b) => a < b)
  while queue.pop((a, b) => a < b) is some((cost, needs)) {
    if best is :least(least) and cost >= least { break }
    if seen.find_last_where(earlier => is_within(earlier, needs)) is not none { continue }
    if seen.size == most_needs { return :unknown }
    seen.push(needs)

    if shopping_cost(request, names, needs) is some(shopping) {
      total = cost + shopping
      if best is not :least(least) or total < least { best = :least(total) }
    }

    for (batch_cost, flows) in recipes {
      before = List.filled_by(names.size, at => max(needs[at] - flows[at].1, 0) + flows[at].0)
      queue.push((cost + batch_cost, before), (a, b) => a < b)
    }
  }

  best
}

pub fn is_within<T: Ordered>(a: [T], b: [T]) -> Bool {
  for at, count in a {
    if count > b[at] { return false }
  }

  true
}

// Returns none if something that isn't sold is lacking. Costs that are beyond an Int needn't
// be told apart, so they're cut short to fit in an i128.
pub fn shopping_cost(request: Request, names: [Text], needs: [i128]) -> i128? {
  beyond = i128(Int.max_value()) + 1
  var total = i128(0)
  for at, name in names {
    lack = needs[at] - amount(request.stock, name)
    if lack > 0 {
      total += min(min(lack, beyond) * try request.prices.get(name), beyond)
    }
  }

  total
}

// Follows a plan, and expects it to keep all the rules that don't concern other plans.
pub fn expect_sound(request: Request, found: Plan) {
  var cost = i128(0)
  for name, count in found.shopping_list {
    cost += i128(count) * (request.prices.get(name) else panic("it isn't sold"))
  }

  for step in found.steps {
    cost += i128(step.batches) * request.recipes[step.recipe].cost
  }

  expect cost == found.cost

  for name in item_names(request) {
    var held = i128(amount(request.stock, name)) + amount(found.shopping_list, name)
    for step in found.steps {
      recipe = request.recipes[step.recipe]
      (needs, gives) = (amount(recipe.inputs, name), amount(recipe.outputs, name))
      expect step.batches >= 1 and held >= needs
      held += i128(step.batches) * (gives - needs)
      expect held >= gives  // Otherwise the last batch ran short.
    }

    expect held - amount(request.wants, name) == amount(found.leftovers, name)
  }

  used = Set.of(found.steps.map(step => step.recipe))
  expect not gains_from_nothing(used.map(recipe => request.recipes[recipe]))
  if in_book_order(request, found) is some(steps) { expect found.steps == steps }
}

// Lists a plan's batches by looking from the top of the book after each step. Returns none if that
// gets stuck, or goes beyond an Int.
pub fn in_book_order(request: Request, found: Plan) -> List<Step>? {
  var totals = Map<Size, i128>(), to_do = List<Step>(), steps = List<Step>()
  for step in found.steps { totals.get_or_insert(step.recipe, 0) += step.batches }
  for recipe in totals.keys().sorted() {
    batches = try Int.of(totals[recipe])
    to_do.push(Step { recipe, name: request.recipes[recipe].name, batches })
  }

  var held = Map.of(item_names(request), name => {
    (name, i128(amount(request.stock, name)) + amount(found.shopping_list, name))
  })

  while not to_do.is_empty() {
    next = try to_do.find_where(step => can_run(request.recipes[step.recipe], step.batches, held))
    step = to_do.remove(next)
    recipe = request.recipes[step.recipe]
    for name, needs in recipe.inputs { held[name] -= i128(step.batches) * needs }
    for name, gives in recipe.outputs {
      held[name] += i128(step.batches) * gives
      if held[name] > Int.max_value() { return none }
    }

    steps.push(step)
  }

  steps
}

// Whether the first batch and the last both find their inputs.
fn can_run(recipe: Recipe, batches: Int, held: Map<Text, i128>) -> Bool {
  recipe.inputs.all((name, needs) => {
    before_last = held[name] + i128(batches - 1) * (amount(recipe.outputs, name) - needs)
    held[name] >= needs and before_last >= needs
  })
}

// Counts what a test has seen, so that it can't pass by comparing nothing.
pub data Tally {
  cheapest: Int = 0,    // Requests that ended with a finished plan of the least cost.
  impossible: Int = 0,  // Requests that were rightly called impossible.
  unfinished: Int = 0,  // Requests that the largest budget didn't settle.
  unknown: Int = 0,     // Requests that the oracle didn't settle.
  interim: Int = 0,     // Unfinished plans that were better than a smaller budget's.
}

// Plans a request with larger and larger budgets until one is enough, which brings out the greedy
// and rounded plans too. Each answer has to agree with the truth, and be no worse than the last.
pub fn Tally.compare(edit self, request: Request, truth: Truth, most_budget: Int = 1_000_000) {
  if truth is :unknown { @unknown += 1 }

  var budget = 0, previous: Int? = none
  loop {
    is_last = budget >= most_budget
    {
      found = plan(request, budget)
      is_better = previous is none or found.cost < (previous else 0)
      if is_better { expect_sound(request, found) } else { expect found.cost == previous }
      expect truth is not :impossible
      if truth is :least(cost) { expect found.cost >= cost }

      if found.is_finished {
        expect_sound(request, found)
        if truth is :least(cost) {
          expect found.cost == cost
          @cheapest += 1
        }

        return
      }

      if is_better and budget > 0 { @interim += 1 }
      previous = found.cost
    } catch e {
      expect previous is none and e is not :too_large
      if e is :impossible {
        expect truth is not :least(_)
        if truth is :impossible { @impossible += 1 }
        return
      }
    }

    if is_last { break }
    budget = min(budget + budget / 2 + 200, most_budget)
  }

  @unfinished += 1
}
