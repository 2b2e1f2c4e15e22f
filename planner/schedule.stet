// Puts a number of batches of each recipe in an order that can be followed.

import ../linear/budget { Budget }
import ./book { Book }
import ./draft { Run }

// What a run is charged. It's high enough that the budget also limits the size of a plan.
const run_effort = 50

// Recipes that feed one another, and the items that go around among them. A recipe that isn't on a
// circle is a group by itself, with no items.
pub data Group { recipes: List<Size>, items: Set<Size> }

// Each group comes after all that supply it, so nothing is lost by finishing one before the next.
pub fn groups(book: Book, chosen: [Size]) -> List<Group> {
  first_recipe = book.items.size
  book
    .components(chosen, flow => flow.needs > 0, flow => flow.gives > 0)
    .to_lists()
    .filter_map(nodes => {
      recipes = nodes.filter(node => node >= first_recipe).map(node => chosen[node - first_recipe])
      items = Set.of(nodes.filter(node => node < first_recipe).map(node => Size(node)))
      if recipes.is_empty() { none } else { Group { recipes: recipes.sorted(), items } }
    })
}

// Goes around the group, and runs as much of each recipe as it can. If that gets stuck, it returns
// none and leaves the holdings as they were.
pub fn eager_order(
  book: Book,
  group: Group,
  batches: [Int],
  edit held: [Int],
  edit budget: Budget,
) -> List<Run>? {
  var left = group.recipes.map(recipe => batches[recipe])
  runs = run_until_stuck(book, group, edit left, edit held, edit budget)
  if left.all(count => count == 0) { return runs }
  for run in reverse runs { draft.undo(book, edit held, run) }
  none
}

// Like eager_order, but whenever it's stuck it borrows the inputs of a batch, for the caller to
// supply.
pub fn borrowing_order(
  book: Book,
  group: Group,
  batches: [Int],
  edit held: [Int],
  edit budget: Budget,
) -> List<Run> {
  var left = group.recipes.map(recipe => batches[recipe]), runs = List<Run>()
  loop {
    decreases budget.left

    runs.append(run_until_stuck(book, group, edit left, edit held, edit budget))
    stuck = left.find_where(count => count > 0) else return runs
    for flow in book.recipes[group.recipes[stuck]].flows {
      held[flow.item] = max(held[flow.item], flow.needs)
    }
  }
}

fn run_until_stuck(
  book: Book,
  group: Group,
  edit left: [Int],
  edit held: [Int],
  edit budget: Budget,
) -> List<Run> {
  var runs = List<Run>()
  loop {
    decreases budget.left

    budget.spend(1 + group.recipes.sum(recipe => book.recipes[recipe].flows.size))
    before = runs.size
    for at, recipe in group.recipes {
      run = Run { recipe, batches: possible_batches(book, group, recipe, held, left[at]) }
      if run.batches == 0 { continue }
      budget.spend(run_effort)
      draft.step_forward(book, edit held, run)
      left[at] -= run.batches
      runs.push(run)
    }

    if runs.size == before { return runs }
  }
}

// Tries every order, one batch at a time. If none works, it leaves the holdings as they were.
pub fn any_order(
  book: Book,
  group: Group,
  batches: [Int],
  edit held: [Int],
  edit budget: Budget,
) -> List<Run>? {
  var left = group.recipes.map(recipe => batches[recipe])
  var seen = Set<List<Int>>()  // The holdings follow from what's left, whatever the order was.
  var path = List<Size>(), next = 0
  while left.any(count => count > 0) {
    decreases budget.left

    budget.spend(run_effort + left.size)
    if next == left.size {
      last = try path.pop()
      draft.undo(book, edit held, Run { recipe: group.recipes[last], batches: 1 })
      left[last] += 1
      next = last + 1
      continue
    }

    at = next
    next += 1
    if possible_batches(book, group, group.recipes[at], held, left[at]) == 0 { continue }

    left[at] -= 1
    if seen.has(left) {
      left[at] += 1
    } else {
      seen.add(left)
      draft.step_forward(book, edit held, Run { recipe: group.recipes[at], batches: 1 })
      path.push(at)
      next = 0
    }
  }

  path.map(at => Run { recipe: group.recipes[at], batches: 1 })
}

// Items from outside the group are all made before it starts, so only their totals matter.
fn possible_batches(book: Book, group: Group, recipe: Size, held: [Int], limit: Int) -> Int {
  var batches = limit
  for flow in book.recipes[recipe].flows {
    if not group.items.has(flow.item) { continue }
    spare = held[flow.item] - flow.needs
    if spare < 0 { return 0 }
    if flow.gain() < 0 { batches = min(batches, spare / -flow.gain() + 1) }
  }

  batches
}
