// Puts a number of batches of each recipe in an order that can be followed. The numbers are
// exact, so that a solution with no order isn't mistaken for a plan that's too large.

import ../linear/budget { Budget }
import ../linear/whole { Whole, one, zero }
import ./book { Book, Flow }
import ./draft { Run, TooLarge }

// What a run is charged. It's high enough that the budget also limits the size of a plan.
const run_work = 50

// Recipes that feed one another, and the items that go around among them. A recipe that isn't on a
// circle is a group by itself, with no items.
pub data Group { recipes: List<Size>, items: Set<Size> }

// A Run of any size.
pub data Turn { recipe: Size, batches: Whole }

pub fn as_runs(turns: [Turn]) -> List<Run> fails TooLarge {
  turns.map(turn => Run {
    recipe: turn.recipe,
    batches: turn.batches.to_int() else fail TooLarge {},
  })
}

pub fn step_forward(book: Book, edit held: [Whole], turn: Turn) {
  for flow in book.recipes[turn.recipe].flows {
    held[flow.item] = held[flow.item].plus(turn.batches.times(Whole(flow.gain())))
  }
}

fn undo(book: Book, edit held: [Whole], turn: Turn) {
  step_forward(book, edit held, Turn { ..turn, batches: turn.batches.negated() })
}

// Each group comes after all that supply it, so nothing is lost by finishing one before the next.
pub fn groups(book: Book, chosen: [Size]) -> List<Group> {
  groups_by(book, chosen, flow => flow.gives > 0)
}

pub fn groups_by(book: Book, chosen: [Size], is_supply: fn(Flow) -> Bool) -> List<Group> {
  first_recipe = book.items.size
  book.components(chosen, flow => flow.needs > 0, is_supply).to_lists().filter_map(nodes => {
    recipes = nodes.filter(node => node >= first_recipe).map(node => chosen[node - first_recipe])
    items = Set.of(nodes.filter(node => node < first_recipe).map(node => Size(node)))
    if recipes.is_empty() { none } else { Group { recipes: recipes.sorted(), items } }
  })
}

// Goes around the group, and runs as much of each recipe as it can. If that gets stuck, it returns
// none and leaves the holdings as they were.
pub fn eager_order(
  book: Book,
  group: Group,
  batches: [Whole],
  edit held: [Whole],
  edit budget: Budget,
) -> List<Turn>? {
  var left = group.recipes.map(recipe => batches[recipe])
  turns = run_until_stuck(book, group, edit left, edit held, edit budget)
  if left.all(count => count == zero) { return turns }
  for turn in reverse turns { undo(book, edit held, turn) }
  none
}

// Like eager_order, but whenever it's stuck it borrows the inputs of a batch, for the caller to
// supply.
pub fn borrowing_order(
  book: Book,
  group: Group,
  batches: [Whole],
  edit held: [Whole],
  edit budget: Budget,
) -> List<Turn> {
  var left = group.recipes.map(recipe => batches[recipe]), turns = List<Turn>()
  loop {
    decreases budget.left

    turns.append(run_until_stuck(book, group, edit left, edit held, edit budget))
    stuck = left.find_where(count => count != zero) else return turns
    for flow in book.recipes[group.recipes[stuck]].flows {
      if held[flow.item].is_below(Whole(flow.needs)) { held[flow.item] = Whole(flow.needs) }
    }
  }
}

fn run_until_stuck(
  book: Book,
  group: Group,
  edit left: [Whole],
  edit held: [Whole],
  edit budget: Budget,
) -> List<Turn> {
  var turns = List<Turn>()
  loop {
    decreases budget.left

    budget.spend(1 + group.recipes.sum(recipe => book.recipes[recipe].flows.size))
    before = turns.size
    for at, recipe in group.recipes {
      turn = Turn { recipe, batches: possible_batches(book, group, recipe, held, left[at]) }
      if turn.batches == zero { continue }
      budget.spend(run_work)
      step_forward(book, edit held, turn)
      left[at] = left[at].minus(turn.batches)
      turns.push(turn)
    }

    if turns.size == before { return turns }
  }
}

// About how many times this much work goes around a group.
pub fn rounds_within(book: Book, group: Group, work: Int) -> Int {
  work / group.recipes.sum(recipe => run_work + book.recipes[recipe].flows.size)
}

// How far a group gets, when no order runs all of its batches.
pub data Impasse {
  most_batches: Int,   // No order runs more than this many of them.
  used_up: Set<Size>,  // The recipes that could have gone on in some order, given more batches.
}

pub type Ordering = found(List<Turn>) | stuck(Impasse)

// Tries every order, one batch at a time. If none works, it leaves the holdings as they were.
pub fn any_order(
  book: Book,
  group: Group,
  batches: [Whole],
  edit held: [Whole],
  edit budget: Budget,
) -> Ordering {
  var impasse = Impasse { most_batches: 0, used_up: Set() }
  var done = List.filled(group.recipes.size, 0)
  var seen = Set<List<Int>>()  // The holdings follow from what's done, whatever the order was.
  var path = List<Size>(), next = 0, total = zero
  for recipe in group.recipes { total = total.plus(batches[recipe]) }
  while Whole(path.size) != total {
    decreases budget.left

    budget.spend(run_work + done.size)
    if next == done.size {
      last = path.pop() else return :stuck(impasse)
      undo(book, edit held, Turn { recipe: group.recipes[last], batches: one })
      done[last] -= 1
      next = last + 1
      continue
    }

    (at, recipe) = (next, group.recipes[next])
    next += 1
    budget.spend(book.recipes[recipe].flows.size)
    if possible_batches(book, group, recipe, held, one) == zero { continue }
    if Whole(done[at]) == batches[recipe] {
      impasse.used_up.add(recipe)
      continue
    }

    done[at] += 1
    if seen.has(done) {
      done[at] -= 1
    } else {
      seen.add(done)
      step_forward(book, edit held, Turn { recipe, batches: one })
      path.push(at)
      impasse.most_batches = max(impasse.most_batches, path.size)
      next = 0
    }
  }

  :found(path.map(at => Turn { recipe: group.recipes[at], batches: one }))
}

// Items from outside the group are all made before it starts, so only their totals matter.
fn possible_batches(book: Book, group: Group, recipe: Size, held: [Whole], limit: Whole) -> Whole {
  var batches = limit
  for flow in book.recipes[recipe].flows {
    if not group.items.has(flow.item) { continue }
    spare = held[flow.item].minus(Whole(flow.needs))
    if spare.sign() < 0 { return zero }
    if flow.gain() < 0 {
      most = spare.floor_div(Whole(-flow.gain())).plus(one)
      if most.is_below(batches) { batches = most }
    }
  }

  batches
}
