// Explains why a circle's batches can't be put in order, with constraints that the search can split
// a branch by.
//
// Of any set of recipes, either none runs or one runs first. That one has to get its inputs without
// the help of the others, which is why a circle needs a seed and a tool has to be obtained. The
// shortage may be of a weighted total, such as the buckets that are either empty or full. With time
// reversed, the same goes for the outputs of the one that runs last.

import ../linear/budget { Budget }
import ../linear/simplex { Tableau }
import ../linear/sum { Sum, Term }
import ../linear/whole { Whole, one, zero }
import ./balance
import ./book { Book, Flow, Recipe, numbers_below }
import ./schedule { Group, Impasse, Turn }

type End = first | last

// The weights are those of some of the items, and none is negative.
data Shortage { weights: Map<Size, Whole>, needed: Whole }

// The commonest case, which is quick to see even in a solution with fractions: it uses a tool that
// it never obtains. Splitting on that first saves finding it again under each way of rounding.
pub fn tool_split(book: Book, tableau: Tableau, edit budget: Budget) -> List<Sum>? {
  supply = balance.supplies(book, tableau)
  flows = balance.used_recipes(book, tableau).flat_map(recipe => book.recipes[recipe].flows)
  budget.spend(supply.size + flows.size)
  tool =
    try flows.first_where(flow => flow.gives > 0 and supply[flow.item].is_below(Whole(flow.needs)))

  budget.spend(book.sweep())
  users = Set.of(numbers_below(book.recipes.size).filter(recipe => {
    book.recipes[recipe].flows.any(flow => flow.item == tool.item and flow.needs >= tool.needs)
  }))

  shortage = Shortage { weights: Map.of_pairs([(tool.item, one)]), needed: Whole(tool.needs) }
  [enough(book, shortage, users, :first), runs_at_most(users, 0)]
}

// The holdings are those from before the group runs. Returns none if both ends look possible.
pub fn split(
  book: Book,
  group: Group,
  batches: [Whole],
  held: [Whole],
  edit budget: Budget,
) -> List<Sum>? {
  budget.spend(held.size)

  var after = copy held
  for recipe in group.recipes {
    schedule.step_forward(book, edit after, Turn { recipe, batches: batches[recipe] })
  }

  split_at(book, group, :first, held, edit budget)
    else split_at(book, group, :last, after, edit budget)
}

// For batches that no order can run, though both ends look possible. A real plan has to bring more
// of some item to the circle, or stop before it's stuck, or go on with a recipe whose batches were
// used up. More batches of any other recipe would never get their turn.
pub fn ways_around(
  book: Book,
  group: Group,
  impasse: Impasse,
  batches: [Whole],
  held: [Whole],
  edit budget: Budget,
) -> List<Sum> {
  budget.spend(group.items.size * book.sweep())

  members = Set.of(group.recipes)
  more_items = group.items.map(item => {
    shortage = Shortage { weights: Map.of_pairs([(item, one)]), needed: held[item].plus(one) }

    enough(book, shortage, members, :first)
  })

  more_items
    + [runs_at_most(members, impasse.most_batches)]
    + impasse.used_up.map(recipe => sum.at_least(recipe, batches[recipe].plus(one)))
}

// For batches that are slow to put in order. A plan may go around just this many times if it runs
// less of one recipe, or brings more of one item to the circle. Other plans meet none of these.
pub fn shortcuts(
  book: Book,
  group: Group,
  batches: [Whole],
  held: [Whole],
  rounds: Int,
  edit budget: Budget,
) -> List<Sum> {
  budget.spend(group.items.size * book.sweep())

  var used = Map.of(group.items.keys(), item => (item, zero))
  for recipe in group.recipes {
    for flow in book.recipes[recipe].flows {
      if edit used.get(flow.item) is some(total) {
        total = total.plus(batches[recipe].times(Whole(max(-flow.gain(), 0))))
      }
    }
  }

  fewer_batches = group.recipes
    .filter(recipe => Whole(rounds).is_below(batches[recipe]))
    .map(recipe => sum.at_most(recipe, Whole(rounds)))

  fewer_batches + used.filter_map((item, total) => {
    needed = total.ceil_div(Whole(rounds))
    if not held[item].is_below(needed) { return none }
    enough(
      book,
      Shortage { weights: Map.of_pairs([(item, one)]), needed },
      Set.of(group.recipes),
      :first,
    )
  })
}

fn split_at(book: Book, group: Group, end: End, held: [Whole], edit budget: Budget) -> List<Sum>? {
  stuck = stuck_recipes(book, group, end, held, edit budget)
  if stuck.is_empty() { return none }

  members = Set.of(stuck.keys())
  var choices = List<Sum>()
  for _, shortage in stuck {
    budget.spend(book.sweep())
    choices.push_unique(enough(book, shortage, members, end))
  }

  choices + [runs_at_most(members, 0)]
}

fn runs_at_most(recipes: Set<Size>, batches: Int) -> Sum {
  Sum(recipes.map(variable => Term { variable, factor: Whole(-1) }), Whole(batches))
}

// The recipes that can't be the first (or last) of them to run, however often the others do.
fn stuck_recipes(
  book: Book,
  group: Group,
  end: End,
  held: [Whole],
  edit budget: Budget,
) -> Map<Size, Shortage> {
  var free = Set<Size>()
  loop {
    decreases group.recipes.size - free.size

    before = free.size
    var stuck = Map<Size, Shortage>()
    for recipe in group.recipes {
      if free.has(recipe) { continue }
      match shortage_of(book, group, book.recipes[recipe], free, end, held, edit budget) {
        some(shortage) => stuck[recipe] = shortage
        none => free.add(recipe)
      }
    }

    if free.size == before { return stuck }
  }
}

// Looks for weights by which the recipe needs more than is held, and no free recipe adds anything.
fn shortage_of(
  book: Book,
  group: Group,
  recipe: Recipe,
  free: Set<Size>,
  end: End,
  held: [Whole],
  edit budget: Budget,
) -> Shortage? {
  items = group.items.keys()
  count = items.size
  positions = Map.of(numbers_below(count), at => (items[at], at))
  budget.spend(20 * count + recipe.flows.size)
  holdings = Sum(List.filled_by(count, at => Term { variable: at, factor: held[items[at]] }), one)
  needs = by_item(positions, recipe, flow => required(flow, end))

  var weights = Tableau(count, sum.total(count))
  weights.add(sum.combine(one, needs, Whole(-1), holdings), edit budget)
  if not weights.solve(none, edit budget) { return none }
  for other in free {
    loss = by_item(positions, book.recipes[other], flow => if end is :first {
      -flow.gain()
    } else {
      flow.gain()
    })

    weights.add(loss, edit budget)
  }

  if not weights.solve(none, edit budget) { return none }
  solution = weights.scaled_solution(count)
  by_number = Map.of_pairs(List.filled_by(count, at => (items[at], solution[at])))
  Shortage { weights: by_number, needed: weighted(by_number, recipe, flow => required(flow, end)) }
}

// What's on hand just before a recipe's first batch, or just after its last.
fn required(flow: Flow, end: End) -> Int {
  if end is :first { flow.needs } else { flow.gives }
}

// A sum whose variables are the positions of the items.
fn by_item(positions: Map<Size, Size>, recipe: Recipe, amount: fn(Flow) -> Int) -> Sum {
  Sum(recipe.flows.filter_map(flow => Term {
    variable: try positions.get(flow.item),
    factor: Whole(amount(flow)),
  }))
}

fn weighted(weights: Map<Size, Whole>, recipe: Recipe, amount: fn(Flow) -> Int) -> Whole {
  var total = zero
  for flow in recipe.flows {
    if weights.get(flow.item) is some(weight) {
      total = total.plus(weight.times(Whole(amount(flow))))
    }
  }

  total
}

// Says that the most that could be on hand at that end covers the shortage. By then the stuck
// recipes have run either not at all or in full, and any other may have run just if it helps.
fn enough(book: Book, shortage: Shortage, stuck: Set<Size>, end: End) -> Sum {
  var terms = List<Term>()
  for variable, recipe in book.recipes {
    factor = weighted(shortage.weights, recipe, flow => flow.gain())
    has_run = if stuck.has(variable) { end is :last } else { factor.sign() > 0 }
    if has_run { terms.push(Term { variable, factor }) }
  }

  var total = Sum(terms, shortage.needed.negated())
  for item, weight in shortage.weights {
    if weight != zero {
      total = sum.combine(one, total, weight, balance.starting_amount(book, item))
    }
  }

  total.tightened()
}
