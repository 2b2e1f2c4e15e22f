// Searches a book for a plan, by branch and bound.
//
// A branch is the linear program with some more constraints. If its solution isn't a real plan, the
// branch is split by a list of constraints that the solution breaks, and of which every real plan
// meets at least one. A branch is dropped once its bound shows that it can't beat the best plan.
//
// Putting one long plan in order can take all of the budget. But steps are charged for far more
// than their work, so half of what long plans are charged pays for a search for shorter ones.

part shorter

import ../linear/budget { Budget, Spent }
import ../linear/simplex { Tableau }
import ../linear/sum { Sum, Term }
import ../linear/whole { Whole, one, zero }
import ./balance { Totals }
import ./book { Book, numbers_below }
import ./budgeting { region_branching, shortest_long_plan }
import ./deadlock
import ./draft { Draft, TooLarge }
import ./free_circle { Worths }
import ./rounding
import ./schedule { Group, Turn }
import ./vetted { Vetted, cheaper }

pub type Ending =
  | finished
  | out_of_budget
  | overflowed  // All is searched, but a plan that may be cheaper has numbers that are too large.

pub type Goal = any_plan | cheapest_plan

pub data Outcome {
  best: Vetted?,
  ending: Ending,
  long_work: Int = 0,  // What putting long plans in order was charged.
}

data Branch {
  constraints: List<Frozen<Sum>>,
  bound: Whole,
  // Its batches are slow to put in order, so it waits until all else is done.
  is_slow: Bool = false,
}

data SlowToOrder {}

// A group that was slow to put in order, each recipe's batches, and what was held before it.
data LongCircle { group: Group, batches: List<Whole>, held: List<Whole> }

fn LongCircle.new(book: Book, group: Group, take totals: Totals, earlier: [Turn]) -> LongCircle {
  for turn in earlier { schedule.step_forward(book, edit totals.held, turn) }
  LongCircle { group, batches: totals.batches, held: totals.held }
}

// What a search has found so far.
type Search {
  budget: Budget,
  goal: Goal,
  best: Vetted?,
  // Most books have no free circle. Then these clear every solution, and none needs a check.
  book_worths: Frozen<Worths>? = none,
  oversized: List<Whole> = [],  // The costs of the plans that don't fit in Ints.
  short_work: Int,              // A plan is long if it takes this much to put in order.
  long_work: Int = 0,           // What long plans have been charged.
}

// The branches that grow from one root.
type Tree {
  patience: Int,  // The most that putting some batches in order may take.
  waiting: Heap<Branch> = Heap(),
  next_rounding: Int = Int.max_value(),  // How much of the budget will be left by then.
  long_circle: LongCircle? = none,       // The first that was too slow.
}

// If it starts from a known plan, it returns that or a cheaper one.
pub fn run(book: Book, goal: Goal, edit budget: Budget, start: Vetted? = none) -> Outcome {
  var search = Search(book, goal, start, budget)
  ending = search.ending_of(book)
  budget = search.budget

  // The second search doesn't start from what the first one found. That depends on the budget, so a
  // larger budget could then give a worse plan.
  is_settled = ending is :finished and (search.best is none or goal is :cheapest_plan)
  if search.long_work > 0 and not is_settled {
    shorter = shorter_plan(book, goal, start, Budget(search.long_work / 2))
    search.best = cheaper(search.best.take(), shorter)
  }

  Outcome { best: search.best, ending, long_work: search.long_work }
}

fn Search.new(book: Book, goal: Goal, take best: Vetted?, budget: Budget) -> Search {
  Search { budget, goal, best, short_work: shortest_long_plan * book.sweep() }
}

fn Search.ending_of(edit self, book: Book) -> Ending {
  @explore(book) catch Spent(_) { return :out_of_budget }

  has_overflowed = @oversized.any(cost => cost.is_below(Whole(@best?.draft.cost else return true)))
  if has_overflowed { :overflowed } else { :finished }
}

fn Search.keep_if_better(edit self, take candidate: Vetted?) {
  if candidate is some(found) and @can_improve(Whole(found.draft.cost)) { @best = candidate }
}

// A plan that costs too much for an Int only shows that the request isn't impossible, so one
// oversized plan is enough.
fn Search.cost_to_beat(self) -> Whole? {
  if @best is some(best) {
    return if @goal is :any_plan { zero } else { Whole(best.draft.cost) }
  }

  if @oversized.is_empty() { none } else { balance.too_much() }
}

fn Search.can_improve(self, bound: Whole) -> Bool {
  bound.is_below(@cost_to_beat() else return true)
}

fn Tree.postpone(edit self, take branch: Branch) { @waiting.push(branch, is_sooner) }

fn is_sooner(a: Branch, b: Branch) -> Bool {
  if a.is_slow != b.is_slow { b.is_slow } else { a.bound.is_below(b.bound) }
}

fn Search.explore(edit self, book: Book) {
  root = @root(book) else return
  _ = @branch_from(book, root, patience: Int.max_value(), work: Int.max_value())
}

// The whole book's program, solved. Returns none if it can't beat the best plan.
fn Search.root(edit self, book: Book) -> Tableau? {
  if not @can_improve(zero) { return none }

  if free_circle.find(book, numbers_below(book.recipes.size), edit @budget) is :cleared(worths) {
    @book_worths = worths
  }

  var root = balance.tableau(book, edit @budget)
  if root.solve(@cost_to_beat(), edit @budget) { root } else { none }
}

// It starts no more branches once it has done this much work, and returns what's left of the tree.
fn Search.branch_from(edit self, book: Book, root: Tableau, patience: Int, work: Int) -> Tree {
  last = @budget.left - work
  var tree = Tree { patience }
  tree.postpone(Branch { constraints: [], bound: root.bound() })
  while @budget.left >= last and tree.waiting.pop(is_sooner) is some(branch) {
    if @can_improve(branch.bound) { @dive(book, edit tree, root, branch) }
  }

  tree
}

// Follows the first choice of each split, and leaves the others waiting.
fn Search.dive(edit self, book: Book, edit tree: Tree, take tableau: Tableau, branch: Branch) {
  var constraints = branch.constraints
  for constraint in constraints { tableau.add(constraint.value, edit @budget) }
  for _ in 0..balance.variable_count(book) + 1 {
    if not tableau.solve(@cost_to_beat(), edit @budget) { return }
    choices = @split(book, edit tree, tableau, branch.is_slow) catch e {
      match e {
        TooLarge(_) => @split_oversized(book, tableau)
        SlowToOrder(_) => {
          @try_rounding(book, edit tree, tableau)
          tree.postpone(Branch { constraints, bound: tableau.bound(), is_slow: true })
          return
        }
        Spent(spent) => fail spent
      }
    }

    first = choices.first() else return
    @try_rounding(book, edit tree, tableau)
    @postpone_others(edit tree, constraints, choices, tableau.bound())
    tableau.add(first, edit @budget)
    constraints.push(Frozen.of(first))
  }

  tree.postpone(Branch { constraints, bound: tableau.bound() })
}

// Returns no choices if the solution is a plan.
fn Search.split(
  edit self,
  book: Book,
  edit tree: Tree,
  tableau: Tableau,
  is_patient: Bool,
) -> List<Sum> {
  worths = @book_worths
    else match free_circle.find(book, balance.used_recipes(book, tableau), edit @budget) {
      :circle(recipes) => return recipes.map(recipe => sum.at_most(recipe, zero))
      :cleared(found) => found
    }

  deadlock.tool_split(book, tableau, edit @budget)
    else fraction_split(book, tableau)
    else @try_solution(book, edit tree, tableau, worths, is_patient)
}

// Sets aside a plan that doesn't fit in Ints, and keeps the rest of its branch. If only the cost is
// too large, so is that of the rest, and there are no choices.
fn Search.split_oversized(edit self, book: Book, tableau: Tableau) -> List<Sum> {
  @oversized.push(tableau.bound())
  @budget.spend(book.sweep())
  [balance.supply_limit(book, tableau) else return []]
}

// Each choice is given the opposites of those before it, so that no plan is searched for twice.
fn Search.postpone_others(
  edit self,
  edit tree: Tree,
  take constraints: List<Frozen<Sum>>,
  choices: [Sum],
  bound: Whole,
) {
  for at in 1..choices.size {
    @budget.spend(constraints.size + choices[at].work())
    opposite = choices[at - 1].opposite()
    if opposite != choices[at] { constraints.push(Frozen.of(opposite)) }
    tree.postpone(Branch { constraints: constraints + [Frozen.of(choices[at])], bound })
  }
}

// Splits on the first fraction, by rounding it up or down. The variables that move it only in whole
// steps are part of the split. Otherwise packing and unpacking could pass the fraction back and
// forth forever.
fn fraction_split(book: Book, tableau: Tableau) -> List<Sum>? {
  for variable in 0..balance.variable_count(book) {
    if tableau.rows[variable] is some(row) and not row.is_whole() {
      var terms: List<Term> = [Term { variable, factor: one }]
      for term in row.sum.terms {
        if term.factor.floor_mod(row.scale) == zero {
          terms.push(Term { ..term, factor: term.factor.floor_div(row.scale).negated() })
        }
      }

      up = Sum(terms, row.floor().plus(one).negated())
      return [up, up.opposite()]
    }
  }

  none
}

// Rounding goes through the whole book, so the search does this many times as much before it rounds
// again.
const rounding_interval = 8

fn Search.try_rounding(edit self, book: Book, edit tree: Tree, tableau: Tableau) {
  before = @budget.left
  if before > tree.next_rounding { return }
  {
    runs = @order(tree.patience, (edit share) => rounding.runs(book, tableau, edit share))
    @keep_if_better(Vetted.of(book, runs, edit @budget))
  } catch TooLarge(_) | SlowToOrder(_) {}

  tree.next_rounding = @budget.left - rounding_interval * (before - @budget.left)
}

// Turns a solution in whole numbers into a plan, or returns the split that rules it out.
fn Search.try_solution(
  edit self,
  book: Book,
  edit tree: Tree,
  tableau: Tableau,
  worths: Frozen<Worths>,
  is_patient: Bool,
) -> List<Sum> {
  @budget.spend(book.sweep())
  totals = balance.totals(book, tableau)

  var held = copy totals.held, turns = List<Turn>()
  for group in schedule.groups(book, balance.used_recipes(book, tableau)) {
    choices = @order_group(
      book,
      tree,
      group,
      totals.batches,
      edit held,
      edit turns,
      is_patient,
    ) catch SlowToOrder(slow) {
      if tree.long_circle is none { tree.long_circle = LongCircle(book, group, totals, turns) }
      fail slow
    }

    if choices is some(split) { return split }
  }

  found = Draft.of(book, schedule.as_runs(turns)) else panic("a solution only buys what's sold")
  @keep_if_better(Vetted { draft: found, worths })
  []
}

// Adds the group's turns, or returns the split that rules it out.
fn Search.order_group(
  edit self,
  book: Book,
  tree: Tree,
  group: Group,
  batches: [Whole],
  edit held: [Whole],
  edit turns: List<Turn>,
  is_patient: Bool,
) -> List<Sum>? {
  eager = @order(tree.patience, (edit share) => {
    schedule.eager_order(book, group, batches, edit held, edit share)
  })

  if eager is some(order) {
    turns.extend(order)
    return none
  }

  if deadlock.split(book, group, batches, held, edit @budget) is some(choices) { return choices }

  ordering = @order(if is_patient { tree.patience } else { @short_work }, (edit share) => {
    schedule.any_order(book, group, batches, edit held, edit share)
  })

  match ordering {
    :found(order) => turns.extend(order)
    :stuck(impasse) =>
      return deadlock.ways_around(book, group, impasse, batches, held, edit @budget)
  }

  none
}

// Puts batches in order within a limit, and notes the work if that took long.
fn Search.order<R>(edit self, limit: Int, job: fn(edit Budget) -> R fails Spent | TooLarge) -> R {
  allowed = min(limit, @budget.left)
  var share = Budget(allowed)
  answer = job(edit share) catch e {
    @charge_for_order(allowed - share.left)
    match e {
      Spent(_) => fail SlowToOrder {}
      TooLarge(too_large) => fail too_large
    }
  }

  @charge_for_order(allowed - share.left)
  answer
}

fn Search.charge_for_order(edit self, work: Int) {
  @budget.spend(work)
  if work >= @short_work { @long_work += work }
}
