// Looks for shorter plans, once a long one has taken much of the budget.
//
// A long solution has endless neighbors that are just as long. So this searches regions, each for
// a limited time. One that has a long solution leads to narrower regions, which rule out all such
// solutions, and is itself tried again later with more patience.

part of search

data Region {
  limits: List<Frozen<Sum>> = [],
  patience: Int,
  delays: Int = 0,  // It waits for all that have fewer.
  kind: RegionKind = :new,
}

// A region that's cut to fit some patience needn't be tried again, since its parent will be.
type RegionKind = new | repeated | cut_to_fit

// Among equals the narrowest goes first, so that one plan gets around all of the slow circles.
fn is_next(a: Region, b: Region) -> Bool { (a.delays, b.limits.size) < (b.delays, a.limits.size) }

fn shorter_plan(book: Book, goal: Goal, start: Vetted?, budget: Budget) -> Vetted? {
  var search = Search(book, goal, start, budget)
  search.explore_regions(book) catch Spent(_) {}
  search.best
}

fn Search.explore_regions(edit self, book: Book) {
  root = @root(book) else return
  branching_work = region_branching * book.sweep()
  var regions = Heap.of([Region { patience: @short_work }], is_next)
  while regions.pop(is_next) is some(region) {
    var tableau = copy root
    for limit in region.limits { tableau.add(limit.value, edit @budget) }
    if not tableau.solve(@cost_to_beat(), edit @budget) { continue }

    work = region.patience.saturating_add(branching_work)
    var tree = @branch_from(book, tableau, region.patience, work)
    if tree.waiting.peek() is none { continue }

    if region.kind is not :cut_to_fit {
      patience = region.patience.saturating_mul(4)
      regions.push(
        Region { ..region, patience, delays: region.delays + 1, kind: :repeated },
        is_next,
      )
    }

    long =
      tree.long_circle.take() else @long_when_rounded(book, tableau, region.patience) else continue
    for narrower in region.around(book, long, edit @budget) { regions.push(narrower, is_next) }
  }
}

// In a large book, the search may never get down to whole numbers.
fn Search.long_when_rounded(edit self, book: Book, tableau: Tableau, patience: Int) -> LongCircle? {
  @budget.spend(book.sweep())
  totals = balance.totals(book, tableau)

  var held = copy totals.held, turns = List<Turn>()
  for group in schedule.groups(book, balance.used_recipes(book, tableau)) {
    order = @order(patience, (edit share) => {
      schedule.borrowing_order(book, group, totals.batches, edit held, edit share)
    }) catch SlowToOrder(_) | TooLarge(_) {
      return LongCircle(book, group, totals, turns)
    }

    turns.extend(order)
  }

  none
}

// The regions that do without one of the circle's recipes, or else go around it less often.
fn Region.around(self, book: Book, long: LongCircle, edit budget: Budget) -> List<Region> {
  rounds = schedule.rounds_within(book, long.group, @patience / 2)
  var all = deadlock.shortcuts(book, long.group, long.batches, long.held, rounds, edit budget)
    .map(limit => Region { ..@narrowed(limit), delays: @delays + 2, kind: :cut_to_fit })

  if @kind is not :repeated {
    all.append(long.group.recipes.map(recipe => @narrowed(sum.at_most(recipe, zero))))
  }

  all
}

fn Region.narrowed(self, limit: Sum) -> Region {
  Region { ..self, limits: @limits + [Frozen.of(limit)] }
}
