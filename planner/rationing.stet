// Asks more and more of a plan, one demand at a time, and has an auction mend it after each. A
// demand that can't be mended is taken back and tried again smaller, so it costs the later ones
// nothing but some budget.
//
// The auction only looks at totals, so a proposal may have no order, or may use a free circle.

import ../linear/budget { Budget, Spent }
import ./auction { Auction }
import ./book { Book, numbers_below }
import ./budgeting { longest_auction }
import ./draft { Run }
import ./straight
import ./terms { Quantity }

// It's to end with more of an item, or else to start with less. Those differ for a tool.
pub data Demand {
  item: Size,
  quantity: Quantity,
  is_all_or_nothing: Bool = false,
  is_from_stock: Bool = false,
}

// One demand that's too large for an Int would lose the whole proposal, so it's cut short of that.
// That leaves room for the ordinary ones.
const most_bulk = 9e18
const ordinary_bulk = 1e12

// The book's wants and stock include the demands that have been met.
type Ration {
  book: Book,
  auction: Auction,
  bulk: F64,
  most_patience: Int,
  least_patience: Int = 0,
  reserved: Int = 0,  // The budget that's kept for the later demands.
  failures: Int = 0,
}

// Meets as much of each demand as it can, starting from runs that are a plan for the book. If there
// are circles it does without them first, so that there's a proposal that works.
pub fn propose(
  book: Book,
  runs: [Run],
  demands: [Demand],
  edit budget: Budget,
  consider: fn([Run], edit Budget) fails Spent,
) {
  if straight.straightened(book, runs, edit budget) is some(simpler) {
    (proposal, are_all_met) = served(simpler, runs, demands, edit budget)
    consider(proposal, edit budget)
    if are_all_met { return }
  }

  (proposal, _) = served(book, runs, demands, edit budget)
  consider(proposal, edit budget)
}

// The demands get half of the budget. Returns whether they were all met, too.
fn served(
  take book: Book,
  runs: [Run],
  demands: [Demand],
  edit budget: Budget,
) -> (List<Run>, Bool) {
  var ration = Ration(book, runs, edit budget)
  budget.share(budget.left / 2, (edit share) => {
    ration.reserve(demands.size, share)
    for demand in demands { ration.serve(demand, edit share) }
  })

  // The book has its last steps first.
  likely_order =
    numbers_below(ration.book.recipes.size).reversed().map(recipe => Run { recipe, batches: 0 })
  (ration.auction.in_order(ration.book, likely_order + runs, edit budget), ration.failures == 0)
}

// Whether each demand could be met if there were no others.
pub fn are_met_alone(
  take book: Book,
  runs: [Run],
  demands: [Demand],
  edit budget: Budget,
) -> List<Bool> {
  var ration = Ration(book, runs, edit budget)
  ration.reserve(demands.size, budget)
  demands.map(demand => {
    bulk = ration.bulk
    ration.reserved -= 2 * ration.least_patience
    is_met = ration.attempt(demand, demand.quantity, edit budget)
    if is_met { ration.take_back(demand, demand.quantity) }
    ration.bulk = bulk
    is_met
  })
}

fn Ration.new(take book: Book, runs: [Run], edit budget: Budget) -> Ration {
  budget.spend(book.sweep())
  Ration {
    auction: Auction.of_plan(book, runs),
    most_patience: longest_auction * book.sweep(),
    bulk: bulk_of(book, runs),
    book,
  }
}

// Half of the budget is kept for two tries at each demand, so that thousands of hopeless ones can't
// starve an easy one.
fn Ration.reserve(edit self, count: Size, budget: Budget) {
  @least_patience = budget.left / (4 * max(count, 1))
  @reserved = 2 * count * @least_patience
}

// If it can't have it all, it tries 1, and twice as much after each success until one fails. Then
// it halves. That keeps the failures few, and they're what takes long.
fn Ration.serve(edit self, demand: Demand, edit budget: Budget) {
  @reserved -= 2 * @least_patience
  if demand.quantity == 0 or @attempt(demand, demand.quantity, edit budget) { return }
  if demand.is_all_or_nothing { return }

  var hoped = demand.quantity - 1, step = 1
  while hoped > 0 {
    decreases hoped

    units = min(step, hoped.ceil_div(2))
    hoped = if @attempt(demand, units, edit budget) { hoped - units } else { units - 1 }
    step = step.saturating_mul(2)
  }
}

// An auction that has no plan to find takes all that it's allowed, so the more have failed, the
// less of the budget the next one gets.
fn Ration.attempt(edit self, demand: Demand, units: Quantity, edit budget: Budget) -> Bool {
  spare = max(budget.left - @reserved, 0)
  patience = min(min(spare, @least_patience + spare / (6 + 3 * @failures)), @most_patience)
  @tighten(demand, units)
  if budget.share(patience, (edit share) => @auction.try_to_cover(@book, demand.item, edit share)) {
    added = bulk_of(@book, @auction.changes())
    if added < ordinary_bulk or @bulk + added < most_bulk {
      @bulk += added
      return true
    }
  }

  @take_back(demand, units)
  @failures += 1
  false
}

fn Ration.take_back(edit self, demand: Demand, units: Quantity) {
  @auction.take_back()
  @tighten(demand, -units)
}

fn Ration.tighten(edit self, demand: Demand, units: Int) {
  if demand.is_from_stock {
    @book.items[demand.item].stock -= units
    @auction.restock(demand.item, -units)
  } else {
    @book.items[demand.item].wanted += units
  }
}

// No less than these runs' cost if they bought all that they use up, or their total of any item.
fn bulk_of(book: Book, runs: [Run]) -> F64 {
  var bulk = 0.0
  for run in runs {
    recipe = book.recipes[run.recipe]
    bulk += F64(run.batches) * F64(recipe.cost)
    for flow in recipe.flows {
      each = if flow.gain() < 0 { max(book.items[flow.item].price else 1, 1) } else { 1 }
      bulk += F64(run.batches) * F64(flow.gain().abs()) * F64(each)
    }
  }

  bulk
}
