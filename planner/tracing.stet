// Serves demands one at a time, by tracing each back to the stock. In a plain book, that gives each
// as much as any plan could. In another, it's a guess.
//
// A try goes once through the part of the book that it changes, so unlike an auction's, its work
// doesn't multiply with the depth of the book, and a failure takes no longer than a success.

import bitset { BitSet }
import ../linear/budget { Budget, Spent }
import ./book { Book, Flow }
import ./draft { Run }
import ./rationing { Demand }
import ./terms { Quantity }
import ./ways { Node, Ways }

// The runs may use a free circle, but only by their byproducts.
pub data Traced {
  runs: List<Run>,
  amounts: List<Quantity>,  // For as many of the demands as the budget allowed.
  exact_count: Size,        // No plan does better by this many of the first demands.
}

// Tracing's steps are much quicker than the search's.
const steps_per_unit = 4

// What an item needs, and how that's met. Its main way covers whatever the others leave.
data Account {
  place: Size = 0,
  wanted: Int,
  used: i128 = 0,
  loans: Map<Int, Int> = Map(),  // How many running recipes borrow each quantity, as a tool.
  asked: List<Int>,              // The batches of each of its ways.
  main: Size = 0,
}

// A recipe runs as many batches as any one item asks of it.
data Load {
  place: Size = 0,
  batches: Int = 0,
  askers: List<(Size, Size)> = [],  // Each is an item, and which of its ways this recipe is.
}

type Trace {
  ways: Ways,
  accounts: List<Account>,
  loads: List<Load>,
  stale: BitSet = BitSet(),  // The places of what has to be worked out again.
  lacks: Map<Size, i128> = Map(),
  steps: Int = 0,
}

// The book's stock has to cover its wants.
pub fn served(book: Book, demands: [Demand], edit budget: Budget) -> Traced fails Spent {
  budget.spend(2 * book.effort())
  most_steps = Int(budget.left).saturating_mul(steps_per_unit)

  var trace = Trace(Ways(book)), amounts = List<Quantity>(), exact_count = 0
  is_plain = trace.ways.is_plain()
  for demand in demands {
    if trace.steps >= most_steps { break }
    (amount, is_exact) = trace.serve(demand)
    if is_plain and is_exact and exact_count == amounts.size { exact_count += 1 }
    amounts.push(amount)
  }

  budget.spend(min(trace.steps / steps_per_unit, budget.left))
  Traced { runs: trace.runs(), amounts, exact_count }
}

fn Trace.new(take ways: Ways) -> Trace {
  var loads = ways.book.recipes.map(_ => Load {}), accounts = List<Account>()
  for item, of_item in ways.of_item {
    accounts.push(Account { wanted: ways.book.items[item].wanted, asked: of_item.map(_ => 0) })
    for at, way in of_item { loads[way.recipe].askers.push((item, at)) }
  }

  for place, node in ways.order {
    match node {
      :item(item) => accounts[item].place = place
      :recipe(recipe) => loads[recipe].place = place
    }
  }

  Trace { ways, accounts, loads }
}

fn Trace.runs(self) -> List<Run> {
  @ways.order.reversed().filter_map(node => {
    :recipe(recipe) = node else return none
    batches = @loads[recipe].batches
    if recipe < @ways.first_purchase and batches > 0 { Run { recipe, batches } } else { none }
  })
}

// Also returns whether it's full, or is short for want of stock, and not only of room in an Int.
fn Trace.serve(edit self, demand: Demand) -> (Quantity, Bool) {
  before = @accounts[demand.item].wanted
  lot = if demand.is_all_or_nothing { max(demand.quantity, 1) } else { 1 }
  var is_exact = true
  amount = lot * most_that_works(demand.quantity / lot, lots => {
    @want(demand.item, before + lots * lot)
    if not @lacks.is_empty() { is_exact = @is_out_of_stock() }
    @lacks.is_empty()
  })

  @want(demand.item, before + amount)
  (amount, is_exact)
}

fn Trace.is_out_of_stock(self) -> Bool {
  @lacks.any((item, _) => item != @ways.money() and @ways.of_item[item].is_empty())
}

// It's usually all or none, so those are tried before it bisects.
fn most_that_works(limit: Int, works: fn(Int) -> Bool) -> Int {
  if limit == 0 or works(limit) { return limit }

  var least = 0, most = limit - 1
  while least < most {
    decreases most - least

    tried = if least == 0 { 1 } else { most - (most - least) / 2 }
    if works(tried) { least = tried } else { most = tried - 1 }
  }

  least
}

fn Trace.want(edit self, item: Size, wanted: Int) {
  @accounts[item].wanted = wanted
  @settle(item)
}

// Works out all that follows from a change to an item's account.
fn Trace.settle(edit self, changed: Size) {
  var place = @accounts[changed].place
  loop {
    decreases @ways.order.size - place

    match @ways.order[place] {
      :item(item) => @cover(item)
      :recipe(recipe) => @load(recipe)
    }

    place = @stale.first_from(place + 1) else break
    @stale.remove(place)
  }

  @steps += @ways.order.size / 256  // For looking through the stale places.
}

// Asks the main way for what's needed, as far as the item's total fits in an Int.
fn Trace.cover(edit self, item: Size) {
  edit account = @accounts[item]
  ways = @ways.of_item[item]
  @steps += 1 + ways.size + account.loans.size

  // All that's borrowed comes back, and is there to be handed over at the end.
  var kept = account.wanted, supply = Int(@ways.book.items[item].stock)
  for loan, borrowers in account.loans {
    if borrowers > 0 { kept = max(kept, loan) }
  }

  needed = account.used + kept
  for at, way in ways {
    if at != account.main { supply += account.asked[at] * way.gain }
  }

  if ways.get(account.main) is some(way) {
    room = Int.max_value() - supply
    batches = min(Int(min(max(needed - supply, 0), room)).ceil_div(way.gain), room / way.gain)
    if replace(edit account.asked[account.main], batches) != batches {
      @stale.add(@loads[way.recipe].place)
    }

    supply += batches * way.gain
  }

  if needed > supply { @lacks[item] = needed - supply } else { _ = @lacks.swap_remove(item) }
}

// Passes a change in a recipe's batches on to its inputs.
fn Trace.load(edit self, recipe: Size) {
  var batches = 0
  for (item, way) in @loads[recipe].askers { batches = max(batches, @accounts[item].asked[way]) }
  before = replace(edit @loads[recipe].batches, batches)

  flows = @ways.book.recipes[recipe].flows
  @steps += flows.size
  for flow in flows {
    if flow.needs == 0 { continue }
    edit account = @accounts[flow.item]
    account.used += used_up(flow, batches) - used_up(flow, before)
    if flow.gives > 0 {
      account.loans.get_or_insert(min(flow.needs, flow.gives), 0) += batches.sign() - before.sign()
    }

    @stale.add(account.place)
  }
}

// No supply covers 2^63, so larger uses needn't be told apart. That keeps their sum in an i128.
fn used_up(flow: Flow, batches: Int) -> i128 {
  min(i128(batches) * max(-flow.gain(), 0), i128(Int.max_value()) + 1)
}
