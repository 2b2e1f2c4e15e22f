// Serves demands one at a time, by tracing each back to the stock. In a plain book, that gives each
// as much as any plan could. In another it's a guess, which turns to an item's other ways when a
// demand falls short.
//
// A try goes once through the part of the book that it changes, so unlike an auction's, its work
// doesn't multiply with the depth of the book, and a failure takes no longer than a success.

import bitset { BitSet }
import ../linear/budget { Budget, Spent }
import ./book { Book, Flow, numbers_below }
import ./budgeting { ways_charge }
import ./draft { Run }
import ./rationing { Demand }
import ./terms { Quantity }
import ./ways { Node, Ways }

// The runs may use a free circle, but only by their byproducts.
pub data Traced {
  runs: List<Run>,
  amounts: List<Quantity>,  // For as many of the demands as the budget allowed.
  exact_count: Size,        // No plan does better by this many of the first demands.
  is_plain: Bool,
}

// Tracing's steps are much quicker than the search's, until the book outgrows the processor's
// cache.
fn steps_per_unit(book: Book) -> Int {
  if book.recipes.size <= 25_000 { 4 } else { 1 }
}

// Trying other ways is only a guess, and could go on for long in a book with many of them. So it
// gets a small part of the steps, and no more than the book's size warrants.
const steps_per_shifting_step = 20
const most_shifting_sweeps = 1000

// The batches that an item asks of each of its ways. The main one covers whatever the others leave.
data Sourcing { asked: List<Int>, main: Size = 0 }

data Account {
  place: Size = 0,
  wanted: Int,
  used: i128 = 0,
  loans: Map<Int, Int> = Map(),  // How many running recipes borrow each quantity, as a tool.
  sourcing: Sourcing,
}

// A recipe runs as many batches as any one item asks of it.
data Load {
  place: Size = 0,
  batches: Int = 0,
  askers: List<(Size, Size)> = [],  // Each is an item, and which of its ways this recipe is.
}

type Trace {
  ways: Ways,
  accounts: List<Account>,
  loads: List<Load>,
  choices: List<Size>,  // The items that have more than one way.
  has_shifted: Bool = false,
  stale: BitSet = BitSet(),  // The places of what has to be worked out again.
  lacks: Map<Size, i128> = Map(),
  steps: Int = 0,
  shifting_steps: Int,  // How many more may go to trying other ways.
}

// The book's stock has to cover its wants.
pub fn served(book: Book, demands: [Demand], edit budget: Budget) -> Traced fails Spent {
  budget.spend(ways_charge * book.sweep())
  most_steps = Int(budget.left).saturating_mul(steps_per_unit(book))
  shifting_steps = min(most_steps / steps_per_shifting_step, most_shifting_sweeps * book.sweep())

  var trace = Trace(Ways(book), shifting_steps), amounts = List<Quantity>(), exact_count = 0
  is_plain = trace.ways.is_plain()
  for demand in demands {
    if trace.steps >= most_steps { break }
    (amount, is_exact) = trace.serve(demand)
    if is_plain and is_exact and exact_count == amounts.size { exact_count += 1 }
    amounts.push(amount)
  }

  budget.spend(min(trace.steps / steps_per_unit(book), budget.left))
  Traced { runs: trace.runs(), amounts, exact_count, is_plain }
}

fn Trace.new(take ways: Ways, shifting_steps: Int) -> Trace {
  var loads = ways.book.recipes.map(_ => Load {}), accounts = List<Account>()
  for item, of_item in ways.of_item {
    sourcing = Sourcing { asked: of_item.map(_ => 0) }
    accounts.push(Account { wanted: ways.book.items[item].wanted, sourcing })
    for at, way in of_item { loads[way.recipe].askers.push((item, at)) }
  }

  for place, node in ways.order {
    match node {
      :item(item) => accounts[item].place = place
      :recipe(recipe) => loads[recipe].place = place
    }
  }

  choices = numbers_below(accounts.size).filter(item => ways.of_item[item].size > 1)
  Trace { ways, accounts, loads, choices, shifting_steps }
}

fn Trace.runs(self) -> List<Run> {
  @ways.order.reversed().filter_map(node => {
    :recipe(recipe) = node else return none
    batches = @loads[recipe].batches
    if recipe < @ways.first_purchase and batches > 0 { Run { recipe, batches } } else { none }
  })
}

// Also returns whether the main ways decided that, by their stock and not by what fits in an Int.
fn Trace.serve(edit self, demand: Demand) -> (Quantity, Bool) {
  item = demand.item
  before = @accounts[item].wanted
  lot = if demand.is_all_or_nothing { max(demand.quantity, 1) } else { 1 }
  is_exact = @raise(item, demand.quantity / lot, lot) and not @has_shifted

  // It tries for one more lot by other ways, and for twice as many after each success.
  var ceiling = before + demand.quantity, step = 1
  while @accounts[item].wanted < ceiling and @shifting_steps > 0 {
    decreases @shifting_steps

    (wanted, last_step) = (@accounts[item].wanted, @steps + @shifting_steps)
    target = wanted + lot * min(step, ((ceiling - wanted) / lot).ceil_div(2))
    if @reach_by_other_ways(item, target, last_step) {
      _ = @raise(item, (ceiling - target) / lot, lot)
    } else {
      ceiling = target - lot
    }

    step = step.saturating_mul(2)
    @shifting_steps = last_step - @steps
  }

  (@accounts[item].wanted - before, is_exact)
}

// Wants as many more lots as the main ways can give. Returns false if an Int is all that limits
// them.
fn Trace.raise(edit self, item: Size, most_lots: Int, lot: Int) -> Bool {
  before = @accounts[item].wanted
  var is_exact = true
  lots = most_that_works(most_lots, tried => {
    @want(item, before + tried * lot)
    if not @lacks.is_empty() { is_exact = @is_out_of_stock() }
    @lacks.is_empty()
  })

  @want(item, before + lots * lot)
  is_exact
}

// Shifts batches between ways until nothing is lacking. If that fails, it takes it all back.
fn Trace.reach_by_other_ways(edit self, wanted_item: Size, target: Int, last_step: Int) -> Bool {
  before = @accounts[wanted_item].wanted
  @want(wanted_item, target)

  var journal = List<(Size, Sourcing)>()
  loop {
    decreases last_step - @steps

    shifts = journal.size
    for at in 0..@choices.size {
      if @lacks.is_empty() or @steps >= last_step { break }
      item = @choices[at]
      sourcing = copy @accounts[item].sourcing
      if @shift_any(item, last_step) { journal.push((item, sourcing)) }
    }

    if journal.size == shifts { break }
  }

  if @lacks.is_empty() {
    @has_shifted = true
    return true
  }

  for (item, sourcing) in reverse journal { @set_sourcing(item, sourcing) }
  @want(wanted_item, before)
  false
}

fn Trace.shift_any(edit self, item: Size, last_step: Int) -> Bool {
  count = @ways.of_item[item].size
  @steps += count
  for from in 0..count {
    is_purchase = @ways.of_item[item][from].recipe >= @ways.first_purchase
    if @accounts[item].sourcing.asked[from] == 0 { continue }
    if is_purchase and not @lacks.has(@ways.money()) { continue }
    for to in 0..count {
      if @steps >= last_step { return false }
      if to != from and @shift(item, from, to) { return true }
    }
  }

  false
}

// Has one way take over as many of another's batches as it can without adding to any lack. If that
// doesn't lessen one either, it takes them back and returns false.
fn Trace.shift(edit self, item: Size, from: Size, to: Size) -> Bool {
  (sourcing, lacks) = (copy @accounts[item].sourcing, copy @lacks)
  moved = most_that_works(sourcing.asked[from], batches => {
    @set_sourcing(item, sourcing.shifted(from, to, batches))
    @steps += 4 * lacks.size
    @lacks_no_more_than(lacks)
  })

  if moved > 0 {
    @set_sourcing(item, sourcing.shifted(from, to, moved))
    if @lacks != lacks { return true }
  }

  @set_sourcing(item, sourcing)
  false
}

fn Sourcing.shifted(take self, from: Size, to: Size, batches: Int) -> Sourcing {
  @asked[from] -= batches
  @main = to
  self
}

fn Trace.lacks_no_more_than(self, lacks: Map<Size, i128>) -> Bool {
  @lacks.all((item, lack) => lack <= (lacks.get(item) else 0))
}

fn Trace.is_out_of_stock(self) -> Bool {
  @lacks.any((item, _) => item != @ways.money() and @ways.of_item[item].is_empty())
}

// It's usually all or none, so those are tried before it bisects.
fn most_that_works(limit: Int, works: fn(Int) -> Bool) -> Int {
  if limit == 0 or works(limit) { return limit }

  var least = 0, most = limit - 1
  while least < most {
    decreases most - least

    tried = if least == 0 { 1 } else { most - (most - least) / 2 }
    if works(tried) { least = tried } else { most = tried - 1 }
  }

  least
}

fn Trace.want(edit self, item: Size, wanted: Int) {
  @accounts[item].wanted = wanted
  @settle(item)
}

fn Trace.set_sourcing(edit self, item: Size, take sourcing: Sourcing) {
  @steps += 20 + sourcing.asked.size
  @accounts[item].sourcing = sourcing
  for way in @ways.of_item[item] { @stale.add(@loads[way.recipe].place) }
  @settle(item)
}

// Works out all that follows from a change to an item's account.
fn Trace.settle(edit self, changed: Size) {
  var place = @accounts[changed].place
  loop {
    decreases @ways.order.size - place

    match @ways.order[place] {
      :item(item) => @cover(item)
      :recipe(recipe) => @load(recipe)
    }

    place = @stale.first_from(place + 1) else break
    @stale.remove(place)
  }

  @steps += @ways.order.size / 256  // For looking through the stale places.
}

// Asks the main way for what's needed, as far as the item's total fits in an Int.
fn Trace.cover(edit self, item: Size) {
  edit account = @accounts[item]
  ways = @ways.of_item[item]
  @steps += 1 + ways.size + account.loans.size

  // All that's borrowed comes back, and is there to be handed over at the end.
  var kept = account.wanted, supply = Int(@ways.book.items[item].stock)
  for loan, borrowers in account.loans {
    if borrowers > 0 { kept = max(kept, loan) }
  }

  needed = account.used + kept
  for at, way in ways {
    if at != account.sourcing.main { supply += account.sourcing.asked[at] * way.gain }
  }

  if ways.get(account.sourcing.main) is some(way) {
    room = Int.max_value() - supply
    batches = min(Int(min(max(needed - supply, 0), room)).ceil_div(way.gain), room / way.gain)
    if replace(edit account.sourcing.asked[account.sourcing.main], batches) != batches {
      @stale.add(@loads[way.recipe].place)
    }

    supply += batches * way.gain
  }

  if needed > supply { @lacks[item] = needed - supply } else { _ = @lacks.swap_remove(item) }
}

// Passes a change in a recipe's batches on to its inputs.
fn Trace.load(edit self, recipe: Size) {
  var batches = 0
  for (item, way) in @loads[recipe].askers {
    batches = max(batches, @accounts[item].sourcing.asked[way])
  }

  before = replace(edit @loads[recipe].batches, batches)

  flows = @ways.book.recipes[recipe].flows
  @steps += flows.size
  for flow in flows {
    if flow.needs == 0 { continue }
    edit account = @accounts[flow.item]
    account.used += used_up(flow, batches) - used_up(flow, before)
    if flow.gives > 0 {
      account.loans.get_or_insert(min(flow.needs, flow.gives), 0) += batches.sign() - before.sign()
    }

    @stale.add(account.place)
  }
}

// No supply covers 2^63, so larger uses needn't be told apart. That keeps their sum in an i128.
fn used_up(flow: Flow, batches: Int) -> i128 {
  min(i128(batches) * max(-flow.gain(), 0), i128(Int.max_value()) + 1)
}
