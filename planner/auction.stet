// Mends a plan that counts on more stock than there is.
//
// An item that's lacking is covered by making more of it, or by running less of what uses it,
// whichever leaves the least lacking elsewhere. Then it outbids the items that it passed its lack
// to, by counting as a little scarcer than them. So a shortage isn't passed back and forth for
// long, and moves on until it reaches a way that has stock to spare.
//
// This may miss a plan, and never shows that there's none.

import ../linear/budget { Budget }
import ../linear/whole { Whole }
import ./book { Book, Flow, numbers_below }
import ./draft { Run, TooLarge }
import ./schedule { Group, Turn }

// A smaller one takes more moves, and a larger one misses more plans when stock is tight.
const markup = 1.2

// If there's no plan, scarcities rise for ever. Up to here, a move's harm still fits in an F64.
const most_scarcity = 1e250

// A recipe, and what it does with one item.
data Use { recipe: Size, flow: Flow }

// More or fewer batches of a recipe. The harm is the lack that it adds to other items, weighted by
// their scarcity. That and the cost are for each unit of lack that it covers.
data Move { use: Use, change: Int, harm: F64, cost: F64 }

// The recipes in the plan that need an item and give it back, as they do a tool. They can share it.
data Loans { borrowers: Int = 0, largest: Int = 0 }

fn borrowed(flow: Flow) -> Int { min(flow.needs, flow.gives) }

pub data GaveUp {}

// What a recipe or an item had before a move.
type Entry = recipe(Run) | item(Size, Int, Loans, F64)

// The batches are for each recipe, and the other lists are for each item.
pub type Auction {
  batches: List<Int>,
  uses: List<List<Use>>,
  held: List<Int>,  // At the end of the plan, without any purchases. It may be negative.
  loans: List<Loans>,
  scarcity: List<F64>,
  waiting: Set<Size>,  // The items that may be lacking.
  // These are only kept by an auction that makes tries, which may have to be taken back.
  journal: List<Entry>? = none,
  makers: List<List<Use>> = [],
}

// The result may have batches to spare, for a Draft to drop.
pub fn mended(book: Book, runs: [Run], edit budget: Budget) -> List<Run> {
  var auction = Auction(book)
  for run in runs { auction.add(book, run) }
  auction.settle(book, edit budget)
  auction.in_order(book, runs, edit budget)
}

fn Auction.new(book: Book) -> Auction {
  var uses = List.filled(book.items.size, List<Use>())
  for number, recipe in book.recipes {
    for flow in recipe.flows { uses[flow.item].push(Use { recipe: number, flow }) }
  }

  Auction {
    batches: List.filled(book.recipes.size, 0),
    uses,
    held: book.items.map(item => Int(item.stock)),
    loans: List.filled(book.items.size, Loans {}),
    scarcity: List.filled(book.items.size, 1.0),
    waiting: Set.of(numbers_below(book.items.size)),
  }
}

// Starts from runs that lack nothing.
pub fn Auction.of_plan(book: Book, runs: [Run]) -> Auction fails TooLarge {
  var auction = Auction(book)
  for run in runs { auction.add(book, run) }
  auction.makers = auction.uses.map(uses => uses.filter(use => use.flow.gain() > 0))
  auction
}

// The book's stock has to change along with it.
pub fn Auction.restock(edit self, item: Size, change: Int) { @held[item] += change }

// Covers a new lack of an item. If that fails, the moves have to be taken back.
pub fn Auction.try_to_cover(edit self, book: Book, item: Size, edit budget: Budget) -> Bool {
  (@waiting, @journal) = (Set.of([item]), some([]))
  @settle(book, edit budget) catch _ { return false }
  true
}

// The batches that the last try added, or took away.
pub fn Auction.changes(self) -> List<Run> {
  var before = Map<Size, Int>()
  for entry in reverse (@journal else panic("there was a try")) {
    if entry is :recipe(run) { before[run.recipe] = run.batches }
  }

  before.map((recipe, batches) => Run { recipe, batches: @batches[recipe] - batches })
}

// Undoes the last try.
pub fn Auction.take_back(edit self) {
  for entry in reverse (@journal.take() else panic("there was a try")) {
    match entry {
      :recipe(run) => @batches[run.recipe] = run.batches
      :item(at, held, loans, scarcity) => {
        (@held[at], @loans[at], @scarcity[at]) = (held, loans, scarcity)
      }
    }
  }
}

fn Auction.note(edit self, book: Book, recipe: Size) {
  if edit @journal is some(entries) {
    entries.push(:recipe(Run { recipe, batches: @batches[recipe] }))
    for flow in book.recipes[recipe].flows {
      entries.push(:item(flow.item, @held[flow.item], @loans[flow.item], @scarcity[flow.item]))
    }
  }
}

// What has to be held at the end, since all that's borrowed comes back.
fn Auction.kept(self, book: Book, item: Size) -> Int {
  max(book.items[item].wanted, @loans[item].largest)
}

// What's sold is never lacking.
fn Auction.lack(self, book: Book, item: Size) -> Int fails TooLarge {
  if book.items[item].price is not none { return 0 }
  max(@kept(book, item).checked_sub(@held[item]) else fail TooLarge {}, 0)
}

// A run with a negative number of batches takes them away.
fn Auction.add(edit self, book: Book, run: Run) fails TooLarge {
  before = @batches[run.recipe]
  @batches[run.recipe] = before.checked_add(run.batches) else fail TooLarge {}
  draft.step_forward(book, edit @held, run)
  for flow in book.recipes[run.recipe].flows {
    if borrowed(flow) > 0 {
      edit loans = @loans[flow.item]
      loans.borrowers += @batches[run.recipe].sign() - before.sign()
      loans.largest = if loans.borrowers == 0 { 0 } else { max(loans.largest, borrowed(flow)) }
    }

    if @lack(book, flow.item) > 0 { @waiting.add(flow.item) }
  }
}

fn Auction.settle(edit self, book: Book, edit budget: Budget) {
  while not @waiting.is_empty() {
    for item in replace(edit @waiting, Set()) {
      if @lack(book, item) > 0 { @cover(book, item, edit budget) }
    }
  }
}

// Thousands of recipes may have to give up one item, so they're all ranked in one go.
fn Auction.cover(edit self, book: Book, item: Size, edit budget: Budget) {
  // Most tries are short, and mustn't each go through all the users of a common ingredient.
  is_hasty =
    @journal is some(entries) and entries.size < @uses[item].size and not @makers[item].is_empty()
  uses = if is_hasty { @makers[item][..] } else { @uses[item][..] }
  budget.spend(10 + uses.size)

  var moves = Heap.of(uses.filter_map(use => @move(book, use, edit budget)), is_better)
  if moves.peek() is none or @scarcity[item] > most_scarcity { fail GaveUp {} }
  while @lack(book, item) > 0 and moves.pop(is_better) is some(best) {
    move = @move(book, best.use, edit budget) else continue  // Less may be lacking by now.
    @note(book, move.use.recipe)
    @scarcity[item] = max(@scarcity[item], move.harm * markup)
    @add(book, Run { recipe: move.use.recipe, batches: move.change })
  }
}

fn is_better(a: Move, b: Move) -> Bool { (a.harm, a.cost, a.change) < (b.harm, b.cost, b.change) }

// The change in one recipe's batches that covers the most of an item's lack, and how much that is.
fn Auction.remedy(self, book: Book, use: Use) -> (Int, F64) fails TooLarge {
  (item, gain, running) = (use.flow.item, use.flow.gain(), @batches[use.recipe])
  lack = @lack(book, item)
  if gain != 0 {
    change = if gain > 0 { lack.ceil_div(gain) } else { -min(lack.ceil_div(-gain), running) }
    return (change, min(F64(lack), F64(change) * F64(gain)))
  }

  // A tool is needed until all of its borrowers stop, so each of them counts for a share.
  if running == 0 { return (0, 0.0) }
  lent = @kept(book, item) - book.items[item].wanted
  (-running, F64(min(lack, lent)) / F64(@loans[item].borrowers))
}

fn Auction.move(self, book: Book, use: Use, edit budget: Budget) -> Move? {
  (change, covered) = @remedy(book, use)
  if covered == 0.0 { return none }

  recipe = book.recipes[use.recipe]
  budget.spend(5 + recipe.flows.size)
  var harm = 0.0, cost = F64(change) * F64(recipe.cost)
  for flow in recipe.flows {
    if book.items[flow.item].price is some(price) {
      cost -= F64(change) * F64(flow.gain()) * F64(price)
    } else if flow.item != use.flow.item {
      harm += @scarcity[flow.item] * @added_lack(book, flow, change)
    }
  }

  Move { use, change, harm: harm / covered, cost: cost / covered }
}

// It's negative if the change supplies something that's lacking. A tool that isn't there counts
// against each recipe that would borrow it.
fn Auction.added_lack(self, book: Book, flow: Flow, change: Int) -> F64 {
  before = F64(@kept(book, flow.item)) - F64(@held[flow.item])
  after = before - F64(change) * F64(flow.gain())
  unlent = if change > 0 { max(borrowed(flow) - max(@held[flow.item], 0), 0) } else { 0 }
  max(after, 0.0) - max(before, 0.0) + F64(unlent)
}

// Within a circle, the recipes take turns in the order that the first plan had, and never wait for
// something that's sold.
pub fn Auction.in_order(self, book: Book, first_plan: [Run], edit budget: Budget) -> List<Run> {
  budget.spend(book.sweep())

  var places = List.filled(book.recipes.size, 0)
  for at, run in first_plan { places[run.recipe] = at + 1 }

  batches = @batches.map(count => Whole(count))
  used = numbers_below(batches.size).filter(recipe => @batches[recipe] > 0)
  var held = book.items.map(item => Whole(item.stock)), turns = List<Turn>()
  for found in schedule.groups(book, used) {
    group = Group {
      recipes: found.recipes.sorted_by(recipe => places[recipe]),
      items: found.items.filter(item => book.items[item].price is none),
    }

    turns.append(schedule.borrowing_order(book, group, batches, edit held, edit budget))
  }

  schedule.as_runs(turns)
}
