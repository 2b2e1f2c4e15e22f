// Finds what to add to the stock, so that a request has a plan.
//
// Any runs are an answer, with a list of whatever they're short of. To find the best, it has the
// search minimize each aim in turn, in a copy of the book whose costs stand for that aim. The
// earlier aims are held to what they've reached, as stock that finding an item uses up.
//
// In a large book that seldom ends. So it first guesses, by making the greedy plan, and then
// trying to do without each item on the list.

import ../linear/budget { Budget, Spent }
import ../linear/whole { Whole, zero }
import ./answer { Answer }
import ./book { Book, Flow, Item, numbers_below }
import ./budgeting { aim_book_charge, greedy_charge }
import ./draft { Draft, Run, TooLarge }
import ./free_circle { Worths }
import ./greedy
import ./jobs { CostSplit, Job }
import ./keeper { Keeper }
import ./progress { Progress }
import ./question { Question, undercut }
import ./rationing { Demand }
import ./straight
import ./terms { Cost, Effort, Quantity, Request }
import ./vetted { Vetted }

// What's minimized, in order. The first two are an answer's shortfalls.
type Aim = unfindable | effort | cost

// What one unit on the list counts against, and for how much.
data Toll { aim: Aim, each: Effort }

pub type Lack {
  book: Book,
  tolls: List<Toll>,  // There's one for each item.
  best: Answer,
  unfindable_search: Progress = :open,
  effort_search: Progress = :open,
}

// The book has to include the recipes that the stock can't start.
pub fn Lack.new(take book: Book, request: Request, findable: Map<Text, Effort>) -> Lack {
  made = Set.of(request.recipes.flat_map(terms.gained_items))
  tolls = book.items.map(item => {
    is_default = findable.is_empty() and not made.has(item.name)
    match if is_default { Effort(1) } else { findable.get(item.name) } {
      some(each) => Toll { aim: :effort, each }
      none => Toll { aim: :unfindable, each: 1 }
    }
  })

  Lack.of(book, tolls)
}

fn Lack.of(take book: Book, take tolls: List<Toll>) -> Lack {
  best = with_list(book, tolls, [], Frozen.of(Worths.of_no_recipes(book))) catch TooLarge(_) {
    panic("lacking every want always works")
  }

  Lack { book, tolls, best }
}

pub Lack is Question, Keeper {
  fn book(self) -> read Book { @book }
  fn answer(self) -> read Answer { @best }
  fn sweep(self) -> Int { @book.sweep() }

  fn split(self, all: [Job]) -> List<Lack> {
    all.map(job => Lack.of(job.book, job.items.map(item => @tolls[item])))
  }

  fn joined(self, split: CostSplit, answers: [Answer], take plan: Vetted) -> Answer {
    var quantities = List.filled(@tolls.size, Quantity(0)), shortfalls: List<Whole> = [zero, zero]
    for at, found in answers {
      for place, item in split.jobs[at].items { quantities[item] += found.quantities[place] }
      for aim, short in found.shortfalls { shortfalls[aim] = shortfalls[aim].plus(short) }
    }

    Answer { quantities, plan, shortfalls, is_curtailed: answers.any(found => found.is_curtailed) }
  }

  // What can't be bought is listed.
  fn can_supply(self, _runs: [Run]) -> Bool { true }

  fn offer(edit self, runs: [Run], worths: Frozen<Worths>) -> Bool {
    found = with_list(@book, @tolls, runs, worths) catch TooLarge(_) { return false }
    if found.is_better_than(@best) {
      // The least effort was only known for as many units that can't be found as there were.
      if found.shortfalls[Int(Aim.unfindable)] != @reached(:unfindable) { @effort_search = :open }
      @best = found
    }

    not found.is_curtailed
  }

  fn guess_first(edit self, edit budget: Budget) { @guess(edit budget) }
  fn guess_again(edit self, edit budget: Budget) { @guess(edit budget) }

  fn refine(edit self, edit budget: Budget) -> Progress {
    budget.share(budget.left / 3, (edit share) => {
      @shorten(edit share) catch _ {}
    })

    if @unfindable_search is :open {
      @unfindable_search =
        budget.share(budget.left / 2, (edit share) => @minimize(:unfindable, edit share))
    }

    if @effort_search is :open { @effort_search = @minimize(:effort, edit budget) }
    Progress.of_all([@unfindable_search, @effort_search])
  }

  fn cheapen(edit self, edit budget: Budget) -> Progress { @minimize(:cost, edit budget) }
}

fn Lack.reached(self, aim: Aim) -> Whole {
  if aim is :cost { Whole(@best.plan.draft.cost) } else { @best.shortfalls[Int(aim)] }
}

fn Lack.guess(edit self, edit budget: Budget) {
  @guess_greedily(effort_price, edit budget) catch _ {}
  if @reached(:unfindable) != zero {
    @guess_greedily(dear_price, edit budget) catch _ {}
  }

  @do_without(:unfindable, edit budget) catch _ {}
  @do_without(:effort, edit budget) catch _ {}
  budget.share(budget.left / 3 * 2, (edit share) => {
    @plan_together(edit share) catch _ {}
  })

  // None of those paid any heed to money.
  @replan(restocked(@book, @list()), edit budget) catch _ {}
}

// What can't be found isn't to be had, beyond its stock.
fn effort_price(toll: Toll, _item: Item) -> Cost? {
  if toll.aim is :effort { toll.each } else { none }
}

// Or else it's very dear, so that a few units can stand in for many. It's less so if there's stock.
fn dear_price(toll: Toll, item: Item) -> Cost? {
  effort_price(toll, item) else Int.max_value() / Int(item.stock).saturating_add(1)
}

fn Lack.guess_greedily(edit self, price_of: fn(Toll, Item) -> Cost?, edit budget: Budget) {
  budget.spend(greedy_charge * @book.sweep())
  @consider(greedy.supplied(@priced(price_of), []), edit budget)
}

// Adds the list to the stock, and takes back all that it can of the aim's items. To spare what
// can't be found, any effort is worth it.
fn Lack.do_without(edit self, aim: Aim, edit budget: Budget) {
  if @reached(aim) == zero { return }

  budget.spend(@book.sweep())
  book = Book {
    ..@book,
    items: if aim is :unfindable { @priced(effort_price).items } else { @book.items },
  }

  demands = @list().filter(entry => {
    @tolls[entry.item].aim == aim and @book.items[entry.item].price is none
  })

  runs = copy @best.plan.draft.runs
  @ration(restocked(book, @list()), runs, demands, edit budget)
}

// Taking back one item at a time can get stuck when stock is tight. So this plans afresh, with only
// those items of the list that the plan can't do without even when it has all the others.
fn Lack.plan_together(edit self, edit budget: Budget) {
  (list, runs) = (@list(), @best.plan.draft.runs)
  book = restocked(@book, list)
  simple = straight.straightened(book, runs, edit budget) else book
  are_spare = budget.share(budget.left / 3, (edit share) => {
    rationing.are_met_alone(simple, runs, list, edit share)
  })

  if not are_spare.has(true) { return }
  needed = numbers_below(list.size).filter(at => not are_spare[at]).map(at => list[at])
  @replan(restocked(@book, needed), edit budget)
}

// Plans afresh with one less of an item on the list, and twice as much less after each success.
fn Lack.shorten(edit self, edit budget: Budget) {
  for item in @list().map(entry => entry.item) {
    var step = 1
    while @best.quantities[item] > 0 {
      decreases budget.left

      budget.spend(@book.sweep())
      before = @best.quantities[item]
      fewer = before - min(step, before)
      list = @list()
        .map(entry => if entry.item == item { Demand { ..entry, quantity: fewer } } else { entry })
      budget.share(budget.left / 4, (edit share) => @replan(restocked(@book, list), edit share))
      if @best.quantities[item] >= before { break }
      step = step.saturating_mul(2)
    }
  }
}

// The best answer's list, with the greatest toll first, and then the fewest units.
fn Lack.list(self) -> List<Demand> {
  numbers_below(@tolls.size)
    .filter(item => @best.quantities[item] > 0)
    .sorted_by(item => (-Int(@tolls[item].each), @best.quantities[item]))
    .map(item => Demand { item, quantity: @best.quantities[item], is_from_stock: true })
}

fn restocked(take book: Book, list: [Demand]) -> Book {
  for entry in list { book.items[entry.item].stock += entry.quantity }
  book
}

fn Lack.minimize(edit self, aim: Aim, edit budget: Budget) -> Progress {
  if @reached(aim) == zero { return :finished }

  outcome = {
    budget.spend(aim_book_charge * @book.sweep())
    (book, finds) = @book_for(aim) else return :overflowed
    start = Draft.of(book, finds + @best.plan.draft.runs) catch TooLarge(_) { none }
    undercut(book, start.map(draft => Vetted { ..@best.plan, draft }), edit budget)
  } catch Spent(_) {
    return :open
  }

  found = outcome.best
    else return if outcome.ending is :finished {
      :overflowed
    } else {
      Progress.after(outcome.ending)
    }

  _ = @offer(found.draft.runs.filter(run => run.recipe < @book.recipes.size), found.worths)

  // The plan may fit in Ints at the aim's costs, but not at the real ones.
  is_lost = Whole(found.draft.cost).is_below(@reached(aim))
  if outcome.ending is :finished and is_lost { :overflowed } else { Progress.after(outcome.ending) }
}

// The book in which a plan's cost is the aim, and the runs that find the best answer's list in it.
// Its first items and recipes are the usual ones. Returns none if an earlier aim is beyond an Int.
fn Lack.book_for(self, aim: Aim) -> (Book, List<Run>)? {
  var book = @priced((toll, _) => if toll.aim == aim { toll.each } else { 0 }), finds = List<Run>()
  if aim is :cost { book = @book }

  var allowances = List<Size>()  // There's one for each earlier aim.
  for reached in @best.shortfalls[..Int(aim)] {
    allowances.push(book.add_allowance(try reached.to_int()))
  }

  for item, toll in @tolls {
    if Int(toll.aim) >= Int(aim) or @book.items[item].price is not none { continue }
    book.items[item].price = none
    allowance = allowances[Int(toll.aim)]
    if book.items[allowance].stock < toll.each { continue }

    recipe = book.add_source(item, draws: [Flow { item: allowance, needs: toll.each, gives: 0 }])
    batches = @best.quantities[item]
    if batches > 0 { finds.push(Run { recipe, batches }) }
  }

  (book, finds)
}

// The book in which money is no object, and what isn't sold has a price that depends on its toll.
fn Lack.priced(self, price_of: fn(Toll, Item) -> Cost?) -> Book {
  var book = copy @book
  for edit recipe in book.recipes { recipe.cost = 0 }
  for at, toll in @tolls {
    item = @book.items[at]
    book.items[at].price = if item.price is none { price_of(toll, item) } else { 0 }
  }

  book
}

// Buys what the runs are short of, and lists what can't be bought.
fn with_list(book: Book, tolls: [Toll], runs: [Run], worths: Frozen<Worths>) -> Answer
    fails TooLarge {
  giveaway = Book { ..book, items: book.items.map(item => Item { ..item, price: 0 }) }
  var found = Draft.of(giveaway, runs) else panic("everything is sold")
  var lacking = List<Quantity>(), shortfalls: List<Whole> = [zero, zero], is_curtailed = false
  for at, item in book.items {
    bought = answer.affordable(found.bought[at], item.price, found.cost)
    lacking.push(found.bought[at] - bought)
    found.bought[at] = bought
    if item.price is some(price) {
      found.cost += bought * price
      if lacking[at] > 0 { is_curtailed = true }
    }

    edit total = shortfalls[Int(tolls[at].aim)]
    total = total.plus(Whole(lacking[at]).times(Whole(tolls[at].each)))
  }

  Answer { quantities: lacking, plan: Vetted { draft: found, worths }, shortfalls, is_curtailed }
}
