// Finds how much of each line of an order can be filled.
//
// It takes the lines in order, and asks the search for any plan that gives a line more than it has,
// and the earlier ones as much as they have. In a large book that seldom ends, so it first guesses,
// by serving the lines one at a time. Tracing does that exactly in a plain book, and an auction
// does better where there are many choices.

import ../../linear/budget { Budget, Spent }
import ../answer { Answer }
import ../book { Book, numbers_below }
import ../draft { Draft, Run }
import ../free_circle { Worths }
import ../jobs { CostSplit, Job }
import ../keeper { Keeper }
import ../progress { Progress }
import ../question { Question, undercut }
import ../rationing { Demand }
import ../terms { Cost, Quantity }
import ../tracing
import ../vetted { Vetted }
import ./bidding
import ./demands { wanting }
import ./handout { answer_of }
import ./raising
import ./standing { Ceiling, Standing }

pub type Filling {
  standing: Standing,
  // Tracing is part of the guess, so it has a budget of its own.
  tracing_budget: Budget,
  has_guessed: Bool = false,
  // A plain book's best amounts, if tracing found no plan for them whose cost fits in an Int.
  ideal: List<Quantity>? = none,
}

// That's enough to bisect 100 lines of 10,000, even if each one needs all of 6,000 recipes.
const least_tracing_work = 40_000_000

// Less is left after the first guess. In a book with many choices, more would only take time.
const least_retracing_work = 3_000_000

pub fn Filling.new(book: Book, take lines: List<Demand>) -> Filling {
  standing = Standing(wanting(book, [], []), lines)
  Filling { standing, tracing_budget: Budget(least_tracing_work + 5 * book.sweep()) }
}

pub Filling is Question, Keeper {
  fn book(self) -> read Book { @standing.book }
  fn answer(self) -> read Answer { @standing.best }
  fn sweep(self) -> Int { @standing.sweep() }

  fn split(self, all: [Job]) -> List<Filling> {
    homes = homes_of_items(all)
    var lines = List.filled(all.size, List<Demand>())
    for line in @standing.lines {
      (number, item) = homes[line.item]
      lines[number].push(Demand { ..line, item })
    }

    total = all.sum(job => job.book.sweep())
    List.filled_by(all.size, number => {
      book = all[number].book
      tracing_budget = Budget(Int(i128(@tracing_budget.left) * book.sweep() / total))
      Filling { standing: Standing(book, lines[number]), tracing_budget }
    })
  }

  fn joined(self, split: CostSplit, answers: [Answer], take plan: Vetted) -> Answer {
    homes = homes_of_items(split.jobs)
    var counts = List.filled(answers.size, 0), amounts = List<Quantity>()
    for line in @standing.lines {
      job = homes[line.item].0
      amounts.push(answers[job].quantities[counts[job]])
      counts[job] += 1
    }

    answer_of(@standing.lines, amounts, plan, answers.any(found => found.is_curtailed))
  }

  fn can_supply(self, runs: [Run]) -> Bool { @standing.can_supply(runs) }
  fn offer(edit self, runs: [Run], worths: Frozen<Worths>) -> Bool { @standing.offer(runs, worths) }

  fn guess(edit self, edit budget: Budget) {
    if not replace(edit @has_guessed, true) { return @first_guess(edit budget) }

    before = copy @standing.best.quantities
    bidding.bid(edit @standing, edit budget)
    @retrace(before)
  }

  fn refine(edit self, edit budget: Budget) -> Progress {
    before = copy @standing.best.quantities
    budget.share(budget.left / 2, (edit share) => {
      @plan_ideal(edit share) catch Spent(_) {}
    })

    raising.raise_lines(edit @standing, edit budget)
    @retrace(before)
    @standing.progress()
  }

  fn cheapen(edit self, edit budget: Budget) -> Progress {
    book = @standing.book_for(@standing.best.quantities)
    outcome = undercut(book, @standing.best.plan, edit budget) catch Spent(_) { return :open }

    found = outcome.best else panic("it started from a plan")
    _ = @standing.offer(found.draft.runs, found.worths)

    // The plan may have a total that leaves no room to buy what the lines get.
    is_lost = found.draft.cost < @standing.best.plan.draft.cost
    if outcome.ending is :finished and is_lost {
      :overflowed
    } else {
      Progress.after(outcome.ending)
    }
  }
}

// Each item's job, and its number there. If jobs share an item, it's sold, and any of them will do.
fn homes_of_items(all: [Job]) -> Map<Size, (Size, Size)> {
  var homes = Map<Size, (Size, Size)>()
  for number, job in all {
    for place, item in job.items { homes[item] = (number, place) }
  }

  homes
}

fn Filling.first_guess(edit self, edit budget: Budget) {
  traced = tracing.served(@standing.book, @standing.lines, edit @tracing_budget) catch Spent(_) {
    return bidding.bid(edit @standing, edit budget)
  }

  if traced.is_plain and traced.exact_count < traced.amounts.size {
    @ideal = some(
      tracing.served(for_free(@standing.book), @standing.lines, edit @tracing_budget).amounts
    ) catch Spent(_) {
      none
    }
  }

  @tracing_budget = Budget(min(@tracing_budget.left, least_retracing_work + 4 * @standing.sweep()))

  // The auction only builds on a trace that's exact, since its own choices are often better.
  if traced.exact_count == 0 {
    bidding.bid(edit @standing, edit budget)
    if @standing.best.quantities >= traced.amounts { return @retrace(traced.amounts) }
  }

  @consider_traced(traced.runs) catch Spent(_) {}
  for at in 0..traced.exact_count {
    if @standing.best.quantities[at] != traced.amounts[at] { break }
    @standing.cap(at, Ceiling { most: traced.amounts[at] })
  }

  @replan_traced() catch Spent(_) {}
  if traced.exact_count > 0 { bidding.bid(edit @standing, edit budget) }
}

// Tracing may have spent all of its budget, and what it found shouldn't be lost for that.
fn Filling.consider_traced(edit self, runs: [Run]) {
  var allowance = Budget(10 * @standing.sweep())
  @standing.consider(runs, edit allowance)
}

// Tracing pays no heed to cost, so this plans the same amounts as an ordinary request.
fn Filling.replan_traced(edit self) {
  var allowance = Budget(10 * @standing.sweep())
  @standing.replan(@standing.book_for(@standing.best.quantities), edit allowance)
}

fn for_free(take book: Book) -> Book {
  for edit item in book.items { item.price = item.price.map(_ => Cost(0)) }
  for edit recipe in book.recipes { recipe.cost = 0 }
  book
}

fn Filling.plan_ideal(edit self, edit budget: Budget) {
  outcome = raising.plan_for(@standing, @ideal else return, edit budget)
  if outcome.best is some(found) { _ = @standing.offer(found.draft.runs, found.worths) }
  if outcome.ending is not :out_of_budget { @ideal = none }
}

// Whatever raised a line above these amounts may have served the later ones badly, so this traces
// them from what it leaves. If that does worse by some line, it starts again after that one.
fn Filling.retrace(edit self, take amounts: List<Quantity>) {
  for _ in 0..3 {
    raised = numbers_below(amounts.size)
        .first_where(at => amounts[at] != @standing.best.quantities[at])
      else return

    // The traced plan was no use.
    if amounts[raised] > @standing.best.quantities[raised] { return }
    first = @standing.first_open_line(from: raised) else return
    amounts = @trace_after(@standing.best.quantities[..first + 1]) catch _ { return }
  }
}

// Keeps as much of the best plan as gives the first lines these amounts. Returns what the lines
// get.
fn Filling.trace_after(edit self, take amounts: List<Quantity>) -> List<Quantity> {
  @tracing_budget.spend(3 * @standing.sweep())
  var book = @standing.book_for(amounts)
  start = Draft.of(book, @standing.best.plan.draft.runs) else panic("the runs give these amounts")
  for item, held in draft.holdings_after(book, start.bought, start.runs) {
    book.items[item].stock = held
  }

  traced = tracing.served(book, @standing.rest(amounts), edit @tracing_budget)
  @consider_traced(start.runs + traced.runs)
  amounts[amounts.size - 1] += traced.amounts.first() else return amounts
  amounts + traced.amounts[1..]
}
