// Finds how much of each line of an order can be filled.
//
// It takes the lines in order, and asks the search for any plan that gives a line more than it has,
// and the earlier ones as much as they have. In a large book that seldom ends, so it first guesses,
// by serving the lines one at a time. Tracing does that exactly in a plain book, and an auction
// does better where there are many choices.

import ../../linear/budget { Budget, Spent }
import ../../linear/whole { zero }
import ../answer { Answer }
import ../book { Book, numbers_below }
import ../draft { Draft, Run, TooLarge }
import ../free_circle { Worths }
import ../guess
import ../jobs { CostSplit, Job }
import ../keeper { Keeper }
import ../progress { Progress }
import ../question { Question, undercut }
import ../rationing { Demand }
import ../search { Outcome }
import ../straight
import ../terms { Cost, Quantity }
import ../tracing
import ../vetted { Vetted }
import ./demands { wanting }
import ./handout { answer_of, handed_out }

// The most that a line might get, while the earlier ones keep their amounts.
data Ceiling { most: Int, is_for_size: Bool = false }  // It may be that more only overflows.

// The book wants nothing, since that's up to the lines.
pub type Filling {
  book: Book,
  lines: List<Demand>,
  ceilings: List<Ceiling>,
  best: Answer,
  // Tracing is part of the guess, so it has a budget of its own.
  tracing_budget: Budget,
  has_guessed: Bool = false,
  // A plain book's best amounts, if tracing found no plan for them whose cost fits in an Int.
  ideal: List<Quantity>? = none,
}

// That's enough to bisect 100 lines of 10,000, even if each one needs all of 6,000 recipes.
const least_tracing_work = 40_000_000

// Less is left after the first guess. In a book with many choices, more would only take time.
const least_retracing_work = 3_000_000

pub fn Filling.new(book: Book, take lines: List<Demand>) -> Filling {
  Filling.of(wanting(book, [], []), lines, least_tracing_work + 5 * book.sweep())
}

fn Filling.of(take book: Book, take lines: List<Demand>, tracing_work: Int) -> Filling {
  best = handed_out(book, lines, [], Frozen.of(Worths.of_no_recipes(book))) catch TooLarge(_) {
    panic("handing out stock always works")
  }

  ceilings = lines.map(line => Ceiling { most: line.quantity })
  Filling { book, lines, ceilings, best, tracing_budget: Budget(tracing_work) }
}

pub Filling is Question, Keeper {
  fn book(self) -> read Book { @book }
  fn answer(self) -> read Answer { @best }
  fn sweep(self) -> Int { @size() }

  fn split(self, all: [Job]) -> List<Filling> {
    homes = homes_of_items(all)
    var lines = List.filled(all.size, List<Demand>())
    for line in @lines {
      (number, item) = homes[line.item]
      lines[number].push(Demand { ..line, item })
    }

    total = all.sum(job => job.book.sweep())
    List.filled_by(all.size, number => {
      book = all[number].book
      Filling.of(book, lines[number], Int(i128(@tracing_budget.left) * book.sweep() / total))
    })
  }

  fn joined(self, split: CostSplit, answers: [Answer], take plan: Vetted) -> Answer {
    homes = homes_of_items(split.jobs)
    var counts = List.filled(answers.size, 0), amounts = List<Quantity>()
    for line in @lines {
      job = homes[line.item].0
      amounts.push(answers[job].quantities[counts[job]])
      counts[job] += 1
    }

    answer_of(@lines, amounts, plan, answers.any(found => found.is_curtailed))
  }

  fn can_supply(self, runs: [Run]) -> Bool {
    (draft.purchases(@book, runs) is not none) catch TooLarge(_) { false }
  }

  fn offer(edit self, runs: [Run], worths: Frozen<Worths>) -> Bool {
    found = handed_out(@book, @lines, runs, worths) catch TooLarge(_) { return false }
    if found.is_better_than(@best) {
      if found.first_difference(@best) is some(raised) {
        for at in raised + 1..@lines.size { @ceilings[at] = Ceiling { most: @lines[at].quantity } }
      }

      @best = found
    }

    not found.is_curtailed
  }

  fn guess(edit self, edit budget: Budget) {
    if not replace(edit @has_guessed, true) { return @first_guess(edit budget) }

    before = copy @best.quantities
    @bid(edit budget)
    @retrace(before)
  }

  fn refine(edit self, edit budget: Budget) -> Progress {
    before = copy @best.quantities
    budget.share(budget.left / 2, (edit share) => {
      @plan_ideal(edit share) catch Spent(_) {}
    })

    for at in 0..@lines.size {
      @raise(at, edit budget) catch Spent(_) { break }
    }

    @retrace(before)
    if numbers_below(@lines.size).any(at => @might_rise(at)) { return :open }
    if @ceilings.any(ceiling => ceiling.is_for_size) { :overflowed } else { :finished }
  }

  fn cheapen(edit self, edit budget: Budget) -> Progress {
    book = wanting(@book, @lines, @best.quantities)
    outcome = undercut(book, @best.plan, edit budget) catch Spent(_) { return :open }

    found = outcome.best else panic("it started from a plan")
    _ = @offer(found.draft.runs, found.worths)

    // The plan may have a total that leaves no room to buy what the lines get.
    is_lost = found.draft.cost < @best.plan.draft.cost
    if outcome.ending is :finished and is_lost {
      :overflowed
    } else {
      Progress.after(outcome.ending)
    }
  }
}

// Each item's job, and its number there. If jobs share an item, it's sold, and any of them will do.
fn homes_of_items(all: [Job]) -> Map<Size, (Size, Size)> {
  var homes = Map<Size, (Size, Size)>()
  for number, job in all {
    for place, item in job.items { homes[item] = (number, place) }
  }

  homes
}

fn Filling.size(self) -> Int { @book.sweep() + 5 * @lines.size }

fn Filling.might_rise(self, at: Size) -> Bool { @best.quantities[at] < @ceilings[at].most }

fn Filling.first_guess(edit self, edit budget: Budget) {
  traced = tracing.served(@book, @lines, edit @tracing_budget) catch Spent(_) {
    return @bid(edit budget)
  }

  if traced.is_plain and traced.exact_count < traced.amounts.size {
    @ideal = some(
      tracing.served(for_free(@book), @lines, edit @tracing_budget).amounts
    ) catch Spent(_) {
      none
    }
  }

  @tracing_budget = Budget(min(@tracing_budget.left, least_retracing_work + 4 * @size()))

  // The auction only builds on a trace that's exact, since its own choices are often better.
  if traced.exact_count == 0 {
    @bid(edit budget)
    if @best.quantities >= traced.amounts { return @retrace(traced.amounts) }
  }

  @consider_traced(traced.runs) catch Spent(_) {}
  for at in 0..traced.exact_count {
    if @best.quantities[at] != traced.amounts[at] { break }
    @ceilings[at] = Ceiling { most: traced.amounts[at] }
  }

  @replan_traced() catch Spent(_) {}
  if traced.exact_count > 0 { @bid(edit budget) }
}

// Tracing may have spent all of its budget, and what it found shouldn't be lost for that.
fn Filling.consider_traced(edit self, runs: [Run]) {
  var allowance = Budget(10 * @size())
  @consider(runs, edit allowance)
}

// Tracing pays no heed to cost, so this plans the same amounts as an ordinary request.
fn Filling.replan_traced(edit self) {
  var allowance = Budget(10 * @size())
  @replan(wanting(@book, @lines, @best.quantities), edit allowance)
}

fn for_free(take book: Book) -> Book {
  for edit item in book.items { item.price = item.price.map(_ => Cost(0)) }
  for edit recipe in book.recipes { recipe.cost = 0 }
  book
}

// Looks for any plan that gives the first lines these amounts, by a guess and then by the search.
fn Filling.plan_for(self, amounts: [Quantity], edit budget: Budget) -> Outcome fails Spent {
  book = wanting(@book, @lines, amounts)
  guessed =
    budget.share(budget.left / 2, (edit share) => guess.greedily_or_by_auction(book, edit share))
  best = guessed else return search.run(book, :any_plan, edit budget)
  Outcome { best, ending: :finished }
}

fn Filling.plan_ideal(edit self, edit budget: Budget) {
  outcome = @plan_for(@ideal else return, edit budget)
  if outcome.best is some(found) { _ = @offer(found.draft.runs, found.worths) }
  if outcome.ending is not :out_of_budget { @ideal = none }
}

// Guesses by auction, from the first line that might get more.
fn Filling.bid(edit self, edit budget: Budget) {
  first = numbers_below(@lines.size).first_where(at => @might_rise(at)) else return
  (runs, amounts) = (copy @best.plan.draft.runs, copy @best.quantities[..first + 1])
  for_together = min(budget.left * 3 / 5, 20 * @size())
  budget.share(budget.left - for_together, (edit share) => {
    @serve_after(runs, amounts, @rest(amounts), edit share) catch _ {}
  })

  @plan_together(edit budget) catch _ {}
}

// Whatever raised a line above these amounts may have served the later ones badly, so this traces
// them from what it leaves. If that does worse by some line, it starts again after that one.
fn Filling.retrace(edit self, take amounts: List<Quantity>) {
  for _ in 0..3 {
    raised =
      numbers_below(amounts.size).first_where(at => amounts[at] != @best.quantities[at]) else return
    if amounts[raised] > @best.quantities[raised] { return }  // The traced plan was no use.
    first = numbers_below(@lines.size)[raised..].first_where(at => @might_rise(at)) else return
    amounts = @trace_after(@best.quantities[..first + 1]) catch _ { return }
  }
}

// Keeps as much of the best plan as gives the first lines these amounts. Returns what the lines
// get.
fn Filling.trace_after(edit self, take amounts: List<Quantity>) -> List<Quantity> {
  @tracing_budget.spend(3 * @size())
  var book = wanting(@book, @lines, amounts)
  start = Draft.of(book, @best.plan.draft.runs) else panic("the runs give these amounts")
  for item, held in draft.holdings_after(book, start.bought, start.runs) {
    book.items[item].stock = held
  }

  traced = tracing.served(book, @rest(amounts), edit @tracing_budget)
  @consider_traced(start.runs + traced.runs)
  amounts[amounts.size - 1] += traced.amounts.first() else return amounts
  amounts + traced.amounts[1..]
}

// What's left of the order, from the last of the lines that have these amounts.
fn Filling.rest(self, amounts: [Quantity]) -> List<Demand> {
  var demands = copy @lines[amounts.size - 1..]
  demands[0].quantity -= amounts[amounts.size - 1]
  demands
}

// Starts from runs that can give the first lines these amounts.
fn Filling.serve_after(
  edit self,
  runs: [Run],
  amounts: [Quantity],
  demands: [Demand],
  edit budget: Budget,
) {
  budget.spend(@size())
  book = wanting(@book, @lines, amounts)
  start = Draft.of(book, runs) else panic("the runs give these amounts")
  @ration(book, start.runs, demands, edit budget)
}

// Serving one line at a time wastes some stock, and pays little heed to cost. So this plans all the
// lines at once, as if they were a request, apart from those that fall short even by themselves.
// Those are served afterward.
fn Filling.plan_together(edit self, edit budget: Budget) {
  simple = straight.straightened(@book, [], edit budget) else @book
  short = numbers_below(@lines.size).filter(at => @best.shortfalls[at] != zero)
  are_met = budget.share(budget.left / 3, (edit share) => {
    rationing.are_met_alone(simple, [], short.map(at => @lines[at]), edit share)
  })

  var amounts = @lines.map(line => line.quantity), hopeless = List<Demand>()
  for at, line in short {
    if are_met[at] { continue }
    amounts[line] = 0
    hopeless.push(@lines[line])
  }

  found = guess.greedily_or_by_auction(wanting(simple, @lines, amounts), edit budget) else return
  @ration(wanting(@book, @lines, amounts), found.draft.runs, hopeless, edit budget)
}

// Tries for one more, then two more, and so on, but never past halfway to the ceiling. A try that
// isn't settled by half of the budget leaves the rest to the later lines.
fn Filling.raise(edit self, at: Size, edit budget: Budget) fails Spent {
  line = @lines[at]
  var step = 1
  while @might_rise(at) {
    decreases budget.left

    budget.spend(@size())
    amount = Int(@best.quantities[at])
    halfway = (@ceilings[at].most - amount).ceil_div(2)
    target = if line.is_all_or_nothing { line.quantity } else { amount + min(step, halfway) }
    amounts = @best.quantities[..at] + [Quantity(target)]
    outcome = budget.share(budget.left / 2, (edit share) => @plan_for(amounts, edit share))
    match outcome.best {
      some(found) => @adopt(found, amounts, edit budget)
      none => if outcome.ending is :out_of_budget { return }
    }

    // If an earlier line has risen instead, this one starts afresh.
    if @best.quantities[..at] == amounts[..at] and @best.quantities[at] < target {
      @ceilings[at] = Ceiling {
        most: if line.is_all_or_nothing { 0 } else { target - 1 },
        is_for_size: outcome.best is not none or outcome.ending is :overflowed,
      }
    }

    step = step.saturating_mul(2)
  }
}

// The plan gives the first lines these amounts. It has nothing for the later ones, so it's dropped
// if the budget ends before they've been served.
fn Filling.adopt(edit self, found: Vetted, amounts: [Quantity], edit budget: Budget) fails Spent {
  (runs, rest) = (found.draft.runs, @rest(amounts))

  // The rest of the raised line may take too many steps, and then it's left out.
  for first in 0..2 {
    budget.share(min(budget.left, 200 * (@size() + runs.size)), (edit share) => {
      @serve_after(runs, amounts, rest[first..], edit share)
    }) catch _ {
      continue
    }

    break
  }

  budget.spend(@size())
  _ = @offer(runs, found.worths)
}
