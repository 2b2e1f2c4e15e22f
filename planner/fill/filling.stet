// Finds how much of each line of an order can be filled.
//
// The other modules of this folder each improve the order's standing in their own way. This one
// only says which of them goes when.

import ../../linear/budget { Budget, Spent }
import ../answer { Answer }
import ../book { Book }
import ../draft { Run }
import ../free_circle { Worths }
import ../jobs { CostSplit, Job }
import ../keeper { Keeper }
import ../progress { Progress }
import ../question { Question, undercut }
import ../rationing { Demand }
import ../terms { Quantity }
import ../vetted { Vetted }
import ./bidding
import ./demands { wanting }
import ./handout { answer_of }
import ./overpriced { Overpriced, nothing_overpriced }
import ./plain_books
import ./raising
import ./retracing { Retracer, idle_retracer }
import ./standing { Standing }

pub type Filling {
  standing: Standing,
  tracing_work: Int,  // What the first guess may spend on tracing.
  // The first guess sets these up.
  overpriced: Overpriced = nothing_overpriced,
  retracer: Retracer = idle_retracer,
}

pub fn Filling.new(book: Book, take lines: List<Demand>) -> Filling {
  standing = Standing(wanting(book, [], []), lines)
  Filling { standing, tracing_work: plain_books.tracing_work(book) }
}

pub Filling is Question, Keeper {
  fn book(self) -> read Book { @standing.book }
  fn answer(self) -> read Answer { @standing.best }
  fn sweep(self) -> Int { @standing.sweep() }

  fn split(self, all: [Job]) -> List<Filling> {
    homes = homes_of_items(all)
    var lines = List.filled(all.size, List<Demand>())
    for line in @standing.lines {
      (number, item) = homes[line.item]
      lines[number].push(Demand { ..line, item })
    }

    total = all.sum(job => job.book.sweep())
    List.filled_by(all.size, number => {
      book = all[number].book
      tracing_work = Int(i128(@tracing_work) * book.sweep() / total)
      Filling { standing: Standing(book, lines[number]), tracing_work }
    })
  }

  fn joined(self, split: CostSplit, answers: [Answer], take plan: Vetted) -> Answer {
    homes = homes_of_items(split.jobs)
    var counts = List.filled(answers.size, 0), amounts = List<Quantity>()
    for line in @standing.lines {
      job = homes[line.item].0
      amounts.push(answers[job].quantities[counts[job]])
      counts[job] += 1
    }

    answer_of(@standing.lines, amounts, plan, answers.any(found => found.is_curtailed))
  }

  fn can_supply(self, runs: [Run]) -> Bool { @standing.can_supply(runs) }
  fn offer(edit self, runs: [Run], worths: Frozen<Worths>) -> Bool { @standing.offer(runs, worths) }

  fn guess_first(edit self, edit budget: Budget) {
    var allowance = Budget(@tracing_work)
    traced = plain_books.trace_lines(@standing, edit allowance)
    @overpriced = Overpriced(@standing, traced, edit allowance)
    @retracer = Retracer(@standing, allowance)

    // The auction only builds on a trace that's exact, since its own choices are often better.
    is_exact = traced.exact_count > 0
    if is_exact { plain_books.settle(edit @standing, traced) }
    bidding.bid(edit @standing, edit budget)
    if not is_exact { @retracer.weigh(edit @standing, traced) }
  }

  fn guess_again(edit self, edit budget: Budget) {
    before = copy @standing.best.quantities
    bidding.bid(edit @standing, edit budget)
    @retracer.retrace(edit @standing, before)
  }

  fn refine(edit self, edit budget: Budget) -> Progress {
    before = copy @standing.best.quantities
    @overpriced.search(edit @standing, edit budget)
    raising.raise_lines(edit @standing, edit budget)
    @retracer.retrace(edit @standing, before)
    @standing.progress()
  }

  fn cheapen(edit self, edit budget: Budget) -> Progress {
    book = @standing.book_for(@standing.best.quantities)
    outcome = undercut(book, @standing.best.plan, edit budget) catch Spent(_) { return :open }

    found = outcome.best else panic("it started from a plan")
    _ = @standing.offer(found.draft.runs, found.worths)

    // The plan may have a total that leaves no room to buy what the lines get.
    is_lost = found.draft.cost < @standing.best.plan.draft.cost
    if outcome.ending is :finished and is_lost {
      :overflowed
    } else {
      Progress.after(outcome.ending)
    }
  }
}

// Each item's job, and its number there. If jobs share an item, it's sold, and any of them will do.
fn homes_of_items(all: [Job]) -> Map<Size, (Size, Size)> {
  var homes = Map<Size, (Size, Size)>()
  for number, job in all {
    for place, item in job.items { homes[item] = (number, place) }
  }

  homes
}
