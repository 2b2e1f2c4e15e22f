// Shares a budget out among the searches that answer a question.
//
// The work is done in rounds, each twice as long as the last. No round's length depends on the
// budget, and one only starts if the budget covers it. So a larger budget does all that a smaller
// one does, and never gives a worse answer.

import ../linear/budget { Budget, Spent }
import ./answer { Answer }
import ./book { Book, numbers_below }
import ./draft { Run }
import ./free_circle { Worths }
import ./jobs { Job }
import ./search { Ending, Vetted }

// What I can fill, or what I lack. It always has an answer, and only swaps that for a better one.
pub trait Question: Owned {
  book(self) -> read Book
  answer(self) -> read Answer

  // About how much work it is to go through the question a few times.
  effort(self) -> Int

  // The same question about each job.
  split(self, all: [Job]) -> List<Self>

  // Keeps the answer that these runs give, if it's better. Returns whether it fits in Ints.
  offer(edit self, runs: [Run], worths: Frozen<Worths>) -> Bool

  // Looks for an answer with smaller shortfalls, by means that suit a large book but prove nothing.
  guess(edit self, edit budget: Budget)

  // Searches for an answer with smaller shortfalls.
  refine(edit self, edit budget: Budget) -> Ending

  // Looks for a cheaper answer with the same shortfalls.
  cheapen(edit self, edit budget: Budget) -> Ending
}

pub type Reply =
  | ordinary(Vetted)  // A plan for the whole request, as it stands.
  | answered(Answer)

// Ordinary planning has the first half of the budget. Returns whether no reply is better.
pub fn ask<Q: Question>(book: Book, work: Int, question: fn() -> Q) -> (Reply, Bool) {
  half = work.ceil_div(2)
  ordinary = search.cheapest(book, half)
  if ordinary.ending is :finished and ordinary.best is some(found) {
    return (:ordinary(found), true)
  }

  // This goes on even if there's a plan, since with a smaller budget it may have found a cheaper
  // one.
  var asked = question(), budget = Budget(work - half + ordinary.work_left)
  is_finished = pursue(edit asked, edit budget)
  best = asked.answer()
  if ordinary.best is some(found)
      and (not best.is_complete() or found.draft.cost < best.plan.draft.cost) {
    return (:ordinary(found), false)
  }

  (:answered(best), is_finished)
}

// The jobs' shortfalls don't depend on one another, so each is refined by itself. Their costs do,
// since they can share a tool or some stock that's sold, so the question is cheapened as a whole.
fn pursue<Q: Question>(edit question: Q, edit budget: Budget) -> Bool {
  all = jobs.split(question.book())
  var refined = refine_jobs(edit question, all, edit budget)

  // They do all have to fit in one Int of cost.
  if refined is :overflowed and all.size > 1 {
    refined = refine_jobs(edit question, [jobs.undivided(question.book())], edit budget)
  }

  cheapened =
    in_rounds(question.effort(), edit budget, (edit share) => question.cheapen(edit share))
  refined is :finished and cheapened is :finished
}

fn refine_jobs<Q: Question>(edit question: Q, all: [Job], edit budget: Budget) -> Ending {
  var parts = question.split(all), has_overflowed = false
  var open = numbers_below(all.size).filter(job => not parts[job].answer().is_complete())

  // The first guesses have a budget of their own, so that a plain question needs none.
  for job in open {
    effort = parts[job].effort()
    var allowance = Budget(min(32 * effort + 1_000_000 / open.size, longest_guess * effort))
    parts[job].guess(edit allowance)
  }

  if not gather(edit question, all, parts) and all.size > 1 { return :overflowed }
  in_rounds(question.effort(), edit budget, (edit round) => {
    round.spend(2 * question.effort()) catch Spent(_) { panic("a round is longer than that") }
    for_cost = round.left / 5
    var still_open = List<Size>()
    for at, work in portions(open.map(job => parts[job].effort()), round.left - for_cost) {
      match round.share(work, (edit share) => take_turn(edit parts[open[at]], edit share)) {
        :finished => {}
        :overflowed => has_overflowed = true
        :out_of_budget => still_open.push(open[at])
      }
    }

    open = still_open
    fits = gather(edit question, all, parts)
    if not fits and all.size > 1 { return :overflowed }
    if open.is_empty() {
      return if has_overflowed or not fits { :overflowed } else { :finished }
    }

    // It may never finish, and its plan shouldn't be dear on that account.
    _ = round.share(min(for_cost, round.left), (edit share) => question.cheapen(edit share))
    :out_of_budget
  })
}

// These are multiples of a job's effort. A shorter turn would be spent on setting up, and a longer
// guess seldom does better.
const shortest_turn = 20
const longest_guess = 500

fn take_turn<Q: Question>(edit part: Q, edit budget: Budget) -> Ending {
  if part.answer().is_complete() { return :finished }
  if budget.left < shortest_turn * part.effort() { return :out_of_budget }
  if budget.left <= longest_guess * part.effort() { part.guess(edit budget) }
  part.refine(edit budget)
}

// Half of the work is shared out by size, and half equally, since a small job can be hard.
fn portions(efforts: [Int], work: Int) -> List<Int> {
  total = efforts.sum()
  efforts.map(effort => Int(i128(work / 2) * effort / total) + work / 2 / efforts.size)
}

// Follows the jobs' plans one after another. Returns false if they don't all fit in Ints.
fn gather<Q: Question>(edit question: Q, all: [Job], parts: [Q]) -> Bool {
  var runs = List<Run>()
  for at, job in all {
    runs.append(job.in_whole_book(parts[at].answer().plan.draft.runs))
  }

  worths = Worths.of_jobs(question.book(), all, parts.map(part => part.answer().plan.worths))
  question.offer(runs, Frozen.of(worths))
}

// Starts with a few times the effort. Once a round is too long, the rest of the budget is forfeit.
fn in_rounds(effort: Int, edit budget: Budget, round: fn(edit Budget) -> Ending) -> Ending {
  var work = 5 * effort
  while work <= budget.left {
    ending = budget.share(work, (edit share) => round(edit share))
    if ending is not :out_of_budget { return ending }
    work = work.saturating_mul(2)
  }

  budget = Budget(0)
  :out_of_budget
}
