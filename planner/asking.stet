// Shares a budget out among the searches that answer a question, as budgeting.stet describes.

import ../linear/budget { Budget }
import ./answer { Answer }
import ./book { Book }
import ./budgeting { first_round_sweeps, small_job_work, spare_guessing_work }
import ./inquiry { Inquiry }
import ./jobs { CostSplit }
import ./planning
import ./question { Question }
import ./rota { Rota, Slot }
import ./vetted { Vetted }

pub type Reply =
  | ordinary(Vetted)  // A plan for the whole request, as it stands.
  | answered(Answer)

// Ordinary planning has the first half of the budget. Returns whether no reply is better.
pub fn ask<Q: Question>(book: Book, edit budget: Budget, question: fn() -> Q) -> (Reply, Bool) {
  ordinary =
    budget.share(budget.left.ceil_div(2), (edit half) => planning.plan_request(book, edit half))
  if ordinary.ending is :finished and ordinary.best is some(found) {
    return (:ordinary(found), true)
  }

  // This goes on even if there's a plan, since with a smaller budget it may have found a cheaper
  // one.
  (best, is_finished) = pursue(question(), edit budget)
  if ordinary.best is some(found)
      and (not best.is_complete() or found.draft.cost < best.plan.draft.cost) {
    return (:ordinary(found), false)
  }

  (:answered(best), is_finished)
}

// Jobs whose costs don't depend on one another are answered separately, for as long as those costs
// fit in one Int.
fn pursue<Q: Question>(take question: Q, edit budget: Budget) -> (Answer, Bool) {
  split = CostSplit(question.book())
  var fitting: Answer? = none
  if split.jobs.size > 1 {
    match pursue_each(question, split, edit budget) {
      :answered(found, is_finished) => return (found, is_finished)
      :too_large(last) => fitting = last
    }
  }

  first_round = first_round_sweeps * question.sweep()
  var whole = Inquiry(question, first_round, spare_guessing_work)
  while whole.cheapened is :open and whole.next_round <= budget.left {
    whole.run_round(edit budget)
  }

  if fitting is some(found) and found.is_better_than(whole.question.answer()) {
    return (found, false)
  }

  (whole.question.answer(), whole.is_finished())
}

type Pursuit =
  | answered(Answer, Bool)
  | too_large(Answer?)  // This is the last answer that did fit.

fn pursue_each<Q: Question>(question: Q, split: CostSplit, edit budget: Budget) -> Pursuit {
  var inquiries = inquiries_into(question, split)
  var answers = inquiries.map(inquiry => copy inquiry.question.answer()), cost = i128(0)
  for found in answers { cost += found.plan.draft.cost }
  if cost > Int.max_value() { return :too_large(none) }

  var rota = Rota(inquiries.map(inquiry => inquiry.sweep))
  for job, inquiry in inquiries { rota.add(slot_of(job, inquiry)) }
  while rota.next() is some(job) and inquiries[job].next_round <= budget.left {
    edit inquiry = inquiries[job]
    before = budget.left
    inquiry.run_round(edit budget)
    rota.charge(before - budget.left)

    cost += Int(inquiry.question.answer().plan.draft.cost) - answers[job].plan.draft.cost
    if cost > Int.max_value() { return :too_large(joined(question, split, answers)) }
    answers[job] = inquiry.question.answer()
    if inquiry.cheapened is :open { rota.add(slot_of(job, inquiry)) }
  }

  :answered(joined(question, split, answers), inquiries.all(inquiry => inquiry.is_finished()))
}

fn inquiries_into<Q: Question>(question: Q, split: CostSplit) -> List<Inquiry<Q>> {
  parts = question.split(split.jobs)
  short_count = max(parts.count(part => not part.answer().is_complete()), 1)
  least_sweep = min(question.sweep(), small_job_work)

  var inquiries = List<Inquiry<Q>>()
  for part in take parts {
    first_round = first_round_sweeps * max(part.sweep(), least_sweep)
    inquiries.push(Inquiry(part, first_round, spare_guessing_work / short_count))
  }

  inquiries
}

fn slot_of<Q: Question>(job: Size, inquiry: Inquiry<Q>) -> Slot {
  Slot {
    job,
    work: inquiry.next_round,
    cost: inquiry.question.answer().plan.draft.cost,
    is_refined: inquiry.refined is not :open,
  }
}

fn joined<Q: Question>(question: Q, split: CostSplit, answers: [Answer]) -> Answer {
  plan = split.joined(question.book(), answers.map(found => found.plan))
  question.joined(split, answers, plan)
}
