// Compares what `lack` says at every budget with a backward search that tries every plan.

import makeorbuy { Effort, Items, Lacking, Request, lack, plan }
import random { Rng }
import ../bench/additions { with_boxes }
import ../bench/workshops { Workshop }
import ./support/answers { expect_sound_list }
import ./support/jobs { add_job }
import ./support/oracle { allowed_sets, amount, is_within, item_names }
import ./support/worlds { Shape, name, up_to }

data Question { request: Request, findable: Map<Text, Effort> = Map() }

fn Question.ask(self, budget: Int) -> Lacking {
  lack(@request, @findable.map((item, effort) => (item[..], effort)), budget)
}

fn Question.effort_of(self, item: Text) -> Effort? {
  if not @findable.is_empty() { return @findable.get(item) }
  is_made = @request.recipes.any(made => amount(made.outputs, item) > amount(made.inputs, item))
  if is_made { none } else { 1 }
}

// The units that can't be found, the effort and the cost. The lower is the better answer.
type Score = (i128, i128, i128)

fn Question.score(self, list: Items, cost: i128) -> Score {
  var units = i128(0), effort = i128(0)
  for item, quantity in list {
    match @effort_of(item) {
      some(each) => effort += i128(quantity) * each
      none => units += quantity
    }
  }

  (units, effort, cost)
}

// The score of starting with these needs, which are bought if they're sold, and listed if not.
fn Question.score_of_needs(self, names: [Text], needs: [Int], batch_cost: Int) -> Score {
  var list = Items(), cost = i128(batch_cost)
  for at, item in names {
    short = max(needs[at] - amount(@request.stock, item), 0)
    match @request.prices.get(item) {
      some(price) => cost += i128(short) * price
      none => list[item] = short
    }
  }

  @score(list, cost)
}

// Goes back from the wants one batch at a time, as the oracle does, but never stops early. Returns
// none if that takes too many lists of needs.
fn Question.best_score(self) -> Score? {
  names = item_names(@request)
  var scores = List<Score>()
  for recipes in allowed_sets(@request.recipes) {
    var queue = Heap<(Int, List<Int>)>(), seen = List<List<Int>>()
    queue.push((0, names.map(item => amount(@request.wants, item))), (a, b) => a < b)
    while queue.pop((a, b) => a < b) is some((cost, needs)) {
      if seen.any(earlier => is_within(earlier, needs)) { continue }
      if seen.size == 600 { return none }
      seen.push(needs)
      scores.push(@score_of_needs(names, needs, cost))
      for recipe in recipes {
        before = List.filled_by(names.size, at => {
          max(needs[at] - amount(recipe.outputs, names[at]), 0) + amount(recipe.inputs, names[at])
        })

        queue.push((cost + recipe.cost, before), (a, b) => a < b)
      }
    }
  }

  scores.min()
}

data Tally {
  empty: Int = 0,
  findable: Int = 0,
  unfindable: Int = 0,
  unfinished: Int = 0,
  unknown: Int = 0,
}

fn Tally.compare(edit self, question: Question, truth: Score?) {
  var previous: Score? = none
  for budget in worlds.budgets {
    lacking = question.ask(budget)
    expect_sound_list(question.request, lacking)

    found = question.score(lacking.items, lacking.plan.cost)
    if previous is some(earlier) { expect found <= earlier }
    if truth is some(best) { expect found >= best }
    {
      whole = plan(question.request, budget / 2)
      expect found <= question.score(Items(), whole.cost)
    } catch makeorbuy.NoPlan(_) {}

    previous = found
    if not lacking.plan.is_finished { continue }
    if truth is none { @unknown += 1 } else { expect found == truth }
    if found.0 > 0 { @unfindable += 1 } else if found.1 > 0 { @findable += 1 } else { @empty += 1 }
    return
  }

  @unfinished += 1
}

// Most of the shape's prices are dropped, and half of the questions name what could be found.
fn draw_question(shape: Shape, edit rng: Rng) -> Question {
  var question = Question { request: shape.draw(edit rng) }
  question.request.prices.retain((_, _) => rng.below(3) == 0)
  for _ in 0..rng.below(2) * up_to(edit rng, 3) {
    question.findable[name(rng.below(shape.items))] = up_to(edit rng, 6)
  }

  question
}

test "no list of what I lack is better than a finished one" {
  set_time_limit(120s)

  shape = each(worlds.small_shapes)
  var rng = random.new(1), tally = Tally {}
  for _ in 0..1500 {
    question = draw_question(shape, edit rng)
    tally.compare(question, question.best_score())
  }

  expect tally.empty > 400 and tally.findable > 300 and tally.unfindable > 200
  expect tally.unfinished < 15 and tally.unknown < 40
}

test "hundreds of requests that share no items lack what they'd lack alone" {
  set_time_limit(120s)

  var rng = random.new(2), all = Question { request: Request([], []) }
  var units = i128(0), effort = i128(0)
  for job in 0..300 {
    question = draw_question(worlds.small_shapes[job % 3], edit rng)
    best = question.best_score() else continue
    (units, effort) = (units + best.0, effort + best.1)
    add_job(edit all.request, job, question.request)
    for item in item_names(question.request) {
      if question.effort_of(item) is some(each) { all.findable["{job}/{item}"] = each }
    }
  }

  lacking = all.ask(makeorbuy.default_budget)
  expect_sound_list(all.request, lacking)
  expect all.score(lacking.items, 0) == (units, effort, 0)
}

test "a larger budget never gives a worse list, in books too large to try every plan" {
  set_time_limit(120s)

  spare_percent = each(-30, 0)
  workshop = Workshop { recipe_count: 150, most_wanted: 5, choice: :thriftiest, spare_percent }
  var request = workshop.draw(each(0..5)), tally = Tally {}
  if each(false, true) { request = with_boxes(request, 9) }
  tally.compare(Question { request }, none)
}
