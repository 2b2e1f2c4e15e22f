// Compares what `fill` says at every budget with asking the oracle about each amount of each line.

import makeorbuy { Line, Order, Quantity, Request, fill, plan }
import random
import ../bench/additions { with_boxes }
import ../bench/orders { order_with_lines }
import ../bench/workshops { Workshop }
import ./support/answers { expect_sound_filling, request_for }
import ./support/jobs { add_job }
import ./support/oracle { truth_of }
import ./support/worlds { draw_order }

// What each line lacks, and then the cost. The lower list is the better answer.
fn score(order: Order, amounts: [Quantity], cost: i128) -> List<i128> {
  List.filled_by(amounts.size, at => i128(order.lines[at].quantity - amounts[at])) + [cost]
}

// Returns none if the oracle gives up.
fn best_score(order: Order) -> List<i128>? {
  var amounts = List<Quantity>(), cost = i128(0)
  for line in order.lines {
    amounts.push(0)
    for amount in (if line.is_all_or_nothing { max(line.quantity, 1) } else { 1 })..=line.quantity {
      match truth_of(request_for(order, amounts[..amounts.size - 1] + [Quantity(amount)])) {
        :least(least) => (amounts[amounts.size - 1], cost) = (amount, least)
        :impossible => break
        :unknown => return none
      }
    }
  }

  score(order, amounts, cost)
}

data Tally { full: Int = 0, partial: Int = 0, unfinished: Int = 0, unknown: Int = 0 }

fn Tally.compare(edit self, order: Order, truth: List<i128>?) {
  quantities = order.lines.map(line => line.quantity)
  var previous: List<i128>? = none
  for budget in worlds.budgets {
    filled = fill(order, budget)
    expect_sound_filling(order, filled)

    found = score(order, filled.amounts, filled.plan.cost)
    if previous is some(earlier) { expect found <= earlier }
    if truth is some(best) { expect found >= best }
    {
      whole = plan(request_for(order, quantities), budget / 2)
      expect found <= score(order, quantities, whole.cost)
    } catch makeorbuy.NoPlan(_) {}

    previous = found
    if not filled.plan.is_finished { continue }
    best = truth else {
      @unknown += 1
      return
    }

    expect found == best
    if filled.amounts == quantities { @full += 1 } else { @partial += 1 }
    return
  }

  @unfinished += 1
}

test "no plan gives a line more without giving an earlier line less" {
  set_time_limit(120s)

  shape = each(worlds.small_shapes)
  var rng = random.new(1), tally = Tally {}
  for _ in 0..1500 {
    order = draw_order(shape, edit rng)
    tally.compare(order, best_score(order))
  }

  expect tally.full > 400 and tally.partial > 500 and tally.unfinished < 15 and tally.unknown < 40
}

test "a few orders that share no items are answered rightly together, at every budget" {
  set_time_limit(120s)

  var rng = random.new(3), tally = Tally {}
  for _ in 0..300 {
    var all = Request([], []), lines = List<Line>(), shortfalls = List<i128>(), cost = i128(0)
    for job in 0..3 {
      order = draw_order(worlds.small_shapes[job], edit rng)
      best = best_score(order) else continue
      add_job(edit all, job, request_for(order, []))
      lines.append(order.lines.map(line => Line { ..line, item: "{job}/{line.item}" }))
      shortfalls.extend(best[..order.lines.size])
      cost += best[order.lines.size]
    }

    order = order_with_lines(all, lines)
    tally.compare(order, shortfalls + [cost])
  }

  expect tally.partial > 200 and tally.unfinished < 10
}

test "hundreds of orders that share no items get what they'd get alone" {
  set_time_limit(120s)

  var rng = random.new(2), all = Request([], []), lines = List<Line>(), shortfalls = List<i128>()
  for job in 0..300 {
    order = draw_order(worlds.small_shapes[job % 3], edit rng)
    best = best_score(order) else continue
    add_job(edit all, job, request_for(order, []))
    lines.append(order.lines.map(line => Line { ..line, item: "{job}/{line.item}" }))
    shortfalls.extend(best[..order.lines.size])
  }

  order = order_with_lines(all, lines)
  filled = fill(order)
  expect_sound_filling(order, filled)
  expect score(order, filled.amounts, 0) == shortfalls + [i128(0)]
}

test "a larger budget never fills an order worse, in books too large for the oracle" {
  set_time_limit(120s)

  spare_percent = each(-30, 0)
  workshop = Workshop { recipe_count: 150, most_wanted: 5, choice: :thriftiest, spare_percent }
  var request = workshop.draw(each(0..5)), tally = Tally {}
  if each(false, true) { request = with_boxes(request, 9) }
  lines = request.wants.map((item, wanted) => Line(item, wanted, wanted == 4))
  tally.compare(order_with_lines(request, lines), none)
}
