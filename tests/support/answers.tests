// Reads and checks the answers of all three calls.

import makeorbuy { Filled, Items, Lacking, Order, Plan, Quantity, Request }
import ./oracle

// Such as "buy 1 log, saw x1".
pub fn summary(plan: Plan) -> Text {
  purchases = plan.shopping_list.map((item, quantity) => "buy {quantity} {item}").sorted()
  (purchases + plan.steps.map(step => "{step.name} x{step.batches}")).join(", ")
}

// This repeats Order.request on purpose, since that's part of what it checks.
pub fn request_for(order: Order, amounts: [Quantity]) -> Request {
  var wants = Items()
  for at, amount in amounts { wants.get_or_insert(order.lines[at].item, 0) += amount }
  Request { recipes: order.recipes, prices: order.prices, stock: order.stock, wants }
}

// Expects all that holds of an answer whether or not it's finished.
pub fn expect_sound_filling(order: Order, filled: Filled) {
  expect filled.amounts.size == order.lines.size
  oracle.expect_sound(request_for(order, filled.amounts), filled.plan)

  // No line goes short of something that's left over, or that's given to a later line.
  var spare = copy filled.plan.leftovers
  for at, line in reverse order.lines {
    short = line.quantity - filled.amounts[at]
    if line.is_all_or_nothing {
      expect short == 0 or (short == line.quantity and oracle.amount(spare, line.item) < short)
    } else {
      expect short == 0 or (short > 0 and oracle.amount(spare, line.item) == 0)
    }

    spare.get_or_insert(line.item, 0) += filled.amounts[at]
  }
}

// Expects the plan to work from the larger stock, and the list to have nothing that's 0.
pub fn expect_sound_list(request: Request, lacking: Lacking) {
  var stock = copy request.stock
  for item, quantity in lacking.items {
    expect quantity > 0
    stock.get_or_insert(item, 0) += quantity
  }

  oracle.expect_sound(Request { ..request, stock }, lacking.plan)
}
