import makeorbuy { Plan }

// Such as "buy 1 log, saw x1".
pub fn summary(plan: Plan) -> Text {
  purchases = plan.shopping_list.map((item, quantity) => "buy {quantity} {item}").sorted()
  (purchases + plan.steps.map(step => "{step.name} x{step.batches}")).join(", ")
}
