import makeorbuy { Cost, Plan, Recipe }

// Such as "buy 1 log, saw x1".
pub fn summary(plan: Plan) -> Text {
  purchases = plan.shopping_list.map((item, quantity) => "buy {quantity} {item}").sorted()
  (purchases + plan.steps.map(step => "{step.name} x{step.batches}")).join(", ")
}

// The books of the ticket's cases, which both questions are asked of.
pub const furniture: List<Recipe> = [
  Recipe("shelf", [("screw", 12), ("board", 2)], [("shelf", 1)], cost: 500),
  Recipe("stool", [("screw", 4), ("board", 1)], [("stool", 1)], cost: 200),
]

pub const nail = Recipe("nail", [("wire", 1), ("hammer", 1)], [("nail", 1), ("hammer", 1)], cost: 1)

pub fn nuggets(splitting_cost: Cost) -> List<Recipe> {
  [
    Recipe("split", [("ingot", 1)], [("nugget", 9)], splitting_cost),
    Recipe("join", [("nugget", 8)], [("ingot", 1)]),
  ]
}
