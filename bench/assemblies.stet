// Deep and wide books that have one way to make each item, for tests and timing.

import makeorbuy { Line, Order, Quantity, Recipe }

// What a part of the top tier takes.
pub const ore_for_top = 4_782_969

pub fn part(tier: Int, number: Int) -> Text { "part {tier}/{number}" }

// Has 15 tiers of 10 parts, and a line for 1,000 of each top part. There's no ore yet.
pub fn tiers() -> Order {
  var order = Order([], List.filled_by(10, k => Line(part(15, k), 1000)))
  for k in 0..10 { order.recipes.push(Recipe("", [("ore", 1)], [(part(1, k), 1)], cost: 1)) }
  for tier in 2..=15 {
    for k in 0..10 {
      (same, next) = (part(tier - 1, k), part(tier - 1, (k + 1) % 10))
      order.recipes.push(Recipe("", [(same, 1), (next, 2)], [(part(tier, k), 1)], cost: 1))
    }
  }

  order
}

const nail = Recipe("", [("ore", 1)], [("nail", 1)], cost: 1)

// Part 1 is at the top of a binary tree, each of whose leaves takes 1 ore. So does a nail.
pub fn tree(leaves: Int, ore: Quantity, lines: [Line]) -> Order {
  var order = Order([], lines, stock: [("ore", ore)])
  for k in 1..leaves {
    (left, right) = ("part {2 * k}", "part {2 * k + 1}")
    order.recipes.push(Recipe("", [(left, 1), (right, 1)], [("part {k}", 1)], cost: 1))
  }

  for k in leaves..2 * leaves {
    order.recipes.push(Recipe("", [("ore", 1)], [("part {k}", 1)], cost: 1))
  }

  order.recipes.push(nail)
  order
}

// A machine takes one of each part, and each part takes 1 ore. So does a nail.
pub fn machine(parts: Int, ore: Quantity, lines: [Line]) -> Order {
  var order = Order([Recipe("", [], [("machine", 1)], cost: 1), nail], lines, stock: [("ore", ore)])
  for k in 0..parts {
    order.recipes[0].inputs["part {k}"] = 1
    order.recipes.push(Recipe("", [("ore", 1)], [("part {k}", 1)], cost: 1))
  }

  order
}
