// Ways to make any request larger or harder, for tests and timing.

import makeorbuy { Quantity, Recipe, Request }

// Adds parts that each have two recipes. Each costs 60 at the least, so 2,500 cost 150,000.
pub fn with_parts(take request: Request, count: Int = 2500) -> Request {
  (request.prices["steel"], request.prices["brass"]) = (7, 9)
  for at in 0..count {
    part = "part {at}"
    request.recipes.push(Recipe("of steel", [("steel", 3)], [(part, 2)], cost: 1))
    request.recipes.push(Recipe("of brass", [("brass", 2)], [(part, 3)], cost: 2))
    request.wants[part] = 7
  }

  request
}

// Adds a recipe that sets a gem in a ring, and the stock for just 3. It shares an item with the
// rest, so it's no job by itself.
pub fn with_three_gems(take request: Request) -> Request {
  request.recipes.push(Recipe("ring", [("gem", 1), ("item 1", 1)], [("ring", 1)]))
  request.stock["gem"] = 3
  request.stock.get_or_insert("item 1", 0) += 3
  request
}

// Lets each item that's in stock or wanted be packed in boxes of 9. If a box unpacks to more than
// that, it's a free circle.
pub fn with_boxes(take request: Request, unpacked: Quantity) -> Request {
  for item in request.stock.keys() + request.wants.keys() {
    request.recipes.push(Recipe("pack", [(item, 9)], [("box of {item}", 1)]))
    request.recipes.push(Recipe("unpack", [("box of {item}", 1)], [(item, unpacked)]))
  }

  request
}
