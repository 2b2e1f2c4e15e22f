// Large requests with something scarce in them, for tests and timing.

import makeorbuy { Line, Order, Quantity, Recipe, Request }

// Nothing is sold, and only the raw items are in stock. One of each of the last half is wanted.
pub fn game(item_count: Int, raw_count: Int, held: Quantity) -> Request {
  var request = Request([], [])
  for k in 0..raw_count { request.stock["i{k}"] = held }
  for k in item_count / 2..item_count { request.wants["i{k}"] = 1 }
  for k in raw_count..item_count {
    (plain, bulk) = (k % raw_count, (7 * k + 1) % raw_count)
    request.recipes.push(Recipe("plain", [("i{k / 2}", 2), ("i{plain}", 3)], [("i{k}", 2)], 5))
    request.recipes.push(Recipe("bulk", [("i{k / 3}", 3), ("i{bulk}", 5)], [("i{k}", 8)], 1))
  }

  request
}

pub fn handles(wanted: Quantity, steel: Quantity = 0) -> Request {
  recipes = [
    Recipe("oak", [("oak", 1), ("steel", steel)], [("handle", 1)], cost: 1),
    Recipe("ash", [("ash", 1), ("steel", steel)], [("handle", 1)], cost: 2),
  ]

  Request(recipes, [("handle", wanted)], stock: [("oak", 3), ("ash", 10)])
}

// Each costs 60 at the least, so 2,500 cost 150,000.
pub fn with_parts(take request: Request, count: Int = 2500) -> Request {
  (request.prices["steel"], request.prices["brass"]) = (7, 9)
  for at in 0..count {
    part = "part {at}"
    request.recipes.push(Recipe("of steel", [("steel", 3)], [(part, 2)], cost: 1))
    request.recipes.push(Recipe("of brass", [("brass", 2)], [(part, 3)], cost: 2))
    request.wants[part] = 7
  }

  request
}

// Adds the stock for just 3 rings. They share an item with the rest, so they're no job by
// themselves.
pub fn with_rings(take request: Request) -> Request {
  request.recipes.push(Recipe("ring", [("gem", 1), ("item 1", 1)], [("ring", 1)]))
  request.stock["gem"] = 3
  request.stock.get_or_insert("item 1", 0) += 3
  request
}

// Lets each item that's in stock or wanted be packed in boxes of 9. If a box unpacks to more than
// that, it's a free circle.
pub fn with_boxes(take request: Request, unpacked: Quantity) -> Request {
  for item in request.stock.keys() + request.wants.keys() {
    request.recipes.push(Recipe("pack", [(item, 9)], [("box of {item}", 1)]))
    request.recipes.push(Recipe("unpack", [("box of {item}", 1)], [(item, unpacked)]))
  }

  request
}

// A line for each want, between these.
pub fn order_of(request: Request, first: [Line] = [], last: [Line] = []) -> Order {
  lines = first + request.wants.map((item, wanted) => Line(item, wanted)) + last
  Order { recipes: request.recipes, prices: request.prices, stock: request.stock, lines }
}

// The greedy plan buys platinum, since gold could run out.
pub fn rings(gold: Quantity) -> Request {
  recipes = ["gold", "platinum"].map(metal => Recipe(metal, [(metal, 1)], [("ring", 1)], cost: 1))
  Request(recipes, [("ring", 10)], [("platinum", 100_000)], [("gold", gold)])
}

// Its cheapest plan has over two steps for each pipe.
pub fn pipes(wanted: Quantity) -> Request {
  recipes = [
    Recipe("smelt", [("ore", 8)], [("iron", 1)], cost: 1),
    Recipe("sort", [("scrap", 2)], [("iron", 1), ("ore", 2)], cost: 1),
    Recipe("shred", [("pipe", 4)], [("scrap", 12)], cost: 1),
    Recipe("cast", [("scrap", 1), ("iron", 12), ("ore", 4)], [("pipe", 8)], cost: 1),
  ]

  Request(recipes, [("pipe", wanted)], [("pipe", 100)], [("ore", 9 * wanted)])
}

// Its only plan has two steps for each cake.
pub fn cakes(wanted: Quantity) -> Request {
  recipes = [
    Recipe("milk", [("bucket", 1)], [("milk", 1)], cost: 1),
    Recipe("bake", [("milk", 3)], [("cake", 1), ("bucket", 3)], cost: 1),
  ]

  Request(recipes, [("cake", wanted)], stock: [("bucket", 3)])
}
