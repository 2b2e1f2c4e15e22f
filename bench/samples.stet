// Small books that are each hard in one way, for tests and timing.

import makeorbuy { Quantity, Recipe, Request }

// The cheaper wood runs out after 3 handles, and all of it after 13.
pub fn handles(wanted: Quantity, steel: Quantity = 0) -> Request {
  recipes = [
    Recipe("oak", [("oak", 1), ("steel", steel)], [("handle", 1)], cost: 1),
    Recipe("ash", [("ash", 1), ("steel", steel)], [("handle", 1)], cost: 2),
  ]

  Request(recipes, [("handle", wanted)], stock: [("oak", 3), ("ash", 10)])
}

// The greedy plan buys platinum, since gold could run out.
pub fn rings(gold: Quantity) -> Request {
  recipes = ["gold", "platinum"].map(metal => Recipe(metal, [(metal, 1)], [("ring", 1)], cost: 1))
  Request(recipes, [("ring", 10)], [("platinum", 100_000)], [("gold", gold)])
}

// Its cheapest plan has over two steps for each pipe.
pub fn pipes(wanted: Quantity) -> Request {
  recipes = [
    Recipe("smelt", [("ore", 8)], [("iron", 1)], cost: 1),
    Recipe("sort", [("scrap", 2)], [("iron", 1), ("ore", 2)], cost: 1),
    Recipe("shred", [("pipe", 4)], [("scrap", 12)], cost: 1),
    Recipe("cast", [("scrap", 1), ("iron", 12), ("ore", 4)], [("pipe", 8)], cost: 1),
  ]

  Request(recipes, [("pipe", wanted)], [("pipe", 100)], [("ore", 9 * wanted)])
}

// Its only plan has two steps for each cake.
pub fn cakes(wanted: Quantity) -> Request {
  recipes = [
    Recipe("milk", [("bucket", 1)], [("milk", 1)], cost: 1),
    Recipe("bake", [("milk", 3)], [("cake", 1), ("bucket", 3)], cost: 1),
  ]

  Request(recipes, [("cake", wanted)], stock: [("bucket", 3)])
}
