// The book of a made-up crafting game, of any size, whose player can buy nothing.

import makeorbuy { Quantity, Recipe, Request }

// Nothing is sold, and only the raw items are in stock. One of each of the last half is wanted.
pub fn game(item_count: Int, raw_count: Int, held: Quantity) -> Request {
  var request = Request([], [])
  for k in 0..raw_count { request.stock["i{k}"] = held }
  for k in item_count / 2..item_count { request.wants["i{k}"] = 1 }
  for k in raw_count..item_count {
    (plain, bulk) = (k % raw_count, (7 * k + 1) % raw_count)
    request.recipes.push(Recipe("plain", [("i{k / 2}", 2), ("i{plain}", 3)], [("i{k}", 2)], 5))
    request.recipes.push(Recipe("bulk", [("i{k / 3}", 3), ("i{bulk}", 5)], [("i{k}", 8)], 1))
  }

  request
}
