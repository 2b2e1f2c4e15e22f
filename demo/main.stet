// Plans a small job in a woodshop.

import makeorbuy { Recipe, Request, plan }

fn woodshop() -> Request {
  Request(
    recipes: [
      Recipe("saw a log", [("log", 1)], [("plank", 4), ("offcut", 2)], cost: 3),
      Recipe("turn legs from a plank", [("plank", 1)], [("leg", 3)], cost: 2),
      Recipe("whittle pegs", [("offcut", 1), ("knife", 1)], [("peg", 6), ("knife", 1)], cost: 1),
      Recipe("peg a stool", [("plank", 1), ("leg", 3), ("peg", 3)], [("stool", 1)], cost: 4),
      Recipe("screw a stool", [("plank", 1), ("leg", 3), ("screw", 6)], [("stool", 1)], cost: 2),
      Recipe("peg a table", [("plank", 4), ("leg", 4), ("peg", 8)], [("table", 1)], cost: 10),
    ],
    wants: [("stool", 4), ("table", 1)],
    prices: [("log", 12), ("plank", 5), ("leg", 3), ("peg", 1), ("screw", 1), ("knife", 9)],
    stock: [("plank", 2), ("screw", 8)],
  )
}

fn main() {
  found = plan(woodshop())
  for item, quantity in found.shopping_list { Console.print("Buy: {quantity} x {item}") }
  for step in found.steps { Console.print("Make: {step.batches} x {step.name}") }
  for item, quantity in found.leftovers { Console.print("Left over: {quantity} x {item}") }

  verdict = if found.is_finished { "Nothing is cheaper." } else { "There may be a cheaper way." }
  Console.print("It costs {found.cost}. {verdict}")
}
