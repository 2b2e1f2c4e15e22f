import big { Integer }
import ./appraisal { Worth }
import ./terms { items }

fn workshop() -> Request {
  Request {
    recipes: [
      Recipe("saw", [("log", 1)], [("plank", 4), ("sawdust", 1)], cost: 2),
      Recipe("carve", [("plank", 3), ("knife", 1)], [("plank", 1), ("knife", 1), ("spoon", 1)]),
    ],
    prices: Map.of_pairs([("log", 10)]),
    stock: items([("knife", 1), ("plank", 1)]),
    wants: items([("spoon", 2)]),
  }
}

fn saw(batches: Int) -> Step { Step { recipe: 0, name: "saw", batches } }
fn carve(batches: Int) -> Step { Step { recipe: 1, name: "carve", batches } }

// Ranks the items in this order.
fn ranked(names: [Text]) -> Appraisal {
  Map.of_pairs(
    List.filled_by(names.size, rank => (names[rank], Worth { rank, weight: Integer.from_int(1) }))
  )
}

fn can_follow(bought: [(Str, Int)], steps: [Step]) -> Bool {
  follow(
    workshop(),
    Map.of(bought, ((item, n)) => (item, n)),
    steps,
    ranked(["plank", "spoon"]),
    true,
  ) is not none
}

test "a good plan gets its leftovers and its cost" {
  plan = follow(
    workshop(),
    items([("log", 1)]),
    [saw(1), carve(2)],
    ranked(["plank", "spoon"]),
    true,
  ) else panic("it's good")
  expect plan.leftovers == items([("knife", 1), ("plank", 1), ("sawdust", 1)])
  expect plan.cost == 12
}

test "a plan that runs short is refused" {
  expect not can_follow([("log", 1)], [carve(2), saw(1)])

  // Nine planks would last on paper, but the fifth batch finds one where it needs three.
  expect can_follow([("log", 2)], [saw(2), carve(4)])
  expect not can_follow([("log", 2)], [saw(2), carve(5)])
}

test "a plan that misses a want, or buys what isn't sold, is refused" {
  expect not can_follow([("log", 1)], [saw(1), carve(1)])
  expect not can_follow([("spoon", 2)], [])
}

test "a step has to be at least one batch of a known recipe" {
  for odd in [saw(0), saw(-1), Step { ..saw(1), recipe: 2 }, Step { ..saw(1), name: "carve" }] {
    expect not can_follow([("log", 2)], [saw(1), carve(2), odd])
  }
}

test "a plan that multiplies its seed for free is refused, though it never runs short" {
  steps = [
    Step { recipe: 0, name: "shred", batches: 1 },
    Step { recipe: 1, name: "fuse", batches: 1 },
  ]
  worths = ranked(each(["ingot", "nugget"], ["nugget", "ingot"]))
  cost = each(0, 1)
  recipes = [
    Recipe("shred", [("ingot", 1)], [("nugget", 9)], cost),
    Recipe("fuse", [("nugget", 8)], [("ingot", 1)], cost),
  ]

  request = Request(recipes, [("ingot", 1), ("nugget", 1)], stock: [("ingot", 1)])
  expect (follow(request, Items(), steps, worths, true) is none) == (cost == 0)
}

test "a line can't get more than it asks for, or part of all or nothing" {
  lines = [Line("log", 3), Line("log", 2, is_all_or_nothing: true)]
  expect accepts(lines, [1, 2]) and accepts(lines, [3, 0])
  expect not accepts(lines, [4, 0]) and not accepts(lines, [0, 1]) and not accepts(lines, [3])
}

expect items([("log", 1), ("log", 2)]) == items([("log", 3)])
