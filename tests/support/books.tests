// Small books that several test files use. Those that bench/ needs too are in bench/samples.stet.

import makeorbuy { Cost, Recipe }

pub const saw = Recipe("saw", [("log", 1)], [("plank", 4)], cost: 1)

pub const furniture: List<Recipe> = [
  Recipe("shelf", [("screw", 12), ("board", 2)], [("shelf", 1)], cost: 500),
  Recipe("stool", [("screw", 4), ("board", 1)], [("stool", 1)], cost: 200),
]

pub const nail = Recipe("nail", [("wire", 1), ("hammer", 1)], [("nail", 1), ("hammer", 1)], cost: 1)

pub fn nuggets(splitting_cost: Cost) -> List<Recipe> {
  [
    Recipe("split", [("ingot", 1)], [("nugget", 9)], splitting_cost),
    Recipe("join", [("nugget", 8)], [("ingot", 1)]),
  ]
}
