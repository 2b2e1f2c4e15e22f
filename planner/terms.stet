// What a caller asks for, and what it gets back.

import ./promises

pub type Quantity = Int where it >= 0

// Money or time, as a whole number of the caller's smallest unit.
pub type Cost = Int where it >= 0

// How hard it is to go and find one of an item.
pub type Effort = Int where it >= 1

// How many there are of each item. An item that isn't listed counts as 0.
pub type Items = Map<Text, Quantity>

// One batch needs all of its inputs before it gives any output. So a tool, which comes back, is
// listed on both sides. The name is only a label.
pub data Recipe { name: Text, inputs: Items, outputs: Items, cost: Cost = 0 }

pub data Request {
  recipes: List<Recipe> = [],
  prices: Map<Text, Cost> = Map(),  // The price of one. An item with no price can't be bought.
  stock: Items = Map(),
  wants: Items,
}

// Batches of one recipe, which run one after another.
pub data Step {
  recipe: Size,  // The recipe's position in the request.
  name: Text,
  batches: Int,
}

pub data Plan {
  shopping_list: Items,  // All of it is bought before the first step.
  steps: List<Step>,  // In the order of the recipes, as far as what's on hand allows.
  leftovers: Items,  // All that's on hand at the end beyond the wants, including untouched stock.
  cost: Cost,  // The purchases and the batches together. Stock is free.
  is_finished: Bool,  // Whether the search has ruled out every better answer.
}

// Builds Items from a list. An item that's listed twice gets the sum.
pub fn items(pairs: [(Str, Quantity)]) -> Items {
  var all = Items()
  for (item, quantity) in pairs { all.get_or_insert(item, 0) += quantity }
  all
}

// The usual way to write a recipe: Recipe("saw", [("log", 1)], [("plank", 4)], cost: 2).
pub fn Recipe.new(
  name: Str,
  inputs: [(Str, Quantity)],
  outputs: [(Str, Quantity)],
  cost: Cost = 0,
) -> Recipe {
  Recipe { name, inputs: items(inputs), outputs: items(outputs), cost }
}

// The items of which it gives more than it takes.
pub fn gained_items(recipe: Recipe) -> List<Text> {
  recipe.outputs.filter((name, gives) => gives > (recipe.inputs.get(name) else 0)).keys()
}

// Builds a request from lists. An item that's priced twice gets the lower price.
pub fn Request.new(
  recipes: [Recipe],
  wants: [(Str, Quantity)],
  prices: [(Str, Cost)] = [],
  stock: [(Str, Quantity)] = [],
) -> Request {
  Request { recipes, prices: lowest(prices), stock: items(stock), wants: items(wants) }
}

// An all-or-nothing line gets its whole quantity, or 0.
pub data Line { item: Text, quantity: Quantity, is_all_or_nothing: Bool = false }

pub fn Line.new(item: Str, quantity: Quantity, is_all_or_nothing: Bool = false) -> Line {
  Line { item, quantity, is_all_or_nothing }
}

// A request whose wants are lines, with the most important first.
pub data Order {
  recipes: List<Recipe> = [],
  prices: Map<Text, Cost> = Map(),
  stock: Items = Map(),
  lines: List<Line>,
}

pub fn Order.new(
  recipes: [Recipe],
  lines: [Line],
  prices: [(Str, Cost)] = [],
  stock: [(Str, Quantity)] = [],
) -> Order {
  Order { recipes, prices: lowest(prices), stock: items(stock), lines }
}

// The request that wants this amount for each line.
pub fn Order.request(self, amounts: [Quantity]) -> Request {
  require amounts.size == @lines.size
  claim result.recipes == @recipes and result.prices == @prices and result.stock == @stock
  claim every item: Text {
    promises.amount(result.wants, item) == promises.handed_over(@lines, amounts, amounts.size, item)
  }

  var wants = Items()
  for at, line in @lines {
    invariant every item: Text {
      promises.amount(wants, item) == promises.handed_over(@lines, amounts, at, item)
    }

    wants[line.item] = (wants.get(line.item) else 0) + amounts[at]
  }

  Request { recipes: @recipes, prices: @prices, stock: @stock, wants }
}

// An amount for each line of an order, and a plan that wants those amounts.
pub data Filled { amounts: List<Quantity>, plan: Plan }

// What to add to the stock, and a plan for the whole request from that larger stock.
pub data Lacking { items: Items, plan: Plan }

// The same request, with more in stock.
pub fn Request.restocked(self, more: Items) -> Request {
  claim result.recipes == @recipes and result.prices == @prices and result.wants == @wants
  claim every item: Text {
    promises.amount(result.stock, item)
      == promises.amount(@stock, item) + promises.amount(more, item)
  }

  var stock = copy @stock
  for item, quantity in more { stock[item] = (stock.get(item) else 0) + quantity }
  Request { ..self, stock }
}

// An item that's listed twice gets the lower number.
pub fn lowest<N: Ordered + Plain>(pairs: [(Str, N)]) -> Map<Text, N> {
  var all = Map<Text, N>()
  for (item, number) in pairs { all[item] = min(number, all.get(item) else number) }
  all
}
