// A request with numbers in place of names, and without the recipes that can't help with it.

import graph
import ./terms { Cost, Items, Quantity, Request, gained_items }

pub data Item { name: Text, price: Cost?, stock: Quantity, wanted: Quantity }

// What one batch does with one item.
pub data Flow { item: Size, needs: Quantity, gives: Quantity }

pub fn Flow.gain(self) -> Int { Int(@gives) - @needs }

pub data Recipe {
  position: Size?,  // Its place in the request, or none if the planner made it up.
  cost: Cost,
  // A search may be given other costs than the real ones, but it's the real ones that say which
  // circles may gain.
  is_costless: Bool,
  flows: List<Flow>,
}

pub data Book { items: List<Item>, recipes: List<Recipe> }

pub fn Book.new(request: Request) -> Book { Book.of(request, usable_recipes(request)) }

// It also has the recipes that would help if there were more in stock.
pub fn Book.for_any_stock(request: Request) -> Book {
  all = numbers_below(request.recipes.size)
  Book.of(request, all.filter(position => not is_free_circle(request.recipes[position])))
}

fn Book.of(request: Request, usable: [Size]) -> Book {
  var numbers = Map<Text, Size>()
  for name in names_in(request.wants) { _ = number_of(edit numbers, name) }

  recipes = helpful_recipes(request, usable).map(position => {
    recipe = request.recipes[position]
    flows = flows_of(recipe, edit numbers)
    Recipe { position, cost: recipe.cost, is_costless: recipe.cost == 0, flows }
  })

  items = numbers.map((name, _) => Item {
    name,
    price: request.prices.get(name),
    stock: request.stock.get(name) else 0,
    wanted: request.wants.get(name) else 0,
  })

  Book { items, recipes }.with_last_steps_first()
}

// The same book, with the same numbers, but with these wants.
pub fn Book.wanting(self, wanted: [Quantity]) -> Book {
  items = List.filled_by(@items.size, at => Item { ..@items[at], wanted: wanted[at] })
  Book { items, recipes: @recipes }
}

// Makes up an item that stands for a limit, such as the money that may be spent. Nothing gives it,
// so a plan keeps to the limit just by not running out. No caller sees it, so it needs no name.
pub fn Book.add_allowance(edit self, limit: Quantity) -> Size {
  @items.push(Item { name: "", price: none, stock: limit, wanted: 0 })
  @items.size - 1
}

// Makes up a recipe that stands for buying or finding one of an item, so that doing so can draw on
// an allowance. Its runs have to be dropped before a plan reaches the caller.
pub fn Book.add_source(edit self, item: Size, cost: Cost = 0, draws: [Flow] = []) -> Size {
  flows = draws + [Flow { item, needs: 0, gives: 1 }]
  @recipes.push(Recipe { position: none, cost, is_costless: cost == 0, flows })
  @recipes.size - 1
}

pub fn Book.position_of(self, recipe: Size) -> Size {
  @recipes[recipe].position else panic("a made-up recipe never reaches the caller")
}

// The search rounds the recipes in order, and rounding one changes what's needed of its suppliers.
fn Book.with_last_steps_first(take self) -> Book {
  ranks = @ranks()[@items.size..]
  order = numbers_below(@recipes.size).sorted_by(recipe => -Int(ranks[recipe]))
  Book { items: @items, recipes: order.map(recipe => @recipes[recipe]) }
}

// A rank for each item and then for each recipe, which is no lower than those that it's made from.
pub fn Book.ranks(self) -> List<u32> {
  @components(numbers_below(@recipes.size), flow => flow.needs > 0, flow => flow.gain() > 0).labels
}

pub fn numbers_below(count: Size) -> List<Size> { List.filled_by(count, number => Size(number)) }

// About how much work it is to go through the book a few times. Charges and limits that have to
// grow with the book are counted in these sweeps.
pub fn Book.sweep(self) -> Int {
  20 * (@items.size + @recipes.size) + @recipes.sum(recipe => recipe.flows.size)
}

// Names the items that aren't in stock, sold or made.
pub fn Book.sourceless_items(self) -> Set<Text> {
  var has_source = @items.map(item => item.stock > 0 or item.price is not none)
  for recipe in @recipes {
    for flow in recipe.flows {
      if flow.gain() > 0 { has_source[flow.item] = true }
    }
  }

  Set.of(numbers_below(@items.size).filter(at => not has_source[at]).map(at => @items[at].name))
}

// Names the items that have a quantity.
pub fn Book.named(self, quantities: [Quantity]) -> Items {
  var all = Items()
  for item, quantity in quantities {
    if quantity > 0 { all[@items[item].name] = quantity }
  }

  all
}

// The items' numbers steer the search, so they mustn't depend on how the caller filled a map.
fn names_in(items: Items) -> List<Text> { items.filter((_, count) => count > 0).keys().sorted() }

fn number_of(edit numbers: Map<Text, Size>, name: Str) -> Size {
  next = numbers.size
  numbers.get_or_insert(name, next)
}

fn flows_of(recipe: terms.Recipe, edit numbers: Map<Text, Size>) -> List<Flow> {
  var flows = List<Flow>()
  for name in Set.of(names_in(recipe.inputs) + names_in(recipe.outputs)) {
    needs = recipe.inputs.get(name) else 0
    gives = recipe.outputs.get(name) else 0
    flows.push(Flow { item: number_of(edit numbers, name), needs, gives })
  }

  flows
}

// Such as hen -> hen + egg at no cost. Whatever it gains comes from nothing, so no plan may use it.
fn is_free_circle(recipe: terms.Recipe) -> Bool {
  recipe.cost == 0
    and recipe.inputs.any((_, needs) => needs > 0)
    and recipe.inputs.all((name, needs) => needs <= (recipe.outputs.get(name) else 0))
}

// The positions of the allowed recipes whose inputs can all be traced back to the stock or a shop.
// That leaves out any circle with no seed.
fn usable_recipes(request: Request) -> List<Size> {
  var waiting = Map<Size, Int>(), users = Map<Text, List<Size>>()
  var found = request.prices.keys() + names_in(request.stock)
  for position, recipe in request.recipes {
    if is_free_circle(recipe) { continue }
    inputs = names_in(recipe.inputs)
    waiting[position] = inputs.size
    for name in inputs { users.get_or_insert(name, []).push(position) }
    if inputs.is_empty() { found.append(gained_items(recipe)) }
  }

  _ = graph.reachable(found, name => {
    var made = List<Text>()
    for user in users.swap_remove(name) else [] {
      waiting[user] -= 1
      if waiting[user] == 0 { made.append(gained_items(request.recipes[user])) }
    }

    made
  })

  waiting.filter((_, lacking) => lacking == 0).keys()
}

// The positions of the recipes that add to a want, or to an input of another such recipe.
fn helpful_recipes(request: Request, usable: [Size]) -> List<Size> {
  var makers = Map<Text, List<Size>>()
  for position in usable {
    for name in gained_items(request.recipes[position]) {
      makers.get_or_insert(name, []).push(position)
    }
  }

  // An item's makers are taken out as they're reached, so that none is gone through twice.
  last_steps = names_in(request.wants).flat_map(name => makers.swap_remove(name) else [])
  helpful = graph.reachable(last_steps, position => {
    names_in(request.recipes[position].inputs).flat_map(name => makers.swap_remove(name) else [])
  })

  helpful.keys().sorted()
}

// Groups the items and recipes that depend on one another, with each group after those that it
// depends on. A recipe depends on the items that it draws on, and an item on the recipes that
// supply it. The nodes are the items, and then the chosen recipes.
pub fn Book.components(
  self,
  chosen: [Size],
  is_draw: fn(Flow) -> Bool,
  is_supply: fn(Flow) -> Bool,
) -> graph.Components {
  var sources = List.filled(@items.size + chosen.size, List<Int>())
  for at, recipe in chosen {
    node = @items.size + at
    for flow in @recipes[recipe].flows {
      if is_draw(flow) { sources[node].push(flow.item) }
      if is_supply(flow) { sources[flow.item].push(node) }
    }
  }

  graph.Graph.of_lists(sources).strongly_connected_components()
}
