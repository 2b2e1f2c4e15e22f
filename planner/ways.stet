// Lists each item's ways without any circles, so that a want can be traced back in one pass.

import ./book { Book, Flow, Recipe, numbers_below }

// A recipe, and how many of the item one batch gains.
pub data Way { recipe: Size, gain: Int }

pub type Node = item(Size) | recipe(Size)

pub data Ways {
  // Its last item is money, of which there's as much as an Int holds. Each batch takes its cost in
  // that, and the recipes are followed by one for each purchase.
  book: Book,
  first_purchase: Size,
  of_item: List<List<Way>>,  // Buying comes first, and then those that look able to give the most.
  order: List<Node>,         // Each comes before all that it's made from.
}

// An item that could be placed next. Its plenty is about how many of it could be had.
data Offer { item: Size, rank: u32, is_waiting: Bool, plenty: F64 }

// Places an item once all of its recipes have their inputs. A circle has no such item, so there it
// takes the most plentiful one, which loses the ways that it was waiting for.
pub fn Ways.new(original: Book) -> Ways {
  book = with_money(original)
  first_purchase = original.recipes.size
  ranks = book.ranks()

  var users = List.filled(book.items.size, List<Size>()), awaited = book.items.map(_ => 0)
  var unplaced_inputs = book.recipes.map(recipe => recipe.flows.count(flow => flow.needs > 0))
  for number, recipe in book.recipes {
    for flow in recipe.flows {
      if flow.needs > 0 { users[flow.item].push(number) }
      if flow.gain() > 0 { awaited[flow.item] += 1 }
    }
  }

  var offers = List.filled_by(book.items.size, item => Offer {
    item,
    rank: ranks[item],
    is_waiting: awaited[item] > 0,
    plenty: F64(book.items[item].stock),
  })

  var queue = Heap.of(offers, is_sooner), is_placed = book.items.map(_ => false)
  var ready = numbers_below(book.recipes.size).filter(recipe => unplaced_inputs[recipe] == 0)
  var of_item = List.filled(book.items.size, List<Way>()), order = List<Node>()
  var batches = book.recipes.map(_ => 0.0)
  loop {
    while ready.pop() is some(recipe) {
      order.push(:recipe(recipe))
      batches[recipe] = likely_batches(book.recipes[recipe], offers)
      for flow in book.recipes[recipe].flows {
        if flow.gain() <= 0 or is_placed[flow.item] { continue }
        of_item[flow.item].push(Way { recipe, gain: flow.gain() })
        awaited[flow.item] -= 1

        plenty = F64(book.items[flow.item].stock) + batches[recipe] * F64(flow.gain())
        edit offer = offers[flow.item]
        (offer.is_waiting, offer.plenty) = (awaited[flow.item] > 0, max(offer.plenty, plenty))
        queue.push(offer, is_sooner)
      }
    }

    next = queue.pop(is_sooner) else break
    if replace(edit is_placed[next.item], true) { continue }
    order.push(:item(next.item))
    for user in users[next.item] {
      unplaced_inputs[user] -= 1
      if unplaced_inputs[user] == 0 { ready.push(user) }
    }
  }

  for edit ways in of_item {
    ways.sort_by(way => (way.recipe < first_purchase, -batches[way.recipe] * F64(way.gain)))
  }

  Ways { book, first_purchase, of_item, order: order.reversed() }
}

pub fn Ways.money(self) -> Size { @book.items.size - 1 }

// Whether there are no circles or tools, each recipe gives one kind of item, and no item has two
// recipes. Then the first ways take the least of every item that isn't sold.
pub fn Ways.is_plain(self) -> Bool {
  counts = @of_item.map(ways => ways.count(way => way.recipe < @first_purchase))
  @book.recipes.all(recipe => recipe.flows.count(flow => flow.gives > 0) == 1)
    and counts.all(count => count <= 1)
    and counts.sum() == @first_purchase
}

fn is_sooner(a: Offer, b: Offer) -> Bool {
  (a.rank, a.is_waiting, -a.plenty) < (b.rank, b.is_waiting, -b.plenty)
}

// The inputs may be made from the same stock, so their shares of their plenty are added up.
fn likely_batches(recipe: Recipe, offers: [Offer]) -> F64 {
  var share = 0.0
  for flow in recipe.flows {
    if flow.gain() < 0 { share += F64(-flow.gain()) / offers[flow.item].plenty }
  }

  1.0 / share
}

// Tracing only counts items, so this makes money one of them, and each purchase a recipe.
fn with_money(take book: Book) -> Book {
  for item in 0..book.items.size {
    price = book.items[item].price.take() else continue
    _ = book.add_source(item, cost: price)
  }

  money = book.add_allowance(Int.max_value())
  for edit recipe in book.recipes {
    if recipe.cost > 0 {
      recipe.flows.push(Flow { item: money, needs: recipe.cost, gives: 0 })
    }
  }

  book
}
