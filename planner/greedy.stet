// A quick first plan, which gives each item the one source that looks cheapest per unit. The search
// starts with it, so even a tiny budget usually gets a sensible answer.

import ./book { Book, Recipe }
import ./draft { Run, TooLarge }

// From the best to the worst. Stock can run out, so it's better not to count on it.
type Reliance = unlimited | made_from_stock | stock_only

// A way to get an item. With no recipe, it's bought or taken from stock.
data Offer { item: Size, recipe: Size? = none, reliance: Reliance, unit_cost: F64 }

// Puts the runs that supply what's lacking in front of the given ones. The result may still lack
// inputs, since stock can run out.
pub fn supplied(book: Book, runs: [Run]) -> List<Run> fails TooLarge {
  var needed = draft.needed_before(book, runs), chosen = List<Run>()
  offers = best_offers(book)
  for recipe in reverse Set.of(offers.filter_map((_, offer) => offer.recipe)).keys() {
    var batches = 0
    for flow in book.recipes[recipe].flows {
      offer = offers[flow.item]
      item = book.items[flow.item]
      lack = needed[flow.item] - item.stock
      if offer.recipe != recipe or lack <= 0 { continue }

      enough = lack.ceil_div(flow.gain())
      making_cost = F64(enough) * F64(flow.gain()) * offer.unit_cost
      if item.price is some(price) and F64(lack) * F64(price) <= making_cost { continue }
      batches = max(batches, enough)
    }

    if batches == 0 { continue }
    draft.step_back(book, edit needed, Run { recipe, batches })
    chosen.push(Run { recipe, batches })
  }

  chosen.reversed() + runs
}

// The items that can be had, each after those that its source makes it from.
pub fn obtained_items(book: Book) -> List<Size> { best_offers(book).keys() }

// Settles one item at a time, as Dijkstra's algorithm does. A recipe only makes offers once all of
// its inputs are settled, so the result has each item after its inputs, and has no circles.
fn best_offers(book: Book) -> Map<Size, Offer> {
  ranks = book.ranks()

  var users = List.filled(book.items.size, List<Size>())
  var waiting = book.recipes.map(recipe => recipe.flows.count(flow => flow.needs > 0))
  var settled = Map<Size, Offer>(), offers = offers_without_recipes(book)
  for number, recipe in book.recipes {
    for flow in recipe.flows {
      if flow.needs > 0 { users[flow.item].push(number) }
    }

    if waiting[number] == 0 { offers.append(offers_of(recipe, number, settled)) }
  }

  var queue = Heap.of(offers, (a, b) => is_before(a, b, ranks))
  while queue.pop((a, b) => is_before(a, b, ranks)) is some(best) {
    if settled.has(best.item) { continue }
    settled[best.item] = best
    for user in users[best.item] {
      waiting[user] -= 1
      if waiting[user] > 0 { continue }
      for offer in offers_of(book.recipes[user], user, settled) {
        queue.push(offer, (a, b) => is_before(a, b, ranks))
      }
    }
  }

  settled
}

// A plank can cost less than its log, so the order of the recipes comes before the cost.
fn is_before(a: Offer, b: Offer, ranks: [u32]) -> Bool {
  (ranks[a.item], Int(a.reliance), a.unit_cost) < (ranks[b.item], Int(b.reliance), b.unit_cost)
}

fn offers_without_recipes(book: Book) -> List<Offer> {
  var offers = List<Offer>()
  for number, item in book.items {
    if item.price is some(price) {
      offers.push(Offer { item: number, reliance: :unlimited, unit_cost: F64(price) })
    } else if item.stock > 0 {
      offers.push(Offer { item: number, reliance: :stock_only, unit_cost: 0.0 })
    }
  }

  offers
}

// Each output is charged for the whole batch, apart from the tools, since the others may go unused.
fn offers_of(recipe: Recipe, number: Size, settled: Map<Size, Offer>) -> List<Offer> {
  var batch_cost = F64(recipe.cost), reliance = Reliance.unlimited
  for flow in recipe.flows {
    if flow.gain() >= 0 { continue }
    batch_cost += F64(-flow.gain()) * settled[flow.item].unit_cost
    if settled[flow.item].reliance is not :unlimited { reliance = :made_from_stock }
  }

  recipe.flows.filter(flow => flow.gain() > 0).map(flow => Offer {
    item: flow.item,
    recipe: number,
    reliance,
    unit_cost: batch_cost / F64(flow.gain()),
  })
}
