# makeorbuy

A Stet package that finds a cheap way to obtain the items you want. Give it recipes, prices and your
stock. It returns a shopping list, batches to run in order, the leftovers, and whether it has ruled
out every cheaper plan. It mixes recipes, shares intermediate items and reuses byproducts.

Add it with `stet add DIR you/makeorbuy`, where DIR is this folder, and then:

```stet
import you/makeorbuy { Recipe, Request, plan }

fn main() {
  found = plan(Request(
    recipes: [Recipe("saw", [("log", 1)], [("plank", 4), ("sawdust", 1)], cost: 1)],
    wants: [("plank", 10)],
    prices: [("log", 8), ("plank", 4)],
    stock: [("plank", 1)],
  ))

  for item, quantity in found.shopping_list { Console.print("buy {quantity} {item}") }
  for step in found.steps { Console.print("{step.name} x{step.batches}") }
  for item, quantity in found.leftovers { Console.print("{quantity} {item} left") }
  Console.print("cost {found.cost}, finished: {found.is_finished}")
}
```
```
buy 1 plank
buy 2 log
saw x2
2 sawdust left
cost 22, finished: true
```

demo/main.stet is a larger example. Build it with `stet build demo/main.stet -o tmp/demo`.

## Using it
- **Quantities and costs** are whole numbers from 0 up, so give money in cents. A plan's cost is its
  purchases plus its batches. Stock is free, and leftovers are worth nothing.
- **An item that's listed twice** gets the sum of its quantities. A sum beyond 64 bits is the caller's
  mistake, and panics.
- **An item with a price** can be bought one at a time, in any amount. To sell one in packs, write a
  recipe with no inputs.
- **A tool or a container** is both an input and an output. The plan obtains it if it's worth having.
- **A step's batches** run one after another, and all the shopping comes before the first step.
- **Circles of recipes** work once they have a seed, as with seeds and plants. But a plan never uses
  all of a circle that gains items while it costs 0 and uses nothing up. That includes a single
  recipe such as `hen -> hen + egg`, so give that one a cost or some feed. Even feed that's free will do.
- **`plan(request, budget: n)`** limits the search's work, and never the money. The same request and
  budget always get the same answer, in whatever order you list the items. When the budget runs out
  you get the best plan so far, and `is_finished` is false.

| `plan` fails with | When |
|-|-|
| `:impossible` | The search finished, and no plan gets everything that's wanted |
| `:out_of_budget` | The search stopped before it found a plan. There may be one |
| `:too_large` | There's a plan, but each one has a cost or a total of some item (in stock, bought and made) beyond 64 bits |

## How far it gets
It starts from a greedy plan, and then runs branch and bound over an exact linear program. The default
budget is about a second's work. On the made-up factories in bench/main.stet, that finishes with 150
recipes, improves on the greedy plan with 1,500, and only returns the greedy plan with 5,000. Recipes
that can't help with the wants are set aside first.

Those sizes aren't a promise. A few factories of 50 recipes don't finish, and jobs that share no items
finish much sooner if you plan them one at a time.

Each step of a plan takes some budget, so a cheapest plan that has millions of steps, such as one that
refills the same bucket, is out of reach by default. With some tangled circles, even of a few recipes,
the search never finishes, and may miss every plan. So don't give it a budget that you can't wait for.

### When stock is scarce
If the greedy plan runs out of something that isn't sold, finding some plan comes before finding a
cheaper one. The planner goes on to the item's other ways, and does so for each job by itself where
jobs compete for nothing. That may take a share of the budget, but a plain shortage is mended even with
a budget of 0.

bench/limits.stet draws books that have no circles and nothing for sale, and stocks them from a known
plan. If that plan picks each item's recipe at random, every book below gets a plan. It's harder if it
picks the recipe that takes the fewest raw items. Then this many of 20 get one at the default budget:

| Stock, beside what the known plan uses | About 200 recipes | 400 | 800 | 5,000 | 80,000 |
|-|-|-|-|-|-|
| A fifth more | 20 | 20 | 20 | 20 | 20 |
| A tenth more | 20 | 20 | 18 | 1 | 0 |
| No more | 19 | 15 | 6 | 0 | 0 |

The rest get `:out_of_budget`. So may an item that has thousands of ways, each with a little stock: one
that needs half of its 1,000 ways gets a plan, and one that needs half of 5,000 doesn't. With tens of
thousands of recipes, looking for a plan can take the whole default budget, and leave none to show that
a request is impossible.

## What's proved, and what's tested
**Checked on every call.** Each plan is followed by a ledger before you get it, and a bad one would
panic. That ledger is proved to pass only plans of which all this is true (planner/promises.stet):
- Every step is a whole number of batches of one of your recipes, and each batch finds its inputs on
  hand.
- At the end you hold exactly the wants plus the leftovers.
- Only items with a price are bought, and the cost is that of the purchases and the batches.
- No mix of the plan's costless recipes, in any proportions, gives back all that it takes and more.
  A recipe with no inputs is a source, and doesn't count toward such a mix.

**Proved** of any plan that passes (proved.stet):
- No stock is below zero after any batch.
- If none of some items is in stock or bought, and it only makes them from one another, then it never
  holds one or runs a recipe that needs one. So it gets nothing from a circle that has no seed.
- If a stretch of it only runs costless recipes that have inputs, and leaves you with no less of
  anything, then it leaves you with no more of anything.

The proofs stop at the ledger. They'd still hold if `plan` refused every request, or returned a dear
plan, and they say nothing of `is_finished`.

**Only tested.** The search itself: that it finds a plan which the ledger passes, that "finished" means
that none is cheaper, and that "impossible" and "too large" are true. Its answers are compared with
these, which share no code with it:

| Compared with | On | Budgets |
|-|-|-|
| A forward search of every holding (tests/model.tests) | 3 items, 4 recipes and quantities up to 3 | One |
| An exact backward search (tests/oracle.tests) | Those, and tangled circles of up to 7 items and 9 recipes, with batches of dozens or dozens of batches | From 0 up |
| The sum of its answers (tests/tangles.tests) | Dozens of tiny jobs that share no items, as one request of one or two hundred recipes | One |
| The same sum | Three tangled jobs as one request, of which some may be impossible | From 0 up |
| Counting every useful number of batches (tests/chains.tests) | Chains of 15 intermediates, or of 8 in batches of dozens | From 0 up |
| The backward search, and plans of up to three huge steps (tests/leaps.tests) | 4 items and 5 recipes, with numbers up to 2^63 | One |

The backward search gives up on under a tenth of the tangled requests, and on more of the huge ones.
There a plan is still followed, but a wrong "finished" or a wrong refusal could go unseen. Nothing
independent says what's cheapest among hundreds of recipes that depend on one another.

That scarce stock gets a plan is only tested, on drawn books of 200 to 800 recipes with a fifth to spare
(tests/scarcity.tests), and on drawn shortages, alone and in orders of 5,000 recipes
(tests/shortages.tests). Those tests allow no misses.

It's also only tested that the search stops at its budget, that a larger budget never gives a worse
plan, that the order of the items doesn't change the answer, that wide recipes take time and memory in
proportion, and that the example above works in a project that adds this package (test/added.sh).
