# makeorbuy

This Stet package finds a cheap way to obtain the items that you want, in a crafting game or a small
workshop where most things can be made in several ways, or bought. It mixes recipes, uses your stock, shares
intermediate items and reuses byproducts. When an order can't be met, it can tell you how much of it you can
fill, and what you lack.

## Getting a plan
Add the package with `stet add DIR you/makeorbuy`, where DIR is this folder. Then give `plan` your recipes,
wants, prices and stock. This program saws logs into planks, and prints what's shown below it.

```stet
import you/makeorbuy { Recipe, Request, plan }

fn main() {
  found = plan(Request(
    recipes: [Recipe("saw", [("log", 1)], [("plank", 4), ("sawdust", 1)], cost: 1)],
    wants: [("plank", 10)],
    prices: [("log", 8), ("plank", 4)],
    stock: [("plank", 1)],
  ))

  for item, quantity in found.shopping_list { Console.print("buy {quantity} {item}") }
  for step in found.steps { Console.print("{step.name} x{step.batches}") }
  for item, quantity in found.leftovers { Console.print("{quantity} {item} left") }
  Console.print("cost {found.cost}, finished: {found.is_finished}")
}
```
```
buy 1 plank
buy 2 log
saw x2
2 sawdust left
cost 22, finished: true
```

Buy the shopping list and run the steps in order, and you end with all that you wanted, plus the leftovers.
The cost is that of the purchases and the batches. Quantities and costs are whole numbers from 0 up, so give
money in cents.

`plan(request, budget: n)` limits the search's work, and never the money. The default is about a second's
work. If `is_finished` is true, no plan is cheaper. If the budget runs out, it's false, and you get the best
plan so far. Without a plan, the call [fails](#when-plan-fails) with `:impossible`, `:out_of_budget` or
`:too_large`.

demo/main.stet is a larger example. Build it with `stet build demo/main.stet -o tmp/demo`.

## What can I fill, and what do I lack?
Here 32 screws aren't enough for 3 shelves and 5 stools, and screws aren't sold.

```stet
import you/makeorbuy { Line, Order, Recipe, Request, fill, lack }

fn main() {
  recipes = [
    Recipe("shelf", [("screw", 12), ("board", 2)], [("shelf", 1)], cost: 500),
    Recipe("stool", [("screw", 4), ("board", 1)], [("stool", 1)], cost: 200),
  ]

  lines = [Line("shelf", 3), Line("stool", 5)]
  filled = fill(Order(recipes, lines, prices: [("board", 700)], stock: [("screw", 32)]))
  for at, line in lines { Console.print("{filled.amounts[at]} of {line.quantity} {line.item}") }
  Console.print("cost {filled.plan.cost}, finished: {filled.plan.is_finished}")

  lacking = lack(Request(recipes, [("shelf", 3), ("stool", 5)], [("board", 700)], [("screw", 32)]))
  for item, quantity in lacking.items { Console.print("find {quantity} {item}") }
  Console.print("cost {lacking.plan.cost}, finished: {lacking.plan.is_finished}")
}
```
```
2 of 3 shelf
2 of 5 stool
cost 5600, finished: true
find 24 screw
cost 10200, finished: true
```

**`fill`** takes an order's lines with the most important first. It gives the first line as much as any plan
can, then the second, and so on. It returns each line's amount, and a plan for those amounts.

**`lack`** returns the items to add to your stock, and a plan for the whole request from that larger stock.
It prefers raw items, unless you name what you could go and find, with the effort of finding one, as in
`lack(request, findable: [("ore", 2), ("iron", 5)])`.

Both take a budget too, and neither fails. Their `plan.is_finished` means that no answer is better. An
unfinished answer can always be followed, but its list might be longer than it needs to be, or a later line
might have got what an earlier one needed. So check that flag before you rely on the priorities.

A *plain* book is the exception, since `fill` gives it the best amounts even when it's unfinished, up to
[the sizes below](#plain-books). A book of recipes is plain if it has no circles or tools, each recipe gives
one kind of item, and no item has two recipes.

## What's proved, and what's only tested
**Every plan is checked on every call.** A checker, the ledger, follows each plan before you get it, and a
bad one would panic. That goes for `plan`, `fill` and `lack`, finished or not. The ledger is proved to pass
only plans of which all this is true (planner/promises.stet):
- Every step is a whole number of batches of one of your recipes, and each batch finds its inputs on
  hand. For `lack`, your stock includes what you're told to find.
- At the end you hold exactly the wants plus the leftovers. For `fill`, the wants are the amounts that
  you're given.
- Only items with a price are bought, and the cost is that of the purchases and the batches.
- No mix of the plan's costless recipes, in any proportions, gives back all that it takes and more.
  A recipe with no inputs doesn't count toward such a mix, so a circle may gain by using up free water.

It's also checked on every call that `fill` gives no line more than its quantity and never splits an
all-or-nothing line, and that listing the steps changes neither the cost nor the leftovers.

**These are proved** of any plan that passes (proved.stet):
- No stock is below zero after any batch.
- A circle can't start without a seed. If the plan only makes some items from one another, and you start
  with none of them and buy none, then you never hold one, and no step needs one.
- Steps in a row that all have inputs and cost nothing can't leave you with more of one item, unless they
  leave you with less of another.

The proofs stop at the ledger. They'd still hold if `plan` refused every request, or returned a dear
plan, or if `fill` filled nothing and `lack` listed every want. They say nothing of `is_finished`, or of
how your lists become a request, such as adding up an item that's listed twice.

**Everything else is only tested.** That includes that the search finds a plan, that a finished answer is the
best, and that "impossible" and "too large" are true. It also includes the amounts for plain books, the order
of the steps, and that the search stops at its budget. [The last section](#how-its-tested) says how far those
tests go.

## The rules in detail
### Requests
- Stock is free, and leftovers are worth nothing.
- An item that's listed twice gets the sum of its quantities. A sum beyond 64 bits is the caller's mistake,
  and panics.
- An item with a price can be bought one at a time, in any amount. To sell one in packs, write a recipe with
  no inputs.
- A tool or a container is both an input and an output. The plan obtains it if it's worth having.
- A circle of recipes works once it has a seed, as with seeds and plants. But a plan never uses all of a
  circle that gains items while it costs 0 and uses nothing up. That includes a single recipe such as
  `hen -> hen + egg`, so give that one a cost or some feed. Even feed that's free will do.
- In all three calls, the same request and budget get the same answer, in whatever order you list the items.
  A larger budget never gives a worse one.

### When `plan` fails
| Failure | What it means |
|-|-|
| `:impossible` | The search finished, and no plan gets everything that's wanted. |
| `:out_of_budget` | The search stopped before it found a plan. There may be one. |
| `:too_large` | There's a plan, but none whose cost and item totals all fit in 64 bits. |

An item's total is all of it that's in stock, bought and made. A total beyond 64 bits doesn't always mean
`:too_large`. A plan that never holds it all at once is sometimes returned, and is as sound as any other.

### `fill` and `lack`
- In `fill`, cost only breaks the last tie, so an earlier line is made a dearer way if that gives a later one
  more.
- `Line("shelf", 3, is_all_or_nothing: true)` gets 3 or 0. A line that gets nothing blocks no other.
- A line for an item that isn't stocked, sold or given by any recipe is set aside. It gets 0, and the rest of
  the answer is as it would be without that line, however large the order is.
- Everything is handed over at the end, so a tool that's ordered can be used first.
- An item may be on several lines. If their sum is beyond 64 bits, the call panics.
- The best list for `lack` has the fewest units that you can't find, then the least total effort, and then
  the cheapest plan. An effort is a whole number from 1 up, and is no part of the plan's cost.
- If you name nothing as findable, the raw items are, at effort 1. An item is raw if no recipe gives more of
  it than it takes, so name your ore if a recipe unpacks it from a box.
- **Recycling scrap stops iron from being raw.** Say that a frame takes 4 iron and leaves 1 scrap, and
  2 scrap remelt into 1 iron. With no stock, a request for 3 frames lacks 3 frames. Name iron as findable,
  and it lacks 11 iron.
- An answer is unfinished if the budget ran out, or if one that might be better was set aside for having
  numbers beyond 64 bits.
- Wherever `plan` finds a plan with half the budget, every line is filled, nothing is lacking, and the plan
  is no dearer.

### The order of the steps
List your recipes in the order in which you like to work. Every plan is then listed like this, whether
it's from `plan`, `fill` or `lack`, and at any budget:
- Each recipe that the plan uses is one step, with all of its batches. Two that share a name are separate.
- The next step is the first recipe in your list that's still to do, and whose batches can all run, one
  after another, from what's on hand. After each step, it looks again from the top.
- What's on hand starts as your stock, the shopping and anything that you're told you lack. It includes
  the items that you've ordered, since they're handed over at the end.

**The exception is a plan that would get stuck that way.** One seed can't be sown four times at once, and
an early recipe might melt the hammer that a later one needs. Never running short comes first, so in such
a plan:
- The steps of each circle stay together, in the place of its first recipe. Recipes that share a tool
  count as a circle if the plan also uses that tool up.
- Any other recipe that uses up one of a circle's items waits for that circle. Apart from that, the order
  above still holds, both among the other steps and within each circle.
- If it gets stuck within a circle too, that circle's steps are in the order that the search found, and
  may repeat a recipe, as in sow x1, reap x1, sow x3, reap x3.

An order also counts as stuck if a step's batches, or what you'd hold of an item, would be beyond 64 bits.
If keeping circles together doesn't mend that, all the steps are in the search's order.

## How far it gets
On the made-up factories in bench/main.stet, the default budget finishes with 150 recipes, improves on a
quick greedy plan with 1,500, and only returns that plan with 5,000. Recipes that can't help don't count.

Those sizes aren't a promise, and a few factories of 50 recipes don't finish. With some tangled circles,
even of a few recipes, the search never finishes, and may miss every plan. So don't give it a budget that
you can't wait for.

Listing the steps takes no budget, and about a hundredth of a second for 20,000 of them. The slowest case
that we know of, with 90,000 recipes, adds about a second (test/crowds.stet).

The limits below are for the default budget. Most are from bench/reach.stet, to within a twentieth.

### Small jobs in large orders
If a small job's search finishes quickly alone, all three calls plan it just as cheaply in a large order
that shares none of its items. They may share an item that has a price above 0, if it isn't in stock and no
recipe gives it. Each job gets a quick try before any gets a long one, and the dearest go first.

This is how many parts, each with two recipes, an order can have while one more job still gets its
cheapest plan:

| The job | `plan` | `fill`, if the order falls short | `lack`, if it does |
|-|-|-|-|
| Ten rings, which finish within a budget of 1,000 | 40,000 or more | 40,000 or more | 40,000 or more |
| A factory of 52 recipes, which takes 190,000 | 18,000 | 15,000 | 12,000 |

The rings are also right beside one job of 80,000 recipes. But a job may miss its turn if the other jobs'
quick tries take the whole budget, or if finding any plan for the order does.

### Long plans
Each step of a plan takes some budget. Three buckets that go around make a cake in two steps, and `plan`
reaches about 460,000 cakes, or 920,000 steps. `fill` and `lack` reach half of that. Just beyond it, a line
of 250,000 cakes gets only about 2,000, and `lack` lists about 2,000 more buckets.

When a cheaper plan is too long, the search goes on to shorter ones, which run less of a circle or bring
more to it. The pipes in bench/samples.stet get a short plan in orders of 100,000 and of 10^12. It needn't be
the best of the shorter plans: in one book of four recipes, it cost over 30 times as much as a plan of 9,000
steps. If the only other plan is long too, `plan` finds it at up to 70,000 steps, and the questions at up to
44,000.

### When stock is scarce
Finding some plan comes before finding a cheaper one, and may take a share of the budget. When the stock for
one way of making an item runs out, its other ways are tried, and an easy shortage is mended even with a
budget of 0.

bench/limits.stet draws books with no circles and nothing for sale, and stocks them from a known plan. If
that picks its recipes at random, every book below gets a plan. If it picks those that take the fewest raw
items, this many of 20 do:

| Stock, beside what the known plan uses | About 200 recipes | 400 | 800 | 5,000 | 80,000 |
|-|-|-|-|-|-|
| A fifth more | 20 | 20 | 20 | 20 | 20 |
| A tenth more | 20 | 20 | 18 | 1 | 0 |
| No more | 19 | 15 | 6 | 0 | 0 |

The rest get `:out_of_budget`. With tens of thousands of recipes, looking for a plan can take the whole
default budget, and leave none to show that a request is impossible. Two kinds of easy request are also out
of reach, beyond these sizes:

| | `plan` | `fill` | `lack` |
|-|-|-|-|
| Ways to make one item, if each has stock for 1 and all are needed | 2,000 | 1,400 | 1,400 |
| Recipes that share a tool, if an earlier recipe uses it up | 2,500 | 1,700 | 10,000 or more |

### When an order can't be met
`fill` and `lack` give half of the budget to ordinary planning. Then they make a guess, which needs no
budget and takes time in proportion to the book, and search on from there. Jobs that compete for nothing
are answered separately.

bench/questions.stet draws the harder kind of book above, and wants from 1 to 3 of half of its items.
This many of 20 do as follows:

| | About 20 recipes | 40 | 60 | 100 | 800 | 5,000 | 20,000 | 80,000 |
|-|-|-|-|-|-|-|-|-|
| With a quarter too little stock, `fill` finishes | 20 | 20 | 15 | 1 | 0 | 0 | 0 | 0 |
| And `lack` finishes | 20 | 18 | 6 | 1 | 0 | 0 | 0 | 0 |
| With a fifth to spare, and a first line that's short of gems, every other line is filled | 20 | 20 | 20 | 20 | 20 | 20 | 20 | 20 |
| With a fifth to spare, and one gem missing, that's all that's listed | 20 | 20 | 20 | 20 | 20 | 20 | 20 | 20 |
| With no stock, only raw items are listed, and no more than the known plan uses | 20 | 20 | 20 | 20 | 20 | 20 | 20 | 20 |

A question takes under half a second with up to 5,000 recipes. With 80,000 it takes 1 to 5 seconds, most
of which is the guess, so a smaller budget saves little.

An unfinished answer is always enough, but a short line might get more, and a list might be shorter. Apart
from the limits above, the weak spot that we know of is circles in a large job. A guess does without them
first, and only the search is sure to find an order for them. With 80,000 recipes, tight stock and a free
circle on most items, a list that should have had one gem had 16,000 units.

### Plain books
`fill` traces each line back to the stock, which takes no budget, and gives a plain book its best amounts.
The most work is an order whose lines all fall short of 10,000, and each need every recipe. This many such
lines are exact, and the later ones get a guess:

| 6,000 recipes | 20,000 | 80,000 |
|-|-|-|
| 300 lines | 97 | 8 |

100 such lines take about a second with 6,000 recipes. Ordinary orders reach further: drawn ones were exact
with 80,000 recipes and 100 lines, and with 2,000 recipes and 2,000 lines. If buying all that's sold would
cost more than 64 bits, it has to search for a plan that fits, which takes some budget and may miss one.

Any other book gets a guess, in which a line that falls short turns to the items' other recipes. With five
spare recipes in a drawn book of 2,000, none of 500 orders was worse off than without them. That isn't a
promise, and in other draws a few were, where the spare recipes recycled a part or had a byproduct.

## How it's tested
Each file in tests/ is named for the call that it tests, or `all` for all three. The answers are compared with
slow models that share no code with the planner, mostly at budgets from 0 up. The main one, the oracle, is an
exact search. The models cover `plan` with up to 9 tangled recipes, chains of 15 items and numbers up to
2^63, the questions with up to 6 recipes, and plain books with up to 6,000.

The oracle gives up on under a tenth of the tangled requests, and on more of the huge ones. There a plan is
still followed, but a wrong "finished" or a wrong refusal could go unseen. Nothing independent says what's
cheapest among hundreds of recipes that depend on one another.

The order of the steps is compared with a slow listing, but in a stuck plan it's only tested by a few
examples. The scripts in test/ hold large books to limits of time and memory, and run this page's examples.
