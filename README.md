# makeorbuy

A Stet package that finds a cheap way to obtain the items you want. Give it recipes, prices and your
stock. It returns a shopping list, batches to run in order, the leftovers, and whether it has ruled
out every cheaper plan. It mixes recipes, shares intermediate items and reuses byproducts. When an
order can't be met, it can say [what you can fill, and what you lack](#what-can-i-fill-and-what-do-i-lack).

Add it with `stet add DIR you/makeorbuy`, where DIR is this folder, and then:

```stet
import you/makeorbuy { Recipe, Request, plan }

fn main() {
  found = plan(Request(
    recipes: [Recipe("saw", [("log", 1)], [("plank", 4), ("sawdust", 1)], cost: 1)],
    wants: [("plank", 10)],
    prices: [("log", 8), ("plank", 4)],
    stock: [("plank", 1)],
  ))

  for item, quantity in found.shopping_list { Console.print("buy {quantity} {item}") }
  for step in found.steps { Console.print("{step.name} x{step.batches}") }
  for item, quantity in found.leftovers { Console.print("{quantity} {item} left") }
  Console.print("cost {found.cost}, finished: {found.is_finished}")
}
```
```
buy 1 plank
buy 2 log
saw x2
2 sawdust left
cost 22, finished: true
```

demo/main.stet is a larger example. Build it with `stet build demo/main.stet -o tmp/demo`.

## Using it
- **Quantities and costs** are whole numbers from 0 up, so give money in cents. A plan's cost is its
  purchases plus its batches. Stock is free, and leftovers are worth nothing.
- **An item that's listed twice** gets the sum of its quantities. A sum beyond 64 bits is the caller's
  mistake, and panics.
- **An item with a price** can be bought one at a time, in any amount. To sell one in packs, write a
  recipe with no inputs.
- **A tool or a container** is both an input and an output. The plan obtains it if it's worth having.
- **A step's batches** run one after another, and all the shopping comes before the first step.
- **Circles of recipes** work once they have a seed, as with seeds and plants. But a plan never uses
  all of a circle that gains items while it costs 0 and uses nothing up. That includes a single
  recipe such as `hen -> hen + egg`, so give that one a cost or some feed. Even feed that's free will do.
- **`plan(request, budget: n)`** limits the search's work, and never the money. The same request and
  budget always get the same answer, in whatever order you list the items. When the budget runs out
  you get the best plan so far, and `is_finished` is false.

| `plan` fails with | When |
|-|-|
| `:impossible` | The search finished, and no plan gets everything that's wanted |
| `:out_of_budget` | The search stopped before it found a plan. There may be one |
| `:too_large` | There's a plan, but each one has a cost or a total of some item (in stock, bought and made) beyond 64 bits |

### The order of the steps
List your recipes in the order in which you like to work. Every plan is then listed like this, whether
it's from `plan`, `fill` or `lack`, and at any budget:
- Each recipe that the plan uses is one step, with all of its batches. Two that share a name are separate.
- The next step is the first recipe in your list that's still to do, and whose batches can all run, one
  after another, from what's on hand. After each step, it looks again from the top.
- What's on hand starts as your stock, the shopping and anything that you're told you lack. It includes
  the items that you've ordered, since they're handed over at the end.

**The exception is a plan that would get stuck that way.** One seed can't be sown four times at once, and
an early recipe might melt the hammer that a later one needs. Never running short comes first, so in such
a plan:
- The steps of each circle stay together, in the place of its first recipe. Recipes that share a tool
  count as a circle if the plan also uses that tool up.
- Any other recipe that uses up one of a circle's items waits for that circle. Apart from that, the order
  above still holds, both among the other steps and within each circle.
- If it gets stuck within a circle too, that circle's steps are in the order that the search found, and
  may repeat a recipe, as in sow x1, reap x1, sow x3, reap x3.

An order also counts as stuck if a step's batches, or what you'd hold of an item, would be beyond 64 bits.
If keeping circles together doesn't mend that, all the steps are in the search's order.

## What can I fill, and what do I lack?
```stet
import you/makeorbuy { Line, Order, Recipe, Request, fill, lack }

fn main() {
  recipes = [
    Recipe("shelf", [("screw", 12), ("board", 2)], [("shelf", 1)], cost: 500),
    Recipe("stool", [("screw", 4), ("board", 1)], [("stool", 1)], cost: 200),
  ]

  lines = [Line("shelf", 3), Line("stool", 5)]
  filled = fill(Order(recipes, lines, prices: [("board", 700)], stock: [("screw", 32)]))
  for at, line in lines { Console.print("{filled.amounts[at]} of {line.quantity} {line.item}") }
  Console.print("cost {filled.plan.cost}, finished: {filled.plan.is_finished}")

  lacking = lack(Request(recipes, [("shelf", 3), ("stool", 5)], [("board", 700)], [("screw", 32)]))
  for item, quantity in lacking.items { Console.print("find {quantity} {item}") }
  Console.print("cost {lacking.plan.cost}, finished: {lacking.plan.is_finished}")
}
```
```
2 of 3 shelf
2 of 5 stool
cost 5600, finished: true
find 24 screw
cost 10200, finished: true
```

**`fill(order, budget: n)`** takes lines by priority. It returns each line's amount, and an ordinary plan
whose wants are those amounts.
- The first line gets as much as any plan can give it, then the second, and so on. Cost only breaks the
  last tie, so an earlier line is made a dearer way if that gives a later one more.
- `Line("shelf", 3, is_all_or_nothing: true)` gets 3 or 0. A line that gets nothing blocks no other.
- A line for an item that isn't stocked, sold or given by any recipe gets 0, and the rest of the answer is
  as it would be without that line.
- In a plain book the amounts are the best even if the answer is unfinished, up to
  [the sizes below](#plain-books). A book is plain if it has no circles or tools, each recipe gives one kind
  of item, and no item has two recipes.
- Everything is handed over at the end, so a tool that's ordered can be used first.
- An item may be on several lines. If their sum is beyond 64 bits, it panics.

**`lack(request, findable: [("ore", 2), ("iron", 5)], budget: n)`** returns items to add to your stock, and
an ordinary plan for the whole request from that larger stock.
- `findable` names what you could go and find, with the effort for one, from 1 up. If you name nothing,
  it's the raw items at effort 1. An item is raw if no recipe gives more of it than it takes, so name
  your ore if a recipe unpacks it from a box.
- **Recycling scrap stops iron from being raw.** Say that a frame takes 4 iron and leaves 1 scrap, and
  2 scrap remelt into 1 iron. With no stock, a request for 3 frames lacks 3 frames. Name iron as findable,
  and it lacks 11 iron.
- The best list has the fewest units that you can't find, then the least effort, and then the cheapest
  plan. Effort is no part of the plan's cost.

Neither fails. `plan.is_finished` means that no answer is better. It's false if the budget ran out, or if
an answer that might be better has numbers beyond 64 bits. Wherever `plan` finds a plan with half the
budget, every line is filled, nothing is lacking, and the plan is no dearer. Equal questions get equal
answers, and a larger budget never gives a worse one.

## How far it gets
It starts from a greedy plan, and then runs branch and bound over an exact linear program. The default
budget is about a second's work. On the made-up factories in bench/main.stet, that finishes with 150
recipes, improves on the greedy plan with 1,500, and only returns the greedy plan with 5,000. Recipes
that can't help with the wants are set aside first.

Those sizes aren't a promise, and a few factories of 50 recipes don't finish. With some tangled circles,
even of a few recipes, the search never finishes, and may miss every plan. So don't give it a budget that
you can't wait for.

Listing the steps takes no budget, and about a hundredth of a second for 20,000 of them. The slowest case
that we know of has 30,000 recipes that all wait for the same two items, which 60,000 later ones give by
turns (test/crowds.stet). That adds about a second.

The limits below are for the default budget. Most are from bench/reach.stet, to within a twentieth.

### Small jobs in large orders
Jobs that share no items are searched separately, by all three calls. They may share an item that has a
price above 0, if it isn't in stock and no recipe gives it. Each job gets a quick try before any gets a long
one, and the dearest go first.

This is how many parts, each with two recipes, an order can have while one more job still gets its
cheapest plan:

| The job | `plan` | `fill`, if the order falls short | `lack`, if it does |
|-|-|-|-|
| Ten rings, which finish within a budget of 1,000 | 40,000 or more | 40,000 or more | 40,000 or more |
| A factory of 52 recipes, which takes 190,000 | 18,000 | 15,000 | 12,000 |

The rings are also right beside one job of 80,000 recipes. But a job may miss its turn if the other jobs'
quick tries take the whole budget, or if finding any plan for the order does.

### Long plans
Each step of a plan takes some budget. Three buckets that go around make a cake in two steps, and `plan`
reaches about 460,000 cakes, or 920,000 steps. `fill` and `lack` reach half of that. Just beyond it, a line
of 250,000 cakes gets only about 2,000, and `lack` lists about 2,000 more buckets.

When a cheaper plan is too long, the search goes on to shorter ones, which run less of a circle or bring
more to it. The pipes in bench/games.stet get a short plan in orders of 100,000 and of 10^12. It needn't be
the best of the shorter plans: in one book of four recipes, it cost over 30 times as much as a plan of 9,000
steps. If the only other plan is long too, `plan` finds it at up to 70,000 steps, and the questions at up to
44,000.

### When stock is scarce
If the greedy plan runs out of something that isn't sold, finding some plan comes before finding a
cheaper one. The planner goes on to the item's other ways, and does so for each job by itself where
jobs compete for nothing. That may take a share of the budget, but a plain shortage is mended even with
a budget of 0.

bench/limits.stet draws books that have no circles and nothing for sale, and stocks them from a known
plan. If that plan picks each item's recipe at random, every book below gets a plan. It's harder if it
picks the recipe that takes the fewest raw items. Then this many of 20 get one at the default budget:

| Stock, beside what the known plan uses | About 200 recipes | 400 | 800 | 5,000 | 80,000 |
|-|-|-|-|-|-|
| A fifth more | 20 | 20 | 20 | 20 | 20 |
| A tenth more | 20 | 20 | 18 | 1 | 0 |
| No more | 19 | 15 | 6 | 0 | 0 |

The rest get `:out_of_budget`. With tens of thousands of recipes, looking for a plan can take the whole
default budget, and leave none to show that a request is impossible. Two kinds of easy request are also out
of reach, beyond these sizes:

| | `plan` | `fill` | `lack` |
|-|-|-|-|
| Ways to make one item, if each has stock for 1 and all are needed | 2,000 | 1,400 | 1,400 |
| Recipes that share a tool, if an earlier recipe uses it up | 2,500 | 1,700 | 10,000 or more |

### When an order can't be met
`fill` and `lack` first give half of the budget to ordinary planning. Then they make a guess, which
needs no budget and takes time in proportion to the book, and search on from there. Jobs that compete
for nothing are answered separately, so a small one is still searched in a large order.

bench/questions.stet draws the harder kind of book above, and wants from 1 to 3 of half of its items.
At the default budget, this many of 20 do as follows:

| | About 20 recipes | 40 | 60 | 100 | 800 | 5,000 | 20,000 | 80,000 |
|-|-|-|-|-|-|-|-|-|
| With a quarter too little stock, `fill` finishes | 20 | 20 | 15 | 1 | 0 | 0 | 0 | 0 |
| And `lack` finishes | 20 | 18 | 6 | 1 | 0 | 0 | 0 | 0 |
| With a fifth to spare, and a first line that's short of gems, every other line is filled | 20 | 20 | 20 | 20 | 20 | 20 | 20 | 20 |
| With a fifth to spare, and one gem missing, that's all that's listed | 20 | 20 | 20 | 20 | 20 | 20 | 20 | 20 |
| With no stock, only raw items are listed, and no more than the known plan uses | 20 | 20 | 20 | 20 | 20 | 20 | 20 | 20 |

A question takes under half a second with up to 5,000 recipes. With 80,000 it takes 1 to 5 seconds, most
of which is the guess, so a smaller budget saves little.

An unfinished answer is always enough, but a short line might get more, and a list might be shorter. Apart
from the limits above, the weak spot that we know of is circles in a large job. A guess does without them
first, and only the search is sure to find an order for them. With 80,000 recipes, tight stock and a free
circle on most items, a list that should have had one gem had 16,000 units.

A line for something that can't be had is set aside before any of this, so that has no limit of size.

### Plain books
`fill` traces each line back to the stock, which takes no budget, and gives a plain book its best amounts.
The most work is an order whose lines all fall short of 10,000, and each need every recipe. This many such
lines are exact, and the later ones get a guess:

| 6,000 recipes | 20,000 | 80,000 |
|-|-|-|
| 300 lines | 97 | 8 |

100 such lines take about a second with 6,000 recipes. Ordinary orders reach further: drawn ones were exact
with 80,000 recipes and 100 lines, and with 2,000 recipes and 2,000 lines. If buying all that's sold would
cost more than 64 bits, it has to search for a plan that fits, which takes some budget and may miss one.

Any other book gets a guess, in which a line that falls short turns to the items' other recipes. With five
spare recipes in a drawn book of 2,000, none of 500 orders was worse off than without them. That isn't a
promise, and in other draws a few were, where the spare recipes recycled a part or had a byproduct.

## What's proved, and what's tested
**Checked on every call.** A checker, the ledger, follows each plan before you get it, and a bad one would
panic. That goes for `plan`, `fill` and `lack`, finished or not. The ledger is proved to pass only plans of
which all this is true (planner/promises.stet):
- Every step is a whole number of batches of one of your recipes, and each batch finds its inputs on
  hand. For `lack`, your stock includes what you're told to find.
- At the end you hold exactly the wants plus the leftovers. For `fill`, the wants are the amounts that
  you're given.
- Only items with a price are bought, and the cost is that of the purchases and the batches.
- No mix of the plan's costless recipes, in any proportions, gives back all that it takes and more.
  A recipe with no inputs doesn't count toward such a mix, so a circle may gain by using up free water.

It's also checked on every call that `fill` gives no line more than its quantity, and never splits an
all-or-nothing line.

**Proved** of any plan that passes (proved.stet):
- No stock is below zero after any batch.
- A circle can't start without a seed. If the plan only makes some items from one another, and you start
  with none of them and buy none, then you never hold one, and no step needs one.
- Steps in a row that all have inputs and cost nothing can't leave you with more of one item, unless they
  leave you with less of another.

The proofs stop at the ledger. They'd still hold if `plan` refused every request, or returned a dear
plan, or if `fill` filled nothing and `lack` listed every want. They say nothing of `is_finished`, or of
how your lists become a request, such as adding up an item that's listed twice.

**Only tested.** The search itself: that it finds a plan which the ledger passes, that "finished" means
that none is cheaper, and that "impossible" and "too large" are true. Its answers are compared with
these, which share no code with it:

| Compared with | On | Budgets |
|-|-|-|
| A forward search of every holding (tests/plan_vs_forward_search.tests) | 3 items, 4 recipes and quantities up to 3 | One |
| An exact backward search (tests/support/oracle.tests) | Those, and tangled circles of up to 7 items and 9 recipes, with batches of dozens or dozens of batches | From 0 up |
| The sum of its answers (tests/plan_vs_oracle.tests) | Dozens of tiny jobs that share no items, as one request of one or two hundred recipes | One |
| The same sum | Three tangled jobs as one request, of which some may be impossible | From 0 up |
| Counting every useful number of batches (tests/plan_vs_counting_chains.tests) | Chains of 15 intermediates, or of 8 in batches of dozens | From 0 up |
| The backward search, and plans of up to three huge steps (tests/support/leaps.tests) | 4 items and 5 recipes, with numbers up to 2^63 | One |

The backward search gives up on under a tenth of the tangled requests, and on more of the huge ones.
There a plan is still followed, but a wrong "finished" or a wrong refusal could go unseen. Nothing
independent says what's cheapest among hundreds of recipes that depend on one another.

That scarce stock gets a plan is only tested, on drawn books of 200 to 800 recipes with a fifth to spare
(tests/plan_with_nothing_for_sale.tests), and on drawn shortages, alone and in orders of 5,000 recipes
(tests/plan_when_one_way_runs_out.tests). Those tests allow no misses.

That a finished answer to `fill` or `lack` is the best is only tested. At budgets from 0 up, with up to 8
items and 6 recipes, `fill` is compared with asking the backward search about each amount of each line
(tests/fill_vs_oracle.tests), and `lack` with trying every plan (tests/lack_vs_every_plan.tests). Those tests also compare
both with `plan` at half the budget. That they never fail is tested with numbers up to 2^63
(tests/all_huge_inputs.tests).

That unfinished answers are of use is tested on some books of up to 80,000 recipes (tests/fill_large_orders.tests,
tests/lack_large_requests.tests, test/questions.stet). But unless the book is plain, an unfinished `fill` can give a
later line what an earlier one needed, so check `plan.is_finished` before you rely on the priorities.

These are only tested too, each on drawn cases:
- A hopeless line changes nothing else in an answer (tests/fill_hopeless_lines.tests).
- A plain book of up to 6,000 recipes gets the amounts of an exact model, and spare recipes don't make them
  worse (tests/fill_plain_books.tests).
- A small job costs the same in an order of 5,000 recipes as it does alone (tests/all_small_jobs_in_large_orders.tests).
- Circles that are out of reach don't make a plan dearer than a short one without them (tests/plan_with_too_many_steps.tests).

The order of the steps is only tested. The ledger follows them both as the search found them and as
they're listed, and it's checked on every call that the cost and the leftovers are the same. Drawn plans
from all three calls are compared with looking from the top after each step, wherever that doesn't get
stuck (tests/support/oracle.tests). Drawn steps, stuck or not, are tested to keep each recipe's total of batches
(planner/listing.tests). The order in a stuck plan is tested by a few examples (tests/all_step_order.tests).

For all three, it's also only tested that the search stops at its budget, that a larger budget never gives
a worse answer, that the order of the items doesn't change the answer, that wide recipes take time and
memory in proportion, and that the examples above work in a project that adds this package (test/added.sh).
