# Notes

## Open questions
None.

## Rules that must always hold
1. If I buy the shopping list and run the batches in order, I never run short of anything.
2. At the end I have everything that I wanted, and exactly the leftovers that the plan lists.
3. A recipe only runs in whole batches.
4. A circle of recipes never makes an item from nothing. It can't start without its seed. Once it has
   that, it may gain items if it has a batch cost or uses something up, even something free, such as
   water. A circle that costs 0 and uses nothing up may not.
5. The plan costs what it says.
6. If the search says that it finished, no plan is cheaper. If it says "impossible", there's no plan.
   If it says "too large", there's a plan, but none whose cost and item totals fit in 64 bits.
7. The search stops when its budget is spent, and gives me the best plan that it has found. That
   goes for `fill` and `lack` too, which give me their best answer, and never fail.
8. An earlier line never loses to a later one. If `fill` finished, no plan gives a line more without
   giving an earlier line less. The same goes for a plain book, finished or not, wherever the numbers
   fit in 64 bits, and at least up to 6,000 ordinary recipes with 100 lines of up to 10,000 units. A book
   is plain if it has no circles or tools, each recipe gives one kind of item, and no item has two recipes.
9. What `fill` and `lack` tell me is enough, finished or not. The plan can be followed from my stock,
   plus any list of what I lack, and ends with all that the answer promises. Rules 1 to 5 hold of it.

## Other rules
- The budget is the search's work, and never money.
- Stock counts toward the wants, and stock that isn't touched is listed among the leftovers.
- In the lists that build a request or a recipe, a repeated item gets the sum of its quantities, or the
  lower of its prices. A sum beyond 64 bits is the caller's mistake, and panics.
- A quantity of 0 is the same as leaving the item out.
- A recipe's name is only a label, and may repeat. A step also gives the recipe's position.
- Among plans that cost the same, no particular one is promised.
- Finding some plan comes before finding a cheaper one, and may take a share of the budget.
- If a small job's search finishes quickly alone, it's planned just as cheaply in a large order that
  shares none of its items. That goes for `fill` and `lack` too. If the budget can't cover every job,
  the dearest go first.
- When a cheaper plan has too many steps for the budget, the search goes on to shorter ones. The best
  of those isn't promised.
- Very long plans, thousands of ways to make one item, and thousands of recipes whose shared tool is
  also used up may be out of reach.
- The greedy plan, and buying everything, are tried even with a budget of 0. So are an item's other
  ways, when the stock for one of them runs out, though a hard shortage needs some budget.
- If a plan that might be cheaper has numbers beyond 64 bits, the search doesn't count as finished.
  It still looks for the cheapest plan that fits.
- A negative quantity, price, cost or budget is the caller's mistake, and the types refuse it.

### The order of the steps
- Each recipe that a plan uses is one step. The next step is always the first recipe in my list that's
  still to do, and whose batches can all run from what's on hand. That goes for `plan`, `fill` and
  `lack`, at any budget.
- What's on hand starts as my stock, the shopping and what I lack. Wants are handed over at the end.
- The listing changes nothing else in an answer, not even the order in which the leftovers are given.
- Never running short outranks that order, even where another would list each recipe once.
- If that order would get stuck, the steps of each circle stay together, in the place of its first
  recipe, and any other recipe that uses up one of the circle's items waits for it. Recipes that share a
  tool count as a circle if the plan also uses that tool up.
- Within such a circle the same order applies. If it's stuck there too, the circle's steps are in the
  order that the search found, and may repeat a recipe.
- An order also counts as stuck if a step's batches, or what I'd hold of an item, would be beyond 64
  bits. If keeping circles together doesn't mend that, the whole plan is in the search's order.

### What I can fill, and what I lack
- A line gets at most its quantity, and an all-or-nothing line gets that or 0. Everything is handed
  over at the end, so a tool that's ordered can be used first.
- A line for an item that isn't stocked, sold or given by any recipe gets 0, and the rest of the answer
  is as it would be without that line. So does one whose recipes all need such an item.
- Any other book than a plain one may get a guess, but a few spare recipes shouldn't make an earlier
  line lose with stock to spare.
- The best filling gives the first line the most, then the second, and so on. Cost breaks the last tie.
- The best list has the fewest units that I can't find, then the least total effort, and then the
  cheapest plan. Effort is no part of a plan's cost.
- If I name nothing that I could find, it's the raw items, at effort 1. An item is raw if no recipe
  gives more of it than it takes. Recycling counts for that, and so does a recipe that no plan may use.
- An item that's named twice as one that I could find gets the lower effort.
- The plan's `is_finished` speaks for the whole answer, and means that no answer is better. If one
  that might be better has numbers beyond 64 bits, the search is unfinished. Total effort is such a
  number. Among equally good answers, no particular one is promised.
- Something that's sold is only listed as lacking if buying it would take the cost beyond 64 bits.
- Where `plan` finds a plan with half the budget, every line is filled, nothing is lacking, and the
  plan is no dearer.
- Equal questions get equal answers, and a larger budget never gives a worse one.
- A first guess is made even with a budget of 0. Its work is limited by the size of the question.
- Lines of one item whose sum is beyond 64 bits are the caller's mistake, and panic. An effort below
  1 is one too, and the types refuse it.
