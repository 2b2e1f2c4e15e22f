# Notes

## Open questions
None.

## Rules that must always hold
1. If I buy the shopping list and run the batches in order, I never run short of anything.
2. At the end I have everything that I wanted, and exactly the leftovers that the plan lists.
3. A recipe only runs in whole batches.
4. A circle of recipes never makes an item from nothing. It can't start without its seed. Once it has
   that, it may gain items if it has a batch cost or uses something up, even something free, such as
   water. A circle that costs 0 and uses nothing up may not.
5. The plan costs what it says.
6. If the search says that it finished, no plan is cheaper. If it says "impossible", there's no plan.
   If it says "too large", there's a plan, but none whose cost and item totals fit in 64 bits.
7. The search stops when its budget is spent, and gives me the best plan that it has found. That
   goes for `fill` and `lack` too, which give me their best answer, and never fail.
8. An earlier line never loses to a later one. If `fill` finished, no plan gives a line more without
   giving an earlier line less. The same goes for a plain book, finished or not, wherever the numbers
   fit in 64 bits, and at least up to 6,000 ordinary recipes with 100 lines of up to 10,000 units. A book
   is plain if it has no circles or tools, each recipe gives one kind of item, and no item has two recipes.
9. What `fill` and `lack` tell me is enough, finished or not. The plan can be followed from my stock,
   plus any list of what I lack, and ends with all that the answer promises. Rules 1 to 5 hold of it.

## Other rules
These are the ones that neither SPEC.md nor README.md gives.
- Stock counts toward the wants, and stock that isn't touched is listed among the leftovers.
- A quantity of 0 is the same as leaving the item out.
- An item that's priced twice gets the lower price, and one that's named twice as findable gets the
  lower effort.
- A negative quantity, price, cost or budget, or an effort below 1, is the caller's mistake, and the
  types refuse it.
- A recipe's name is only a label, so a step also gives the recipe's position.
- Among equally good plans or answers, no particular one is promised.
- The greedy plan, and buying everything, are tried even with a budget of 0.
- If a plan that might be cheaper is set aside for having numbers beyond 64 bits, `plan` doesn't count
  as finished. It still looks for the cheapest plan that fits. For `lack`, total effort is such a number.
- Listing the steps in my order changes nothing else in an answer, not even the order of the leftovers.
- If my order of the steps gets stuck, a recipe may be repeated even where another order would list
  each one once.
- If all of an item's recipes need something that can't be had, a line for it is set aside too.
- In a book that's plain but for a few spare recipes, an earlier line shouldn't lose with stock to spare.
- Even a recipe that no plan may use stops the items that it gains from being raw.
- Something that's sold is only listed as lacking if buying it would take the cost beyond 64 bits.
