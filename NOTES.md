# Notes

## Open questions
- **What is "from nothing"?** A circle can't start without its first input, on any reading. But the
  spec doesn't say whether one that has started may multiply an item. Here it may if it pays for the
  gain, with a batch cost or an item that it uses up, as farming does. It may not if its recipes all
  cost 0 and it uses up nothing, as with 1 ingot to 9 nuggets and 8 nuggets to 1 ingot. An item
  that it uses up counts even if that item is free, such as water from a recipe with no inputs.
- **Is the "budget" work or money?** It's taken as a limit on the search's work, since the result
  says whether the search finished. A caller with a limit on money can compare the plan's cost.
- **Must it find some plan whenever one exists?** It doesn't promise to. Scarce stock or tangled circles
  can use up the budget first (README.md, "How far it gets"). The alternative is a second search, for
  any plan at any cost, which would take a share of the budget.
- **Should listing an item twice fail if the sum is beyond 64 bits?** It panics, as the caller's mistake.
  A failure would suit untrusted lists, but then every `Recipe(…)` and `Request(…)` could fail.

## Rules that must always hold
1. If I buy the shopping list and run the batches in order, I never run short of anything.
2. At the end I have everything that I wanted, and exactly the leftovers that the plan lists.
3. A recipe only runs in whole batches.
4. A circle of recipes never makes an item from nothing.
5. The plan costs what it says.
6. If the search says that it finished, no plan is cheaper. If it says "impossible", there's no plan.
   If it says "too large", there's a plan, but none whose cost and item totals fit in 64 bits.
7. The search stops when its budget is spent, and gives me the best plan that it has found.

## Other rules
- Stock counts toward the wants, and stock that isn't touched is listed among the leftovers.
- In the lists that build a request or a recipe, a repeated item gets the sum of its quantities, or the
  lower of its prices.
- A quantity of 0 is the same as leaving the item out.
- A recipe's name is only a label, and may repeat. A step also gives the recipe's position.
- Among plans that cost the same, no particular one is promised.
- The greedy plan, and buying everything, are tried even with a budget of 0.
- If a plan that might be cheaper has numbers beyond 64 bits, the search doesn't count as finished.
  It still looks for the cheapest plan that fits.
- A negative quantity, price, cost or budget is the caller's mistake, and the types refuse it.
