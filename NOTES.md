# Notes

## Open questions
None.

## Rules that must always hold
1. If I buy the shopping list and run the batches in order, I never run short of anything.
2. At the end I have everything that I wanted, and exactly the leftovers that the plan lists.
3. A recipe only runs in whole batches.
4. A circle of recipes never makes an item from nothing. It can't start without its seed. Once it has
   that, it may gain items if it has a batch cost or uses something up, even something free, such as
   water. A circle that costs 0 and uses nothing up may not.
5. The plan costs what it says.
6. If the search says that it finished, no plan is cheaper. If it says "impossible", there's no plan.
   If it says "too large", there's a plan, but none whose cost and item totals fit in 64 bits.
7. The search stops when its budget is spent, and gives me the best plan that it has found.

## Other rules
- The budget is the search's work, and never money.
- Stock counts toward the wants, and stock that isn't touched is listed among the leftovers.
- In the lists that build a request or a recipe, a repeated item gets the sum of its quantities, or the
  lower of its prices. A sum beyond 64 bits is the caller's mistake, and panics.
- A quantity of 0 is the same as leaving the item out.
- A recipe's name is only a label, and may repeat. A step also gives the recipe's position.
- Among plans that cost the same, no particular one is promised.
- Finding some plan comes before finding a cheaper one, and may take a share of the budget.
- The greedy plan, and buying everything, are tried even with a budget of 0. So are an item's other
  ways, when the stock for one of them runs out, though a hard shortage needs some budget.
- If a plan that might be cheaper has numbers beyond 64 bits, the search doesn't count as finished.
  It still looks for the cheapest plan that fits.
- A negative quantity, price, cost or budget is the caller's mistake, and the types refuse it.
