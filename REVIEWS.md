# Reviews

## 2027-01-08, at 2a2b898
Below, each batch costs 1, nothing has a price unless it's given one, and the budget is the default.

### What I tried
I called the package from another project, and checked its answers with models of my own.
- About 470,000 drawn questions to `plan`, `fill` and `lack`, each at four budgets, with tools, circles,
  zeros and numbers up to 2^63 - 1. None panicked, ran short or got worse with more budget. For 61,000
  small ones, a bounded search found nothing that beat a finished answer or disproved "impossible".
- The steps were in the ticket's order wherever that doesn't get stuck. In 8,000 plans where it does,
  the circles and the other steps were placed as NOTES.md says.
- 872 requests built from a known plan, with the book forward and reversed. None was called impossible,
  and finished costs agreed.
- Twelve shapes of book, such as chains, rings and wide recipes, at up to 40,000 recipes. No call took
  over 2 seconds. I also tried empty requests, an empty name and the largest budget.

### Bug
**1. In a large book, adding a later line can take the first line from all to nothing.**
- *Input.* For each k from 1 to 2,499, a recipe turns 1 of part 2k and 1 of part 2k + 1 into 1 of part k.
  For each k from 2,500 to 4,999, a recipe turns 1 ore into 1 of part k. A last recipe turns 1 ore into
  1 nail. I have 7,500 ore, and ask `fill` for 3 of part 1, and then 1 nail.
- *Right answer.* 3 and 0. Part 1 takes 2,500 ore, and "an earlier line never loses to a later one"
  (NOTES.md, rule 8). Without the nail line it gets 3, and `plan` finds that with a budget of 0.
- *What it did.* 0 and 1, unfinished, with 7,499 ore left over.
- *Why I count it.* Rule 8 only promises the best answer once the search finishes, but the owner also
  asked that unfinished answers be of use, and that one hopeless line not spoil a large order. This book
  has no circles and no choices, and is 13 recipes deep, so it's none of the README's weak spots.
- *More of the same.* Trees of 8,000 and 20,000 recipes also get 0 and 1, and one of 4,000 is right. Or
  let a machine take 1 each of 5,000 parts, each made from 1 ore, with the nail recipe and 15,000 ore.
  Lines of 1 machine and 15,000 nails get 0 and 15,000, and should get 1 and 10,000. A single line of
  3 machines gets 3, but a single line of 4 gets 0.

### For the owner to decide
README.md or NOTES.md names each of these gaps, but they could hurt a user.
1. **Should a recipe be repeated when some other order would list it once?** Cast turns 1 iron into
   1 gear and 1 scrap, bracket turns 2 iron into 1 bracket and 1 scrap, and remelt turns 2 scrap into
   1 iron. Iron sells at 10, and I want 1 gear and 2 brackets. I'm told cast x1, bracket x1, remelt x1,
   bracket x1. The book's order does get stuck, but bracket x2, remelt x1, cast x1 works from the same
   4 iron. This belongs with the open question in NOTES.md.
2. **Should recycling stop an item from being raw?** Frame turns 4 iron into 1 frame and 1 scrap, and
   remelt is as above. With no stock, `lack` says that for 3 frames I lack 3 frames, and is finished. It
   says nothing of iron, unless I name that as findable.
3. **Should the only plan be withheld because it's long?** Milk turns 1 bucket into 1 milk, and cake turns
   3 milk and 3 wheat into 1 cake and 3 buckets. Wheat sells at 1, and I have 3 buckets. A line of 200,000
   cakes is filled. A line of 250,000 gets 2,021, and `lack` lists 249,999 cakes. That plan has half a
   million steps, though the README speaks of "millions".
4. **Should easy requests of a few thousand recipes be lost?** Each of 5,000 recipes turns 1 wire into its
   own part, using a hammer that it gives back. An earlier one melts the hammer into 1 iron. Wire sells
   at 1, I have the hammer, and I want 1 iron and 2 of each part. Melting last works, but `plan` gives
   `:out_of_budget`. Likewise, take an item with 5,000 ways, of which the kth costs k and has stock for
   one unit. A line of 10,000 gets 22, where 5,000 can be made.
