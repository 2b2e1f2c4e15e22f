# Reviews

## 2027-01-08, at 2a2b898
Below, each batch costs 1, nothing has a price unless it's given one, and the budget is the default.

### What I tried
I called the package from another project, and checked its answers with models of my own.
- About 470,000 drawn questions to `plan`, `fill` and `lack`, each at four budgets, with tools, circles,
  zeros and numbers up to 2^63 - 1. None panicked, ran short or got worse with more budget. For 61,000
  small ones, a bounded search found nothing that beat a finished answer or disproved "impossible".
- The steps were in the ticket's order wherever that doesn't get stuck. In 8,000 plans where it does,
  the circles and the other steps were placed as NOTES.md says.
- 872 requests built from a known plan, with the book forward and reversed. None was called impossible,
  and finished costs agreed.
- Twelve shapes of book, such as chains, rings and wide recipes, at up to 40,000 recipes. No call took
  over 2 seconds. I also tried empty requests, an empty name and the largest budget.

### Bug
**1. In a large book, adding a later line can take the first line from all to nothing.**
- *Input.* For each k from 1 to 2,499, a recipe turns 1 of part 2k and 1 of part 2k + 1 into 1 of part k.
  For each k from 2,500 to 4,999, a recipe turns 1 ore into 1 of part k. A last recipe turns 1 ore into
  1 nail. I have 7,500 ore, and ask `fill` for 3 of part 1, and then 1 nail.
- *Right answer.* 3 and 0. Part 1 takes 2,500 ore, and "an earlier line never loses to a later one"
  (NOTES.md, rule 8). Without the nail line it gets 3, and `plan` finds that with a budget of 0.
- *What it did.* 0 and 1, unfinished, with 7,499 ore left over.
- *Why I count it.* Rule 8 only promises the best answer once the search finishes, but the owner also
  asked that unfinished answers be of use, and that one hopeless line not spoil a large order. This book
  has no circles and no choices, and is 13 recipes deep, so it's none of the README's weak spots.
- *More of the same.* Trees of 8,000 and 20,000 recipes also get 0 and 1, and one of 4,000 is right. Or
  let a machine take 1 each of 5,000 parts, each made from 1 ore, with the nail recipe and 15,000 ore.
  Lines of 1 machine and 15,000 nails get 0 and 15,000, and should get 1 and 10,000. A single line of
  3 machines gets 3, but a single line of 4 gets 0.

### For the owner to decide
README.md or NOTES.md names each of these gaps, but they could hurt a user.
1. **Should a recipe be repeated when some other order would list it once?** Cast turns 1 iron into
   1 gear and 1 scrap, bracket turns 2 iron into 1 bracket and 1 scrap, and remelt turns 2 scrap into
   1 iron. Iron sells at 10, and I want 1 gear and 2 brackets. I'm told cast x1, bracket x1, remelt x1,
   bracket x1. The book's order does get stuck, but bracket x2, remelt x1, cast x1 works from the same
   4 iron. This belongs with the open question in NOTES.md.
2. **Should recycling stop an item from being raw?** Frame turns 4 iron into 1 frame and 1 scrap, and
   remelt is as above. With no stock, `lack` says that for 3 frames I lack 3 frames, and is finished. It
   says nothing of iron, unless I name that as findable.
3. **Should the only plan be withheld because it's long?** Milk turns 1 bucket into 1 milk, and cake turns
   3 milk and 3 wheat into 1 cake and 3 buckets. Wheat sells at 1, and I have 3 buckets. A line of 200,000
   cakes is filled. A line of 250,000 gets 2,021, and `lack` lists 249,999 cakes. That plan has half a
   million steps, though the README speaks of "millions".
4. **Should easy requests of a few thousand recipes be lost?** Each of 5,000 recipes turns 1 wire into its
   own part, using a hammer that it gives back. An earlier one melts the hammer into 1 iron. Wire sells
   at 1, I have the hammer, and I want 1 iron and 2 of each part. Melting last works, but `plan` gives
   `:out_of_budget`. Likewise, take an item with 5,000 ways, of which the kth costs k and has stock for
   one unit. A line of 10,000 gets 22, where 5,000 can be made.

## 2027-01-08, second review, at f813255
As above, each batch costs 1, nothing has a price unless it's given one, and the budget is the default.

### What I tried
I looked between the first review's tiny and huge books: at middling ones, with bulk quantities and many lines.
- 4,000 orders from two books modeled on real games, and 15,000 from drawn books. I checked `plan`, `fill`
  and `lack` against one another, and with recipes shuffled or removed. None panicked, and no "finished" or
  "impossible" was contradicted. With circles, some unfinished lists had twice what's needed of an item.
- 1,104 orders of up to 2,000 lines, on books of 20 to 2,000 recipes with one way to make each item, against
  an exact model. Every finished answer was right. Many unfinished ones weren't, which is the bug below.
- 6,000 questions at 40 budgets each. More budget was never worse. At four of those budgets I compared
  them with 325419d, from before the steps were reordered, and only the listing had changed.
- Ordinary books of up to 16,000 items with tools, byproducts and circles, and one hopeless line. `fill`
  filled the rest in 478 of 480, and `lack` listed just that line in 475. The misses all had circles.
- 200,000 lines, 50,000 equal recipes, 90,000 free exchanges, long plans of wide recipes, and crowds that
  wait for 32 pairs of items. No call took over 3 seconds.

### Bug
**1. One hopeless line can spoil most of an order in a book of 80 recipes, even when nothing is scarce.**
- *Input.* A recipe turns 1 of item 0 into 1 of item 1. For each k from 2 to 80, a recipe turns 1 of item
  k - 1 and 1 of item k - 2 into 2 of item k. Item 0 sells at 1. I ask `fill` for 10,000 of each item from
  80 down to 1, and last for 1 moon, which nothing makes.
- *Right answer.* 10,000 on each of the 80 lines, and 0 moons. `plan` makes all of those with a budget of
  0, and the moon shares nothing with them.
- *What it did.* 10,000, 10,000, 10,000, 2,352, 1, 0, 1, 0 and so on, unfinished. That's 52,358 of 800,000.
- *Why I count it.* The ticket that asked for `fill` says "One hopeless line mustn't spoil a large order".
  This is like the first review's bug, but that took 5,000 recipes and limited stock. This book has no
  circles or choices, and README.md only warns of chains that are thousands of recipes deep.
- *With ten lines.* Take 15 tiers of 10 parts, numbered 0 to 9. Each part of tier 1 takes 1 ore, which
  sells at 1. In later tiers, part k takes 1 of part k and 2 of part (k + 1) mod 10 from the tier below.
  Each recipe gives 1. Lines of 1,000 of each top part are all filled, and finished. Add the moon, first or
  last, and they get 1,000, 999 and eight 0s. Four times the budget mends that, and `lack` is right.
- *In drawn books.* With 100 to 2,000 recipes in 20 tiers, 100 lines of up to 1,000, ten times the stock
  that they need, and a first line that's one gem short, 32 of 36 orders weren't filled as they could be.
  With a quarter too little stock, a line got less than it should in books as small as 40 recipes, and in
  larger ones as shallow as 5 tiers.

### For the owner to decide
README.md names both gaps, and both plans are marked unfinished, but they could cost a user dearly.
1. **Should a large order buy what its stock could replace?** Each of 2,500 parts has two recipes: 3 steel
   give 2, or 2 brass give 3 at a cost of 2. Steel sells at 7 and brass at 9. A ring takes 1 gold, or else
   1 platinum, which sells at 100,000. I have 100 gold, and want 7 of each part and 10 rings. The plan buys
   10 platinum and leaves all the gold, so it costs 1,150,010 where 150,010 would do. The rings share nothing
   with the parts. Such an order also buys a tool for 10,000,000 to save 1. With 500 parts, both are right.
2. **Should a circle that's out of reach lose the plain plan too?** Smelt turns 8 ore into 1 iron. Sort
   turns 2 scrap into 1 iron and 2 ore. Shred turns 4 pipes into 12 scrap. Cast turns 1 scrap, 12 iron and
   4 ore into 8 pipes. Pipes sell at 100, I have 900,000 ore, and I want 100,000 pipes. The plan buys them
   all, for 10,000,000. Delete sort from the book, and it costs 3,217,750. With all four recipes, a tenth
   of the order from a tenth of the ore costs 57,841.
