// Where the budget goes.
//
// There are two things to find out, and each has its own split into jobs (jobs.stet). What's
// possible can be settled for each job that competes with no other, but what's cheapest only for
// the larger jobs of a CostSplit. Ordinary planning and the questions each need both, so four
// places share the budget out:
//
//   planning.plan_request          all of `plan`'s budget, or the first half of a question's
//     1. separately.find_any_plan  what's possible, if the greedy plan fails
//     2. separately.cheapen        what's cheapest, with all that 1 leaves
//   asking.pursue                  the second half, and anything left of the first
//     3. asking.pursue_each        a round at a time, to each job of the CostSplit
//       4. Inquiry.refine          one such round, among the smaller jobs within that job
//
// With a single job, 1 and 2 give way to one search, and 3 to one Inquiry. None of them may let a
// larger budget give a worse answer, but they differ in what they're after:
//
// 1. It needs a plan for every job, and one impossible job settles it all. So the jobs take turns,
//    each twice as long as the last.
// 2. Every job has a plan by now, so any of them can be left as it is. A search can't be resumed,
//    so after some quick tries each job gets one long portion, and not many turns.
// 3. A round builds on the job's last answer, so its length mustn't depend on the budget, as a
//    portion would. A Rota puts whole rounds in a fixed order, and the budget only says where to
//    stop.
// 4. The round's length is already fixed, so it can simply be shared out in portions.
//
// Some work is done even with a budget of 0, within limits that depend on the book's size. That's
// the baseline, the start of the auctions in 1, each question's first guess, and `fill`'s tracing,
// whose limits are in fill/plain_books.stet and fill/retracing.stet.
//
// The numbers below are counted in sweeps (Book.sweep), unless they're named as work. The comments
// say what each has to be large or small enough for, and don't derive its exact value. Changing one
// changes unfinished answers, so measure README.md's limits again with bench/.

// What a task is charged, if it doesn't count its own steps. Each is a rough count of how often it
// goes through the book, and any task that isn't here is charged one sweep or less.
pub const greedy_charge = 2     // It ranks the items' sources, and then goes back from the wants.
pub const rounding_charge = 5   // It orders the batches twice, with a greedy plan in between.
pub const aim_book_charge = 2   // Lack copies the book at other costs, and drafts its plan there.
pub const gathering_charge = 2  // A round joins its jobs' plans, and then checks the whole.
pub const ways_charge = 2       // A trace lists each item's ways, and sets up their accounts.
pub const retracing_charge = 3  // It copies the book, trims the best plan and follows it.

// Vetting the baseline is free, so its check for free circles has to stop somewhere.
pub const longest_free_vetting = 100

// An auction that has no plan to find takes all that it's allowed. But a shorter one would miss
// more plans when stock is tight.
pub const longest_auction = 100

// The auctions may do this much before they draw on the budget, so that an easy shortage needs
// none. More would make a large request that's impossible slow at a budget of 0.
pub const free_auction_work = 1_000_000
pub const free_auction_sweeps = 5

// A job's first turn in 1. Each turn starts its search again, so much shorter ones would be wasted.
pub const first_turn = 100

// In 2, every job is offered the first of these before any gets the second, and so on. A job skips
// a try that would be spent on setting up its search.
pub const quick_tries_work = [10_000, 100_000, 1_000_000]
pub const shortest_quick_try = 5

// A plan is long if it takes this much to put in order. One step for each recipe takes far less, so
// only a circle that goes around many times gets there.
pub const shortest_long_plan = 50

// What a region may do beyond putting one plan in order, so that it has time to branch, but can't
// starve the other regions.
pub const region_branching = 500

// An inquiry's first round is short, so that even a small budget covers it. It has to be longer
// than gathering_charge.
pub const first_round_sweeps = 5

// In a large order, a job's first round is as if its sweep were at least this much. Then a small
// job seldom needs a second.
pub const small_job_work = 2000

// A first guess needs this many to plan a tight order of 80,000 recipes. The spare work is shared
// by all of a question's first guesses, and lets those of a small one go further.
pub const first_guess_sweeps = 32
pub const spare_guessing_work = 1_000_000

// A job's turn in 4. A shorter one would be spent on setting up, and a longer guess seldom does
// better.
pub const shortest_turn = 20
pub const longest_guess = 500

// The most that a bid keeps back for planning the lines together. That's a single guess, so the
// rest is better spent on serving them one at a time.
pub const kept_for_planning_together = 20

// Serving the later lines again, once the search has raised one. Without a limit, a line that can't
// be met would take the budget that the search needs in order to go on.
pub const longest_serving = 200

// Vetting a trace, or planning its amounts again. Both are free, so there's room for the greedy
// plan but only for a short auction.
pub const trace_follow_up = 10
