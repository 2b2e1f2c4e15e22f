// Plans requests of about the same size, from many narrow recipes to a few wide ones. The work that
// no budget limits has to grow with a request's size, and not with the square of any part of it.

import makeorbuy { Cost, Items, Quantity, Recipe, Request, fill, lack, plan }
import tasks
import ../bench/orders { order_of }

const entries = 100_000

// These are many times what's needed, and far less than a square would take.
const limits = tasks.Limits { cpu: :total(20s), memory: 1 << 30 }

type Wants = same | rising | falling

fn stage(number: Int, width: Size, quantity: fn(Int) -> Int) -> Items {
  Map.of_pairs(List.filled_by(width, at => ("{number}/{at.zero_pad(6)}", Quantity(quantity(at)))))
}

// Each recipe turns one of every item of a stage into one of every item of the next.
fn chain(width: Size, wants: Wants) -> Request {
  length = entries / width
  Request {
    recipes: List.filled_by(length, at => Recipe {
      name: "",
      inputs: stage(at, width, _ => 1),
      outputs: stage(at + 1, width, _ => 1),
    }),
    prices: Map.of(stage(0, width, _ => 1).keys(), item => (item, Cost(1))),
    wants: stage(length, width, at => match wants {
      :same => width
      :rising => at + 1
      :falling => width - at
    }),
  }
}

fn main() -> u8 {
  var status: u8 = 0
  for width in [1, 300, entries] {
    for wants in Wants.all {
      request = chain(width, wants)
      outcome = tasks.isolated(
        limits: limits,
        () => "costs {plan(request, budget: 0).cost}",
      ) catch e {
        "{e}"
      }

      Console.print("{width} wide, {wants.name} wants: {outcome}")
      if outcome != "costs {width * width}" { status = 1 }
    }

    // With nothing for sale, each item of the first stage is lacking, and no line gets anything.
    unsold = Request { ..chain(width, :rising), prices: Map() }
    listed = tasks.isolated(limits: limits, () => lack(unsold, budget: 0).items)
    amounts = tasks.isolated(limits: limits, () => fill(order_of(unsold), budget: 0).amounts)
    if listed != stage(0, width, _ => width) or amounts.sum() != 0 { status = 1 }
  }

  status
}
