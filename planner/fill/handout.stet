// Works out what each line gets from some runs.

import ../../linear/whole { Whole }
import ../answer { Answer }
import ../book { Book }
import ../draft { Draft, Run, TooLarge }
import ../free_circle { Worths }
import ../rationing { Demand }
import ../terms { Quantity }
import ../vetted { Vetted }
import ./demands { wanting }

// Follows the runs, and gives each line in turn all that's left or can be bought for it. The runs
// mustn't lack anything that isn't sold.
pub fn handed_out(book: Book, lines: [Demand], runs: [Run], worths: Frozen<Worths>) -> Answer
    fails TooLarge {
  bought = draft.purchases(book, runs) else panic("the runs are a plan's")
  var held = draft.holdings_after(book, bought, runs), cost = Int(draft.cost_of(book, runs, bought))
  var room = draft.room_to_buy(book, bought, runs), amounts = List<Quantity>(), is_curtailed = false
  for line in lines {
    price = book.items[line.item].price
    on_hand = min(held[line.item], line.quantity)
    affordable =
      on_hand + answer.affordable(min(line.quantity - on_hand, room[line.item]), price, cost)
    amount = if line.is_all_or_nothing and affordable < line.quantity { 0 } else { affordable }
    if price is some(each) and amount > on_hand {
      cost += (amount - on_hand) * each
      room[line.item] -= amount - on_hand
    }

    if price is not none and amount < line.quantity { is_curtailed = true }
    held[line.item] -= min(amount, on_hand)
    amounts.push(amount)
  }

  found =
    Draft.of(wanting(book, lines, amounts), runs) else panic("the lines only get what's there")
  answer_of(lines, amounts, Vetted { draft: found, worths }, is_curtailed)
}

pub fn answer_of(
  lines: [Demand],
  take amounts: List<Quantity>,
  take plan: Vetted,
  is_curtailed: Bool,
) -> Answer {
  shortfalls = List.filled_by(lines.size, at => Whole(lines[at].quantity - amounts[at]))
  Answer { quantities: amounts, plan, shortfalls, is_curtailed }
}
