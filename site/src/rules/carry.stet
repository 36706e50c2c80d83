// Shares a payment of more than a turn owes with the turns that follow it.
import time { Date }
import ./diary { Diary }
import ./entry { Entry }
import ./money { Amount }
import ./regular { Due, is_owed, rest_of, total }

const max_turns = 12

// Each turn comes with what's owed on it. The money may run out partway through the last.
pub type Carry {
  pub readonly in_full: List<Due>,
  pub readonly last: Due,
  pub readonly last_paid: Amount,
}
  claim 2 <= @in_full.size + 1 <= 12
  claim 0 < @last_paid <= @last.amount

// Gives none if nothing is left over, if the turns run out, or if too many are needed.
pub fn Carry.of(first: Due, amount: Amount, diary: Diary) -> Carry? {
  claim if result is some(carry) {
    carry.in_full[0] == first and carry.in_full.sum(due => due.amount) + carry.last_paid == amount
  }

  bill = try diary.bills.get(first.turn.id)
  if amount <= first.amount or bill.amount == 0 { return none }

  entries = diary.entries.values()
  var in_full: List<Due> = [first], rest: Amount = amount - first.amount, turn = first.turn
  while in_full.size < max_turns {
    turn.number += 1
    due = rest_of(try bill.due(turn), entries) else continue

    // A turn with nothing owing is closed only by hand.
    if due.amount == 0 { continue }
    if rest <= due.amount { return Carry { in_full, last: due, last_paid: rest } }
    in_full.push(due)
    rest -= due.amount
  }

  none
}

// Returns an entry for each turn.
pub fn Carry.payments(self, day: Date, is_in_balance: Bool) -> List<Entry> {
  claim result.sum(entry => entry.amount) == @in_full.sum(due => due.amount) + @last_paid
  claim every entry in result {
    entry.kind is :bill(_) and entry.day == day and entry.is_in_balance == is_in_balance
  }

  entries = @in_full.map(due => due.payment(day)) + [@last.payment(day, amount: @last_paid)]
  entries.map(entry => Entry { ..entry, is_in_balance })
}
