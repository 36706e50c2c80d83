// Shares a payment of more than a turn owes with the turns that follow it.
import time { Date }
import ./diary { Diary, money_in }
import ./entry { Entry }
import ./money { Amount }
import ./regular { Due, is_owed, rest_of }

const max_turns = 12

// Each turn comes with what's owed on it. The money may run out partway through the last.
pub type Carry {
  pub readonly in_full: List<Due>,
  pub readonly last: Due,
  pub readonly last_paid: Amount,
}
  claim 2 <= @in_full.size + 1 <= 12
  claim 0 < @last_paid <= @last.amount
  // They're turns of one bill, oldest first.
  claim every due in @in_full {
    due.turn.id == @last.turn.id and due.turn.number < @last.turn.number
  }
  claim every later in 0..@in_full.size {
    every earlier in 0..later { @in_full[earlier].turn.number < @in_full[later].turn.number }
  }

// Gives none if nothing is left over, if the turns run out, or if too many are needed.
pub fn Carry.of(first: Due, amount: Amount, diary: Diary) -> Carry? {
  claim if result is some(carry) {
    carry.in_full[0] == first and carry.in_full.sum(due => due.amount) + carry.last_paid == amount
  }

  claim if result is some(carry) {
    every at in 1..carry.turns().size {
      every entry in diary.entries.values() { not entry.settles(carry.turns()[at].turn) }
    }
  }

  // Each turn is open, and the carry passes over none that has anything owing.
  claim if result is some(carry) and is_open_in(diary, first) {
    (every due in carry.turns() { is_open_in(diary, due) }) and every due: Due {
      if is_open_in(diary, due)
          and due.amount > 0
          and due.turn.id == first.turn.id
          and first.turn.number < due.turn.number <= carry.last.turn.number {
        carry.turns().has(due)
      }
    }
  }

  bill = try diary.bills.get(first.turn.id)
  if amount <= first.amount or bill.amount == 0 { return none }

  entries = diary.entries.values()
  var in_full: List<Due> = [first], rest: Amount = amount - first.amount, turn = first.turn
  while in_full.size < max_turns {
    invariant 1 <= in_full.size <= max_turns and in_full[0] == first
    invariant rest > 0 and in_full.sum(due => due.amount) + rest == amount
    invariant turn.id == first.turn.id and turn.number >= first.turn.number
    invariant every due in in_full { due.turn.id == turn.id and due.turn.number <= turn.number }
    invariant every later in 0..in_full.size {
      every earlier in 0..later { in_full[earlier].turn.number < in_full[later].turn.number }
    }

    invariant every at in 1..in_full.size {
      every entry in entries { not entry.settles(in_full[at].turn) }
    }

    invariant if is_open_in(diary, first) {
      every due in in_full { is_open_in(diary, due) }
    }

    invariant every due: Due {
      if is_open_in(diary, due)
          and due.amount > 0
          and due.turn.id == turn.id
          and first.turn.number < due.turn.number <= turn.number {
        in_full.has(due)
      }
    }

    turn.number += 1
    due = rest_of(try bill.due(turn), entries) else continue

    // A turn with nothing owing is closed only by hand.
    if due.amount == 0 { continue }
    if rest <= due.amount { return Carry { in_full, last: due, last_paid: rest } }
    in_full.push(due)
    rest -= due.amount
  }

  none
}

// Returns an entry for each turn.
pub fn Carry.payments(self, day: Date, is_in_balance: Bool) -> List<Entry> {
  claim result.sum(entry => entry.amount) == @in_full.sum(due => due.amount) + @last_paid
  claim result.size == @turns().size
  claim every at in 0..result.size {
    (entry, due) = (result[at], @turns()[at])
    entry.turn() == due.turn
      and entry.amount <= due.amount
      and entry.settles(due.turn) == (entry.amount == due.amount)
  }

  claim every entry in result {
    entry.kind is :bill(_) and entry.day == day and entry.is_in_balance == is_in_balance
  }

  entries = @in_full.map(due => due.payment(day)) + [@last.payment(day, amount: @last_paid)]
  entries.map(entry => Entry { ..entry, is_in_balance })
}

// The page never calls this. It's here for its claim, which is that all of a carried payment is
// accepted, and that it leaves the money exactly once, unless the balance already reflects it.
pub fn leaves_once(
  diary: Diary,
  first: Due,
  amount: Amount,
  day: Date,
  is_in_balance: Bool,
) -> Bool {
  claim succeeds and result

  if diary.entries.values().any(entry => entry.settles(first.turn)) { return true }
  carry = Carry.of(first, amount, diary) else return true
  shares = carry.payments(day, is_in_balance)
  var paid = copy diary, left = diary.money_left()
  before = left
  for at, share in shares {
    invariant paid.entries.values() == diary.entries.values() + shares[..at]
    invariant left == money_in(paid)
    invariant left == before - (if is_in_balance { 0 } else { shares[..at].sum(it => it.amount) })

    prove every entry in paid.entries.values() { not entry.settles(carry.turns()[at].turn) }
    paid.apply(:record(share))
    left = paid.money_left()
  }

  spent: Int = if is_in_balance { 0 } else { amount }
  left == before - spent
}

spec fn Carry.turns(self) -> [Due] { @in_full + [@last] }

spec fn is_open_in(diary: Diary, due: Due) -> Bool {
  is_owed(due, diary.bills, diary.entries.values())
}
