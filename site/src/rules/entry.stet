// One line of the diary.
import json { Json }
import time { Date }
import ./money { Amount }
import ./sharing { slice_of }

// A purchase that was given no name is saved with this one.
pub const unnamed_purchase = "Purchase"

// The number of days that a purchase counts across.
pub type Spread = Int where 1 <= it <= 366, "Choose from 1 to 366 days."

// One coming of a bill or a payday, such as the rent for March. It's known by a number and not by
// its date, so a bill that was paid stays paid when its date is changed.
pub data Turn { id: Int, number: Int }

// A payment that doesn't settle its turn leaves the rest of the bill owing.
pub data Payment { turn: Turn, settles: Bool = true }

pub type Kind = purchase(days: Spread) | bill(Payment) | pay(Turn) | income

pub data Entry {
  day: Date,
  note: Text,
  amount: Amount,
  kind: Kind = :purchase(1),
  // This says that the balance which was last given already reflects the entry.
  is_in_balance: Bool = false,
}

Entry is Json

pub fn Entry.signed_amount(self) -> Int {
  match @kind {
    :purchase(_) | :bill(_) => 0 - @amount
    :pay(_) | :income => @amount
  }
}

pub fn Entry.effect_on_balance(self) -> Int {
  if @is_in_balance { 0 } else { @signed_amount() }
}

// Returns what this takes from a day's allowance. A bill takes nothing, since it has its own money.
pub fn Entry.counted_on(self, day: Date) -> Int {
  claim result >= 0

  :purchase(days) = @kind else return 0
  slice_of(@amount, days, time.days_between(@day, day))
}

pub fn Entry.turn(self) -> Turn? {
  match @kind {
    :bill(payment) => payment.turn
    :pay(turn) => turn
    :purchase(_) | :income => none
  }
}

pub fn Entry.settles(self, turn: Turn) -> Bool {
  match @kind {
    :bill(payment) => payment.settles and payment.turn == turn
    :pay(paid) => paid == turn
    :purchase(_) | :income => false
  }
}

pub fn Entry.settled_turn(self) -> Turn? {
  turn = try @turn()
  if @settles(turn) { turn } else { none }
}

pub fn Entry.paid_toward(self, turn: Turn) -> Int {
  if @turn() == turn { @amount } else { 0 }
}
