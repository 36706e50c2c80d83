// Proves that paying a reserved bill never charges for it a second time. The two claims come first,
// and are all that has to be read to know what's proved. The proof has three steps:
// 1. with_bill_paid, below, records the payment, and says how the plan's facts then differ. Its
//    lemmas are in paying_facts.stet.
// 2. paying_owed.stet shows that of all that's owed, only the one bill is lowered.
// 3. paying_shares.stet shows that what's set aside falls to match, so the allowances stay as they
//    were, with evening off and then on.
part of plan

import ./carry { Carry }
import ./diary { money_in }

// This records any payment toward a bill that the plan has weighed, and compares the plans from
// before and after. The page never calls it. It's here for its claim, which covers every diary and
// every entry, whichever form built that.
pub fn paying_costs_nothing_more(diary: Diary, today: Date, entry: Entry) -> Bool {
  claim succeeds and result

  :bill(payment) = entry.kind else return true
  before = Plan(diary, today)
  bill = before.unpaid.first_where(due => due.turn == payment.turn) else return true
  paid = with_bill_paid(diary, today, bill, entry)
  after = Plan(paid, today)
  proof paying_frees_what_was_set_aside(gather(diary, today), gather(paid, today), bill, entry)
  proof paying_keeps_the_allowances(diary, paid, today, bill, entry)

  set_aside: Int = before.set_aside_for(bill)
  cleared: Int = if payment.settles { bill.amount } else { min(entry.amount, bill.amount) }
  spent: Int = if entry.is_in_balance { 0 } else { entry.amount }
  released = before.reserved() - after.reserved()
  gained = after.spare() - before.spare()

  // The answer is proved a part at a time, which keeps the search short.
  prove after.money_left == before.money_left - spent
  prove cleared == cleared_by(entry, bill)
  prove min(cleared, set_aside) <= released <= cleared
  prove after.used == before.used
  prove gained == released - spent

  // The money leaves once, and what was set aside for the bill goes toward it first. The days gain
  // or lose just the difference, and none counts the payment as its own spending.
  after.money_left == before.money_left - spent
    and min(cleared, set_aside) <= released <= cleared
    and after.used == before.used
    and gained == released - spent
    and (not spent == cleared <= set_aside
      or (after.allowances == before.allowances and after.shortfall == before.shortfall))
}

// This records a carried payment, and is here for its claim too. If each turn's share is set aside
// when its entry is made, no allowance changes.
pub fn carrying_costs_nothing_more(diary: Diary, today: Date, carry: Carry, day: Date) -> Bool {
  claim succeeds and result

  before = Plan(diary, today)
  turns = carry.in_full + [carry.last]
  var paid = copy diary
  for at, share in carry.payments(day, false) {
    invariant if Plan(paid, today) returns plan { plan.allows_as(before) }

    now = Plan(paid, today)
    bill = turns[at]
    if not now.unpaid.has(bill) or share.amount > now.set_aside_for(bill) { return true }
    next = with_bill_paid(paid, today, bill, share)
    prove money_in(next) == money_in(paid) - share.amount
    after = Plan(next, today)
    proof paying_keeps_the_allowances(paid, next, today, bill, share)
    prove cleared_by(share, bill) == share.amount
    prove now.money_left - after.money_left == share.amount
    prove after.allows_as(now)
    paid = next
  }

  Plan(paid, today).allows_as(before)
}

// Records a payment, and claims that it changes just the money and what's owed on its bill.
fn with_bill_paid(diary: Diary, today: Date, bill: Due, payment: Entry) -> Diary {
  proved require gather(diary, today).unpaid.has(bill)
  proved require payment.kind is :bill(_) and payment.turn() == bill.turn
  claim succeeds
  claim if succeeds and gather(result, today) returns facts {
    differ_by(gather(diary, today), facts, payment)
  }

  claim if succeeds { result.is_evened == diary.is_evened }
  claim if succeeds {
    money_in(result) == money_in(diary) + payment.effect_on_balance()
  }

  claim if succeeds
      and look_ahead(diary, today) returns before
      and look_ahead(result, today) returns after {
    differ_ahead_by(before, after, payment)
  }

  // The plan weighs the bills up to a month past payday. It looks further for pay, and evening
  // looks just as far for bills.
  end = gather(diary, today).end
  (weighed_end, ahead_end) = (shifted(end, days_past_payday), shifted(today, days_to_find_payday))
  spec entries = diary.entries.values()
  proof open_turns_are_listed(calendar(diary.bills, weighed_end), entries)

  var paid = diary
  paid.apply(:record(payment))

  // The diary gains one entry, and each lemma says what that does to one of the plan's facts.
  prove paid.entries.values() == entries + [payment]
  proof others_stay_open(calendar(diary.paydays, ahead_end), entries, payment)
  proof payments_count_in_turn(calendar(diary.bills, weighed_end), entries, payment)
  proof no_day_is_charged(entries, payment, today, days_between(today, end))
  proof payments_count_in_turn(calendar(diary.bills, ahead_end), entries, payment)
  proof no_day_is_charged(entries, payment, today, days_to_find_payday)
  paid
}

fn Plan.allows_as(self, other: Plan) -> Bool {
  @allowances == other.allowances and @shortfall == other.shortfall
}

fn Plan.set_aside_for(self, bill: Due) -> Int {
  if @bills.has(bill) { return bill.amount }
  @later_bills.first_where(part => part.turn == bill.turn)?.amount else 0
}

fn Plan.spare(self) -> Int {
  claim if @reserved() returns reserved { result == @money_left - reserved }

  @allowances.sum() + @kept - @shortfall
}

spec fn differ_by(before: Facts, after: Facts, payment: Entry) -> Bool {
  after.money_left == before.money_left + payment.effect_on_balance()
    and after.unpaid == open_part(before.unpaid, [payment])
    and after.end == before.end
    and after.pay == before.pay
    and after.used == before.used
}

spec fn differ_ahead_by(before: Ahead, after: Ahead, payment: Entry) -> Bool {
  after.bills == open_part(before.bills, [payment])
    and after.pay == before.pay
    and after.used == before.used
}

spec fn cleared_by(payment: Entry, bill: Due) -> Int {
  if payment.settles(bill.turn) { bill.amount } else { min(payment.amount, bill.amount) }
}
