// Proves that paying a reserved bill never charges for it a second time.
part of plan

import ./carry { Carry }
import ./cover { is_paid_down, paying_frees_its_part }

// This records any payment toward a bill that the plan has weighed, and compares the plans from
// before and after. The page never calls it. It's here for its claim, which covers every diary and
// every entry, whichever form built that.
pub fn paying_costs_nothing_more(diary: Diary, today: Date, entry: Entry) -> Bool {
  claim succeeds and result

  :bill(payment) = entry.kind else return true
  before = Plan(diary, today)
  bill = before.unpaid.first_where(due => due.turn == payment.turn) else return true
  paid = with_bill_paid(diary, today, bill, entry)
  after = Plan(paid, today)
  proof same_division(gather(diary, today), gather(paid, today), bill, entry)

  set_aside: Int = before.set_aside_for(bill)
  cleared: Int = if payment.settles { bill.amount } else { min(entry.amount, bill.amount) }
  spent: Int = if entry.is_in_balance { 0 } else { entry.amount }
  released = before.reserved() - after.reserved()
  gained = after.spare() - before.spare()

  // The answer is proved a part at a time, which keeps the search short.
  prove after.money_left == before.money_left - spent
  prove cleared == cleared_by(entry, bill)
  prove min(cleared, set_aside) <= released <= cleared
  prove after.used == before.used
  prove gained == released - spent

  // The money leaves once, and what was set aside for the bill goes toward it first. The days gain
  // or lose just the difference, and none counts the payment as its own spending.
  after.money_left == before.money_left - spent
    and min(cleared, set_aside) <= released <= cleared
    and after.used == before.used
    and gained == released - spent
    and (not spent == cleared <= set_aside
      or (after.allowances == before.allowances and after.shortfall == before.shortfall))
}

// This records a carried payment, and is here for its claim too. If each turn's share is set aside
// when its entry is made, no allowance changes.
pub fn carrying_costs_nothing_more(diary: Diary, today: Date, carry: Carry, day: Date) -> Bool {
  claim succeeds and result

  before = divide(gather(diary, today))
  turns = carry.in_full + [carry.last]
  var paid = copy diary
  for at, share in carry.payments(day, false) {
    invariant if gather(paid, today) returns facts and divide(facts) returns plan {
      plan.allows_as(before)
    }

    facts = gather(paid, today)
    now = divide(facts)
    bill = turns[at]
    if not facts.unpaid.has(bill) or share.amount > now.set_aside_for(bill) { return true }
    next = with_bill_paid(paid, today, bill, share)
    next_facts = gather(next, today)
    after = divide(next_facts)
    proof same_division(facts, next_facts, bill, share)
    prove cleared_by(share, bill) == share.amount
    prove after.allows_as(now)
    paid = next
  }

  divide(gather(paid, today)).allows_as(before)
}

fn Plan.allows_as(self, other: Plan) -> Bool {
  @allowances == other.allowances and @shortfall == other.shortfall
}

fn Plan.set_aside_for(self, bill: Due) -> Int {
  if @bills.has(bill) { return bill.amount }
  @later_bills.first_where(part => part.turn == bill.turn)?.amount else 0
}

fn Plan.spare(self) -> Int {
  claim if @reserved() returns reserved { result == @money_left - reserved }

  @allowances.sum() - @shortfall
}

fn with_bill_paid(diary: Diary, today: Date, bill: Due, payment: Entry) -> Diary {
  proved require gather(diary, today).unpaid.has(bill)
  proved require payment.kind is :bill(_) and payment.turn() == bill.turn
  claim succeeds
  claim if succeeds and gather(result, today) returns facts {
    differ_by(gather(diary, today), facts, payment)
  }

  end = gather(diary, today).end
  (bills_end, pay_end) = (shifted(end, days_past_payday), shifted(today, days_to_find_payday))
  spec entries = diary.entries.values()
  proof open_turns_are_listed(calendar(diary.bills, bills_end), entries)

  var paid = diary
  paid.apply(:record(payment))

  // The diary gains one entry, and each lemma says what that does to one of the plan's facts.
  prove paid.entries.values() == entries + [payment]
  proof others_stay_open(calendar(diary.paydays, pay_end), entries, payment)
  proof payments_count_in_turn(calendar(diary.bills, bills_end), entries, payment)
  proof no_day_is_charged(entries, payment, today, days_between(today, end))
  paid
}

spec fn differ_by(before: Facts, after: Facts, payment: Entry) -> Bool {
  after.money_left == before.money_left + payment.effect_on_balance()
    and after.unpaid == open_part(before.unpaid, [payment])
    and after.end == before.end
    and after.pay == before.pay
    and after.used == before.used
}

spec fn cleared_by(payment: Entry, bill: Due) -> Int {
  if payment.settles(bill.turn) { bill.amount } else { min(payment.amount, bill.amount) }
}

proof fn same_division(before: Facts, after: Facts, bill: Due, payment: Entry) {
  require has_no_repeats(before.unpaid) and before.unpaid.has(bill) and payment.turn() == bill.turn
  require differ_by(before, after, payment)
  claim if divide(before) returns a and divide(after) returns b {
    released = a.bills.sum(due => due.amount)
      + a.later_bills.sum(due => due.amount)
      - b.bills.sum(due => due.amount)
      - b.later_bills.sum(due => due.amount)
    min(cleared_by(payment, bill), a.set_aside_for(bill)) <= released <= cleared_by(payment, bill)
      and if released == before.money_left - after.money_left {
        a.allowances == b.allowances and a.shortfall == b.shortfall
      }
  }

  if bill.is_before(before.end) {
    only_the_bill_is_released(before.unpaid, bill, payment, before.end)
  } else {
    only_a_later_bill_is_paid_down(before.unpaid, bill, payment, before.end)
    if divide(before) returns a and divide(after) returns b {
      paying_frees_its_part(
        a.later_bills,
        b.later_bills,
        from_payday(before.unpaid, before.end),
        from_payday(after.unpaid, before.end),
        before.pay,
        bill.day,
        cleared_by(payment, bill),
      )
      prove every part in a.later_bills { part.turn != bill.turn or part.day == bill.day }
      prove not a.bills.has(bill)
    }
  }
}

spec fn until_payday(dues: [Due], end: Date) -> [Due] { dues.filter(due => due.is_before(end)) }

spec fn from_payday(dues: [Due], end: Date) -> [Due] { dues.filter(due => not due.is_before(end)) }

proof fn open_turns_are_listed(dues: [Due], entries: [Entry]) {
  require has_no_repeats(dues)
  claim every open in open_part(dues, entries) {
    any due in dues { due.turn == open.turn }
  }

  claim every open in open_part(dues, entries) {
    every entry in entries { not entry.settles(open.turn) }
  }

  claim has_no_repeats(open_part(dues, entries))

  if dues.size > 0 { open_turns_are_listed(dues[..dues.size - 1], entries) }
}

proof fn no_day_is_charged(entries: [Entry], payment: Entry, today: Date, days: Int) {
  require payment.kind is :bill(_)
  claim charges(entries + [payment], today, days) == charges(entries, today, days)
}

proof fn others_stay_open(dues: [Due], entries: [Entry], payment: Entry) {
  require every due in dues { payment.turn() != due.turn }
  claim open_part(dues, entries + [payment]) == open_part(dues, entries)

  if dues.size > 0 { others_stay_open(dues[..dues.size - 1], entries, payment) }
}

proof fn payments_count_in_turn(dues: [Due], entries: [Entry], payment: Entry) {
  claim open_part(dues, entries + [payment]) == open_part(open_part(dues, entries), [payment])

  if dues.last() is some(last) {
    earlier = dues[..dues.size - 1]
    payments_count_in_turn(earlier, entries, payment)
    open_parts_join(earlier, [last], entries + [payment])
    open_parts_join(earlier, [last], entries)
    open_parts_join(open_part(earlier, entries), open_part([last], entries), [payment])
    one_payment_counts_last(last, entries, payment)
  }
}

proof fn one_payment_counts_last(due: Due, entries: [Entry], payment: Entry) {
  claim open_part([due], entries + [payment]) == open_part(open_part([due], entries), [payment])
}

proof fn open_parts_join(first: [Due], second: [Due], entries: [Entry]) {
  claim open_part(first + second, entries) == open_part(first, entries) + open_part(second, entries)
}

proof fn others_are_untouched(dues: [Due], payment: Entry) {
  require every due in dues { payment.turn() != due.turn }
  claim open_part(dues, [payment]) == dues

  if dues.size > 0 { others_are_untouched(dues[..dues.size - 1], payment) }
}

// What's owed after a payment is the same list, but for the bill that it was for.
proof fn one_turn_is_touched(dues: [Due], at: Int, payment: Entry) {
  require has_no_repeats(dues) and 0 <= at < dues.size and payment.turn() == dues[at].turn
  claim dues == dues[..at] + [dues[at]] + dues[at + 1..]
  claim open_part(dues, [payment]) == dues[..at] + still_owed(dues[at], payment) + dues[at + 1..]

  others_are_untouched(dues[..at], payment)
  others_are_untouched(dues[at + 1..], payment)
  prove open_part([dues[at]], [payment]) == still_owed(dues[at], payment)
}

spec fn still_owed(bill: Due, payment: Entry) -> [Due] {
  if payment.settles(bill.turn) { return [] }
  [Due { ..bill, amount: max(0, bill.amount - payment.amount) }]
}

proof fn only_the_bill_is_released(dues: [Due], bill: Due, payment: Entry, end: Date) {
  require has_no_repeats(dues)
    and dues.has(bill)
    and payment.turn() == bill.turn
    and bill.is_before(end)
  claim from_payday(open_part(dues, [payment]), end) == from_payday(dues, end)
  claim until_payday(open_part(dues, [payment]), end).sum(due => due.amount)
    == until_payday(dues, end).sum(due => due.amount) - cleared_by(payment, bill)

  if dues.find(bill) is some(at) {
    one_turn_is_touched(dues, at, payment)
    (ahead, behind) = (until_payday(dues[..at], end), until_payday(dues[at + 1..], end))
    prove until_payday(dues[..at] + [bill] + dues[at + 1..], end) == ahead + [bill] + behind
    prove until_payday(dues[..at] + still_owed(bill, payment) + dues[at + 1..], end)
      == ahead + still_owed(bill, payment) + behind
  }
}

proof fn only_a_later_bill_is_paid_down(dues: [Due], bill: Due, payment: Entry, end: Date) {
  require has_no_repeats(dues)
    and dues.has(bill)
    and payment.turn() == bill.turn
    and not bill.is_before(end)
  claim until_payday(open_part(dues, [payment]), end) == until_payday(dues, end)
  claim is_paid_down(
    from_payday(dues, end),
    from_payday(open_part(dues, [payment]), end),
    bill.day,
    cleared_by(payment, bill),
  )

  if dues.find(bill) is some(at) { one_turn_is_touched(dues, at, payment) }
}
