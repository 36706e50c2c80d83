// Proves that paying a reserved bill never charges for it a second time.
part of plan

import ./carry { Carry }
import ./diary { money_in }
import ./cover { is_paid_down, paying_a_part_moves_no_other, paying_frees_its_part }

// This records any payment toward a bill that the plan has weighed, and compares the plans from
// before and after. The page never calls it. It's here for its claim, which covers every diary and
// every entry, whichever form built that.
pub fn paying_costs_nothing_more(diary: Diary, today: Date, entry: Entry) -> Bool {
  claim succeeds and result

  :bill(payment) = entry.kind else return true
  before = Plan(diary, today)
  bill = before.unpaid.first_where(due => due.turn == payment.turn) else return true
  paid = with_bill_paid(diary, today, bill, entry)
  after = Plan(paid, today)
  proof same_division(gather(diary, today), gather(paid, today), bill, entry)
  proof same_allowances(diary, paid, today, bill, entry)

  set_aside: Int = before.set_aside_for(bill)
  cleared: Int = if payment.settles { bill.amount } else { min(entry.amount, bill.amount) }
  spent: Int = if entry.is_in_balance { 0 } else { entry.amount }
  released = before.reserved() - after.reserved()
  gained = after.spare() - before.spare()

  // The answer is proved a part at a time, which keeps the search short.
  prove after.money_left == before.money_left - spent
  prove cleared == cleared_by(entry, bill)
  prove min(cleared, set_aside) <= released <= cleared
  prove after.used == before.used
  prove gained == released - spent

  // The money leaves once, and what was set aside for the bill goes toward it first. The days gain
  // or lose just the difference, and none counts the payment as its own spending.
  after.money_left == before.money_left - spent
    and min(cleared, set_aside) <= released <= cleared
    and after.used == before.used
    and gained == released - spent
    and (not spent == cleared <= set_aside
      or (after.allowances == before.allowances and after.shortfall == before.shortfall))
}

// This records a carried payment, and is here for its claim too. If each turn's share is set aside
// when its entry is made, no allowance changes.
pub fn carrying_costs_nothing_more(diary: Diary, today: Date, carry: Carry, day: Date) -> Bool {
  claim succeeds and result

  before = Plan(diary, today)
  turns = carry.in_full + [carry.last]
  var paid = copy diary
  for at, share in carry.payments(day, false) {
    invariant if Plan(paid, today) returns plan { plan.allows_as(before) }

    now = Plan(paid, today)
    bill = turns[at]
    if not now.unpaid.has(bill) or share.amount > now.set_aside_for(bill) { return true }
    next = with_bill_paid(paid, today, bill, share)
    prove money_in(next) == money_in(paid) - share.amount
    after = Plan(next, today)
    proof same_allowances(paid, next, today, bill, share)
    prove cleared_by(share, bill) == share.amount
    prove now.money_left - after.money_left == share.amount
    prove after.allows_as(now)
    paid = next
  }

  Plan(paid, today).allows_as(before)
}

fn Plan.allows_as(self, other: Plan) -> Bool {
  @allowances == other.allowances and @shortfall == other.shortfall
}

fn Plan.set_aside_for(self, bill: Due) -> Int {
  if @bills.has(bill) { return bill.amount }
  @later_bills.first_where(part => part.turn == bill.turn)?.amount else 0
}

fn Plan.spare(self) -> Int {
  claim if @reserved() returns reserved { result == @money_left - reserved }

  @allowances.sum() + @kept - @shortfall
}

fn with_bill_paid(diary: Diary, today: Date, bill: Due, payment: Entry) -> Diary {
  proved require gather(diary, today).unpaid.has(bill)
  proved require payment.kind is :bill(_) and payment.turn() == bill.turn
  claim succeeds
  claim if succeeds and gather(result, today) returns facts {
    differ_by(gather(diary, today), facts, payment)
  }

  claim if succeeds { result.is_evened == diary.is_evened }
  claim if succeeds {
    money_in(result) == money_in(diary) + payment.effect_on_balance()
  }

  claim if succeeds
      and look_ahead(diary, today) returns before
      and look_ahead(result, today) returns after {
    differ_ahead_by(before, after, payment)
  }

  end = gather(diary, today).end
  (bills_end, pay_end) = (shifted(end, days_past_payday), shifted(today, days_to_find_payday))
  spec entries = diary.entries.values()
  proof open_turns_are_listed(calendar(diary.bills, bills_end), entries)

  var paid = diary
  paid.apply(:record(payment))

  // The diary gains one entry, and each lemma says what that does to one of the plan's facts.
  prove paid.entries.values() == entries + [payment]
  proof others_stay_open(calendar(diary.paydays, pay_end), entries, payment)
  proof payments_count_in_turn(calendar(diary.bills, bills_end), entries, payment)
  proof no_day_is_charged(entries, payment, today, days_between(today, end))
  proof payments_count_in_turn(calendar(diary.bills, pay_end), entries, payment)
  proof no_day_is_charged(entries, payment, today, days_to_find_payday)
  paid
}

spec fn differ_by(before: Facts, after: Facts, payment: Entry) -> Bool {
  after.money_left == before.money_left + payment.effect_on_balance()
    and after.unpaid == open_part(before.unpaid, [payment])
    and after.end == before.end
    and after.pay == before.pay
    and after.used == before.used
}

spec fn differ_ahead_by(before: Ahead, after: Ahead, payment: Entry) -> Bool {
  after.bills == open_part(before.bills, [payment])
    and after.pay == before.pay
    and after.used == before.used
}

spec fn cleared_by(payment: Entry, bill: Due) -> Int {
  if payment.settles(bill.turn) { bill.amount } else { min(payment.amount, bill.amount) }
}

// Paying just what's set aside changes no allowance, whether the switch is on or off.
proof fn same_allowances(diary: Diary, paid: Diary, today: Date, bill: Due, payment: Entry) {
  require payment.turn() == bill.turn and paid.is_evened == diary.is_evened
  require if gather(diary, today) returns before and gather(paid, today) returns after {
    before.unpaid.has(bill) and differ_by(before, after, payment)
  }

  require if look_ahead(diary, today) returns before and look_ahead(paid, today) returns after {
    differ_ahead_by(before, after, payment)
  }

  claim if Plan(diary, today) returns a and Plan(paid, today) returns b {
    if a.money_left - b.money_left == cleared_by(payment, bill) <= a.set_aside_for(bill) {
      a.allows_as(b)
    }
  }

  if gather(diary, today) returns before and gather(paid, today) returns after {
    same_division(before, after, bill, payment)
    if look_ahead(diary, today) returns ahead and look_ahead(paid, today) returns ahead_after {
      prove is_owed(bill, diary.bills, diary.entries.values())
      prove ahead.bills.has(bill) == (days_between(today, bill.day) < 400)
      prove every due in ahead.bills { is_owed(due, diary.bills, diary.entries.values()) }
      prove every due in ahead.bills { due.turn != bill.turn or due == bill }
      prove is_ahead_of(ahead, today, bill)
      same_evening(before, after, ahead, ahead_after, bill, payment)
    }
  }
}

proof fn same_division(before: Facts, after: Facts, bill: Due, payment: Entry) {
  require has_no_repeats(before.unpaid) and before.unpaid.has(bill) and payment.turn() == bill.turn
  require differ_by(before, after, payment)
  claim if divide(before) returns a and divide(after) returns b {
    released = a.bills.sum(due => due.amount)
      + a.later_bills.sum(due => due.amount)
      - b.bills.sum(due => due.amount)
      - b.later_bills.sum(due => due.amount)
    min(cleared_by(payment, bill), a.set_aside_for(bill)) <= released <= cleared_by(payment, bill)
      and if released == before.money_left - after.money_left {
        a.allowances == b.allowances and a.shortfall == b.shortfall
      }
  }

  if bill.is_before(before.end) {
    only_the_bill_is_released(before.unpaid, bill, payment, before.end)
  } else {
    only_a_later_bill_is_paid_down(before.unpaid, bill, payment, before.end)
    if divide(before) returns a and divide(after) returns b {
      paying_frees_its_part(
        a.later_bills,
        b.later_bills,
        from_payday(before.unpaid, before.end),
        from_payday(after.unpaid, before.end),
        before.pay,
        bill.day,
        cleared_by(payment, bill),
      )
      prove every part in a.later_bills { part.turn != bill.turn or part.day == bill.day }
      prove not a.bills.has(bill)
    }
  }
}

// What's set aside falls by just what's owed does, so each later payday is as easy to reach.
proof fn same_evening(
  before: Facts,
  after: Facts,
  ahead: Ahead,
  ahead_after: Ahead,
  bill: Due,
  payment: Entry,
) {
  require has_no_repeats(before.unpaid) and before.unpaid.has(bill) and payment.turn() == bill.turn
  require differ_by(before, after, payment) and after.today == before.today
  require differ_ahead_by(ahead, ahead_after, payment) and is_ahead_of(ahead, before.today, bill)
  claim if divide(before) returns a and divide(after) returns b {
    if cleared_by(payment, bill) <= a.set_aside_for(bill) and a.allowances == b.allowances {
      if a.evened(ahead) returns x and b.evened(ahead_after) returns y {
        x.allowances == y.allowances
      }
    }
  }

  if divide(before) returns a and divide(after) returns b {
    if cleared_by(payment, bill) <= a.set_aside_for(bill) and a.allowances == b.allowances {
      set_aside_is_paid_down(before, after, bill, payment)
      if ahead.bills.has(bill) {
        the_bill_is_paid_down(ahead.bills, bill, payment)
      } else {
        others_are_untouched(ahead.bills, payment)
      }

      same_level(a, b, ahead, ahead_after)
    }
  }
}

// The bill is among those that evening weighs, unless it's too far off.
spec fn is_ahead_of(ahead: Ahead, today: Date, bill: Due) -> Bool {
  has_no_repeats(ahead.bills)
    and (every pay in ahead.pay { days_between(today, pay.day) < 400 })
    and (ahead.bills.has(bill)
      or (days_between(today, bill.day) >= 400
        and every due in ahead.bills { due.turn != bill.turn }))
}

proof fn same_level(a: Plan, b: Plan, ahead: Ahead, other: Ahead) {
  require a.today == b.today and a.payday == b.payday and a.used == b.used
  require a.allowances == b.allowances and ahead.pay == other.pay and ahead.used == other.used
  require a.evening is none and b.evening is none
  require every pay in ahead.pay { days_between(a.today, pay.day) < 400 }
  require every day: Date {
    days_between(a.today, day) >= 400
      or a.unreserved_by(ahead.bills, day) == b.unreserved_by(other.bills, day)
  }

  claim if a.evened(ahead) returns x and b.evened(other) returns y { x.allowances == y.allowances }

  if a.goals(ahead) returns goals and b.goals(other) returns others {
    prove goals.map(goal => goal.payday) == others.map(goal => goal.payday)
    prove goals.size == others.size
    prove every at in 0..goals.size { goals[at].payday == others[at].payday }
    prove every at in 0..goals.size { goals[at] == others[at] }
    prove goals == others
  }
}

proof fn set_aside_is_paid_down(before: Facts, after: Facts, bill: Due, payment: Entry) {
  spec cleared = cleared_by(payment, bill)

  require has_no_repeats(before.unpaid) and before.unpaid.has(bill) and payment.turn() == bill.turn
  require differ_by(before, after, payment)

  claim if divide(before) returns a
      and divide(after) returns b
      and cleared <= a.set_aside_for(bill) {
    if bill.is_before(before.end) {
      is_paid_down(a.bills, b.bills, bill.day, cleared) and a.later_bills == b.later_bills
    } else {
      a.bills == b.bills and is_paid_down(a.later_bills, b.later_bills, bill.day, cleared)
    }
  }

  if divide(before) returns a and divide(after) returns b and cleared <= a.set_aside_for(bill) {
    if bill.is_before(before.end) {
      only_the_bill_is_released(before.unpaid, bill, payment, before.end)
      the_bill_is_paid_down(before.unpaid, bill, payment)
      splits_at_payday(before.unpaid, before.end)
      splits_at_payday(after.unpaid, before.end)
    } else {
      only_a_later_bill_is_paid_down(before.unpaid, bill, payment, before.end)
      prove every part in a.later_bills { part.turn != bill.turn or part.day == bill.day }
      prove not a.bills.has(bill)
      paying_a_part_moves_no_other(
        a.later_bills,
        b.later_bills,
        from_payday(before.unpaid, before.end),
        from_payday(after.unpaid, before.end),
        before.pay,
        bill.day,
        cleared,
      )
    }
  }
}

proof fn the_bill_is_paid_down(dues: [Due], bill: Due, payment: Entry) {
  require has_no_repeats(dues) and dues.has(bill) and payment.turn() == bill.turn
  claim is_paid_down(dues, open_part(dues, [payment]), bill.day, cleared_by(payment, bill))

  if dues.find(bill) is some(at) { one_turn_is_touched(dues, at, payment) }
}

proof fn splits_at_payday(dues: [Due], end: Date) {
  claim every day: Date {
    due_by(dues, day) == due_by(until_payday(dues, end), day) + due_by(from_payday(dues, end), day)
  }

  if dues.size > 0 { splits_at_payday(dues[..dues.size - 1], end) }
}

spec fn until_payday(dues: [Due], end: Date) -> [Due] { dues.filter(due => due.is_before(end)) }

spec fn from_payday(dues: [Due], end: Date) -> [Due] { dues.filter(due => not due.is_before(end)) }

proof fn open_turns_are_listed(dues: [Due], entries: [Entry]) {
  require has_no_repeats(dues)
  claim every open in open_part(dues, entries) {
    any due in dues { due.turn == open.turn }
  }

  claim every open in open_part(dues, entries) {
    every entry in entries { not entry.settles(open.turn) }
  }

  claim has_no_repeats(open_part(dues, entries))

  if dues.size > 0 { open_turns_are_listed(dues[..dues.size - 1], entries) }
}

proof fn no_day_is_charged(entries: [Entry], payment: Entry, today: Date, days: Int) {
  require payment.kind is :bill(_)
  claim charges(entries + [payment], today, days) == charges(entries, today, days)
}

proof fn others_stay_open(dues: [Due], entries: [Entry], payment: Entry) {
  require every due in dues { payment.turn() != due.turn }
  claim open_part(dues, entries + [payment]) == open_part(dues, entries)

  if dues.size > 0 { others_stay_open(dues[..dues.size - 1], entries, payment) }
}

proof fn payments_count_in_turn(dues: [Due], entries: [Entry], payment: Entry) {
  claim open_part(dues, entries + [payment]) == open_part(open_part(dues, entries), [payment])

  if dues.last() is some(last) {
    earlier = dues[..dues.size - 1]
    payments_count_in_turn(earlier, entries, payment)
    open_parts_join(earlier, [last], entries + [payment])
    open_parts_join(earlier, [last], entries)
    open_parts_join(open_part(earlier, entries), open_part([last], entries), [payment])
    one_payment_counts_last(last, entries, payment)
  }
}

proof fn one_payment_counts_last(due: Due, entries: [Entry], payment: Entry) {
  claim open_part([due], entries + [payment]) == open_part(open_part([due], entries), [payment])
}

proof fn open_parts_join(first: [Due], second: [Due], entries: [Entry]) {
  claim open_part(first + second, entries) == open_part(first, entries) + open_part(second, entries)
}

proof fn others_are_untouched(dues: [Due], payment: Entry) {
  require every due in dues { payment.turn() != due.turn }
  claim open_part(dues, [payment]) == dues

  if dues.size > 0 { others_are_untouched(dues[..dues.size - 1], payment) }
}

// What's owed after a payment is the same list, but for the bill that it was for.
proof fn one_turn_is_touched(dues: [Due], at: Int, payment: Entry) {
  require has_no_repeats(dues) and 0 <= at < dues.size and payment.turn() == dues[at].turn
  claim dues == dues[..at] + [dues[at]] + dues[at + 1..]
  claim open_part(dues, [payment]) == dues[..at] + still_owed(dues[at], payment) + dues[at + 1..]

  others_are_untouched(dues[..at], payment)
  others_are_untouched(dues[at + 1..], payment)
  prove open_part([dues[at]], [payment]) == still_owed(dues[at], payment)
}

spec fn still_owed(bill: Due, payment: Entry) -> [Due] {
  if payment.settles(bill.turn) { return [] }
  [Due { ..bill, amount: max(0, bill.amount - payment.amount) }]
}

proof fn only_the_bill_is_released(dues: [Due], bill: Due, payment: Entry, end: Date) {
  require has_no_repeats(dues)
    and dues.has(bill)
    and payment.turn() == bill.turn
    and bill.is_before(end)
  claim from_payday(open_part(dues, [payment]), end) == from_payday(dues, end)
  claim until_payday(open_part(dues, [payment]), end).sum(due => due.amount)
    == until_payday(dues, end).sum(due => due.amount) - cleared_by(payment, bill)

  if dues.find(bill) is some(at) {
    one_turn_is_touched(dues, at, payment)
    (ahead, behind) = (until_payday(dues[..at], end), until_payday(dues[at + 1..], end))
    prove until_payday(dues[..at] + [bill] + dues[at + 1..], end) == ahead + [bill] + behind
    prove until_payday(dues[..at] + still_owed(bill, payment) + dues[at + 1..], end)
      == ahead + still_owed(bill, payment) + behind
  }
}

proof fn only_a_later_bill_is_paid_down(dues: [Due], bill: Due, payment: Entry, end: Date) {
  require has_no_repeats(dues)
    and dues.has(bill)
    and payment.turn() == bill.turn
    and not bill.is_before(end)
  claim until_payday(open_part(dues, [payment]), end) == until_payday(dues, end)
  claim is_paid_down(
    from_payday(dues, end),
    from_payday(open_part(dues, [payment]), end),
    bill.day,
    cleared_by(payment, bill),
  )

  if dues.find(bill) is some(at) { one_turn_is_touched(dues, at, payment) }
}
