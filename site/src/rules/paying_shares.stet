// The lemmas that say what a payment does to the allowances, and to what's set aside. The claims in
// paying.stet use the first two, which use those below them and those in paying_owed.stet.
part of plan

import ./cover { is_paid_down, paying_a_part_moves_no_other, paying_frees_its_part }

// Paying just what's set aside changes no allowance, whether the switch is on or off.
proof fn paying_keeps_the_allowances(
  diary: Diary,
  paid: Diary,
  today: Date,
  bill: Due,
  payment: Entry,
) {
  require payment.turn() == bill.turn and paid.is_evened == diary.is_evened
  require if gather(diary, today) returns before and gather(paid, today) returns after {
    before.unpaid.has(bill) and differ_by(before, after, payment)
  }

  require if look_ahead(diary, today) returns before and look_ahead(paid, today) returns after {
    differ_ahead_by(before, after, payment)
  }

  claim if Plan(diary, today) returns a and Plan(paid, today) returns b {
    if a.money_left - b.money_left == cleared_by(payment, bill) <= a.set_aside_for(bill) {
      a.allows_as(b)
    }
  }

  if gather(diary, today) returns before and gather(paid, today) returns after {
    paying_frees_what_was_set_aside(before, after, bill, payment)
    if look_ahead(diary, today) returns ahead and look_ahead(paid, today) returns ahead_after {
      prove is_owed(bill, diary.bills, diary.entries.values())
      prove ahead.bills.has(bill) == (days_between(today, bill.day) < 400)
      prove every due in ahead.bills { is_owed(due, diary.bills, diary.entries.values()) }
      prove every due in ahead.bills { due.turn != bill.turn or due == bill }
      prove is_ahead_of(ahead, today, bill)
      paying_keeps_the_evened_allowances(before, after, ahead, ahead_after, bill, payment)
    }
  }
}

// With the switch off, a payment frees what was set aside for its bill, and no more than it clears.
// If that's just what left the money, the allowances stay as they were.
proof fn paying_frees_what_was_set_aside(before: Facts, after: Facts, bill: Due, payment: Entry) {
  require has_no_repeats(before.unpaid) and before.unpaid.has(bill) and payment.turn() == bill.turn
  require differ_by(before, after, payment)
  claim if divide(before) returns a and divide(after) returns b {
    released = a.bills.sum(due => due.amount)
      + a.later_bills.sum(due => due.amount)
      - b.bills.sum(due => due.amount)
      - b.later_bills.sum(due => due.amount)
    min(cleared_by(payment, bill), a.set_aside_for(bill)) <= released <= cleared_by(payment, bill)
      and if released == before.money_left - after.money_left {
        a.allowances == b.allowances and a.shortfall == b.shortfall
      }
  }

  if bill.is_before(before.end) {
    only_the_bill_is_released(before.unpaid, bill, payment, before.end)
  } else {
    only_a_later_bill_is_paid_down(before.unpaid, bill, payment, before.end)
    if divide(before) returns a and divide(after) returns b {
      paying_frees_its_part(
        a.later_bills,
        b.later_bills,
        from_payday(before.unpaid, before.end),
        from_payday(after.unpaid, before.end),
        before.pay,
        bill.day,
        cleared_by(payment, bill),
      )
      prove every part in a.later_bills { part.turn != bill.turn or part.day == bill.day }
      prove not a.bills.has(bill)
    }
  }
}

// With it on, what's set aside falls by just what's owed does, so each later payday is as easy to
// reach.
proof fn paying_keeps_the_evened_allowances(
  before: Facts,
  after: Facts,
  ahead: Ahead,
  ahead_after: Ahead,
  bill: Due,
  payment: Entry,
) {
  require has_no_repeats(before.unpaid) and before.unpaid.has(bill) and payment.turn() == bill.turn
  require differ_by(before, after, payment) and after.today == before.today
  require differ_ahead_by(ahead, ahead_after, payment) and is_ahead_of(ahead, before.today, bill)
  claim if divide(before) returns a and divide(after) returns b {
    if cleared_by(payment, bill) <= a.set_aside_for(bill) and a.allowances == b.allowances {
      if a.evened(ahead) returns x and b.evened(ahead_after) returns y {
        x.allowances == y.allowances
      }
    }
  }

  if divide(before) returns a and divide(after) returns b {
    if cleared_by(payment, bill) <= a.set_aside_for(bill) and a.allowances == b.allowances {
      set_aside_is_paid_down(before, after, bill, payment)
      if ahead.bills.has(bill) {
        the_bill_is_paid_down(ahead.bills, bill, payment)
      } else {
        others_are_untouched(ahead.bills, payment)
      }

      equal_needs_are_evened_alike(a, b, ahead, ahead_after)
    }
  }
}

// Two plans with the same allowances, and the same still to meet, are evened out alike.
proof fn equal_needs_are_evened_alike(a: Plan, b: Plan, ahead: Ahead, other: Ahead) {
  require a.today == b.today and a.payday == b.payday and a.used == b.used
  require a.allowances == b.allowances and ahead.pay == other.pay and ahead.used == other.used
  require a.evening is none and b.evening is none
  require every pay in ahead.pay { days_between(a.today, pay.day) < 400 }
  require every day: Date {
    days_between(a.today, day) >= 400
      or a.unreserved_by(ahead.bills, day) == b.unreserved_by(other.bills, day)
  }

  claim if a.evened(ahead) returns x and b.evened(other) returns y { x.allowances == y.allowances }

  if a.goals(ahead) returns goals and b.goals(other) returns others {
    prove goals.map(goal => goal.payday) == others.map(goal => goal.payday)
    prove goals.size == others.size
    prove every at in 0..goals.size { goals[at].payday == others[at].payday }
    prove every at in 0..goals.size { goals[at] == others[at] }
    prove goals == others
  }
}

// Paying what's set aside lowers that bill's part, and moves no other.
proof fn set_aside_is_paid_down(before: Facts, after: Facts, bill: Due, payment: Entry) {
  spec cleared = cleared_by(payment, bill)

  require has_no_repeats(before.unpaid) and before.unpaid.has(bill) and payment.turn() == bill.turn
  require differ_by(before, after, payment)

  claim if divide(before) returns a
      and divide(after) returns b
      and cleared <= a.set_aside_for(bill) {
    if bill.is_before(before.end) {
      is_paid_down(a.bills, b.bills, bill.day, cleared) and a.later_bills == b.later_bills
    } else {
      a.bills == b.bills and is_paid_down(a.later_bills, b.later_bills, bill.day, cleared)
    }
  }

  if divide(before) returns a and divide(after) returns b and cleared <= a.set_aside_for(bill) {
    if bill.is_before(before.end) {
      only_the_bill_is_released(before.unpaid, bill, payment, before.end)
      the_bill_is_paid_down(before.unpaid, bill, payment)
      splits_at_payday(before.unpaid, before.end)
      splits_at_payday(after.unpaid, before.end)
    } else {
      only_a_later_bill_is_paid_down(before.unpaid, bill, payment, before.end)
      prove every part in a.later_bills { part.turn != bill.turn or part.day == bill.day }
      prove not a.bills.has(bill)
      paying_a_part_moves_no_other(
        a.later_bills,
        b.later_bills,
        from_payday(before.unpaid, before.end),
        from_payday(after.unpaid, before.end),
        before.pay,
        bill.day,
        cleared,
      )
    }
  }
}

// The bill is among those that evening weighs, unless it's too far off.
spec fn is_ahead_of(ahead: Ahead, today: Date, bill: Due) -> Bool {
  has_no_repeats(ahead.bills)
    and (every pay in ahead.pay { days_between(today, pay.day) < 400 })
    and (ahead.bills.has(bill)
      or (days_between(today, bill.day) >= 400
        and every due in ahead.bills { due.turn != bill.turn }))
}
