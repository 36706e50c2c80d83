// Proves that paying a reserved bill never charges for it a second time.
part of plan

// This pays any one of the bills that are reserved before payday, and compares the plans from
// before and after. The page never calls it. It's here for its claim, which covers every diary.
pub fn paying_costs_nothing_more(diary: Diary, today: Date, index: Int, paid_on: Date) -> Bool {
  claim succeeds and result

  before = Plan(diary, today)
  bill = before.bills.get(index) else return true
  paid = with_bill_paid(diary, today, bill, paid_on)
  after = Plan(paid, today)
  proof same_division(gather(diary, today), gather(paid, today), bill)

  after.money_left == before.money_left - bill.amount
    and after.reserved() == before.reserved() - bill.amount
    and after.allowances == before.allowances
    and after.shortfall == before.shortfall
}

fn with_bill_paid(diary: Diary, today: Date, bill: Due, paid_on: Date) -> Diary {
  proved require gather(diary, today).unpaid.has(bill)
  claim succeeds
  claim if succeeds and gather(result, today) returns facts {
    differ_by(gather(diary, today), facts, bill)
  }

  end = gather(diary, today).end
  (bills_end, pay_end) = (shifted(end, days_past_payday), shifted(today, days_to_find_payday))
  spec entries = diary.entries.values()
  spec payment = bill.payment(paid_on)
  proof open_turns_are_listed(calendar(diary.bills, bills_end), entries)

  var paid = diary
  paid.apply(:record(bill.payment(paid_on)))

  // The diary gains one entry, and each lemma says what that does to one of the plan's facts.
  prove paid.entries.values() == entries + [payment]
  proof others_stay_open(calendar(diary.paydays, pay_end), entries, payment)
  proof paying_closes_its_turn(calendar(diary.bills, bills_end), entries, bill, payment)
  proof no_day_is_charged(entries, payment, today.through(shifted(end, -1)))
  proof money_leaves_once(diary, paid, payment)
  paid
}

spec fn differ_by(before: Facts, after: Facts, bill: Due) -> Bool {
  after.money_left == before.money_left - bill.amount
    and after.unpaid == without(before.unpaid, bill)
    and after.end == before.end
    and after.pay == before.pay
    and after.used == before.used
}

proof fn same_division(before: Facts, after: Facts, bill: Due) {
  require has_no_repeats(before.unpaid) and before.unpaid.has(bill) and bill.is_before(before.end)
  require differ_by(before, after, bill)
  claim if divide(before) returns a and divide(after) returns b {
    a.later_bills == b.later_bills
      and a.bills.sum(due => due.amount) - bill.amount == b.bills.sum(due => due.amount)
      and a.allowances == b.allowances
      and a.shortfall == b.shortfall
  }

  only_the_bill_is_released(before.unpaid, bill, before.end)
}

spec fn without(dues: [Due], bill: Due) -> [Due] { dues.filter(due => due.turn != bill.turn) }

proof fn open_turns_are_listed(dues: [Due], entries: [Entry]) {
  require has_no_repeats(dues)
  claim every open in open_part(dues, entries) {
    any due in dues { due.turn == open.turn }
  }

  claim every open in open_part(dues, entries) {
    every entry in entries { not entry.settles(open.turn) }
  }

  claim has_no_repeats(open_part(dues, entries))

  if dues.size > 0 { open_turns_are_listed(dues[..dues.size - 1], entries) }
}

proof fn no_day_is_charged(entries: [Entry], payment: Entry, days: [Date]) {
  require payment.kind is :bill(_)
  claim charges(entries + [payment], days) == charges(entries, days)
}

proof fn money_leaves_once(diary: Diary, paid: Diary, payment: Entry) {
  require payment.kind is :bill(_) and not payment.is_in_balance
  require paid.balance == diary.balance
    and paid.entries.values() == diary.entries.values() + [payment]
  claim if diary.money_left() returns before and paid.money_left() returns after {
    after == before - payment.amount
  }
}

proof fn others_stay_open(dues: [Due], entries: [Entry], payment: Entry) {
  require every due in dues { payment.turn() != due.turn }
  claim open_part(dues, entries + [payment]) == open_part(dues, entries)

  if dues.size > 0 { others_stay_open(dues[..dues.size - 1], entries, payment) }
}

proof fn paying_closes_its_turn(dues: [Due], entries: [Entry], bill: Due, payment: Entry) {
  require payment.settles(bill.turn)
  claim open_part(dues, entries + [payment]) == without(open_part(dues, entries), bill)

  if dues.size > 0 {
    paying_closes_its_turn(dues[..dues.size - 1], entries, bill, payment)
  }
}

proof fn only_the_bill_is_released(dues: [Due], bill: Due, end: Date) {
  require has_no_repeats(dues) and dues.has(bill) and bill.is_before(end)
  claim without(dues, bill).filter(due => not due.is_before(end))
    == dues.filter(due => not due.is_before(end))
  claim without(dues, bill).filter(due => due.is_before(end)).sum(due => due.amount)
    == dues.filter(due => due.is_before(end)).sum(due => due.amount) - bill.amount

  earlier = dues[..dues.size - 1]
  if dues[dues.size - 1] == bill {
    prove without(earlier, bill) == earlier
  } else {
    only_the_bill_is_released(earlier, bill, end)
  }
}
