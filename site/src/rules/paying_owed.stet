// The lemmas that say what a payment does to a list of what's owed, with no plan in sight. They're
// for paying_shares.stet.
part of plan

// Paying a bill that's due before payday lowers their total by what it clears, and no later bill.
proof fn only_the_bill_is_released(dues: [Due], bill: Due, payment: Entry, end: Date) {
  require has_no_repeats(dues)
    and dues.has(bill)
    and payment.turn() == bill.turn
    and bill.is_before(end)
  claim from_payday(open_part(dues, [payment]), end) == from_payday(dues, end)
  claim until_payday(open_part(dues, [payment]), end).sum(due => due.amount)
    == until_payday(dues, end).sum(due => due.amount) - cleared_by(payment, bill)

  if dues.find(bill) is some(at) {
    one_turn_is_touched(dues, at, payment)
    (ahead, behind) = (until_payday(dues[..at], end), until_payday(dues[at + 1..], end))
    prove until_payday(dues[..at] + [bill] + dues[at + 1..], end) == ahead + [bill] + behind
    prove until_payday(dues[..at] + still_owed(bill, payment) + dues[at + 1..], end)
      == ahead + still_owed(bill, payment) + behind
  }
}

// Paying a later bill lowers just that one.
proof fn only_a_later_bill_is_paid_down(dues: [Due], bill: Due, payment: Entry, end: Date) {
  require has_no_repeats(dues)
    and dues.has(bill)
    and payment.turn() == bill.turn
    and not bill.is_before(end)
  claim until_payday(open_part(dues, [payment]), end) == until_payday(dues, end)
  claim is_paid_down(
    from_payday(dues, end),
    from_payday(open_part(dues, [payment]), end),
    bill.day,
    cleared_by(payment, bill),
  )

  if dues.find(bill) is some(at) { one_turn_is_touched(dues, at, payment) }
}

// What's due by any day falls by what the payment clears, from its bill's day on.
proof fn the_bill_is_paid_down(dues: [Due], bill: Due, payment: Entry) {
  require has_no_repeats(dues) and dues.has(bill) and payment.turn() == bill.turn
  claim is_paid_down(dues, open_part(dues, [payment]), bill.day, cleared_by(payment, bill))

  if dues.find(bill) is some(at) { one_turn_is_touched(dues, at, payment) }
}

// What's due by any day is what's due before payday, plus what's due from then.
proof fn splits_at_payday(dues: [Due], end: Date) {
  claim every day: Date {
    due_by(dues, day) == due_by(until_payday(dues, end), day) + due_by(from_payday(dues, end), day)
  }

  if dues.size > 0 { splits_at_payday(dues[..dues.size - 1], end) }
}

// What's owed after a payment is the same list, but for the bill that it was for.
proof fn one_turn_is_touched(dues: [Due], at: Int, payment: Entry) {
  require has_no_repeats(dues) and 0 <= at < dues.size and payment.turn() == dues[at].turn
  claim dues == dues[..at] + [dues[at]] + dues[at + 1..]
  claim open_part(dues, [payment]) == dues[..at] + still_owed(dues[at], payment) + dues[at + 1..]

  others_are_untouched(dues[..at], payment)
  others_are_untouched(dues[at + 1..], payment)
  prove open_part([dues[at]], [payment]) == still_owed(dues[at], payment)
}

// A payment for none of these turns leaves them all as they were.
proof fn others_are_untouched(dues: [Due], payment: Entry) {
  require every due in dues { payment.turn() != due.turn }
  claim open_part(dues, [payment]) == dues

  if dues.size > 0 { others_are_untouched(dues[..dues.size - 1], payment) }
}

spec fn still_owed(bill: Due, payment: Entry) -> [Due] {
  if payment.settles(bill.turn) { return [] }
  [Due { ..bill, amount: max(0, bill.amount - payment.amount) }]
}

spec fn until_payday(dues: [Due], end: Date) -> [Due] { dues.filter(due => due.is_before(end)) }

spec fn from_payday(dues: [Due], end: Date) -> [Due] { dues.filter(due => not due.is_before(end)) }
