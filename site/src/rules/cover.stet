// Finds what the expected pay won't cover. Without this, a small wage on Friday would free the
// money that's needed for Monday's rent.
import time { Date }
import ./regular { Due }

// Returns the parts of the bills that have to come from money that's set aside now.
pub fn uncovered(bills: [Due], pay: [Due]) -> List<Due> {
  claim every part in result {
    any bill in bills { is_part_of(part, bill) }
  }

  claim just_covers(result, bills, pay)
  claim keeps_pace(result, bills, pay)

  in_order = bills.sorted_by(due => due.day)
  prove every day: Date { due_by(in_order, day) == due_by(bills, day) }

  var parts = List<Due>(), pay_spent = 0
  for at, bill in in_order {
    invariant parts.sum(part => part.amount) + pay_spent == in_order[..at].sum(due => due.amount)
    invariant at == in_order.size or pay_spent <= due_by(pay, in_order[at].day)
    invariant at == in_order.size or every part in parts { part.day <= in_order[at].day }
    invariant just_covers(parts, in_order[..at], pay)
    invariant keeps_pace(parts, in_order[..at], pay)

    pay_left = total_by(pay, bill.day) - pay_spent
    covered = min(bill.amount, pay_left)
    proof covers_one_more(parts, in_order[..at], pay, bill, Due {
      ..bill,
      amount: bill.amount - covered,
    })

    pay_spent += covered
    if covered < bill.amount { parts.push(Due { ..bill, amount: bill.amount - covered }) }
  }

  parts
}

pub spec fn is_part_of(part: Due, bill: Due) -> Bool {
  part.turn == bill.turn and part.day == bill.day and 0 < part.amount <= bill.amount
}

// How far the bills have run ahead of the pay by the end of a day.
pub spec fn gap(bills: [Due], pay: [Due], day: Date) -> Int {
  due_by(bills, day) - due_by(pay, day)
}

pub spec fn due_by(dues: [Due], day: Date) -> Int {
  dues.sum(due => if due.day <= day { due.amount } else { 0 })
}

// The parts fill the gap on every day, with nothing to spare on the last one's. No part is needed
// before its own day.
pub spec fn just_covers(parts: [Due], bills: [Due], pay: [Due]) -> Bool {
  opaque
  set_aside = parts.sum(part => part.amount)
  is_enough = every day: Date { gap(bills, pay, day) <= set_aside }
  is_needed = if parts.last() is some(last) {
    set_aside <= gap(bills, pay, last.day) and every part in parts { part.day <= last.day }
  } else {
    true
  }

  is_enough and is_needed and every part in parts {
    every day: Date {
      day >= part.day or gap(bills, pay, day) <= set_aside - part.amount
    }
  }
}

// By each day, the parts that have come due fill the gap, and on a part's own day they just fill
// it.
pub spec fn keeps_pace(parts: [Due], bills: [Due], pay: [Due]) -> Bool {
  opaque
  (every day: Date { gap(bills, pay, day) <= due_by(parts, day) })
    and every part in parts { due_by(parts, part.day) <= gap(bills, pay, part.day) }
}

// Paying no more than a bill's part takes just that off what's set aside, as of the bill's day.
pub proof fn paying_a_part_moves_no_other(
  parts: [Due],
  parts_after: [Due],
  bills: [Due],
  bills_after: [Due],
  pay: [Due],
  due_on: Date,
  cleared: Int,
) {
  require keeps_pace(parts, bills, pay) and keeps_pace(parts_after, bills_after, pay)
  require cleared >= 0 and is_paid_down(bills, bills_after, due_on, cleared)
  require cleared == 0 or any part in parts { part.day == due_on and cleared <= part.amount }
  claim is_paid_down(parts, parts_after, due_on, cleared)

  // By any day, the parts come to the highest gap so far.
  prove every day: Date { is_highest_gap(parts, bills, pay, day) } by {
    fills_highest_gap(parts, bills, pay, day)
  }

  // So they do after the payment, which lowers every gap from its bill's day.
  prove every day: Date { is_highest_gap(parts_after, bills_after, pay, day) } by {
    fills_highest_gap(parts_after, bills_after, pay, day)
  }

  prove every day: Date {
    every earlier: Date {
      if earlier < due_on <= day { due_by(parts, earlier) + cleared <= due_by(parts, day) }
    }
  }
}

spec fn is_highest_gap(parts: [Due], bills: [Due], pay: [Due], day: Date) -> Bool {
  (every earlier: Date {
    earlier > day or gap(bills, pay, earlier) <= due_by(parts, day)
  })
    and due_by(parts, day) >= 0
    and (due_by(parts, day) == 0 or any part in parts {
      part.day <= day and gap(bills, pay, part.day) == due_by(parts, day)
    })
}

proof fn fills_highest_gap(parts: [Due], bills: [Due], pay: [Due], day: Date) {
  require keeps_pace(parts, bills, pay)
  claim is_highest_gap(parts, bills, pay, day)

  if parts.filter(part => part.day <= day).max_by(part => part.day) is some(last) {
    prove due_by(parts, day) == due_by(parts, last.day)
  }
}

// Paying toward a bill frees its own part first, and never more than was paid.
pub proof fn paying_frees_its_part(
  parts: [Due],
  parts_after: [Due],
  bills: [Due],
  bills_after: [Due],
  pay: [Due],
  due_on: Date,
  cleared: Int,
) {
  spec freed = parts.sum(part => part.amount) - parts_after.sum(part => part.amount)

  require just_covers(parts, bills, pay) and just_covers(parts_after, bills_after, pay)
  require cleared >= 0 and is_paid_down(bills, bills_after, due_on, cleared)

  claim 0 <= freed <= cleared
  claim every part in parts { part.day != due_on or freed >= min(cleared, part.amount) }
}

pub spec fn is_paid_down(bills: [Due], bills_after: [Due], due_on: Date, cleared: Int) -> Bool {
  every day: Date {
    due_by(bills_after, day) == due_by(bills, day) - (if due_on <= day { cleared } else { 0 })
  }
}

pub fn total_by(dues: [Due], day: Date) -> Int {
  claim result == due_by(dues, day)

  dues.sum(due => if due.day <= day { due.amount } else { 0 })
}

proof fn covers_one_more(parts: [Due], bills: [Due], pay: [Due], bill: Due, part: Due) {
  require just_covers(parts, bills, pay)
  require every due in bills { due.day <= bill.day }
  require every due in parts { due.day <= bill.day }
  require part.day == bill.day
  require part.amount == max(
    0,
    bills.sum(due => due.amount)
      + bill.amount
      - due_by(pay, bill.day)
      - parts.sum(due => due.amount),
  )
  claim just_covers(if part.amount > 0 { parts + [part] } else { parts }, bills + [bill], pay)
  claim if keeps_pace(parts, bills, pay) {
    keeps_pace(if part.amount > 0 { parts + [part] } else { parts }, bills + [bill], pay)
  }

  prove every day: Date {
    if day < bill.day { gap(bills + [bill], pay, day) == gap(bills, pay, day) }
  }

  prove every day: Date { gap(bills + [bill], pay, day) >= gap(bills, pay, day) }
  prove every day: Date {
    if day >= bill.day {
      due_by(bills + [bill], day) == bills.sum(due => due.amount) + bill.amount
    }
  }
}
