// Looks at the stretches between the coming paydays, so that a lean one is no surprise.
import time { Date }
import ./diary { Diary }
import ./plan { expected_pay, unpaid_bills }
import ./regular { total }

const stretches_shown = 4

pub data Stretch { key start: Date, days: Int, pay: Int, bills: Int }

// This leaves out whatever is carried over from one stretch to the next.
pub fn Stretch.per_day(self) -> Int { max(0, @pay - @bills) / @days }

pub fn outlook(diary: Diary, today: Date) -> List<Stretch> {
  pay = expected_pay(diary, today)
  paydays = pay.map(due => due.day).sorted()
  var stretches = List<Stretch>()
  for i in 1..paydays.size {
    (start, end) = (paydays[i - 1], paydays[i])
    if start == end { continue }
    stretches.push(Stretch {
      start,
      days: time.days_between(start, end),
      pay: total(pay.filter(due => due.day == start)),
      bills: total(unpaid_bills(diary, end).filter(due => due.day >= start)),
    })

    if stretches.size == stretches_shown { break }
  }

  stretches
}
