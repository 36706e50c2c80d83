// Looks at the stretches between the coming paydays, so that a lean one is no surprise.
import time { Date }
import ./diary { Diary }
import ./plan { Plan, expected_pay, unpaid_bills }
import ./regular { total }
import ./sharing { cost_to_fill }

const stretches_shown = 4

pub type Prospect = per_day(Int) | short(Int)

pub data Stretch { key start: Date, days: Int, pay: Int, bills: Int, prospect: Prospect }

pub fn outlook(diary: Diary, today: Date) -> List<Stretch> {
  pay = expected_pay(diary, today)
  paydays = pay.map(due => due.day).sorted()
  evened = if diary.is_evened { evened_prospects(Plan(diary, today)) } else { none }
  var stretches = List<Stretch>()
  for i in 1..paydays.size {
    (start, end) = (paydays[i - 1], paydays[i])
    if start == end { continue }
    days = time.days_between(start, end)
    paid = total(pay.filter(due => due.day == start))
    bills = total(unpaid_bills(diary, end).filter(due => due.day >= start))
    prospect = if evened is some(all) { all[stretches.size] } else { by_itself(paid - bills, days) }
    stretches.push(Stretch { start, days, pay: paid, bills, prospect })
    if stretches.size == stretches_shown { break }
  }

  stretches
}

// This leaves out whatever is carried over from one stretch to the next.
fn by_itself(money: Int, days: Int) -> Prospect {
  if money < 0 { :short(0 - money) } else { :per_day(money / days) }
}

// Each stretch is evened as the days before the next payday are, from what the earlier ones leave.
fn evened_prospects(plan: Plan) -> List<Prospect>? {
  var ahead = (try plan.evening).horizon.after(plan.days())
  var left = plan.kept - plan.shortfall, prospects = List<Prospect>()
  while prospects.size < stretches_shown and ahead.level(left) is some(level) {
    end = copy ahead.goals[0]
    money = left + end.gain

    // A shortfall may be for bills that come after this stretch, and those don't make it short.
    lacking = 0 - money - total(plan.later_bills.filter(part => part.day >= end.payday))
    prospects.push(if lacking > 0 { :short(lacking) } else { :per_day(level.cents) })

    // Its days spend all that they have, odd cents too, unless a later payday needs some kept.
    for_later = ahead.without_first_goal().level(left) else break
    left -= min(max(0, money), cost_to_fill(ahead.used[..end.days], for_later.cents))
    ahead = ahead.after(end.days)
  }

  prospects
}
