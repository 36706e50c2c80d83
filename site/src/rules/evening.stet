// Evens out the paychecks, by keeping for later what the days before payday have above the level.
part of plan

import ./cover { total_by }
import ./horizon { Goal, Horizon, Level }
import ./sharing { cost_to_fill }

// `bills` are all that are unpaid and under 400 days off.
pub data Evening { horizon: Horizon, level: Level, bills: List<Due> }

// Returns the plan as it is with the switch on.
pub fn Plan.evened(self, diary: Diary) -> Plan {
  bills = unpaid_bills(diary, shifted(@today, days_to_find_payday))
  horizon = Horizon {
    goals: @goals(expected_pay(diary, @today), bills),
    used: used_by_day(diary.entries.values(), @today, days_to_find_payday),
  }

  shared = @allowances.sum() + @kept
  level = horizon.level(shared) else return self
  evening = Evening { horizon, level, bills }
  kept = shared - cost_to_fill(@used, level.cents)
  if kept <= 0 { return Plan { ..self, evening } }
  Plan { ..self, allowances: @used.map(amount => max(0, level.cents - amount)), kept, evening }
}

// Whether a later payday would be missed even with nothing spent.
pub fn Plan.is_warned(self) -> Bool { @evening is some(evening) and evening.level.lacking > 0 }

// Returns the largest bill from the next payday until the one that the level has to last to.
pub fn Plan.bill_kept_for(self) -> Due? {
  (evening, payday) = (try @evening, try @payday)
  evening.bills
    .filter(due => due.amount > 0 and payday <= due.day < evening.level.until)
    .min_by(due => (0 - due.amount, due.day))
}

// Lists the bills that any money is held for, whether it's set aside or kept. Each bill's turns
// come oldest first, and one may be there twice.
pub fn Plan.bills_held_for(self) -> List<Due> {
  claim if @reserved_bills() returns reserved {
    every bill in reserved { result.has(bill) }
  }

  claim if @kept > 0 and @evening is some(evening) {
    every bill in evening.bills {
      bill.amount == 0 or bill.day >= evening.level.until or result.has(bill)
    }
  }

  if @kept > 0 and @evening is some(evening) {
    return @reserved_bills()
      + evening.bills.filter(due => due.amount > 0 and due.day < evening.level.until)
  }

  @reserved_bills()
}

fn Plan.goals(self, pay: [Due], bills: [Due]) -> List<Goal> {
  next = @payday else return []
  set_aside = @bills + @later_bills
  paydays = Set.of(pay.map(due => due.day)).keys().filter(day => day > next).sorted()
  paydays.map(payday => {
    eve = shifted(payday, -1)
    gain = total_by(pay, eve) - total_by(bills, eve) + total_by(set_aside, eve)
    Goal { payday, days: days_between(@today, payday), gain }
  })
}

// Returns what the level was before anything counted against today.
fn Evening.level_this_morning(self, money: Int) -> Int? {
  Horizon { ..@horizon, used: [0] + @horizon.used[1..] }.level(money)?.cents
}
