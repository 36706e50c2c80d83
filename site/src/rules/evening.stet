// Evens out the paychecks, by keeping for later what the days before payday have above the level.
part of plan

import ./cover { due_by, total_by }
import ./horizon { Goal, Horizon, Level }
import ./sharing { cost_to_fill, volume }

// All that evening needs to know from a diary, about the 400 days from today.
pub data Ahead { pay: List<Due>, bills: List<Due>, used: List<Int> }

// `bills` are all that are unpaid and under 400 days off.
pub data Evening { horizon: Horizon, level: Level, bills: List<Due> }

pub fn look_ahead(diary: Diary, today: Date) -> Ahead {
  spec entries = diary.entries.values()
  claim result.pay == expected_pay(diary, today)
  claim result.used.size == 400 and is_charged(result.used, entries, today)
  claim has_no_repeats(result.bills)
  claim every bill: Due {
    result.bills.has(bill)
      == (is_owed(bill, diary.bills, entries) and days_between(today, bill.day) < 400)
  }

  Ahead {
    pay: expected_pay(diary, today),
    bills: unpaid_bills(diary, shifted(today, days_to_find_payday)),
    used: used_by_day(diary.entries.values(), today, days_to_find_payday),
  }
}

// Returns the plan as it is with the switch on.
pub fn Plan.evened(self, ahead: Ahead) -> Plan {
  require @evening is none
  spec shared = @allowances.sum()

  // No day gets more than it had, and nothing else changes, such as what's set aside.
  claim result.days() == @days()
    and every i in 0..@days() { result.allowances[i] <= @allowances[i] }
  claim result.has_basis_of(self)

  // The level is the highest that reaches every later payday, if there's one.
  claim (result.evening is not none) == any pay in ahead.pay { @is_later_payday(pay.day) }
  claim if result.evening is some(evening) {
    evening.bills == ahead.bills
      and evening.horizon.used == ahead.used
      and @has_goals(evening.horizon.goals, ahead)
      and evening.horizon.has_level(shared, evening.level)
  }

  // The days are topped up to just the level if that costs less than they share.
  claim if result.evening is some(evening) and volume(@used, evening.level.cents) < shared {
    result.allowances == @used.map(amount => max(0, evening.level.cents - amount))
  } else {
    result.allowances == @allowances and result.kept == 0
  }

  horizon = Horizon { goals: @goals(ahead), used: ahead.used }
  level = horizon.level(@allowances.sum()) else return self
  evening = Evening { horizon, level, bills: ahead.bills }
  kept = @allowances.sum() - cost_to_fill(@used, level.cents)
  if kept <= 0 { return Plan { ..self, evening } }

  // This is why no day gets more than it had.
  proof a_cheaper_level_is_lower(self, level.cents)
  Plan { ..self, allowances: @used.map(amount => max(0, level.cents - amount)), kept, evening }
}

// Whether a later payday would be missed even with nothing spent.
pub fn Plan.is_warned(self) -> Bool { @evening is some(evening) and evening.level.lacking > 0 }

// Returns the largest bill from the next payday until the one that the level has to last to.
pub fn Plan.bill_kept_for(self) -> Due? {
  (evening, payday) = (try @evening, try @payday)
  evening.bills
    .filter(due => due.amount > 0 and payday <= due.day < evening.level.until)
    .min_by(due => (0 - due.amount, due.day))
}

// Lists the bills that any money is held for, whether it's set aside or kept. Each bill's turns
// come oldest first, and one may be there twice.
pub fn Plan.bills_held_for(self) -> List<Due> {
  claim if @reserved_bills() returns reserved {
    every bill in reserved { result.has(bill) }
  }

  claim if @kept > 0 and @evening is some(evening) {
    every bill in evening.bills {
      bill.amount == 0 or bill.day >= evening.level.until or result.has(bill)
    }
  }

  if @kept > 0 and @evening is some(evening) {
    return @reserved_bills()
      + evening.bills.filter(due => due.amount > 0 and due.day < evening.level.until)
  }

  @reserved_bills()
}

fn Plan.goals(self, ahead: Ahead) -> List<Goal> {
  claim @has_goals(result, ahead)
  claim result.map(goal => goal.payday) == later_paydays(ahead.pay, @payday)

  set_aside = @bills + @later_bills
  later_paydays(ahead.pay, @payday).map(payday => {
    eve = shifted(payday, -1)
    gain = total_by(ahead.pay, eve) - total_by(ahead.bills, eve) + total_by(set_aside, eve)
    Goal { payday, days: days_between(@today, payday), gain }
  })
}

fn later_paydays(pay: [Due], next: Date?) -> List<Date> {
  claim every day: Date {
    result.has(day) == (next is some(first) and day > first and any due in pay { due.day == day })
  }

  claim every later in 0..result.size {
    every earlier in 0..later { result[earlier] <= result[later] }
  }

  first = next else return []
  Set.of(pay.map(due => due.day)).keys().filter(day => day > first).sorted()
}

// Returns what the level was before anything counted against today.
fn Evening.level_this_morning(self, money: Int) -> Int? {
  Horizon { ..@horizon, used: [0] + @horizon.used[1..] }.level(money)?.cents
}

// There's a goal for every later payday, soonest first, and for no other day.
spec fn Plan.has_goals(self, goals: [Goal], ahead: Ahead) -> Bool {
  opaque
  (every pay in ahead.pay {
    not @is_later_payday(pay.day) or any goal in goals { goal.payday == pay.day }
  })
    and (every goal in goals {
      @is_later_payday(goal.payday) and any pay in ahead.pay { pay.day == goal.payday }
    })
    and (every later in 0..goals.size {
      every earlier in 0..later { goals[earlier].payday <= goals[later].payday }
    })
    and every goal in goals {
      goal.days == days_between(@today, goal.payday)
        and goal.payday.plus_days(-1) is some(eve)
        and goal.gain == due_by(ahead.pay, eve) - @unreserved_by(ahead.bills, eve)
    }
}

spec fn Plan.is_later_payday(self, day: Date) -> Bool { @payday is some(next) and day > next }

spec fn Plan.unreserved_by(self, bills: [Due], day: Date) -> Int {
  due_by(bills, day) - due_by(@bills, day) - due_by(@later_bills, day)
}

spec fn Plan.has_basis_of(self, other: Plan) -> Bool {
  @today == other.today
    and @payday == other.payday
    and @money_left == other.money_left
    and @bills == other.bills
    and @later_bills == other.later_bills
    and @unpaid == other.unpaid
    and @used == other.used
    and @shortfall == other.shortfall
}

// If any day had less than the level, none could have had more, since the plan is even.
proof fn a_cheaper_level_is_lower(plan: Plan, level: Int) {
  require volume(plan.used, level) < plan.allowances.sum()
  claim every i in 0..plan.used.size { level - plan.used[i] <= plan.allowances[i] }

  prove every i in 0..plan.used.size {
    if level - plan.used[i] > plan.allowances[i] {
      every count in 0..=plan.used.size {
        plan.allowances[..count].sum() <= volume(plan.used[..count], level)
      }
    }
  }
}
