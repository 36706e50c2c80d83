// Works out where all the money that's left goes, from today until payday.
import time { Date, days_between }
import ./cover { is_part_of, just_covers, keeps_pace, uncovered }
import ./diary { Diary }
import ./entry { Entry }
import ./regular {
  Due, calendar, has_no_repeats, is_owed, open_part, open_turns, open_turns_are_listed, total,
}
import ./schedule { shifted }
import ./sharing { share_out, slice_of }

part evening
part paying
part paying_facts
part paying_owed
part paying_shares

const days_without_payday = 30
const days_to_find_payday = 400

// Looking a month past payday takes in every monthly bill.
const days_past_payday = 31

pub type Plan {
  pub readonly today: Date,
  pub readonly payday: Date?,
  pub readonly money_left: Int,
  // These are the unpaid bills that are due before payday, or overdue.
  pub readonly bills: List<Due>,
  // These are the parts of later bills that the expected pay won't cover.
  pub readonly later_bills: List<Due>,
  // These are all the bills that were weighed, whether they're reserved or not.
  unpaid: List<Due>,
  // These two have an item for each day before payday, beginning with today.
  pub readonly used: List<Int>,
  pub readonly allowances: List<Int>,
  pub readonly shortfall: Int,
  // This is held back from the days, to last through the later paydays.
  pub readonly kept: Int = 0,
  // It's none while the switch is off, or if there's no later payday.
  pub readonly evening: Evening? = none,
}
  // The allowances, the reserved bills and what's kept add up to the money left, apart from the
  // shortfall.
  claim @allowances.sum()
      + @bills.sum(due => due.amount)
      + @later_bills.sum(due => due.amount)
      + @kept
      - @shortfall
    == @money_left
  claim @allowances.size == @used.size and @used.size > 0
  claim @shortfall >= 0 and every allowance in @allowances { allowance >= 0 }
  // Nobody is told to spend a cent while the bills can't be met.
  claim @shortfall == 0 or @allowances.sum() == 0
  claim @kept == 0 or (@kept > 0 and @shortfall == 0 and @evening is not none)
  // Counting what it has used, a day that's given anything is at most a cent above any other.
  claim every i in 0..@used.size {
    every j in 0..@used.size {
      @allowances[i] == 0 or @used[i] + @allowances[i] <= @used[j] + @allowances[j] + 1
    }
  }
  // Money is set aside only for a bill that's unpaid.
  claim every bill in @bills { @unpaid.has(bill) }
  claim every part in @later_bills {
    any bill in @unpaid { is_part_of(part, bill) }
  }

// All that a plan needs to know from a diary. `end` is the first day that it doesn't cover.
data Facts {
  today: Date,
  end: Date,
  money_left: Int,
  pay: List<Due>,
  unpaid: List<Due>,
  used: List<Int>,
}

pub fn Plan.new(diary: Diary, today: Date) -> Plan {
  spec entries = diary.entries.values()
  claim result.money_left == diary.money_left()

  // Each day has used just what the diary's entries count against it.
  claim is_charged(result.used, entries, today)

  // Every unpaid bill that's due before payday, however overdue, is reserved for all that's owed.
  claim every bill: Due {
    if is_owed(bill, diary.bills, entries) and days_between(today, bill.day) < result.days() {
      result.bills.has(bill)
    }
  }

  // None is there twice, and nothing else is, such as one that has been paid.
  claim has_no_repeats(result.bills)
  claim every bill in result.bills {
    is_owed(bill, diary.bills, entries) and days_between(today, bill.day) < result.days()
  }

  // Every unpaid bill in the 31 days from payday is weighed too. What's set aside for those is just
  // enough, with the expected pay, to meet each on its day.
  claim every bill: Due {
    result.unpaid.has(bill)
      == (is_owed(bill, diary.bills, entries)
        and days_between(today, bill.day) < result.days() + 31)
  }

  claim if expected_pay(diary, today) returns pay {
    later = result.unpaid.filter(bill => days_between(today, bill.day) >= result.days())
    just_covers(result.later_bills, later, pay)
  }

  // The plan runs up to payday, which is the first day after today on which pay is still to come.
  claim result.today == today
  claim result.days() == if result.payday is some(day) { days_between(today, day) } else { 30 }
  claim if result.payday is some(day) {
    any pay: Due { is_owed(pay, diary.paydays, entries) and pay.day == day }
  }

  claim every pay: Due {
    if is_owed(pay, diary.paydays, entries) and 0 < days_between(today, pay.day) < 400 {
      result.payday is some(day) and day <= pay.day
    }
  }

  // It's evened just when the switch is on, which never gives a day more.
  claim if gather(diary, today) returns facts and divide(facts) returns plain {
    if diary.is_evened {
      result == plain.evened(look_ahead(diary, today))
    } else {
      result == plain and result.kept == 0
    }
  }

  facts = gather(diary, today)
  proof filter_same(
    facts.unpaid,
    due => not due.is_before(facts.end),
    due => days_between(today, due.day) >= facts.used.size,
  )
  plan = divide(facts)
  spec later = facts.unpaid.filter(bill => days_between(today, bill.day) >= facts.used.size)
  prove just_covers(plan.later_bills, later, facts.pay)
  if not diary.is_evened { return plan }
  evened = plan.evened(look_ahead(diary, today))

  // Evening leaves the bills alone, so what's known of them still holds.
  prove evened.today == today and evened.payday == plan.payday
  prove evened.later_bills == plan.later_bills and evened.unpaid == facts.unpaid
  prove evened.unpaid.filter(bill => days_between(today, bill.day) >= evened.days()) == later
  evened
}

// These are the figures that the page shows side by side.
pub proof fn receipt_adds_up(plan: Plan) {
  claim if plan.left_after_today() returns later and plan.reserved() returns reserved {
    plan.left_today() + later + reserved + plan.kept - plan.shortfall == plan.money_left
  }
}

pub fn Plan.left_today(self) -> Int { @allowances[0] }

pub fn Plan.left_after_today(self) -> Int { @allowances[1..].sum() }

pub fn Plan.reserved(self) -> Int { total(@bills) + total(@later_bills) }

// Lists the bills that have any money set aside, each with all that's still owed on it. A bill is
// listed for each of its open turns, oldest first, up to the last that has money.
pub fn Plan.reserved_bills(self) -> List<Due> {
  claim every bill in @bills { bill.amount == 0 or result.has(bill) }
  claim every part in @later_bills {
    any bill in result { is_part_of(part, bill) }
  }

  claim every bill in result { @unpaid.has(bill) }

  parts = (@bills + @later_bills).filter(part => part.amount > 0)
  @unpaid.filter(
    due => due.amount > 0 and parts.any(part => part.turn.id == due.turn.id and part.day >= due.day)
  )
}

pub fn Plan.days(self) -> Int { @allowances.size }

// Returns how far today's spending has gone past the share that it would have had.
pub fn Plan.overspent(self) -> Int {
  if @left_today() > 0 { return 0 }
  this_morning = max(0, @money_left - @reserved() + @used[0])
  share = share_out(this_morning, [0] + @used[1..])[0]
  level = @evening?.level_this_morning(this_morning) else return @used[0] - share
  @used[0] - min(share, level)
}

// Lists the pay that should have come by now. It isn't money until it has been confirmed.
pub fn awaited_pay(diary: Diary, today: Date) -> List<Due> {
  unreceived_pay(diary, shifted(today, 1)).sorted_by(due => due.day)
}

fn gather(diary: Diary, today: Date) -> Facts {
  spec entries = diary.entries.values()
  claim has_no_repeats(result.unpaid)
  claim every bill in result.unpaid {
    is_owed(bill, diary.bills, entries) and days_between(result.end, bill.day) < 31
  }

  claim every bill: Due {
    if is_owed(bill, diary.bills, entries) and days_between(result.end, bill.day) < 31 {
      result.unpaid.has(bill)
    }
  }

  claim result.pay == expected_pay(diary, today)
  claim result.used.size == days_between(today, result.end)
  claim is_charged(result.used, entries, today)
  claim if first_day(result.pay) is some(day) { result.end == day } else { result.used.size == 30 }

  pay = expected_pay(diary, today)
  end = first_day(pay) else shifted(today, days_without_payday)
  Facts {
    today,
    end,
    money_left: diary.money_left(),
    pay,
    unpaid: unpaid_bills(diary, shifted(end, days_past_payday)),
    used: used_by_day(diary.entries.values(), today, days_between(today, end)),
  }
}

fn divide(facts: Facts) -> Plan {
  claim result.bills == facts.unpaid.filter(due => due.is_before(facts.end))
  claim result.unpaid == facts.unpaid and result.used == facts.used
  claim just_covers(
    result.later_bills,
    facts.unpaid.filter(due => not due.is_before(facts.end)),
    facts.pay,
  )
  claim keeps_pace(
    result.later_bills,
    facts.unpaid.filter(due => not due.is_before(facts.end)),
    facts.pay,
  )
  claim result.evening is none and result.today == facts.today
  claim if has_no_repeats(facts.unpaid) { has_no_repeats(result.bills) }
  claim result.payday == first_day(facts.pay) and result.days() == facts.used.size

  bills = facts.unpaid.filter(due => due.is_before(facts.end))
  later_bills = uncovered(facts.unpaid.filter(due => not due.is_before(facts.end)), facts.pay)
  free = facts.money_left - total(bills) - total(later_bills)
  Plan {
    today: facts.today,
    payday: first_day(facts.pay),
    money_left: facts.money_left,
    bills,
    later_bills,
    unpaid: facts.unpaid,
    used: facts.used,
    allowances: share_out(max(0, free), facts.used),
    shortfall: max(0, 0 - free),
  }
}

fn first_day(dues: [Due]) -> Date? {
  claim every due in dues { result is some(day) and day <= due.day }
  claim if result is some(day) {
    any due in dues { due.day == day }
  }

  dues.map(due => due.day).min()
}

pub fn expected_pay(diary: Diary, today: Date) -> List<Due> {
  spec entries = diary.entries.values()
  claim every pay in result { is_owed(pay, diary.paydays, entries) and pay.day > today }
  claim has_no_repeats(result) and every pay in result { days_between(today, pay.day) < 400 }
  claim every pay: Due {
    if is_owed(pay, diary.paydays, entries) and 0 < days_between(today, pay.day) < 400 {
      result.has(pay)
    }
  }

  unreceived_pay(diary, shifted(today, days_to_find_payday)).filter(due => due.day > today)
}

fn unreceived_pay(diary: Diary, end: Date) -> List<Due> {
  claim result == open_part(calendar(diary.paydays, end), diary.entries.values())
  claim has_no_repeats(result)

  proof open_turns_are_listed(calendar(diary.paydays, end), diary.entries.values())
  open_turns(diary.paydays, diary.entries.values(), end)
}

pub fn unpaid_bills(diary: Diary, end: Date) -> List<Due> {
  claim result == open_part(calendar(diary.bills, end), diary.entries.values())
  claim has_no_repeats(result)

  proof open_turns_are_listed(calendar(diary.bills, end), diary.entries.values())
  open_turns(diary.bills, diary.entries.values(), end)
}

// Each purchase visits only its own days, so a year of days is quick even in an old diary.
fn used_by_day(entries: [Entry], today: Date, days: Int) -> List<Int> {
  require today.plus_days(days) is not none
  claim result == charges(entries, today, days) and result.size == days
  claim is_charged(result, entries, today)

  var used = List.filled(days, 0)
  for at, entry in entries {
    invariant every i in 0..days { used[i] == charged(entries[..at], today, i) }

    :purchase(spread) = entry.kind else continue
    start = days_between(today, entry.day)
    for day in max(0, start)..min(days, start + spread) {
      invariant every i in 0..days {
        used[i]
          == charged(entries[..at], today, i) + (if i < day { charge(entry, today, i) } else { 0 })
      }

      used[day] += slice_of(entry.amount, spread, day - start)
    }
  }

  used
}

spec fn is_charged(used: [Int], entries: [Entry], today: Date) -> Bool {
  opaque
  every index in 0..used.size {
    today.plus_days(index) is some(day)
      and used[index] == entries.sum(entry => entry.counted_on(day))
  }
}

// This is used_by_day for the proofs, whose numbers have no limit.
spec fn charges(entries: [Entry], today: Date, days: Int) -> [Int] {
  range_list(0, days).map(index => charged(entries, today, index))
}

spec fn charged(entries: [Entry], today: Date, index: Int) -> Int {
  entries.sum(entry => charge(entry, today, index))
}

spec fn charge(entry: Entry, today: Date, index: Int) -> Int {
  if today.plus_days(index) is some(day) { entry.counted_on(day) } else { 0 }
}
