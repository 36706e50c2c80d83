import ./helpers { first_pay, march, purchase, rent_payment, simple_diary, terms }
import ./schedule { Rhythm }

fn listed(dues: [Due]) -> List<Text> { dues.map(due => "{due.name} {due.amount} {due.day}") }

test "what the bills leave is spread over the days before payday" {
  plan = Plan(simple_diary(), march(1))
  expect plan.payday == march(11)
  expect listed(plan.bills) == ["Rent 50000 2027-03-05"] and plan.later_bills.is_empty()
  expect plan.allowances == List.filled(10, 30_00)
}

test "a purchase within today's allowance leaves the other days alone" {
  var diary = simple_diary()
  diary.apply(:record(purchase("coffee", 4_50, march(1))))
  expect Plan(diary, march(1)).allowances == [25_50] + List.filled(9, 30_00)
  expect Plan(diary, march(2)).allowances == List.filled(3, 32_84) + List.filled(6, 32_83)
}

test "going over is made up by the days that are left" {
  var diary = simple_diary()
  diary.apply(:record(purchase("shoes", 48_00, march(1))))
  plan = Plan(diary, march(1))
  expect plan.allowances == [0] + List.filled(9, 28_00)
  expect plan.overspent() == 18_00
}

test "a grocery run can count across a week" {
  var diary = simple_diary()
  diary.apply(:record(purchase("groceries", 70_00, march(1), days: 7)))
  expect Plan(diary, march(1)).allowances == List.filled(7, 20_00) + List.filled(3, 30_00)
  expect Plan(diary, march(6)).allowances == [40_00, 40_00, 50_00, 50_00, 50_00]
}

test "counting a purchase past payday doesn't lend money that's gone" {
  var diary = simple_diary()
  diary.apply(:record(purchase("groceries", 70_00, march(9), days: 7)))
  expect Plan(diary, march(9)).allowances == [115_00, 115_00]
}

test "a shortfall leaves nothing to spend" {
  plan = Plan(simple_diary(balance: 499_99), march(1))
  expect plan.shortfall == 1 and plan.allowances.sum() == 0
  expect Plan(simple_diary(balance: -20_00), march(1)).shortfall == 520_00
}

test "a bill that costs more than was reserved takes only the difference" {
  var diary = simple_diary()
  diary.apply(:record(rent_payment(510_00)))
  expect Plan(diary, march(1)).allowances == List.filled(10, 29_00)
}

test "every turn before payday is reserved, and one on payday is left to that pay" {
  var diary = simple_diary()
  diary.apply(:add(:bill, terms("Bus", 10_00, march(-3), rhythm: :weekly)))
  expect listed(Plan(diary, march(1)).bills[1..]) == ["Bus 1000 2027-02-25", "Bus 1000 2027-03-04"]
}

test "a small wage doesn't free the money for the rent that follows it" {
  var diary = simple_diary()
  diary.apply(:add(:payday, terms("Tips", 50_00, march(3), rhythm: :once)))
  plan = Plan(diary, march(1))
  expect plan.payday == march(3)
  expect listed(plan.later_bills) == ["Rent 45000 2027-03-05"]
  expect plan.allowances == [175_00, 175_00]
}

test "pay isn't counted until it's confirmed" {
  var diary = simple_diary()
  expect awaited_pay(diary, march(10)).is_empty()
  expect listed(awaited_pay(diary, march(11))) == ["Paycheck 100000 2027-03-11"]
  expect Plan(diary, march(11)).allowances.sum() == 300_00

  diary.apply(:record(Entry { day: march(11), note: "", amount: 1100_00, kind: :pay(first_pay) }))
  expect awaited_pay(diary, march(11)).is_empty()
  expect Plan(diary, march(11)).allowances == List.filled(14, 100_00)
}

test "pay that comes early has to last until the payday after" {
  var diary = simple_diary()
  diary.apply(:record(Entry { day: march(10), note: "", amount: 1200_00, kind: :pay(first_pay) }))
  expect Plan(diary, march(10)).allowances == List.filled(15, 100_00)
}

test "with no payday, the money is spread over 30 days" {
  plan = Plan(Diary(300_00, march(1)), march(1))
  expect plan.payday is none and plan.allowances == List.filled(30, 10_00)
}

test "paying a later bill early charges only the part that wasn't reserved" {
  var diary = simple_diary()
  diary.apply(:add(:payday, terms("Tips", 50_00, march(3), rhythm: :once)))
  diary.apply(:record(rent_payment(450_00, settles: false)))
  expect Plan(diary, march(1)).allowances == [175_00, 175_00]
  diary.apply(:record(rent_payment(50_00)))
  expect Plan(diary, march(1)).allowances == [150_00, 150_00]
}

type DayOfMarch = Int where -10 <= it <= 30
data Item { is_pay: Bool, dollars: u8, first_day: DayOfMarch, is_weekly: Bool }

fn Item.falls_on(self, day: Int) -> Bool {
  day >= @first_day and (day - @first_day) % (if @is_weekly { 7 } else { 14 }) == 0
}

// This lives through the days one by one, and shares no code with the plan.
fn lowest_balance(start: Int, items: [Item], last_day: Int) -> Int {
  var balance = start, lowest = start
  for day in -10..=last_day {
    for item in items {
      if not item.falls_on(day) { continue }
      if not item.is_pay { balance -= Int(item.dollars) * 100 }
      if item.is_pay and day > 1 { balance += Int(item.dollars) * 100 }
    }

    lowest = min(lowest, balance)
  }

  lowest
}

test "the allowances are the most that can be spent with no bill bouncing" (
  balance: u16,
  items: List<Item>,
) {
  var diary = Diary(Int(balance), march(1))
  for item in items {
    rhythm: Rhythm = if item.is_weekly { :weekly } else { :fortnightly }
    agreed = terms("Item", Int(item.dollars) * 100, march(item.first_day), rhythm: rhythm)
    diary.apply(:add(if item.is_pay { :payday } else { :bill }, agreed))
  }

  plan = Plan(diary, march(1))
  payday = List
      .filled_by(29, i => i + 2)
      .first_where(day => items.any(item => item.is_pay and item.falls_on(day)))
    else 31
  expect plan.days() == payday - 1
  expect plan.allowances.sum() - plan.shortfall == lowest_balance(balance, items, payday + 30)
}
