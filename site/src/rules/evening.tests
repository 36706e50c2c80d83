import ./helpers { date, evened_diary, first_pay, march, purchase, rent_payment, terms }

// These are what's left today, what's set aside, what's kept and the money left.
fn amounts(diary: Diary, day: Int = 1) -> (Int, Int, Int, Int) {
  plan = Plan(diary, march(day))
  (plan.left_today(), plan.reserved(), plan.kept, plan.money_left)
}

fn named(diary: Diary) -> Text {
  bill = Plan(diary, march(1)).bill_kept_for() else return "nothing"
  "{bill.name} {bill.day}"
}

test "the days get the level, and the rest is kept until the lean stretch ends" {
  plan = Plan(evened_diary(), march(1))
  expect plan.allowances == List.filled(10, 35_41) and plan.kept == 445_90
  expect plan.evening?.level == Level { cents: 35_41, until: march(25) }
}

test "switched off, the plan keeps nothing" {
  var diary = evened_diary()
  diary.apply(:set_evened(false))
  expect amounts(diary) == (80_00, 0, 0, 800_00)
  expect Plan(diary, march(1)).evened(look_ahead(diary, march(1))).kept == 445_90
}

test "going over is measured from this morning's level" {
  var diary = evened_diary()
  diary.apply(:record(purchase("shoes", 60_00, march(1))))
  expect amounts(diary) == (0, 0, 430_94, 740_00)
  expect Plan(diary, march(1)).overspent() == 24_59
}

test "with evening on, going over is just what a purchase passes today's number by" (
  dollars: u8,
  cents: u8,
  rent: u8,
) {
  var diary = evened_diary(balance: each(100_00, 800_00), rent: Int(rent) * 10_00)
  (before, price) = (Plan(diary, march(1)), Int(dollars) * 100 + cents)
  diary.apply(:record(purchase("shoes", price, march(1))))
  expect Plan(diary, march(1)).overspent() == max(0, price - before.left_today())
}

test "slices that fall after payday count toward those days' level" {
  var diary = evened_diary()
  diary.apply(:record(purchase("groceries", 140_00, march(1), days: 14)))
  expect amounts(diary) == (25_41, 0, 405_90, 660_00)
}

test "future pay is never borrowed" {
  expect amounts(evened_diary(balance: 100_00)) == (6_25, 0, 37_50, 100_00)
  expect amounts(evened_diary(balance: 100_01, rent: 100_00)) == (10_01, 0, 0, 100_01)
}

test "pay that's overdue doesn't count until it's confirmed" {
  var diary = evened_diary(balance: 1000_00)
  expect amounts(diary, day: 11) == (3_58, 950_00, 0, 1000_00)
  diary.apply(:record(Entry { day: march(11), note: "", amount: 1000_00, kind: :pay(first_pay) }))

  // By January 13, that's $1,050, 21 more paychecks and 10 more rents, over 308 days.
  expect amounts(diary, day: 11) == (40_74, 950_00, 479_64, 2000_00)
}

test "money that's set aside for a bill after a payday doesn't help to reach that payday" {
  var diary = evened_diary(balance: 2000_00, rent: 1000_00)
  diary.apply(:add(:bill, terms("Deposit", 1500_00, march(26), rhythm: :once)))
  plan = Plan(diary, march(1))
  expect plan.reserved() == 500_00
  expect (plan.evening?.horizon.goals else [])[..2].map(goal => goal.gain) == [0, 0]
}

test "a payday is looked at only if it's under 400 days off" {
  var diary = Diary(800_00, march(1))
  diary.apply(:set_evened(true))
  (day, today) = each((400, 2_00), (401, 80_00))
  for it in [11, day] {
    diary.apply(:add(:payday, terms("Pay", 0, march(it), rhythm: :once)))
  }

  expect Plan(diary, march(1)).left_today() == today
}

test "the bill that's named is the largest from payday until then, and the earliest on a tie" {
  var diary = evened_diary(balance: 2500_00)
  diary.apply(:add(:bill, terms("Before", 1000_00, march(10), rhythm: :once)))
  expect named(diary) == "Rent 2027-03-12"
  diary.apply(:add(:bill, terms("On payday", 950_00, march(11), rhythm: :once)))
  diary.apply(:add(:bill, terms("After", 951_00, march(25), rhythm: :once)))
  diary.apply(:add(:payday, terms("Bonus", 9000_00, march(25), rhythm: :once)))
  expect Plan(diary, march(1)).evening?.level.until == march(25)
  expect named(diary) == "On payday 2027-03-11"
  expect named(evened_diary(balance: 5000_00, rent: 0)) == "nothing"
}

test "a bill that's paid early leaves the money once, and is no longer saved for" {
  var diary = evened_diary(balance: 2000_00)
  expect amounts(diary) == (42_61, 0, 1573_90, 2000_00)
  expect Plan(diary, march(1)).evening?.level.until == date("2028-01-13")
  diary.apply(:record(rent_payment(950_00)))
  expect amounts(diary) == (42_61, 0, 623_90, 1050_00)
  expect named(diary) == "Rent 2027-04-12"
}
