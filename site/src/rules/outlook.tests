import ./helpers { march, purchase, terms }
import ./plan { awaited_pay }
import ./schedule { Rhythm, shifted }

type Cents = Int where 0 <= it <= 900_00
type Day = Int where 1 <= it <= 130
data Bill { cents: Cents, day: Day, rhythm: Rhythm }
type Bills = List<Bill> where it.size <= 3

// Nine paychecks come, and no more. Bills that fall after the last are paid off beforehand, so that
// each later plan looks at just what today's does.
fn diary_with(balance: Cents, wage: Cents, bills: [Bill]) -> Diary {
  var diary = Diary(balance, march(1))
  for i in 0..9 {
    diary.apply(:add(:payday, terms("Pay", wage + 300_00, march(11 + 14 * i), rhythm: :once)))
  }

  for bill in bills {
    diary.apply(:add(:bill, terms("Bill", bill.cents, march(bill.day), rhythm: bill.rhythm)))
  }

  for due in unpaid_bills(diary, march(200)).filter(due => due.day >= march(123)) {
    diary.apply(:record(due.payment(march(1), amount: 0, is_all: true)))
  }

  diary.apply(:set_evened(true))
  diary
}

// Spends every allowance, pays every bill and confirms the pay. Returns the day that this reaches.
fn live_until_payday(edit diary: Diary, today: Date) -> Date {
  plan = Plan(diary, today)
  for i, allowance in plan.allowances {
    diary.apply(:record(purchase("living", allowance, shifted(today, i))))
  }

  for due in plan.bills { diary.apply(:record(due.payment(due.day))) }
  payday = shifted(today, plan.days())
  for due in awaited_pay(diary, payday) { diary.apply(:record(due.arrival(payday))) }
  payday
}

test "someone who spends every allowance gets just what each stretch promised" (
  balance: Cents,
  wage: Cents,
  bills: Bills,
  groceries: u16,
  spread: Day,
) {
  set_time_limit(120s)
  var diary = diary_with(balance, wage, bills), today = march(1)
  diary.apply(:record(purchase("groceries", groceries, today, days: spread)))
  first = Plan(diary, today)
  stretches = outlook(diary, today)
  expect stretches.size == 4
  for stretch in stretches {
    today = live_until_payday(edit diary, today)
    plan = Plan(diary, today)
    expect today == stretch.start and plan.days() == stretch.days
    match stretch.prospect {
      :short(cents) => expect total(plan.bills) - plan.money_left == cents
      :per_day(level) => {
        reached = List.filled_by(plan.days(), i => plan.used[i] + plan.allowances[i])
        expect reached.all(cents => cents >= level)
        expect reached.has(level) or plan.allowances.sum() == 0
      }
    }

    // Whoever isn't told of trouble today never runs short.
    expect plan.shortfall == 0 or first.is_warned() or first.shortfall > 0
  }
}
