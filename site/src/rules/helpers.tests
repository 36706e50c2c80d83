import time { Date, days_between }
import ./diary { Diary, Terms }
import ./entry { Entry, Payment, Spread, Turn }
import ./money { Amount, Balance }
import ./schedule { Rhythm, Schedule, shifted }

pub const first_pay = Turn { id: 0, number: 0 }
pub const march_rent = Turn { id: 1, number: 0 }

// The tests are set in March 2027, which begins on a Monday.
pub fn march(day: Int) -> Date { date("2027-03-01").plus_days(day - 1) else panic("too far") }

pub fn date(text: Str) -> Date { Date.parse(text) else panic("that isn't a date") }

// This begins on the rhythm's first day that isn't before `from`, since no other is accepted.
pub fn terms(name: Str, amount: Amount, from: Date, rhythm: Rhythm = :monthly) -> Terms {
  var start = from
  while not falls_on(Schedule { start, rhythm }, start) { start = shifted(start, 1) }
  Terms { name, amount, schedule: Schedule { start, rhythm } }
}

// On March 1 there are ten days to payday, and $500 of rent is due. From $800, that's $30 a day.
pub fn simple_diary(balance: Balance = 800_00) -> Diary {
  var diary = Diary(balance, march(1))
  diary.apply(:add(:payday, terms("Paycheck", 1000_00, march(11), rhythm: :fortnightly)))
  diary.apply(:add(:bill, terms("Rent", 500_00, march(5))))
  diary
}

// The rent takes nearly all of the next paycheck, and evening is on.
pub fn evened_diary(balance: Balance = 800_00, rent: Amount = 950_00) -> Diary {
  var diary = Diary(balance, march(1))
  diary.apply(:add(:payday, terms("Paycheck", 1000_00, march(11), rhythm: :fortnightly)))
  diary.apply(:add(:bill, terms("Rent", rent, march(12))))
  diary.apply(:set_evened(true))
  diary
}

pub fn purchase(note: Str, amount: Amount, day: Date, days: Spread = 1) -> Entry {
  Entry { day, note, amount, kind: :purchase(days) }
}

pub fn rent_payment(amount: Amount, settles: Bool = true) -> Entry {
  Entry { day: march(1), note: "Rent", amount, kind: :bill(Payment { turn: march_rent, settles }) }
}

// This looks at one day, as on a wall calendar, and shares no code with Schedule.date.
pub fn falls_on(schedule: Schedule, day: Date) -> Bool {
  start = schedule.start
  days = days_between(start, day)
  months = (Int(day.year) - start.year) * 12 + day.month - start.month
  is_last = day.plus_days(1)?.day == 1
  is_same_date = day.day == start.day or (is_last and day.day < start.day)
  days >= 0 and match schedule.rhythm {
    :weekly => days % 7 == 0
    :fortnightly => days % 14 == 0
    :four_weekly => days % 28 == 0
    :first_and_15th => day.day is 1 | 15
    :mid_and_last => day.day == 15 or is_last
    :monthly => is_same_date
    :month_end => is_last
    :quarterly => is_same_date and months % 3 == 0
    :yearly => is_same_date and months % 12 == 0
    :once => days == 0
  }
}

// An earlier version of the page wrote this, after a part payment was marked as settling the rent.
pub const rent_settled_twice: Text = [
  `{"balance":80000,"balance_day":"2027-03-01","currency":"usd","entries":[`,
  `[2,{"day":"2027-03-01","note":"Rent","amount":20000,`,
  `"kind":{"bill":{"turn":{"id":1,"number":0},"settles":true}},"is_in_balance":false}],`,
  `[3,{"day":"2027-03-01","note":"Rent","amount":30000,`,
  `"kind":{"bill":{"turn":{"id":1,"number":0},"settles":true}},"is_in_balance":false}]],`,
  `"bills":[[1,{"name":"Rent","amount":50000,`,
  `"schedule":{"start":"2027-03-05","rhythm":"monthly"},"first_turn":0}]],`,
  `"paydays":[[0,{"name":"Paycheck","amount":100000,`,
  `"schedule":{"start":"2027-03-11","rhythm":"fortnightly"},"first_turn":0}]],`,
  `"not_to_suggest":[],"next_id":4}`,
].join("")
