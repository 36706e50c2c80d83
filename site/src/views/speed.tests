// To time each keystroke, run `stet profile site/src/views/speed.tests`.
import test_tabs { css }
import ../rules/helpers { evened_diary, march, purchase, rent_payment, simple_diary, terms }
import ../rules/plan { unpaid_bills }
import ../steps { left_today, open_with, receipt, shown }

with test_tabs

// The clubs take $120 by March 25, which leaves $730 for 24 days.
test "a line is previewed with evening on, 5,000 entries and 30 weekly bills" {
  set_time_limit(120s)
  var diary = evened_diary()
  for i in 0..30 {
    diary.apply(:add(:bill, terms("Club {i}", 1_00, march(-300), rhythm: :weekly)))
  }

  for due in unpaid_bills(diary, march(1)) { diary.apply(:record(due.payment(due.day))) }
  for i in diary.entries.size..5000 {
    diary.apply(:record(purchase("food", 9_00, march(-7 - i % 300), days: 7)))
  }

  diary.apply(:recount(800_00, march(1)))
  tab = open_with(diary)
  tab.type("What did you spend?", "lunch 12.50")
  expect shown(tab, "#effect") == "Leaves $17.91 today, $30.41 tomorrow"
}

test "a usual is tapped with 5,000 recent purchases of 1,000 names" {
  set_time_limit(120s)
  var diary = simple_diary()
  for i in 0..5000 {
    diary.apply(:record(purchase("Snack {i % 1000}", 2_00, march(0 - i % 50))))
  }

  diary.apply(:recount(800_00, march(1)))
  tab = open_with(diary)
  expect shown(tab, "#usuals button")
    == "Snack 800 $2.00 | Snack 850 $2.00 | Snack 900 $2.00 | Snack 950 $2.00"
  tab.click("Snack 900 $2.00")
  expect left_today(tab) == "$28.00"
  tab.type("What did you spend?", "lunch 12.50")
  expect shown(tab, "#effect") == "Leaves $15.50 today, $30.00 tomorrow"
}

test "with 5,000 entries of one name, a price is found and a part payment is deleted" {
  set_time_limit(120s)
  var diary = simple_diary()
  for i in 0..5000 {
    diary.apply(:record(purchase("Snack", i, march(-7 - i % 300))))
  }

  diary.apply(:recount(800_00, march(1)))
  diary.apply(:record(rent_payment(300_00, settles: false)))
  diary.apply(:record(rent_payment(200_00)))
  tab = open_with(diary)
  tab.type("What did you spend?", "a snack mon, mar 1")
  expect shown(tab, "#understood") == "Snack, $48.00, today"
  tab.click("Diary")
  tab.click(css("tbody tr:nth-child(2) button"))
  for button in ["Delete", "Today"] { tab.click(button) }
  expect receipt(tab) == "$30.00 | $270.00 | $300.00 | $600.00"
}
