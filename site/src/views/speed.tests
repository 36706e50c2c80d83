// To time each keystroke, run `stet profile site/src/views/speed.tests`.
import test_tabs
import ../rules/helpers { evened_diary, march, purchase, terms }
import ../rules/plan { unpaid_bills }
import ../steps { open_with, shown }

with test_tabs

// The clubs take $120 by March 25, which leaves $730 for 24 days.
test "a line is previewed with evening on, 5,000 entries and 30 weekly bills" {
  set_time_limit(120s)
  var diary = evened_diary()
  for i in 0..30 {
    diary.apply(:add(:bill, terms("Club {i}", 1_00, march(-300), rhythm: :weekly)))
  }

  for due in unpaid_bills(diary, march(1)) { diary.apply(:record(due.payment(due.day))) }
  for i in diary.entries.size..5000 {
    diary.apply(:record(purchase("food", 9_00, march(-7 - i % 300), days: 7)))
  }

  diary.apply(:recount(800_00, march(1)))
  tab = open_with(diary)
  tab.type("What did you spend?", "lunch 12.50")
  expect shown(tab, "#effect") == "Leaves $17.91 today, $30.41 tomorrow"
}
