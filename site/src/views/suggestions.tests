import test_tabs { BrowserTab }
import ../steps { jot, receipt, shown, start, start_with_rent }

with test_tabs

fn start_with_pattern() -> BrowserTab {
  tab = start()
  jot(tab, "streaming 10 jan 4")
  jot(tab, "Streaming 10 feb 4")
  tab
}

test "a recurring payment is offered, and is set aside only once it's accepted" {
  tab = start_with_pattern()
  expect shown(tab, ".suggestion p")
    == "You paid it on Jan 4 and Feb 4. Set aside $10.00 every month, next due Thu, Mar 4?"
  expect receipt(tab) == "$30.00 | $270.00 | $0.00 | $300.00"
  tab.click("Make it a bill: Streaming")
  expect receipt(tab) == "$29.00 | $261.00 | $10.00 | $300.00"
  expect shown(tab, ".suggestion") == ""
}

test "a pattern that's declined changes nothing, and isn't offered again" {
  tab = start_with_pattern()
  tab.click("No, it isn't: Streaming")
  tab.reload()
  expect receipt(tab) == "$30.00 | $270.00 | $0.00 | $300.00"
  expect shown(tab, ".suggestion") == ""
}

test "payments on each month's last day are offered for the last day" {
  tab = start_with_rent()
  for day in ["dec 31", "jan 31", "feb 28"] { jot(tab, "storage 40 {day}") }
  expect shown(tab, ".suggestion p")
    .ends_with("Set aside $40.00 on the last day of the month, next due Wed, Mar 31?")
  tab.click("Bills & pay")
  expect shown(tab, "#all-bills strong") == "Rent"
  for button in ["Today", "Make it a bill: Storage", "Bills & pay"] { tab.click(button) }
  for day in ["Wed, Mar 31", "Fri, Apr 30"] {
    tab.click("Mark paid: Storage due {day}")
    tab.click("Save")
  }

  expect shown(tab, "#all-bills small").ends_with("The last day of the month | Due Mon, May 31")
}
