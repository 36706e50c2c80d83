import test_tabs { BrowserTab }
import ../steps { jot, receipt, shown, start }

with test_tabs

fn start_with_pattern() -> BrowserTab {
  tab = start()
  jot(tab, "streaming 10 jan 4")
  jot(tab, "Streaming 10 feb 4")
  tab
}

test "a recurring payment is offered, and is set aside only once it's accepted" {
  tab = start_with_pattern()
  expect shown(tab, ".suggestion p")
    == "You paid it on Jan 4 and Feb 4. Set aside $10.00 every month, next due Thu, Mar 4?"
  expect receipt(tab) == "$30.00 | $270.00 | $0.00 | $300.00"
  tab.click("Make it a bill: Streaming")
  expect receipt(tab) == "$29.00 | $261.00 | $10.00 | $300.00"
  expect shown(tab, ".suggestion") == ""
}

test "one that's declined changes nothing, and isn't offered again" {
  tab = start_with_pattern()
  tab.click("No, it isn't: Streaming")
  tab.reload()
  expect receipt(tab) == "$30.00 | $270.00 | $0.00 | $300.00"
  expect shown(tab, ".suggestion") == ""
}
