import test_tabs { css }
import ../steps { add_bill, days_later, jot, receipt, shown, start, start_with_rent }

with test_tabs

test "a new balance is shared over the days, and today's purchases still count today" {
  tab = start_with_rent()
  jot(tab, "tea 2")
  tab.click("My bank says otherwise")
  tab.type("Money you have now", "778")
  expect tab.is_visible("That's $20.00 less than your diary says.")
  tab.click("Rent, $500.00, due Fri, Mar 5")
  tab.click("Rent, $500.00, due Fri, Mar 5")
  tab.click("Save")
  expect receipt(tab) == "$26.00 | $252.00 | $500.00 | $778.00"
}

test "a bill and pay that the bank has already counted aren't counted again" {
  tab = days_later(start_with_rent(), 14)
  tab.click("My bank says otherwise")
  tab.type("Money you have now", "1100")
  tab.click("Rent, $500.00, due Fri, Mar 5")
  tab.click("Paycheck, $1,000.00, due Thu, Mar 11")
  tab.click("Save")
  expect receipt(tab) == "$110.00 | $990.00 | $0.00 | $1,100.00"
  expect not tab.is_visible("Has your pay come in?")
}

test "a later bill that has a part set aside can be ticked as gone through" {
  tab = start(balance: "1400")
  add_bill(tab, "Rent", "1100", "2027-03-11")
  tab.click("My bank says otherwise")
  tab.type("Money you have now", "300")
  tab.click("Rent, $1,100.00, due Thu, Mar 11")
  tab.click("Save")
  expect receipt(tab) == "$30.00 | $270.00 | $0.00 | $300.00"
}

// The pay covers none of the rent that's due before March 11, and only $100 of it from then.
test "any bill with money set aside is charged once, however the diary learns that it went" {
  set_time_limit(120s)
  tab = start(balance: "800", rhythm: "Every month", pay: "100")
  went_by_bank = each(true, false)
  for due in ["2027-02-27", "2027-03-10", "2027-03-11", "2027-03-15"] {
    if not went_by_bank { jot(tab, "landlord 500") }
    add_bill(tab, "Rent", "500", due, rhythm: "Just once")
    expect tab.count(css("#set-aside li")) == 1
    if went_by_bank {
      tab.click("My bank says otherwise")
      tab.type("Money you have now", "300")
      tab.click(css("fieldset input"))
      tab.click("Save")
    } else {
      tab.click("Yes, that paid Rent")
    }

    expect receipt(tab) == "$30.00 | $270.00 | $0.00 | $300.00"
    while tab.is_visible("Undo the last change") { tab.click("Undo the last change") }
  }
}

test "pay can be ticked from three days before it's due, and is then dated that day" {
  too_early = days_later(start(), 6)
  too_early.click("My bank says otherwise")
  expect too_early.count(css("dialog [type=checkbox]")) == 0
  tab = days_later(too_early, 1)
  tab.click("My bank says otherwise")
  tab.type("Money you have now", "1100")
  for button in ["Paycheck, $1,000.00, due Thu, Mar 11", "Save"] { tab.click(button) }
  expect receipt(tab) == "$64.71 | $1,035.29 | $0.00 | $1,100.00"
  expect shown(tab, "#payday") == "Thu, Mar 25"
  tab.click("Diary")
  expect shown(tab, "tbody :is(strong, time)") == "Paycheck | Mon, Mar 8"
}
