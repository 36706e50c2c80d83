// Paying several turns of a bill at once, by a line or by Mark paid.
import test_tabs { BrowserTab, open_tab }
import ../steps { add_bill, jot, receipt, shown, start }

with test_tabs

const at_the_start = "$30.00 | $270.00 | $200.00 | $500.00"
const carry_rent = "Pays Rent due tomorrow, and carries the rest"

fn start_with_weekly_rent() -> BrowserTab {
  tab = start(balance: "500")
  add_bill(tab, "Rent", "100", "2027-03-02", rhythm: "Every week")
  tab
}

test "a line can be carried on to the next turns, and one Undo takes it all back" {
  tab = start_with_weekly_rent()
  (amount, reach, expected, next_due) = each(
    ("200", "through Tue, Mar 9", "$30.00 | $270.00 | $0.00 | $300.00", "Mar 16"),
    (
      "150",
      "as far as $50.00 of the one due Tue, Mar 9",
      "$30.00 | $270.00 | $50.00 | $350.00",
      "Mar 9",
    ),
    ("300", "through Tue, Mar 16", "$20.00 | $180.00 | $0.00 | $200.00", "Mar 23"),
  )
  jot(tab, "rent {amount}")
  expect receipt(tab) == at_the_start
  tab.click("{carry_rent} {reach}")
  expect shown(tab, "#understood") == "Rent, ${amount}.00, today"
  expect shown(tab, "#effect").starts_with("Leaves {expected[..6]} today")
  tab.click("Add")
  expect receipt(tab) == expected and tab.is_visible("Added Rent, ${amount}.00.")
  tab.click("Bills & pay")
  expect shown(tab, "#all-bills small") == "Every week | Due Tue, {next_due}"
  tab.click("Undo the last change")
  tab.click("Today")
  expect receipt(tab) == at_the_start
}

test "Mark paid can carry a payment on to the next turn, and one Undo takes it all back" {
  tab = start_with_weekly_rent()
  tab.click("Mark paid: Rent due tomorrow")
  tab.type("Amount", "200")
  tab.click("Carry the other $100.00 through Tue, Mar 9")
  tab.click("Save")
  expect receipt(tab) == "$30.00 | $270.00 | $0.00 | $300.00"
  tab.click("Undo")
  expect receipt(tab) == at_the_start
}

test "nothing is carried on unless that's chosen" {
  tab = start_with_weekly_rent()
  jot(tab, "rent 200")
  tab.click("Settles Rent due tomorrow")
  tab.click("Add")
  expect receipt(tab) == "$20.00 | $180.00 | $100.00 | $300.00"
  tab.click("Undo")

  tab.click("Mark paid: Rent due tomorrow")
  tab.type("Amount", "200")
  tab.click("Save")
  expect receipt(tab) == "$20.00 | $180.00 | $100.00 | $300.00"
  tab.click("Undo")

  jot(tab, "rent 120")
  expect receipt(tab) == "$28.00 | $252.00 | $100.00 | $380.00"
}

test "a line's choice to carry is dropped if another tab pays its first turn" {
  tab = start_with_weekly_rent()
  tab.type("What did you spend?", "rent 200")
  tab.click("{carry_rent} through Tue, Mar 9")
  jot(open_tab("/"), "rent 100")
  tab.click("Add")
  expect receipt(tab) == "$30.00 | $270.00 | $100.00 | $400.00"
}

test "a carried line that the balance already reflects leaves none of the money again" {
  tab = start_with_weekly_rent()
  tab.type("What did you spend?", "rent 200")
  tab.click("{carry_rent} through Tue, Mar 9")
  tab.click("The balance I gave today already reflects this")
  tab.click("Add")
  expect receipt(tab) == "$50.00 | $450.00 | $0.00 | $500.00"
}

test "Mark paid carries on from the turn that's marked, and takes the balance into account" {
  tab = start_with_weekly_rent()
  tab.click("Mark paid: Rent due Tue, Mar 9")
  tab.type("Amount", "230")
  tab.type("Paid on", "2027-02-28")
  tab.click("Carry the other $130.00 as far as $30.00 of the one due Tue, Mar 23")
  tab.click("Save")
  expect receipt(tab) == "$40.00 | $360.00 | $100.00 | $500.00"
  expect shown(tab, "#set-aside small") == "Due tomorrow"
}

test "Mark paid's tick to carry on counts only while it shows, and not for a skip" {
  tab = start_with_weekly_rent()
  tab.click("Mark paid: Rent due tomorrow")
  tab.type("Amount", "200")
  tab.click("Carry the other $100.00 through Tue, Mar 9")
  if each(true, false) {
    tab.click("Skip this one")
    expect receipt(tab) == "$40.00 | $360.00 | $100.00 | $500.00"
  } else {
    tab.type("Amount", "60")
    tab.click("Save")
    expect receipt(tab) == "$30.00 | $270.00 | $140.00 | $440.00"
  }
}

test "extra pay isn't carried on" {
  tab = start_with_weekly_rent()
  tab.click("Bills & pay")
  tab.click("Got it: Paycheck due Thu, Mar 11")
  tab.type("Amount", "2000")
  expect shown(tab, "label:has([type=checkbox])")
    == "The balance I gave today already reflects this"
}
