import test_tabs
import ../steps { add_bill, jot, lacks_it, left_today, receipt, shown, start, start_with_rent }

with test_tabs

test "bills are listed by date, and only those before payday are set aside" {
  tab = start(balance: "800")
  add_bill(tab, "Phone", "40", "2027-03-20")
  add_bill(tab, "Rent", "500", "2027-03-05")
  expect receipt(tab) == "$30.00 | $270.00 | $500.00 | $800.00"
  tab.click("Bills & pay")
  expect shown(tab, "#all-bills strong, #all-bills .money") == "Rent | $500.00 | Phone | $40.00"
  expect shown(tab, "#all-paydays small") == "Every two weeks | Due Thu, Mar 11"
}

test "a bill that can't be met shows the shortfall" {
  tab = start()
  add_bill(tab, "Rent", "500", "2027-03-05")
  expect shown(tab, "#explanation") == "You're $200.00 short of covering your bills."
  expect receipt(tab) == "$0.00 | $0.00 | $500.00 | -$200.00 | $300.00"
}

test "jotting a bill pays it, and jotting it again does nothing without a choice" {
  tab = start_with_rent()
  jot(tab, "rent 500")
  expect receipt(tab) == "$30.00 | $270.00 | $0.00 | $300.00"
  jot(tab, "rent 500")
  expect tab.is_visible("Rent was last paid today. Choose how to count this one.")
  expect receipt(tab) == "$30.00 | $270.00 | $0.00 | $300.00"
}

test "part of a bill can be jotted" {
  tab = start_with_rent()
  jot(tab, "rent 200")
  tab.click("Part of Rent due Fri, Mar 5")
  tab.click("Add")
  expect receipt(tab) == "$30.00 | $270.00 | $300.00 | $600.00"
}

test "a bill can be changed and deleted" {
  tab = start_with_rent()
  tab.click("Bills & pay")
  tab.click("Edit Rent")
  tab.type("Amount", "600")
  tab.click("Save")
  tab.click("Today")
  expect left_today(tab) == "$20.00"
  tab.click("Bills & pay")
  tab.click("Edit Rent")
  tab.click("Delete")
  tab.click("Today")
  expect left_today(tab) == "$80.00"
}

test "a half-filled form says what's missing, and leaves nothing behind" {
  tab = start()
  tab.click("Bills & pay")
  tab.click("Add a bill")
  tab.click("Save")
  expect tab.is_visible("Give it a name.")
  tab.type("Name", "Gym")
  tab.type("Amount", "20")
  tab.click("Save")
  expect tab.is_visible("Choose when it's next due, within a year of today.")
  tab.press("escape")
  expect shown(tab, "#all-bills li") == ""
  tab.click("Add a bill")
  expect tab.value("Name") == ""
}

test "with no payday, the page says how it plans" {
  tab = start()
  tab.click("Bills & pay")
  tab.click("Edit Paycheck")
  tab.click("Delete")
  tab.click("Today")
  expect left_today(tab) == "$10.00" and shown(tab, "#to-go") == "Planned over 30 days"
}

test "changing the amount of a bill in a short month keeps its day of the month" {
  tab = start()
  add_bill(tab, "Loan", "20", "2027-01-31")
  jot(tab, "loan")
  for button in [lacks_it, "Add", "Bills & pay"] { tab.click(button) }
  tab.click("Edit Loan")
  tab.type("Amount", "25")
  tab.click("Save")
  tab.click("Mark paid: Loan due yesterday")
  tab.click(lacks_it)
  tab.click("Save")
  expect shown(tab, "#all-bills small") == "Every month | Due Wed, Mar 31"
}

test "a week that was paid ahead doesn't pay for a month of the new schedule" {
  tab = start(balance: "800")
  add_bill(tab, "Gym", "50", "2027-03-02", rhythm: "Every week")
  tab.click("Mark paid: Gym due Tue, Mar 9")
  tab.click("Save")
  tab.click("Bills & pay")
  tab.click("Edit Gym")
  tab.type("How often", "Every month")
  tab.click("Save")
  expect shown(tab, "#all-bills small") == "Every week | Due tomorrow"
  expect tab.is_visible("A later one is already paid, so settle or skip this one first.")
  expect tab.value("How often") == "monthly"
  tab.click("Cancel")

  tab.click("Mark paid: Gym due tomorrow")
  tab.click("Save")
  tab.click("Edit Gym")
  tab.type("Next due", "2027-04-02")
  tab.type("How often", "Every month")
  tab.click("Save")
  expect shown(tab, "#all-bills small") == "Every month | Due Fri, Apr 2"
}

test "a paid bill can be set back to its first date, as it can to the day after" {
  tab = start_with_rent()
  jot(tab, "rent")
  tab.click("Bills & pay")
  tab.click("Edit Rent")
  (day, said) = each(("2027-03-05", "Fri, Mar 5"), ("2027-03-06", "Sat, Mar 6"))
  tab.type("Next due", day)
  tab.click("Save")
  expect shown(tab, "#all-bills small") == "Every month | Due {said}"
  tab.click("Today")
  expect receipt(tab) == "$0.00 | $0.00 | $500.00 | -$200.00 | $300.00"
}

test "a date that its rhythm doesn't have is refused, and the form keeps what was typed" {
  tab = start_with_rent()
  tab.click("Bills & pay")
  (button, list) = each(
    ("Add a bill", "bills"),
    ("Edit Rent", "bills"),
    ("Add a payday", "paydays"),
    ("Edit Paycheck", "paydays"),
  )
  tab.click(button)
  tab.type("Name", "Lodger")
  tab.type("Amount", "75")
  tab.type("Next due", "2027-03-05")
  tab.type("How often", "The 1st and the 15th")
  tab.click("Save")
  expect tab.is_visible(
    "“The 1st and the 15th” doesn't fall on Fri, Mar 5. Change the date, or how often."
  )
  expect ["Name", "Amount", "Next due", "How often"].map(field => tab.value(field))
    == ["Lodger", "75", "2027-03-05", "first_and_15th"]
  expect not shown(tab, "#all-{list} strong").contains("Lodger")
  tab.type("Next due", "2027-03-15")
  tab.click("Save")
  expect shown(tab, "#all-{list} small").ends_with("The 1st and the 15th | Due Mon, Mar 15")
}

test "a monthly bill from the 31st can be edited while it shows the 30th" {
  tab = start()
  add_bill(tab, "Loan", "20", "2027-03-31")
  tab.click("Bills & pay")
  for button in ["Mark paid: Loan due Wed, Mar 31", "Save", "Edit Loan"] { tab.click(button) }
  expect tab.value("Next due") == "2027-04-30"
  tab.type("Amount", "25")
  for button in ["Save", "Mark paid: Loan due Fri, Apr 30", "Save"] { tab.click(button) }
  expect shown(tab, "#all-bills :is(small, .money)") == "Every month | Due Mon, May 31 | $25.00"
}
