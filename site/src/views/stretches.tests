import test_tabs { css }
import ../steps { add_bill, shown, start_with_rent }

with test_tabs

test "each coming paycheck is shown less the bills that fall in its stretch" {
  tab = start_with_rent()
  add_bill(tab, "Loan", "580", "2027-03-25")
  tab.click("Bills & pay")
  expect shown(tab, "#stretches strong")
    == "$71.42 a day | $80.00 short | $71.42 a day | $80.00 short"
  expect shown(tab, "#stretches li:nth-child(2) small")
    == "Thu, Mar 25, for 14 days | Bills take $1,080.00 of $1,000.00"
}

test "two paydays on one day make one stretch" {
  tab = start_with_rent()
  tab.click("Bills & pay")
  tab.click("Add a payday")
  tab.type("Name", "Bonus")
  tab.type("Amount", "200")
  tab.type("Next due", "2027-03-25")
  tab.type("How often", "Just once")
  tab.click("Save")
  expect shown(tab, "#stretches strong")
    == "$71.42 a day | $50.00 a day | $71.42 a day | $35.71 a day"
  expect tab.attribute(css("#stretches li:nth-child(2) .bills"), "style") == "width: 41%;"
}
