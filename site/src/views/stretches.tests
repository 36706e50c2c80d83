import test_tabs { css }
import ../steps { add_bill, shown, start_evened, start_with_rent }

with test_tabs

test "each coming paycheck is shown less the bills that fall in its stretch" {
  tab = start_with_rent()
  add_bill(tab, "Loan", "580", "2027-03-25")
  tab.click("Bills & pay")
  expect shown(tab, "#stretches strong")
    == "$71.42 a day | $80.00 short | $71.42 a day | $80.00 short"
  expect shown(tab, "#stretches li:nth-child(2) small")
    == "Thu, Mar 25, for 14 days | Bills take $1,080.00 of $1,000.00"
}

test "two paydays on one day make one stretch" {
  tab = start_with_rent()
  tab.click("Bills & pay")
  tab.click("Add a payday")
  tab.type("Name", "Bonus")
  tab.type("Amount", "200")
  tab.type("Next due", "2027-03-25")
  tab.type("How often", "Just once")
  tab.click("Save")
  expect shown(tab, "#stretches strong")
    == "$71.42 a day | $50.00 a day | $71.42 a day | $35.71 a day"
  expect tab.attribute(css("#stretches li:nth-child(2) .bills"), "style") == "width: 41%;"
}

test "with evening on, each stretch has its level, and the caption says so" {
  tab = start_evened()
  tab.click("Bills & pay")
  expect shown(tab, "#stretches strong")
    == "$35.42 a day | $37.50 a day | $37.50 a day | $37.50 a day"
  expect tab.is_visible("Evened out, with what's kept carried forward")
  tab.click("Undo the last change")
  expect shown(tab, "#stretches strong")
    == "$3.57 a day | $71.42 a day | $3.57 a day | $71.42 a day"
  expect tab.is_visible("Each paycheck less its bills, with nothing carried over")
}

test "a stretch that can't be met says how short it is, and the next has to make that up" {
  tab = start_evened(rent: "0")
  add_bill(tab, "Tuition", "4000", "2027-04-15", rhythm: "Just once")
  tab.click("Bills & pay")
  expect shown(tab, "#stretches strong")
    == "$0.00 a day | $0.00 a day | $200.00 short | $57.14 a day"
}

test "a shortfall has to be made up in the stretch whose bill it's for" {
  tab = start_evened(balance: "100", rent: "1200")
  tab.click("Bills & pay")
  expect shown(tab, "#stretches li:first-child strong") == "$100.00 short"
  add_bill(tab, "Deposit", "3000", "2027-03-26", rhythm: "Just once")
  tab.click("Bills & pay")
  expect shown(tab, "#stretches strong")
    == "$100.00 short | $2,100.00 short | $2,300.00 short | $1,300.00 short"
}
