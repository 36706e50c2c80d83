import test_tabs { open_tab }
import ../steps { add_bill, days_later, jot, receipt, shown, start, start_with_rent }

with test_tabs

const pay_rent = "Mark paid: Rent due Fri, Mar 5"

test "paying a reserved bill leaves the allowances as they were" {
  tab = start_with_rent()
  expect shown(tab, "#set-aside :is(strong, small, .money)") == "Rent | Due Fri, Mar 5 | $500.00"
  tab.click(pay_rent)
  tab.double_click("Save")
  expect receipt(tab) == "$30.00 | $270.00 | $0.00 | $300.00"
  expect tab.is_visible("Nothing more is due for now.")
}

test "two tabs can't both pay one bill" {
  first = start_with_rent()
  second = open_tab("/")
  first.click(pay_rent)
  second.type("What did you spend?", "rent")
  first.click("Save")
  second.click("Add")
  expect receipt(second) == "$30.00 | $270.00 | $0.00 | $300.00"
}

test "paying less keeps the rest aside, unless that was all of it" {
  tab = start_with_rent()
  tab.click(pay_rent)
  tab.type("Amount", "200")
  tab.click("Save")
  expect receipt(tab) == "$30.00 | $270.00 | $300.00 | $600.00"
  tab.click(pay_rent)
  tab.type("Amount", "250")
  tab.click("That was all of it, so free the other $50.00")
  tab.click("Save")
  expect receipt(tab) == "$35.00 | $315.00 | $0.00 | $350.00"
}

test "skipping a bill frees its money" {
  tab = start_with_rent()
  tab.click(pay_rent)
  tab.click("Skip this one")
  expect receipt(tab) == "$80.00 | $720.00 | $0.00 | $800.00"
}

test "a purchase that was jotted before its bill was listed can be made its payment" {
  tab = start(balance: "800")
  jot(tab, "landlord 500")
  add_bill(tab, "Rent", "500", "2027-03-05")
  tab.click("Yes, that paid Rent")
  expect receipt(tab) == "$30.00 | $270.00 | $0.00 | $300.00"
}

test "an overdue bill stays set aside" {
  tab = days_later(start_with_rent(), 7)
  expect shown(tab, "#set-aside small") == "Was due Fri, Mar 5"
  expect receipt(tab) == "$100.00 | $200.00 | $500.00 | $800.00"
}

test "what the next pay can't cover is set aside now" {
  tab = start()
  add_bill(tab, "Rent", "1100", "2027-03-15")
  expect shown(tab, "#set-aside :is(strong, .money)") == "Toward Rent | $100.00"
  expect receipt(tab) == "$20.00 | $180.00 | $100.00 | $300.00"
}

test "paying a later bill uses its part first, whether it's marked or jotted" {
  tab = start()
  add_bill(tab, "Rent", "1100", "2027-03-15")
  tab.click("Bills & pay")
  tab.click("Mark paid: Rent due Mon, Mar 15")
  tab.type("Amount", "60")
  tab.click("Save")
  tab.click("Today")
  expect receipt(tab) == "$20.00 | $180.00 | $40.00 | $240.00"
  jot(tab, "rent 90")
  tab.click("Part of Rent due Mon, Mar 15")
  tab.click("Add")
  expect receipt(tab) == "$15.00 | $135.00 | $0.00 | $150.00"
}

test "on payday, the pay counts once it's confirmed" {
  tab = days_later(start(balance: "280"), 10)
  expect tab.is_visible("Has your pay come in?")
  expect shown(tab, "#awaited .money") == "$1,000.00"
  expect receipt(tab) == "$20.00 | $260.00 | $0.00 | $280.00"
  tab.click("Got it: Paycheck due today")
  tab.type("Amount", "980")
  tab.click("Save")
  expect not tab.is_visible("Has your pay come in?")
  expect receipt(tab) == "$90.00 | $1,170.00 | $0.00 | $1,260.00"
}

test "the soonest bill comes first" {
  tab = start_with_rent()
  add_bill(tab, "Phone", "40", "2027-03-02")
  expect shown(tab, "#set-aside :is(strong, .money)") == "Phone | $40.00 | Rent | $500.00"
}

test "a purchase that was part of a bill leaves the rest set aside" {
  tab = start(balance: "800")
  jot(tab, "rent 200")
  add_bill(tab, "Rent", "500", "2027-03-05")
  tab.click("Yes, that paid part of Rent")
  expect receipt(tab) == "$30.00 | $270.00 | $300.00 | $600.00"
}

test "a payment comes to the same, whether its bill was listed before it or after" {
  set_time_limit(120s)
  (amount, choice, answer) = each(
    ("0.01", "Part of", "Yes, that paid part of Rent"),
    ("499.99", "Part of", "Yes, that paid part of Rent"),
    ("450", "Settles", "Yes, that paid all of Rent"),
    ("500", "Settles", "Yes, that paid Rent"),
    ("700", "Settles", "Yes, that paid Rent"),
  )
  tab = start_with_rent()
  tab.type("What did you spend?", "rent {amount}")
  tab.click("{choice} Rent due Fri, Mar 5")
  tab.click("Add")
  if_listed_first = receipt(tab)
  for _ in 0..2 { tab.click("Undo the last change") }

  jot(tab, "rent {amount}")
  add_bill(tab, "Rent", "500", "2027-03-05")
  tab.click(answer)
  expect receipt(tab) == if_listed_first
}

test "a purchase can be made the payment of a later bill that has a part set aside" {
  tab = start(balance: "1400")
  jot(tab, "rent 1100")
  add_bill(tab, "Rent", "1100", "2027-03-12")
  tab.click("Yes, that paid Rent")
  expect receipt(tab) == "$30.00 | $270.00 | $0.00 | $300.00"
}

test "“Was it…?” offers the purchase that was entered last, and not the latest" {
  tab = start(balance: "800")
  for line in ["rent 480", "rent 450 feb 27"] { jot(tab, line) }
  add_bill(tab, "Rent", "500", "2027-03-05")
  expect shown(tab, "#set-aside small").contains("Was it “Rent”, $450.00 on Sat, Feb 27?")
}
