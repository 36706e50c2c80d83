import test_tabs { BrowserTab, css, role }
import ../steps { days_later, jot, left_today, receipt, shown, start, start_with_rent }

with test_tabs

test "the diary lists every entry, newest first, and can be searched" {
  tab = start_with_rent()
  for line in ["rent", "food 70 over a week", "taxi 9 yesterday", "+20 gift"] { jot(tab, line) }
  tab.click("Diary")
  expect shown(tab, "tbody strong") == "Gift | Food | Rent | Taxi"
  expect shown(tab, "tbody time") == "Mon, Mar 1 | Mon, Mar 1 | Mon, Mar 1 | Sun, Feb 28"
  expect shown(tab, "tbody .muted") == "Money in | Across 7 days | Bill | Purchase"
  expect shown(tab, "tbody .money") == "$20.00 | -$70.00 | -$500.00 | -$9.00"
  tab.type("Search the diary", "tax")
  tab.press("enter")
  expect shown(tab, "tbody strong") == "Taxi"
}

test "an empty diary says what it's for" {
  tab = start()
  tab.click("Diary")
  expect tab.is_visible("What you jot will be listed here.")
}

test "today's list has today's purchases, and today's part of those that were spread" {
  first = start_with_rent()
  for line in ["food 70 over a week", "taxi 9"] { jot(first, line) }
  tab = days_later(first, 2)
  for line in ["rent", "tea 2"] { jot(tab, line) }
  expect shown(tab, "#used-today :is(strong, small, .money)")
    == "Tea | $2.00 | Food | Day 3 of 7, $70.00 in all | $10.00"
}

test "an entry can be corrected, and spread afterward" {
  tab = start()
  jot(tab, "food 500")
  tab.click("Edit Food, today")
  tab.type("Amount", "50")
  tab.type("Days it counts across", "")
  tab.click("Save")
  expect tab.texts(role(:alert)).has("Choose from 1 to 366 days.")
  tab.type("Days it counts across", "5")
  tab.click("Save")
  expect receipt(tab) == "$20.00 | $230.00 | $0.00 | $250.00"
}

test "deleting a bill's payment sets the bill aside again" {
  tab = start_with_rent()
  jot(tab, "rent")
  tab.click("Diary")
  tab.click("Edit Rent, today")
  tab.click("Delete")
  tab.click("Today")
  expect receipt(tab) == "$30.00 | $270.00 | $500.00 | $800.00"
}

test "a correction that's canceled changes nothing" {
  tab = start()
  jot(tab, "tea 2")
  tab.click("Edit Tea, today")
  tab.type("Amount", "20")
  tab.click("Cancel")
  expect left_today(tab) == "$28.00"
  tab.click("Edit Tea, today")
  expect tab.value("Amount") == "2.00"
}

test "a payment that's corrected to a part leaves the rest set aside" {
  tab = start_with_rent()
  jot(tab, "rent")
  tab.click("Diary")
  tab.click("Edit Rent, today")
  tab.type("Amount", "200")
  tab.click("This settles the bill")
  tab.click("Save")
  tab.click("Bills & pay")
  expect shown(tab, "#all-bills .money") == "$500.00"
  tab.click("Today")
  expect receipt(tab) == "$30.00 | $270.00 | $300.00 | $600.00"
}

test "a part payment can't be corrected into a second whole one" {
  tab = start_with_rent()
  jot(tab, "rent 200")
  tab.click("Part of Rent due Fri, Mar 5")
  tab.click("Add")
  later = days_later(tab, 1)
  jot(later, "rent")
  later.click("Diary")
  later.click("Edit Rent, yesterday")
  later.type("Amount", "500")
  later.click("This settles the bill")
  later.click("Save")
  expect later.is_visible("That one is already in your diary, so it wasn't counted again.")
  expect later.value("Amount") == "500"
  later.click("Cancel")
  expect shown(later, "tbody .muted") == "Bill | Part of a bill"
  later.click("Today")
  expect receipt(later) == "$33.34 | $266.66 | $0.00 | $300.00"
}

fn with_part_paid() -> BrowserTab {
  tab = start_with_rent()
  jot(tab, "rent 200")
  for button in ["Part of Rent due Fri, Mar 5", "Add"] { tab.click(button) }
  tab
}

// Deletes the oldest entry, if there's no amount to correct it to.
fn change_oldest(tab: BrowserTab, amount: Str? = none) {
  tab.click("Diary")
  tab.click(css("tbody tr:last-child button"))
  if amount is some(typed) { tab.type("Amount", typed) }
  tab.click(if amount is none { "Delete" } else { "Save" })
  tab.click("Today")
}

test "deleting or lowering a part payment of a settled bill sets the rest aside again" {
  tab = with_part_paid()
  jot(tab, "paid rent")
  change_oldest(tab)
  expect receipt(tab) == "$30.00 | $270.00 | $200.00 | $500.00"
  tab.click("Undo")
  expect receipt(tab) == "$30.00 | $270.00 | $0.00 | $300.00"
  change_oldest(tab, amount: "20")
  expect receipt(tab) == "$30.00 | $270.00 | $180.00 | $480.00"
  jot(tab, "paid rent")
  expect tab.is_visible("Added Rent, $180.00.")
    and receipt(tab) == "$30.00 | $270.00 | $0.00 | $300.00"
}

test "deleting a part payment reopens a bill that was settled for less, but raising it doesn't" {
  tab = with_part_paid()
  jot(tab, "rent 250")
  for button in ["Settles Rent due Fri, Mar 5", "Add"] { tab.click(button) }
  expect left_today(tab) == "$35.00"
  change_oldest(tab, amount: "210")
  expect receipt(tab) == "$34.00 | $306.00 | $0.00 | $340.00"
  change_oldest(tab)
  expect receipt(tab) == "$30.00 | $270.00 | $250.00 | $550.00"
}

test "a turn that was skipped stays skipped when its part payment is deleted" {
  tab = with_part_paid()
  for button in ["Mark paid: Rent due Fri, Mar 5", "Skip this one"] { tab.click(button) }
  change_oldest(tab)
  expect receipt(tab) == "$80.00 | $720.00 | $0.00 | $800.00"
}

test "a turn that was closed after its parts had paid it is no skip, so lowering one reopens it" {
  tab = with_part_paid()
  change_oldest(tab, amount: "500")
  for button in ["Mark paid: Rent due Fri, Mar 5", "Save"] { tab.click(button) }
  change_oldest(tab, amount: "200")
  expect receipt(tab) == "$30.00 | $270.00 | $300.00 | $600.00"
  tab.click("Diary")
  expect shown(tab, "tbody .muted") == "Part of a bill | Part of a bill"
}

test "the $0 that closes a bill which its parts have paid is listed as a skip, though it was paid" {
  tab = with_part_paid()
  change_oldest(tab, amount: "500")
  for button in ["Mark paid: Rent due Fri, Mar 5", "Save"] { tab.click(button) }
  jot(tab, "rent 500")
  expect shown(tab, ".question") == "Rent was last paid today. Choose how to count this one."
  tab.click("Diary")
  expect shown(tab, "tbody .muted") == "Skipped | Part of a bill"
}

test "after a bill's date is changed, deleting an earlier part payment reserves nothing" {
  tab = with_part_paid()
  jot(tab, "paid rent")
  for button in ["Bills & pay", "Edit Rent"] { tab.click(button) }
  tab.type("Next due", "2027-04-06")
  tab.click("Save")
  change_oldest(tab)
  expect receipt(tab) == "$50.00 | $450.00 | $0.00 | $500.00"
  tab.click("Diary")
  expect shown(tab, "tbody :is(.muted, .money)") == "Bill | -$300.00"
}
