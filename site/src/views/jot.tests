import test_tabs { BrowserTab, css, open_tab, wait }
import ../steps { days_later, jot, left_today, money_left, receipt, shown, start, start_with_rent }

with test_tabs

test "a line says what it will do, and then does that once" {
  tab = start()
  tab.type("What did you spend?", "coffee 4.50")
  expect shown(tab, "#understood") == "Coffee, $4.50, today"
  expect shown(tab, "#effect") == "Leaves $25.50 today, $30.00 tomorrow"
  expect left_today(tab) == "$30.00"
  tab.double_click("Add")
  expect receipt(tab) == "$25.50 | $270.00 | $0.00 | $295.50"
  expect shown(tab, "#explanation") == "$4.50 of today's $30.00 is used."
  expect tab.value("What did you spend?") == ""
}

test "going over lowers the days ahead" {
  tab = start()
  jot(tab, "shoes 48")
  expect left_today(tab) == "$0.00" and shown(tab, "#tomorrow") == "$28.00"
  expect shown(tab, "#explanation") == "You went $18.00 over. The days ahead make up for it."
}

test "a coffee yesterday costs what the last one did, and is shared by all the days" {
  tab = start()
  jot(tab, "coffee 6")
  wait(24h)
  jot(tab, "a coffee yesterday")
  expect receipt(tab) == "$32.00 | $256.00 | $0.00 | $288.00"
}

test "a line with no amount takes the latest purchase's price, whatever day it gives" {
  tab = start()
  for line in ["coffee 5 yesterday", "coffee 4 feb 20", "a coffee"] { jot(tab, line) }
  expect left_today(tab) == "$25.00" and shown(tab, "#usuals button") == "Coffee $5.00"
  jot(tab, "a coffee feb 21")
  expect tab.is_visible("Added Coffee, $5.00.")
}

test "a missing price is that of the one entered last on its date, however old that is" {
  (first, second, price) =
    each(("coffee 5 yesterday", "coffee 4.75 yesterday", "$4.75"), ("coffee 4 dec 1", "", "$4.00"))
  tab = start()
  for line in [first, second, "a coffee"] { jot(tab, line) }
  expect shown(tab, "#used-today .money") == price
}

test "one press spreads a purchase, and doesn't spread the next" {
  tab = start()
  tab.type("What did you spend?", "groceries 70")
  tab.click("Across a week")
  tab.press("enter")
  expect receipt(tab) == "$20.00 | $210.00 | $0.00 | $230.00"
  jot(tab, "lunch 7")
  expect left_today(tab) == "$13.00"
}

test "a line that can't be read stays in the field, with the reason" {
  tab = start()
  jot(tab, "")
  jot(tab, "coffee")
  expect tab.is_visible("Add how much it was, as in “coffee 4.50”.")
  expect tab.value("What did you spend?") == "coffee" and left_today(tab) == "$30.00"
}

test "each example can be added" {
  tab = start()
  for example in examples {
    tab.click(example)
    tab.click("Add")
  }

  expect receipt(tab) == "$15.50 | $216.00 | $0.00 | $231.50"
}

test "Undo takes back one line at a time" {
  tab = start()
  jot(tab, "coffee 4")
  jot(tab, "lunch 10")
  tab.click("Undo")
  expect left_today(tab) == "$26.00"
  tab.click("Undo the last change")
  expect left_today(tab) == "$30.00"
}

test "two tabs keep one diary, and neither can undo the other's work" {
  first = start()
  second = open_tab("/")
  second.type("What did you spend?", "lunch 10")
  jot(first, "coffee 4")
  expect first.is_visible("Undo") and first.is_visible("Undo the last change")
  second.click("Add")
  expect left_today(first) == "$16.00" and left_today(second) == "$16.00"
  expect not first.is_visible("Undo") and not first.is_visible("Undo the last change")
}

test "a line that can't be afforded says so before it's added" {
  tab = start()
  tab.type("What did you spend?", "phone 420")
  expect shown(tab, "#effect") == "Leaves you $120.00 short"
}

test "the sun sinks as the day's money goes" {
  tab = start()
  jot(tab, "lunch 6")
  expect (tab.attribute(css(".sun"), "style") else "").ends_with(" 18%;")
}

test "a line with two purchases is refused, and stays in the field" {
  tab = start_with_rent()
  line = each(
    "coffee 4.50, lunch 12",
    "coffee 4.50; lunch 12",
    "lunch 12 and coffee 4.50",
    "coffee 4.50 and muffin 3 yesterday",
  )
  jot(tab, line)
  expect receipt(tab) == "$30.00 | $270.00 | $500.00 | $800.00"
  expect tab.value("What did you spend?") == line
  expect tab.is_visible("That looks like more than one purchase. Jot one purchase a line.")
}

test "money that came back is added, and money that was paid out is taken off" {
  tab = start_with_rent()
  (line, expected) = each(
    ("amazon refund 25", "$32.50 | $292.50 | $500.00 | $825.00"),
    ("sam paid me back 20", "$32.00 | $288.00 | $500.00 | $820.00"),
    ("paid mechanic 20", "$10.00 | $270.00 | $500.00 | $780.00"),
    ("rent refund 500", "$80.00 | $720.00 | $500.00 | $1,300.00"),
  )
  jot(tab, line)
  expect receipt(tab) == expected
}

test "“over the next week” is a spread, and “next week” is a day that hasn't come" {
  tab = start_with_rent()
  jot(tab, "concert 40 next week")
  expect tab.is_visible("That day hasn't come yet. To set money aside for it, add it as a bill.")
  expect receipt(tab) == "$30.00 | $270.00 | $500.00 | $800.00"
  jot(tab, "groceries 84 over the next week")
  expect receipt(tab) == "$18.00 | $198.00 | $500.00 | $716.00"
}

test "“across the next 4 days” counts on four days" {
  tab = start_with_rent()
  jot(tab, "groceries 84 across the next 4 days")
  expect tab.texts(css("#days .money"))
    == List<Text>.filled(4, "$9.00") + List<Text>.filled(6, "$30.00")
}

test "a line that hasn't been added outlasts a look at another screen" {
  tab = start_with_rent()
  jot(tab, "paid half of rent 250")
  tab.click(each("Diary", "Bills & pay"))
  tab.click("Today")
  expect tab.value("What did you spend?") == "paid half of rent 250"
}

test "what was chosen for a line outlasts a look at another screen, until the diary is erased" {
  tab = start_with_rent()
  tab.type("What did you spend?", "rent 250")
  for choice in [
    "Across a week (a purchase, leaving the bill unpaid)",
    "Part of Rent due Fri, Mar 5",
    "The balance I gave today already reflects this",
  ] {
    tab.click(choice)
    before = shown(tab, "#reading, #reading [aria-pressed=true]")
    for screen in ["Diary", "Bills & pay", "Today"] { tab.click(screen) }
    expect shown(tab, "#reading, #reading [aria-pressed=true]") == before
  }

  for button in ["More", "Start over or restore…", "Erase", "Look around a sample diary"] {
    tab.click(button)
  }

  expect tab.value("What did you spend?") == ""
}

test "a line with a sum is refused, and asks for the total" {
  tab = start_with_rent()
  for line in [
    "dinner 20 +3.50 tip",
    "dinner 20 + 3.50 tip",
    "dinner 20+3.50",
    "dinner 20, +3.50 tip",
  ] {
    jot(tab, line)
    expect receipt(tab) == "$30.00 | $270.00 | $500.00 | $800.00"
    expect tab.value("What did you spend?") == line
    expect tab.is_visible("There's a + between two numbers. Jot the total, as in “dinner 23.50”.")
  }
}

test "a line with a + or a spare number is added if it has no sum" {
  tab = start_with_rent()
  for (line, money) in [
    ("bus 42 2.75", "$797.25"),
    ("fish + chips 9.50", "$787.75"),
    ("sam +20", "$807.75"),
    ("2 shifts +80.00", "$887.75"),
  ] {
    jot(tab, line)
    expect money_left(tab) == money
  }
}

fn on_march_12() -> BrowserTab {
  tab = days_later(start(), 11)
  jot(tab, "coffee 4")
  tab
}

test "a date is read with its weekday, and a number after it may be the amount" {
  tab = on_march_12()
  for (line, understood) in [
    ("got paid Thu, Mar 11", "Paycheck, $1,000.00, yesterday"),
    ("taxi 9.50 tue mar 2", "Taxi, $9.50, Tue, Mar 2"),
    ("taxi 9.50 mar 2, tue", "Taxi, $9.50, Tue, Mar 2"),
    ("taxi 9.50 on tuesday march 2nd", "Taxi, $9.50, Tue, Mar 2"),
    ("a coffee tue mar 2", "Coffee, $4.00, Tue, Mar 2"),
    ("laptop feb 26 1200", "Laptop, $1,200.00, Fri, Feb 26"),
    ("laptop feb 26 2027.00", "Laptop, $2,027.00, Fri, Feb 26"),
  ] {
    tab.type("What did you spend?", line)
    expect shown(tab, "#understood") == understood
    tab.click("Add")
  }

  expect money_left(tab) == "$1,263.50" and not tab.is_visible("Has your pay come in?")
}

test "a date with the wrong weekday, or with a year after it, is refused" {
  tab = on_march_12()
  (line, reason) = each(
    ("taxi 9.50 wed mar 2", "That date isn't on that weekday. Correct one, or leave one out."),
    (
      "a coffee feb 26 2027",
      "That looks like a year after the date. Leave it out, or if it's the amount, add its cents.",
    ),
  )
  jot(tab, line)
  expect tab.value("What did you spend?") == line and money_left(tab) == "$296.00"
  expect shown(tab, ".question") == reason
}
