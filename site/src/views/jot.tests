import test_tabs { css, open_tab, wait }
import ../steps { jot, left_today, receipt, shown, start }

with test_tabs

test "a line says what it will do, and then does that once" {
  tab = start()
  tab.type("What did you spend?", "coffee 4.50")
  expect shown(tab, "#understood") == "Coffee, $4.50, today"
  expect shown(tab, "#effect") == "Leaves $25.50 today, $30.00 tomorrow"
  expect left_today(tab) == "$30.00"
  tab.double_click("Add")
  expect receipt(tab) == "$25.50 | $270.00 | $0.00 | $295.50"
  expect shown(tab, "#explanation") == "$4.50 of today's $30.00 is used."
  expect tab.value("What did you spend?") == ""
}

test "going over lowers the days ahead" {
  tab = start()
  jot(tab, "shoes 48")
  expect left_today(tab) == "$0.00" and shown(tab, "#tomorrow") == "$28.00"
  expect shown(tab, "#explanation") == "You went $18.00 over. The days ahead make up for it."
}

test "a coffee yesterday costs what the last one did, and is shared by all the days" {
  tab = start()
  jot(tab, "coffee 6")
  wait(24h)
  jot(tab, "a coffee yesterday")
  expect receipt(tab) == "$32.00 | $256.00 | $0.00 | $288.00"
}

test "a purchase from before the balance was given only counts if it's said to" {
  tab = start()
  jot(tab, "lunch 10 yesterday")
  expect left_today(tab) == "$30.00"
  tab.type("What did you spend?", "taxi 20 yesterday")
  tab.click("The balance I gave today already reflects this")
  tab.click("Add")
  expect left_today(tab) == "$28.00"
}

test "one press spreads a purchase, and doesn't spread the next" {
  tab = start()
  tab.type("What did you spend?", "groceries 70")
  tab.click("Across a week")
  tab.press("enter")
  expect receipt(tab) == "$20.00 | $210.00 | $0.00 | $230.00"
  jot(tab, "lunch 7")
  expect left_today(tab) == "$13.00"
}

test "a line that can't be read stays in the field, with the reason" {
  tab = start()
  jot(tab, "")
  jot(tab, "coffee")
  expect tab.is_visible("Add how much it was, as in “coffee 4.50”.")
  expect tab.value("What did you spend?") == "coffee" and left_today(tab) == "$30.00"
}

test "each example can be added" {
  tab = start()
  for example in examples {
    tab.click(example)
    tab.click("Add")
  }

  expect receipt(tab) == "$15.50 | $216.00 | $0.00 | $231.50"
}

test "Undo takes back one line at a time" {
  tab = start()
  jot(tab, "coffee 4")
  jot(tab, "lunch 10")
  tab.click("Undo")
  expect left_today(tab) == "$26.00"
  tab.click("Undo the last change")
  expect left_today(tab) == "$30.00"
}

test "two tabs keep one diary, and neither can undo the other's work" {
  first = start()
  second = open_tab("/")
  second.type("What did you spend?", "lunch 10")
  jot(first, "coffee 4")
  expect first.is_visible("Undo") and first.is_visible("Undo the last change")
  second.click("Add")
  expect left_today(first) == "$16.00" and left_today(second) == "$16.00"
  expect not first.is_visible("Undo") and not first.is_visible("Undo the last change")
}

test "a line that can't be afforded says so before it's added" {
  tab = start()
  tab.type("What did you spend?", "phone 420")
  expect shown(tab, "#effect") == "Leaves you $120.00 short"
}

test "the sun sinks as the day's money goes" {
  tab = start()
  jot(tab, "lunch 6")
  expect (tab.attribute(css(".sun"), "style") else "").ends_with(" 18%;")
}
