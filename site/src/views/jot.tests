import test_tabs { BrowserTab, css, open_tab, wait }
import ../rules/entry { Payment }
import ../rules/helpers { march, simple_diary, terms }
import ../rules/money { read_amount }
import ../steps { add_bill, days_later, jot, left_today, money_left, open_with, receipt, shown, start, start_with_rent }

with test_tabs

test "a line says what it will do, and then does that once" {
  tab = start()
  tab.type("What did you spend?", "coffee 4.50")
  expect shown(tab, "#understood") == "Coffee, $4.50, today"
  expect shown(tab, "#effect") == "Leaves $25.50 today, $30.00 tomorrow"
  expect left_today(tab) == "$30.00"
  tab.double_click("Add")
  expect receipt(tab) == "$25.50 | $270.00 | $0.00 | $295.50"
  expect shown(tab, "#explanation") == "$4.50 of today's $30.00 is used."
  expect tab.value("What did you spend?") == ""
}

test "going over lowers the days ahead" {
  tab = start()
  jot(tab, "shoes 48")
  expect left_today(tab) == "$0.00" and shown(tab, "#tomorrow") == "$28.00"
  expect shown(tab, "#explanation") == "You went $18.00 over. The days ahead make up for it."
}

test "a coffee yesterday costs what the last one did, and is shared by all the days" {
  tab = start()
  jot(tab, "coffee 6")
  wait(24h)
  jot(tab, "a coffee yesterday")
  expect receipt(tab) == "$32.00 | $256.00 | $0.00 | $288.00"
}

test "one press spreads a purchase, and doesn't spread the next" {
  tab = start()
  tab.type("What did you spend?", "groceries 70")
  tab.click("Across a week")
  tab.press("enter")
  expect receipt(tab) == "$20.00 | $210.00 | $0.00 | $230.00"
  jot(tab, "lunch 7")
  expect left_today(tab) == "$13.00"
}

test "a line that can't be read stays in the field, with the reason" {
  tab = start()
  jot(tab, "")
  jot(tab, "coffee")
  expect tab.is_visible("Add how much it was, as in “coffee 4.50”.")
  expect tab.value("What did you spend?") == "coffee" and left_today(tab) == "$30.00"
}

test "each example can be added" {
  tab = start()
  for example in examples {
    tab.click(example)
    tab.click("Add")
  }

  expect receipt(tab) == "$15.50 | $216.00 | $0.00 | $231.50"
}

test "Undo takes back one line at a time" {
  tab = start()
  jot(tab, "coffee 4")
  jot(tab, "lunch 10")
  tab.click("Undo")
  expect left_today(tab) == "$26.00"
  tab.click("Undo the last change")
  expect left_today(tab) == "$30.00"
}

test "two tabs keep one diary, and neither can undo the other's work" {
  first = start()
  second = open_tab("/")
  second.type("What did you spend?", "lunch 10")
  jot(first, "coffee 4")
  expect first.is_visible("Undo") and first.is_visible("Undo the last change")
  second.click("Add")
  expect left_today(first) == "$16.00" and left_today(second) == "$16.00"
  expect not first.is_visible("Undo") and not first.is_visible("Undo the last change")
}

test "a line that can't be afforded says so before it's added" {
  tab = start()
  tab.type("What did you spend?", "phone 420")
  expect shown(tab, "#effect") == "Leaves you $120.00 short"
}

test "the sun sinks as the day's money goes" {
  tab = start()
  jot(tab, "lunch 6")
  expect (tab.attribute(css(".sun"), "style") else "").ends_with(" 18%;")
}

test "part of a reserved bill is asked about, and nothing changes until the answer" {
  tab = start_with_rent()
  jot(tab, "paid half of rent 250")
  tab.click("Add")
  expect tab.is_visible("This looks like Rent. Choose how to count it.")
  expect receipt(tab) == "$30.00 | $270.00 | $500.00 | $800.00"
  tab.click("Part of Rent due Fri, Mar 5")
  tab.click("Add")
  expect receipt(tab) == "$30.00 | $270.00 | $250.00 | $550.00"
}

test "a reserved bill that came to more is asked about" {
  tab = start_with_rent()
  add_bill(tab, "Electric", "60", "2027-03-08")
  jot(tab, "electric company 80")
  expect receipt(tab) == "$24.00 | $216.00 | $560.00 | $800.00"
  tab.click("Settles Electric due Mon, Mar 8")
  tab.click("Add")
  expect receipt(tab) == "$22.00 | $198.00 | $500.00 | $720.00"
}

test "a reserved bill's amount is asked about, however far off the bill is" {
  tab = start(balance: "2000", payday: "2027-03-31", rhythm: "Every month", pay: "2000")
  add_bill(tab, "Rent", "500", "2027-03-25")
  jot(tab, "landlord 500")
  expect receipt(tab) == "$50.00 | $1,450.00 | $500.00 | $2,000.00"
  tab.click("Settles Rent due Thu, Mar 25")
  tab.click("Add")
  expect receipt(tab) == "$50.00 | $1,450.00 | $0.00 | $1,500.00"
}

test "a line with a reserved bill's name is a purchase once that's chosen" {
  tab = start_with_rent()
  add_bill(tab, "Phone", "40", "2027-03-08")
  jot(tab, "phone case 15")
  expect receipt(tab) == "$26.00 | $234.00 | $540.00 | $800.00"
  tab.click("All on that day (a purchase, leaving the bill unpaid)")
  tab.click("Add")
  expect receipt(tab) == "$11.00 | $234.00 | $540.00 | $785.00"
}

test "a line with only some of a bill's name is added at once" {
  tab = start_with_rent()
  add_bill(tab, "Car insurance", "90", "2027-03-08")
  jot(tab, "car wash 8")
  expect receipt(tab) == "$13.00 | $189.00 | $590.00 | $792.00"
}

test "a line with two purchases is refused, and stays in the field" {
  tab = start_with_rent()
  line = each(
    "coffee 4.50, lunch 12",
    "coffee 4.50; lunch 12",
    "lunch 12 and coffee 4.50",
    "coffee 4.50 and muffin 3 yesterday",
  )
  jot(tab, line)
  expect receipt(tab) == "$30.00 | $270.00 | $500.00 | $800.00"
  expect tab.value("What did you spend?") == line
  expect tab.is_visible("That looks like more than one purchase. Jot one purchase a line.")
}

test "money that came back is added, and money that was paid out is taken off" {
  tab = start_with_rent()
  (line, expected) = each(
    ("amazon refund 25", "$32.50 | $292.50 | $500.00 | $825.00"),
    ("sam paid me back 20", "$32.00 | $288.00 | $500.00 | $820.00"),
    ("paid mechanic 20", "$10.00 | $270.00 | $500.00 | $780.00"),
    ("rent refund 500", "$80.00 | $720.00 | $500.00 | $1,300.00"),
  )
  jot(tab, line)
  expect receipt(tab) == expected
}

test "“over the next week” is a spread, and “next week” is a day that hasn't come" {
  tab = start_with_rent()
  jot(tab, "concert 40 next week")
  expect tab.is_visible("That day hasn't come yet. To set money aside for it, add it as a bill.")
  expect receipt(tab) == "$30.00 | $270.00 | $500.00 | $800.00"
  jot(tab, "groceries 84 over the next week")
  expect receipt(tab) == "$18.00 | $198.00 | $500.00 | $716.00"
}

test "“across the next 4 days” counts on four days" {
  tab = start_with_rent()
  jot(tab, "groceries 84 across the next 4 days")
  expect tab.texts(css("#days .money"))
    == List<Text>.filled(4, "$9.00") + List<Text>.filled(6, "$30.00")
}

test "paying a bill isn't taken for being paid" {
  tab = start(payday: "2027-03-03")
  jot(tab, "pay bill 900")
  expect receipt(tab) == "$150.00 | $150.00 | $0.00 | $300.00"
  expect tab.is_visible("This looks like Paycheck. Choose how to count it.")
}

test "a line that hasn't been added outlasts a look at another screen" {
  tab = start_with_rent()
  jot(tab, "paid half of rent 250")
  tab.click(each("Diary", "Bills & pay"))
  tab.click("Today")
  expect tab.value("What did you spend?") == "paid half of rent 250"
}

test "so does all that was chosen for it, until the diary is erased" {
  tab = start_with_rent()
  tab.type("What did you spend?", "rent 250")
  for choice in [
    "Across a week (a purchase, leaving the bill unpaid)",
    "Part of Rent due Fri, Mar 5",
    "The balance I gave today already reflects this",
  ] {
    tab.click(choice)
    before = shown(tab, "#reading, #reading [aria-pressed=true]")
    for screen in ["Diary", "Bills & pay", "Today"] { tab.click(screen) }
    expect shown(tab, "#reading, #reading [aria-pressed=true]") == before
  }

  for button in ["More", "Start over or restore…", "Erase", "Look around a sample diary"] {
    tab.click(button)
  }

  expect tab.value("What did you spend?") == ""
}

test "a purchase with a bill's name and its amount is asked about" {
  tab = start_with_rent()
  add_bill(tab, "Phone", "40", "2027-03-08")
  for line in ["march rent 500", "phone case 40"] {
    jot(tab, line)
    expect tab.value("What did you spend?") == line
    expect receipt(tab) == "$26.00 | $234.00 | $540.00 | $800.00"
  }

  tab.click("All on that day (a purchase, leaving the bill unpaid)")
  tab.click("Add")
  expect receipt(tab) == "$0.00 | $220.00 | $540.00 | $760.00"
}

test "a line with no other words still settles its bill at once" {
  tab = start_with_rent()
  add_bill(tab, "Phone", "40", "2027-03-08")
  (line, expected) = each(
    ("pay rent 500", "$26.00 | $234.00 | $40.00 | $300.00"),
    ("paid the rent", "$26.00 | $234.00 | $40.00 | $300.00"),
    ("rent 520", "$24.00 | $216.00 | $40.00 | $280.00"),
  )
  jot(tab, line)
  expect receipt(tab) == expected
}

test "part of a bill's name settles it only with no other word" {
  tab = start_with_rent()
  add_bill(tab, "Car insurance", "90", "2027-03-08")
  jot(tab, "car wash 90")
  expect tab.is_visible("This looks like Car insurance. Choose how to count it.")
  expect receipt(tab) == "$21.00 | $189.00 | $590.00 | $800.00"
  jot(tab, "insurance 90")
  expect receipt(tab) == "$21.00 | $189.00 | $500.00 | $710.00"
}

test "a mark on a bill's name doesn't hide it" {
  tab = start_with_rent()
  add_bill(tab, "Mom's loan", "60", "2027-03-08")
  for line in ["landlord (rent) 250", "moms loan 30", "mom’s loan 30"] {
    jot(tab, line)
    expect tab.value("What did you spend?") == line
    expect receipt(tab) == "$24.00 | $216.00 | $560.00 | $800.00"
  }

  tab.click("Part of Mom's loan due Mon, Mar 8")
  tab.click("Add")
  expect receipt(tab) == "$24.00 | $216.00 | $530.00 | $770.00"
}

test "nor does it stop a line from settling the bill, or make a bill of another word" {
  tab = start_with_rent()
  add_bill(tab, "Mom's loan", "60", "2027-03-08")
  (line, expected) = each(
    ("paid mom’s loan", "$24.00 | $216.00 | $500.00 | $740.00"),
    ("parent gift 20", "$4.00 | $216.00 | $560.00 | $780.00"),
  )
  jot(tab, line)
  expect receipt(tab) == expected
}

test "a line with a sum is refused, and asks for the total" {
  tab = start_with_rent()
  for line in [
    "dinner 20 +3.50 tip",
    "dinner 20 + 3.50 tip",
    "dinner 20+3.50",
    "dinner 20, +3.50 tip",
  ] {
    jot(tab, line)
    expect receipt(tab) == "$30.00 | $270.00 | $500.00 | $800.00"
    expect tab.value("What did you spend?") == line
    expect tab.is_visible("There's a + between two numbers. Jot the total, as in “dinner 23.50”.")
  }
}

test "other lines with a + or a spare number are still added" {
  tab = start_with_rent()
  for (line, money) in [
    ("bus 42 2.75", "$797.25"),
    ("fish + chips 9.50", "$787.75"),
    ("sam +20", "$807.75"),
    ("2 shifts +80.00", "$887.75"),
  ] {
    jot(tab, line)
    expect money_left(tab) == money
  }
}

table Closing   | amounts: Str | said: Str {
  paid          | "500"        | "last paid"
  skipped       | "0"          | "skipped"
  rest_skipped  | "200 0"      | "skipped"
  paid_in_parts | "200 300 0"  | "last paid"
}

fn close_next_rent(edit diary: Diary, closing: Closing) {
  amounts = closing.amounts.split(' ').list().filter_map(read_amount)
  due = diary.next_dues(:bill)[0]
  for at, amount in amounts {
    payment = Payment { turn: due.turn, settles: at == amounts.size - 1 }
    diary.apply(:record(Entry { day: march(1), note: "Rent", amount, kind: :bill(payment) }))
  }
}

test "the question says how the last turn was closed, whatever came before it" {
  set_time_limit(120s)
  var diary = simple_diary()
  closings = [Closing.all[each(0..Closing.all.size)], Closing.all[each(0..Closing.all.size)]]
  for closing in closings { close_next_rent(edit diary, closing) }
  tab = open_with(diary)
  jot(tab, "rent 500")
  expect shown(tab, ".question")
    == "Rent was {closings[1].said} today. Choose how to count this one."
}

test "beside a bill's choices, a purchase says that it leaves the bill unpaid" {
  tab = start_with_rent()
  tab.type("What did you spend?", "landlord 500")
  expect tab.texts(css("#reading .chip")) == [
    "Settles Rent due Fri, Mar 5",
    "All on that day (a purchase, leaving the bill unpaid)",
    "Across a week (a purchase, leaving the bill unpaid)",
  ]
}

test "every purchase says so beside a bill, however it's spread, and none does otherwise" {
  tab = start_with_rent()
  add_bill(tab, "Car insurance", "90", "2027-03-08")
  for (line, has_bill) in [
    ("rent 500", true),
    ("rent 900 over 3 days", true),
    ("half of rent 250", true),
    ("car wash 8", true),
    ("coffee 4 over 3 days", false),
    ("paycheck 980", false),
  ] {
    tab.type("What did you spend?", line)
    purchases = tab.texts(css("#reading .chip"))
      .filter(it => it.starts_with("All ") or it.starts_with("Across "))
    expect not purchases.is_empty()
    expect purchases.all(label => label.contains("a purchase, leaving the bill unpaid") == has_bill)
  }
}

test "the question names every bill that fits equally" {
  tab = start_with_rent()
  add_bill(tab, "Car insurance", "90", "2027-03-02")
  add_bill(tab, "Home insurance", "90", "2027-03-06")
  jot(tab, "insurance 90")
  expect shown(tab, ".question")
    == "This looks like Car insurance or Home insurance. Choose how to count it."
}

test "it does so however they tie, and leaves out one that fits less well" {
  var diary = simple_diary()
  for (name, day) in [("Car insurance", 2), ("Home insurance", 6), ("Pet insurance", 8)] {
    diary.apply(:add(:bill, terms(name, 90_00, march(day))))
  }

  diary.apply(:add(:bill, terms("Gym", 20_00, march(2), rhythm: :weekly)))
  tab = open_with(diary)
  for (line, named) in [
    ("insurance 90", "Car insurance, Home insurance, or Pet insurance"),
    ("broker 90", "Car insurance, Home insurance, or Pet insurance"),
    ("car home insurance 30", "Car insurance or Home insurance"),
    ("rent gym 7", "Rent or Gym"),
    ("new gym 500", "Rent or Gym"),
    ("old home insurance 90", "Home insurance"),
    ("gym 7", "Gym"),
  ] {
    tab.type("What did you spend?", line)
    expect shown(tab, ".question") == "This looks like {named}. Choose how to count it."
  }
}

fn on_march_12() -> BrowserTab {
  tab = days_later(start(), 11)
  jot(tab, "coffee 4")
  tab
}

test "a date is read with its weekday, and a number after it may be the amount" {
  tab = on_march_12()
  for (line, understood) in [
    ("got paid Thu, Mar 11", "Paycheck, $1,000.00, yesterday"),
    ("taxi 9.50 tue mar 2", "Taxi, $9.50, Tue, Mar 2"),
    ("taxi 9.50 mar 2, tue", "Taxi, $9.50, Tue, Mar 2"),
    ("taxi 9.50 on tuesday march 2nd", "Taxi, $9.50, Tue, Mar 2"),
    ("a coffee tue mar 2", "Coffee, $4.00, Tue, Mar 2"),
    ("laptop feb 26 1200", "Laptop, $1,200.00, Fri, Feb 26"),
    ("laptop feb 26 2027.00", "Laptop, $2,027.00, Fri, Feb 26"),
  ] {
    tab.type("What did you spend?", line)
    expect shown(tab, "#understood") == understood
    tab.click("Add")
  }

  expect money_left(tab) == "$1,263.50" and not tab.is_visible("Has your pay come in?")
}

test "a date with the wrong weekday, or with a year after it, is refused" {
  tab = on_march_12()
  (line, reason) = each(
    ("taxi 9.50 wed mar 2", "That date isn't on that weekday. Correct one, or leave one out."),
    (
      "a coffee feb 26 2027",
      "That looks like a year after the date. Leave it out, or if it's the amount, add its cents.",
    ),
  )
  jot(tab, line)
  expect tab.value("What did you spend?") == line and money_left(tab) == "$296.00"
  expect shown(tab, ".question") == reason
}
