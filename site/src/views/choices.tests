// Which lines are asked about, and then how the question and its choices are worded.
import test_tabs { css }
import ../rules/entry { Entry, Payment }
import ../rules/helpers { march, simple_diary, terms }
import ../rules/money { read_amount }
import ../steps { add_bill, days_later, jot, open_with, receipt, shown, start, start_with_rent }

with test_tabs

test "part of a reserved bill is asked about, and nothing changes until the answer" {
  tab = start_with_rent()
  jot(tab, "paid half of rent 250")
  tab.click("Add")
  expect tab.is_visible("This looks like Rent. Choose how to count it.")
  expect receipt(tab) == "$30.00 | $270.00 | $500.00 | $800.00"
  tab.click("Part of Rent due Fri, Mar 5")
  tab.click("Add")
  expect receipt(tab) == "$30.00 | $270.00 | $250.00 | $550.00"
}

test "a reserved bill that came to more is asked about" {
  tab = start_with_rent()
  add_bill(tab, "Electric", "60", "2027-03-08")
  jot(tab, "electric company 80")
  expect receipt(tab) == "$24.00 | $216.00 | $560.00 | $800.00"
  tab.click("Settles Electric due Mon, Mar 8")
  tab.click("Add")
  expect receipt(tab) == "$22.00 | $198.00 | $500.00 | $720.00"
}

test "a reserved bill's amount is asked about, however far off the bill is" {
  tab = start(balance: "2000", payday: "2027-03-31", rhythm: "Every month", pay: "2000")
  add_bill(tab, "Rent", "500", "2027-03-25")
  jot(tab, "landlord 500")
  expect receipt(tab) == "$50.00 | $1,450.00 | $500.00 | $2,000.00"
  tab.click("Settles Rent due Thu, Mar 25")
  tab.click("Add")
  expect receipt(tab) == "$50.00 | $1,450.00 | $0.00 | $1,500.00"
}

test "a line with a reserved bill's name is a purchase once that's chosen" {
  tab = start_with_rent()
  add_bill(tab, "Phone", "40", "2027-03-08")
  jot(tab, "phone case 15")
  expect receipt(tab) == "$26.00 | $234.00 | $540.00 | $800.00"
  tab.click("All on that day (a purchase, leaving the bill unpaid)")
  tab.click("Add")
  expect receipt(tab) == "$11.00 | $234.00 | $540.00 | $785.00"
}

test "a line with only some of a bill's name is added at once" {
  tab = start_with_rent()
  add_bill(tab, "Car insurance", "90", "2027-03-08")
  jot(tab, "car wash 8")
  expect receipt(tab) == "$13.00 | $189.00 | $590.00 | $792.00"
}

test "a purchase with a bill's name and its amount is asked about" {
  tab = start_with_rent()
  add_bill(tab, "Phone", "40", "2027-03-08")
  for line in ["march rent 500", "phone case 40"] {
    jot(tab, line)
    expect tab.value("What did you spend?") == line
    expect receipt(tab) == "$26.00 | $234.00 | $540.00 | $800.00"
  }

  tab.click("All on that day (a purchase, leaving the bill unpaid)")
  tab.click("Add")
  expect receipt(tab) == "$0.00 | $220.00 | $540.00 | $760.00"
}

test "a line with no other words still settles its bill at once" {
  tab = start_with_rent()
  add_bill(tab, "Phone", "40", "2027-03-08")
  (line, expected) = each(
    ("pay rent 500", "$26.00 | $234.00 | $40.00 | $300.00"),
    ("paid the rent", "$26.00 | $234.00 | $40.00 | $300.00"),
    ("rent 520", "$24.00 | $216.00 | $40.00 | $280.00"),
  )
  jot(tab, line)
  expect receipt(tab) == expected
}

test "part of a bill's name settles it only with no other word" {
  tab = start_with_rent()
  add_bill(tab, "Car insurance", "90", "2027-03-08")
  jot(tab, "car wash 90")
  expect tab.is_visible("This looks like Car insurance. Choose how to count it.")
  expect receipt(tab) == "$21.00 | $189.00 | $590.00 | $800.00"
  jot(tab, "insurance 90")
  expect receipt(tab) == "$21.00 | $189.00 | $500.00 | $710.00"
}

test "a mark on a bill's name doesn't hide it" {
  tab = start_with_rent()
  add_bill(tab, "Mom's loan", "60", "2027-03-08")
  for line in ["landlord (rent) 250", "moms loan 30", "mom’s loan 30"] {
    jot(tab, line)
    expect tab.value("What did you spend?") == line
    expect receipt(tab) == "$24.00 | $216.00 | $560.00 | $800.00"
  }

  tab.click("Part of Mom's loan due Mon, Mar 8")
  tab.click("Add")
  expect receipt(tab) == "$24.00 | $216.00 | $530.00 | $770.00"
}

test "a mark on a bill's name doesn't stop a line from settling it, and “parent” isn't “rent”" {
  tab = start_with_rent()
  add_bill(tab, "Mom's loan", "60", "2027-03-08")
  (line, expected) = each(
    ("paid mom’s loan", "$24.00 | $216.00 | $500.00 | $740.00"),
    ("parent gift 20", "$4.00 | $216.00 | $560.00 | $780.00"),
  )
  jot(tab, line)
  expect receipt(tab) == expected
}

test "paying a bill isn't taken for being paid" {
  tab = start(payday: "2027-03-03")
  jot(tab, "pay bill 900")
  expect receipt(tab) == "$150.00 | $150.00 | $0.00 | $300.00"
  expect tab.is_visible("This looks like Paycheck. Choose how to count it.")
}

test "a skipped bill isn't said to have been paid" {
  tab = start_with_rent()
  tab.click("Mark paid: Rent due Fri, Mar 5")
  tab.click("Skip this one")
  jot(tab, "rent 500")
  expect shown(tab, ".question") == "Rent was skipped today. Choose how to count this one."
}

test "skipped pay isn't said to have come" {
  tab = days_later(start(), 10)
  for button in ["Got it: Paycheck due today", "Skip this one"] { tab.click(button) }
  before = tab.stored(:unsent, "diary")
  jot(tab, "got paid")
  expect shown(tab, ".question") == "Paycheck was skipped today. Choose how to count this one."
  expect tab.stored(:unsent, "diary") == before
}

table Closing   | amounts: Str | said: Str {
  paid          | "500"        | "last paid"
  skipped       | "0"          | "skipped"
  rest_skipped  | "200 0"      | "skipped"
  paid_in_parts | "200 300 0"  | "last paid"
}

fn close_next_rent(edit diary: Diary, closing: Closing) {
  amounts = closing.amounts.split(' ').list().filter_map(read_amount)
  due = diary.next_dues(:bill)[0]
  for at, amount in amounts {
    payment = Payment { turn: due.turn, settles: at == amounts.size - 1 }
    diary.apply(:record(Entry { day: march(1), note: "Rent", amount, kind: :bill(payment) }))
  }
}

test "the question says how the last turn was closed, whatever came before it" {
  set_time_limit(120s)
  var diary = simple_diary()
  closings = [Closing.all[each(0..Closing.all.size)], Closing.all[each(0..Closing.all.size)]]
  for closing in closings { close_next_rent(edit diary, closing) }
  tab = open_with(diary)
  jot(tab, "rent 500")
  expect shown(tab, ".question")
    == "Rent was {closings[1].said} today. Choose how to count this one."
}

test "the question names every bill that fits equally" {
  tab = start_with_rent()
  add_bill(tab, "Car insurance", "90", "2027-03-02")
  add_bill(tab, "Home insurance", "90", "2027-03-06")
  jot(tab, "insurance 90")
  expect shown(tab, ".question")
    == "This looks like Car insurance or Home insurance. Choose how to count it."
}

test "the question names the bills that tie in any way, and leaves out one that fits less well" {
  var diary = simple_diary()
  for (name, day) in [("Car insurance", 2), ("Home insurance", 6), ("Pet insurance", 8)] {
    diary.apply(:add(:bill, terms(name, 90_00, march(day))))
  }

  diary.apply(:add(:bill, terms("Gym", 20_00, march(2), rhythm: :weekly)))
  tab = open_with(diary)
  for (line, named) in [
    ("insurance 90", "Car insurance, Home insurance, or Pet insurance"),
    ("broker 90", "Car insurance, Home insurance, or Pet insurance"),
    ("car home insurance 30", "Car insurance or Home insurance"),
    ("rent gym 7", "Rent or Gym"),
    ("new gym 500", "Rent or Gym"),
    ("old home insurance 90", "Home insurance"),
    ("gym 7", "Gym"),
  ] {
    tab.type("What did you spend?", line)
    expect shown(tab, ".question") == "This looks like {named}. Choose how to count it."
  }
}

test "beside a bill's choices, a purchase says that it leaves the bill unpaid" {
  tab = start_with_rent()
  tab.type("What did you spend?", "landlord 500")
  expect tab.texts(css("#reading .chip")) == [
    "Settles Rent due Fri, Mar 5",
    "All on that day (a purchase, leaving the bill unpaid)",
    "Across a week (a purchase, leaving the bill unpaid)",
  ]
}

test "a purchase says that it leaves a bill unpaid just when one is offered, however it's spread" {
  tab = start_with_rent()
  add_bill(tab, "Car insurance", "90", "2027-03-08")
  for (line, has_bill) in [
    ("rent 500", true),
    ("rent 900 over 3 days", true),
    ("half of rent 250", true),
    ("car wash 8", true),
    ("coffee 4 over 3 days", false),
    ("paycheck 980", false),
  ] {
    tab.type("What did you spend?", line)
    purchases = tab.texts(css("#reading .chip"))
      .filter(it => it.starts_with("All ") or it.starts_with("Across "))
    expect not purchases.is_empty()
    expect purchases.all(label => label.contains("a purchase, leaving the bill unpaid") == has_bill)
  }
}
