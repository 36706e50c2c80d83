import test_tabs { BrowserTab, css, open_tab }
import ../steps { add_bill, days_later, jot, left_today, receipt, shown, start, start_evened }

with test_tabs

const switch = "Even out my paychecks"

fn note(tab: BrowserTab) -> Text { shown(tab, "#evening") }

test "evening starts off, and says what it would keep" {
  tab = start(balance: "800")
  add_bill(tab, "Rent", "950", "2027-03-12")
  expect not tab.is_checked(switch) and receipt(tab) == "$80.00 | $720.00 | $0.00 | $800.00"
  expect note(tab) == "It would keep $445.90 for later."
}

test "evening says what's kept, until when and for what, and outlasts a reload" {
  tab = start_evened()
  tab.reload()
  expect tab.is_checked(switch)
  expect shown(tab, "#receipt dt")
    == "Left today | 9 more days | Set aside for bills | Kept for later | Money left"
  expect receipt(tab) == "$35.41 | $318.69 | $0.00 | $445.90 | $800.00"
  expect note(tab)
    == "$445.90 is kept for later, to last until Thu, Mar 25. "
      + "The largest bill until then is Rent, $950.00 due Fri, Mar 12."
  expect shown(tab, "#explanation") == "Yours to spend, with $445.90 kept for later."
  expect tab.texts(css("#days .money")) == List<Text>.filled(10, "$35.41")
}

test "switching evening on can be undone, or it can be switched off again" {
  tab = start_evened()
  tab.click(each("Undo", "Undo the last change", switch))
  expect not tab.is_checked(switch) and left_today(tab) == "$80.00"
}

test "another tab follows the switch for evening" {
  first = start_evened()
  second = open_tab("/")
  second.click(switch)
  expect not first.is_checked(switch) and left_today(first) == "$80.00"
}

test "a line's preview follows the evened plan" {
  tab = start_evened()
  tab.type("What did you spend?", "coffee 4.50")
  expect shown(tab, "#effect") == "Leaves $30.91 today, $35.41 tomorrow"
  tab.click("Add")
  expect receipt(tab) == "$30.91 | $318.69 | $0.00 | $445.90 | $795.50"
}

test "going over and tomorrow's number follow the evened plan" {
  tab = start_evened()
  jot(tab, "shoes 60")
  expect receipt(tab) == "$0.00 | $309.06 | $0.00 | $430.94 | $740.00"
    and shown(tab, "#tomorrow") == "$34.34"
  expect shown(tab, "#explanation") == "You went $24.59 over. The days ahead make up for it."
}

test "a spread past payday needs less kept" {
  tab = start_evened()
  jot(tab, "groceries 140 over 14 days")
  expect receipt(tab) == "$25.41 | $228.69 | $0.00 | $405.90 | $660.00"
}

test "what was kept is there to spend in the lean stretch" {
  before = start_evened()
  jot(before, "stuff 354.10")
  tab = days_later(before, 10)
  for button in ["Got it: Paycheck due today", "Save"] { tab.click(button) }
  expect receipt(tab) == "$35.43 | $460.47 | $950.00 | $1,445.90"
    and note(tab) == "Nothing is kept for now."
  tab.click(switch)
  expect receipt(tab) == "$35.43 | $460.47 | $950.00 | $1,445.90" and note(tab) == ""
}

test "paying what's set aside changes no allowance" {
  tab = start_evened(rent: "1200")
  expect receipt(tab) == "$25.00 | $225.00 | $200.00 | $350.00 | $800.00"
  expect shown(tab, "#explanation")
    == "Yours to spend, with $200.00 set aside for bills and $350.00 kept for later."
  jot(tab, "rent 200")
  for button in ["Part of Rent due Fri, Mar 12", "Add"] { tab.click(button) }
  expect receipt(tab) == "$25.00 | $225.00 | $0.00 | $350.00 | $600.00"
}

test "a bill that's paid early comes out of what's kept" {
  tab = start_evened(balance: "2000")
  expect receipt(tab) == "$42.61 | $383.49 | $0.00 | $1,573.90 | $2,000.00"
  expect note(tab).starts_with("$1,573.90 is kept for later, to last until Jan 13, 2028. ")
  jot(tab, "paid rent")
  expect receipt(tab) == "$42.61 | $383.49 | $0.00 | $623.90 | $1,050.00"
}

test "a yearly bill is saved for" {
  tab = start(balance: "500", pay: "700")
  add_bill(tab, "Car insurance", "600", "2027-06-15", rhythm: "Every year")
  expect left_today(tab) == "$50.00"
  tab.click(switch)
  expect receipt(tab) == "$44.44 | $399.96 | $0.00 | $55.60 | $500.00"
  expect note(tab)
    == "$55.60 is kept for later, to last until Thu, Jun 17. "
      + "The largest bill until then is Car insurance, $600.00 due Tue, Jun 15."
  jot(tab, each("car insurance 250", "half of car insurance 300", "geico 600"))
  expect shown(tab, ".question") == "This looks like Car insurance. Choose how to count it."
  expect receipt(tab) == "$44.44 | $399.96 | $0.00 | $55.60 | $500.00"
}

test "with no bill to name, evening only says how long the money has to last" {
  tab = start(balance: "800", pay: "140")
  tab.click(switch)
  expect note(tab) == "$682.00 is kept for later, to last until Mar 23, 2028."
}

test "a payday that can't be reached is a warning, and no shortfall" {
  tab = start(balance: "800")
  add_bill(tab, "Tuition", "9000", "2027-06-15", rhythm: "Just once")
  expect left_today(tab) == "$80.00"
  tab.click(switch)
  expect receipt(tab) == "$0.00 | $0.00 | $0.00 | $800.00 | $800.00"
  expect note(tab) == "Even if you spend nothing, you'll lack $1,200.00 by Thu, Jun 17."
  expect shown(tab, "#explanation") == "All that you could spend is kept for later."
  jot(tab, "tea 2")
  expect shown(tab, "#explanation") == "You went $2.00 over."
  expect note(tab) == "Even if you spend nothing, you'll lack $1,202.00 by Thu, Jun 17."
}

test "with a shortfall, nothing is kept" {
  tab = start_evened(due: "2027-03-05")
  if each(true, false) { tab.click(switch) }
  expect receipt(tab) == "$0.00 | $0.00 | $950.00 | -$150.00 | $800.00"
  expect shown(tab, "#explanation") == "You're $150.00 short of covering your bills."
}

test "a warning leaves the shortfall out of what's lacking" {
  tab = start_evened(due: "2027-03-05")
  add_bill(tab, "Tuition", "9000", "2027-06-15", rhythm: "Just once")
  expect note(tab)
    == "Even if you spend nothing, you'll lack $4,850.00 by Thu, Jun 17, on top of the shortfall."
}

test "with no later payday, nothing is kept" {
  tab = start(balance: "800", rhythm: "Just once")
  add_bill(tab, "Rent", "950", "2027-03-12")
  expect receipt(tab) == "$80.00 | $720.00 | $0.00 | $800.00" and note(tab) == ""
  tab.click(switch)
  expect receipt(tab) == "$80.00 | $720.00 | $0.00 | $800.00"
  expect note(tab) == "Nothing is kept, since no later payday is listed."
}

test "evening fits a small phone, even with a long name and large sums" {
  tab = start(balance: "9,876,543.21")
  tab.resize(340, 700)
  add_bill(tab, "Donaudampfschifffahrtsgesellschaftskapitän", "123456.78", "2027-05-05")
  tab.click(switch)
  expect note(tab).contains("Donaudampf")
  for screen in ["Today", "Bills & pay"] {
    tab.click(screen)
    expect not tab.overflows_horizontally(css("html"))
  }
}
