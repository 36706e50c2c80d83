import test_tabs { css, open_tab, wait }
import ./rules/helpers { rent_settled_twice }
import ./steps { add_bill, jot, left_today, receipt, shown, start, start_with_rent }

with test_tabs

test "three answers give a number, which outlasts a reload" {
  tab = start(balance: "300.01")
  tab.reload()
  expect left_today(tab) == "$30.01"
  expect shown(tab, ".headline dd") == "$30.00 | Thu, Mar 11 | 10 days"
  expect shown(tab, "#receipt dt") == "Left today | 9 more days | Set aside for bills | Money left"
  expect receipt(tab) == "$30.01 | $270.00 | $0.00 | $300.01"
}

test "the example in README.md runs as shown" {
  tab = start_with_rent()
  expect left_today(tab) == "$30.00"
  jot(tab, "coffee 4.50")
  expect left_today(tab) == "$25.50" and shown(tab, "#tomorrow") == "$30.00"
  for line in ["groceries 84 over a week", "paid rent"] {
    jot(tab, line)
    expect left_today(tab) == "$13.50" and shown(tab, "#tomorrow") == "$18.00"
  }

  expect shown(tab, "#receipt dt") == "Left today | 9 more days | Set aside for bills | Money left"
  expect receipt(tab) == "$13.50 | $198.00 | $0.00 | $211.50"
}

test "a half-filled welcome says what's missing" {
  tab = open_tab("/")
  tab.click("Show what's left today")
  expect tab.is_visible("Enter the money you have as a number, such as 820.50.")
  tab.type("Money you have now", "90")
  tab.type("Next payday", "2027-03-01")
  tab.click("Show what's left today")
  expect tab.is_visible("Choose the first payday after today.")
  tab.type("Next payday", "2207-03-02")
  tab.click("Show what's left today")
  expect tab.is_visible("Choose your next payday, within a year of today.")
  tab.type("Next payday", "2027-03-02")
  tab.type("Usual take-home pay", "500")
  tab.type("Currency", "Euro")
  tab.click("Show what's left today")
  expect receipt(tab) == "€90.00 | €0.00 | €90.00"
}

test "a first payday that its rhythm doesn't have is refused" {
  tab = start(rhythm: "The last day of the month")
  expect tab.is_visible(
    "“The last day of the month” doesn't fall on Thu, Mar 11. Change the date, or how often."
  )
  tab.type("Next payday", "2027-03-31")
  tab.click("Show what's left today")
  expect left_today(tab) == "$10.00" and shown(tab, "#to-go") == "30 days"
}

test "an overdrawn account shows as a shortfall" {
  tab = start(balance: "-12.50")
  expect shown(tab, "#explanation") == "You're $12.50 overdrawn."
  expect receipt(tab) == "$0.00 | $0.00 | $0.00 | -$12.50 | -$12.50"
}

test "what isn't spent is shared out afresh at midnight" {
  tab = start()
  wait(14h)
  expect left_today(tab) == "$30.00"
  wait(61m)
  expect left_today(tab) == "$33.34" and shown(tab, "#to-go") == "9 days"
}

test "today is the person's own day, and not that of UTC" {
  tab = start(zone: "Pacific/Honolulu")
  expect shown(tab, "#to-go") == "11 days"
}

// $212.40 + $1,180 + $25 came in, $650 + $259.05 went out, and $38 + $64.20 is reserved. With the
// groceries' five days at $10.90 and today's coffee, the ten days share $464.90.
test "the sample shows a diary in use, and leaves nothing behind" {
  tab = open_tab("/")
  tab.click("Look around a sample diary")
  expect receipt(tab) == "$31.34 | $374.81 | $102.20 | $508.35"
  expect tab.is_visible("Is Climbing gym a bill?")
  tab.click("Discard it and start my own")
  tab.reload()
  expect tab.is_visible("Find your number")
}

test "a sample that has been changed is discarded only after a yes" {
  tab = open_tab("/")
  tab.click("Look around a sample diary")
  jot(tab, "coffee 4.50")
  tab.reload()
  tab.click("Discard it and start my own")
  expect tab.is_visible("Discard the sample?")
  tab.click("Cancel")
  expect left_today(tab) == "$26.84"
  tab.click("Discard it and start my own")
  tab.click("Discard")
  expect tab.is_visible("Find your number")
}

test "any kind of change makes the sample ask before it's discarded, unless it's undone" {
  set_time_limit(120s)
  tab = open_tab("/")
  tab.click("Look around a sample diary")
  buttons: List<Text> = each(
    ["Mark paid: Phone due Wed, Mar 3", "Skip this one"],
    ["Make it a bill: Climbing gym"],
    ["No, it isn't: Climbing gym"],
    ["Edit Coffee, today", "Delete"],
    ["Bills & pay", "Edit Paycheck", "Delete"],
    ["More", "Currency", "Euro"],
    ["Even out my paychecks"],
  )
  for button in buttons { tab.click(button) }
  tab.click("Discard it and start my own")
  tab.click("Cancel")
  tab.click("Undo the last change")
  tab.click("Discard it and start my own")
  expect tab.is_visible("Find your number")
}

test "a sample that an earlier version saved may have been changed, so it's asked about" {
  tab = open_tab("/")
  tab.store(:unsent, "diary", `{"diary":` + rent_settled_twice + `,"is_sample":true}`)
  tab.reload()
  tab.click("Discard it and start my own")
  expect tab.is_visible("Discard the sample?")
}

test "a yes about the sample can't erase a diary that another tab has begun since" {
  first = open_tab("/")
  first.click("Look around a sample diary")
  jot(first, "coffee 4.50")
  first.click("Discard it and start my own")
  second = open_tab("/")
  for button in ["Discard it and start my own", "Discard"] { second.click(button) }
  third = start()
  first.click("Discard")
  expect left_today(third) == "$30.00"
}

test "every screen fits a small phone, even with long names and large sums" {
  tab = start(balance: "9,876,543.21")
  tab.resize(340, 700)
  add_bill(tab, "Donaudampfschifffahrtsgesellschaft", "123456.78", "2027-03-05")
  jot(tab, "Supercalifragilisticexpialidociousness 12345.67 over a week")
  for screen in ["Today", "Diary", "Bills & pay"] {
    tab.click(screen)
    expect not tab.overflows_horizontally(css("html"))
  }
}

test "the longest choices for a line fit a small phone" {
  tab = start()
  tab.resize(340, 700)
  add_bill(tab, "Donaudampfschifffahrtsgesellschaft", "100", "2027-03-02", rhythm: "Every week")
  jot(tab, "Donaudampfschifffahrtsgesellschaft 250")
  expect tab.count(css("#reading .chip")) == 4 and not tab.overflows_horizontally(css("html"))
}

test "the keyboard can reach every tooltip" {
  tab = open_tab("/")
  tab.click("Look around a sample diary")
  jot(tab, "tea 2")
  for screen in Screen.all {
    tab.click(screen.label)
    reachable = tab.count(css(`[data-tip]:is(button, input, select, [tabindex="0"])`))
    expect reachable > 0 and tab.count(css("[data-tip]")) == reachable
  }
}

test "no run of clicks and keys breaks the page" {
  set_time_limit(5m)
  tab = open_tab("/")
  tab.click("Look around a sample diary")
  tab.run_random_steps(300)
}
