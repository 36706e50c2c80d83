// Pay or a bill that was due by the last balance, which may already have it.
import test_tabs { BrowserTab, css }
import ../steps { days_later, figures, jot, match_bank, shown, start, start_with_rent }

with test_tabs

const has_it = "Yes, it already has it"
const lacks_it = "No, it doesn't"

fn money_left(tab: BrowserTab) -> Text { shown(tab, ".total dd") }

// The balance includes the pay, but its tick was missed.
fn matched_on_payday() -> BrowserTab {
  tab = days_later(start(), 10)
  match_bank(tab, "1100")
  tab
}

test "pay that was due by the balance isn't added until it's said whether the balance has it" {
  tab = matched_on_payday()
  is_jotted = each(true, false)
  if is_jotted {
    jot(tab, "got paid")
  } else {
    for button in ["Got it: Paycheck due today", "Save"] { tab.click(button) }
  }

  expect money_left(tab) == "$1,100.00" and tab.count(css("#awaited li")) == 1
  expect tab.is_visible("Does the balance you gave today already have this?")
  expect not tab.is_checked(has_it) and not tab.is_checked(lacks_it)
  (answer, expected) =
    each((has_it, "$78.58 | $0.00 | $1,100.00"), (lacks_it, "$150.00 | $0.00 | $2,100.00"))
  tab.click(answer)
  tab.click(if is_jotted { "Add" } else { "Save" })
  expect figures(tab) == expected and not tab.is_visible("Has your pay come in?")
}

test "the answer can be changed in the Edit form of pay that's dated later" {
  tab = days_later(matched_on_payday(), 1)
  jot(tab, "got paid")
  expect money_left(tab) == "$1,100.00"
  for button in [lacks_it, "Add"] { tab.click(button) }
  expect money_left(tab) == "$2,100.00"
  for expected in ["$1,100.00", "$2,100.00"] {
    for button in ["Diary", "Edit Paycheck, today"] { tab.click(button) }
    tab.click("The balance I gave yesterday already reflects this")
    for button in ["Save", "Today"] { tab.click(button) }
    expect money_left(tab) == expected
  }
}

test "a bill that was due by the balance is asked about in the same way" {
  tab = days_later(start_with_rent(), 4)
  match_bank(tab, "300")
  jot(tab, "paid rent")
  expect money_left(tab) == "$300.00" and tab.count(css("#set-aside li")) == 1
  for button in [has_it, "Add"] { tab.click(button) }
  expect figures(tab) == "$50.00 | $0.00 | $300.00"
}

test "pay or a bill that was due after the balance is added at once" {
  tab = start_with_rent()
  jot(tab, "paid rent")
  expect figures(tab) == "$30.00 | $0.00 | $300.00"
  later = days_later(tab, 10)
  jot(later, "got paid")
  expect money_left(later) == "$1,300.00"
}

test "the reminder says that pay is left out only if it was due after the balance" {
  tab = days_later(start(), 10)
  expect shown(tab, ".nudge > p") == "Your number leaves it out until you say so."
  match_bank(tab, "1100")
  expect shown(tab, ".nudge > p")
    == "The balance you gave today may already have it. Press “Got it” to say whether it does."
  expect shown(days_later(tab, 14), ".nudge > p")
    == "The balance you gave on Thu, Mar 11 may already have the pay that was due by then. "
      + "Later pay counts once you say so."
}
