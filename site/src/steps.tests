// Steps that the page tests share. Their clock starts on Monday, March 1, 2027.
import json
import test_tabs { BrowserTab, css, open_blank_tab, open_tab, wait }
import ./rules/diary { Diary }

// These answer whether the last balance has some pay or a bill.
pub const has_it = "Yes, it already has it"
pub const lacks_it = "No, it doesn't"

// Payday is ten days off, so $300 makes $30 a day.
pub fn start(
  balance: Str = "300",
  zone: Str = "UTC",
  payday: Str = "2027-03-11",
  rhythm: Str = "Every two weeks",
  pay: Str = "1000",
) -> BrowserTab {
  tab = open_blank_tab()
  tab.set_time_zone(zone)
  tab.visit("/")
  tab.type("Money you have now", balance)
  tab.type("Next payday", payday)
  tab.type("How often", rhythm)
  tab.type("Usual take-home pay", pay)
  tab.click("Show what's left today")
  tab
}

pub fn open_with(diary: Diary) -> BrowserTab {
  tab = open_tab("/")
  tab.store(:unsent, "diary", `{"diary":` + json.encode(diary) + `}`)
  tab.reload()
  tab
}

pub fn shown(tab: BrowserTab, selector: Str) -> Text { tab.texts(css(selector)).join(" | ") }

pub fn left_today(tab: BrowserTab) -> Text { shown(tab, "#left-today") }

// Gives every amount on the receipt: today, the other days, what's set aside, anything that's kept
// or short, and the money left.
pub fn receipt(tab: BrowserTab) -> Text { shown(tab, "#receipt dd") }

pub fn money_left(tab: BrowserTab) -> Text { shown(tab, "#receipt .total dd") }

pub fn jot(tab: BrowserTab, line: Str) {
  tab.type("What did you spend?", line)
  tab.press_in("What did you spend?", "enter")
}

pub fn add_bill(tab: BrowserTab, name: Str, amount: Str, due: Str, rhythm: Str = "Every month") {
  tab.click("Bills & pay")
  tab.click("Add a bill")
  tab.type("Name", name)
  tab.type("Amount", amount)
  tab.type("Next due", due)
  tab.type("How often", rhythm)
  tab.click("Save")
  tab.click("Today")
}

pub fn match_bank(tab: BrowserTab, balance: Str) {
  tab.click("My bank says otherwise")
  tab.type("Money you have now", balance)
  tab.click("Save")
}

// With $500 of rent due on March 5, this is still $30 a day.
pub fn start_with_rent() -> BrowserTab {
  tab = start(balance: "800")
  add_bill(tab, "Rent", "500", "2027-03-05")
  tab
}

// The rent takes nearly all of the next paycheck.
pub fn start_evened(
  balance: Str = "800",
  rent: Str = "950",
  due: Str = "2027-03-12",
) -> BrowserTab {
  tab = start(balance: balance)
  add_bill(tab, "Rent", rent, due)
  tab.click("Even out my paychecks")
  tab
}

pub fn days_later(tab: BrowserTab, days: Int) -> BrowserTab {
  tab.close()
  wait(24h * days)
  open_tab("/")
}
