import test_tabs { BrowserTab, css, open_tab, wait }
import ../rules/helpers { march, purchase, simple_diary }
import ../steps {
  add_bill, days_later, jot, left_today, open_with, receipt, shown, start, start_evened,
  start_with_rent,
}

with test_tabs

const line = "What did you spend?"
const coffee = "Coffee $4.50"

fn buttons(tab: BrowserTab) -> Text { shown(tab, "#usuals button") }

fn has_examples(tab: BrowserTab) -> Bool { tab.is_visible("Try") }

fn after(lines: [Text], take tab: BrowserTab) -> BrowserTab {
  for it in lines { jot(tab, it) }
  tab
}

const two_coffees: List<Text> = ["coffee 4 feb 26", "Coffee 4.50 yesterday"]

test "a second purchase makes a usual, which each tap adds once" {
  tab = after(["coffee 4 feb 26"], start())
  expect has_examples(tab) and buttons(tab) == ""
  jot(tab, "Coffee 4.50 yesterday")
  expect not has_examples(tab) and buttons(tab) == coffee
  expect tab.is_focused(line) and receipt(tab) == "$30.00 | $270.00 | $0.00 | $300.00"
  tab.click(coffee)
  expect receipt(tab) == "$25.50 | $270.00 | $0.00 | $295.50" and not tab.is_focused(line)
  tab.click(coffee)
  expect receipt(tab) == "$21.00 | $270.00 | $0.00 | $291.00"
  tab.click(each("Undo", "Undo the last change"))
  expect receipt(tab) == "$25.50 | $270.00 | $0.00 | $295.50"
}

test "a usual goes when a purchase is 60 days old" {
  tab = after(["coffee 4 jan 1", "coffee 4.50 yesterday"], start())
  expect buttons(tab) == coffee
  wait(24h)
  expect has_examples(tab) and buttons(tab) == ""
}

test "a purchase that's already 60 days old makes no usual" {
  tab = after(["coffee 4 dec 31", "coffee 4.50 yesterday"], start())
  expect has_examples(tab) and buttons(tab) == ""
}

test "a usual is spread as its latest purchase was" {
  tab = after(["groceries 70 over a week feb 15", "groceries 84 over a week feb 22"], start())
  tab.click("Groceries $84.00 over 7 days")
  expect receipt(tab) == "$18.00 | $198.00 | $0.00 | $216.00"
  expect tab.texts(css("#days .money"))
    == List<Text>.filled(7, "$18.00") + List<Text>.filled(3, "$30.00")
}

fn with_five_usuals() -> BrowserTab {
  tab = after(["tea 2 feb 20", "tea 2 feb 21", "tea 2 feb 22"], start())
  others = ["soda", "lunch", "bus", "apples"]
  for name in others { jot(tab, "{name} 2 feb 23") }
  for i, name in others { jot(tab, "{name} 2 feb {25 + i}") }
  tab
}

const top_four = "Apples $2.00 | Bus $2.00 | Lunch $2.00 | Tea $2.00"

test "four usuals are offered, in an order that a tap doesn't change" {
  tab = with_five_usuals()
  expect buttons(tab) == top_four
  tab.click("Lunch $2.00")
  expect buttons(tab) == top_four and left_today(tab) == "$28.00"
}

test "the usuals follow a deletion, and its Undo" {
  tab = with_five_usuals()
  for button in ["Diary", "Edit Tea, Sun, Feb 21", "Delete", "Today"] { tab.click(button) }
  expect buttons(tab) == "Apples $2.00 | Bus $2.00 | Lunch $2.00 | Soda $2.00"
  tab.click("Undo the last change")
  expect buttons(tab) == top_four
}

test "the usuals' alphabetical order ignores capitals and accents" {
  lines: List<Text> = ["ZOO 1", "eggs 1", "éclair 1", "EXAM 1"]
  expect buttons(after(lines + lines, start()))
    == "éclair $1.00 | Eggs $1.00 | EXAM $1.00 | ZOO $1.00"
}

test "a usual follows a new name, in which a number is no amount" {
  tab = after(["coffee 5 yesterday", "coffee 4 feb 20"], start())
  expect buttons(tab) == "Coffee $5.00"
  tab.click("Diary")
  for day in ["yesterday", "Sat, Feb 20"] {
    tab.click("Edit Coffee, {day}")
    tab.type("Name", "Bus 42")
    tab.click("Save")
  }

  tab.click("Today")
  tab.click("Bus 42 $5.00")
  expect tab.is_visible("Added Bus 42, $5.00.") and left_today(tab) == "$25.00"
  tab.click("Edit Bus 42, today")
  tab.type("Amount", "6")
  tab.click("Save")
  expect buttons(tab) == "Bus 42 $6.00" and left_today(tab) == "$24.00"
}

test "money in, and purchases with no name, make no usual" {
  tab = after(["+20 from Sam", "+20 from Sam", "5", "5"], start())
  expect receipt(tab) == "$24.00 | $306.00 | $0.00 | $330.00"
  expect has_examples(tab) and buttons(tab) == ""
}

test "a tap follows the evened plan" {
  tab = after(two_coffees, start_evened())
  tab.click(coffee)
  expect receipt(tab) == "$30.91 | $318.69 | $0.00 | $445.90 | $795.50"
}

test "typing hides the usuals, and showing them again changes nothing" {
  tab = after(two_coffees, start())
  saved = tab.stored(:unsent, "diary")
  tab.type(line, "lunch")
  expect buttons(tab) == ""
  tab.press_in(line, "escape")
  expect buttons(tab) == coffee
  tab.reload()
  expect buttons(tab) == coffee and receipt(tab) == "$30.00 | $270.00 | $0.00 | $300.00"
  expect saved is not none and tab.stored(:unsent, "diary") == saved
}

test "two tabs tap into one diary, each at the price that it shows" {
  first = after(two_coffees, start())
  second = open_tab("/")
  first.click(coffee)
  second.click(coffee)
  jot(first, "coffee 5")
  second.click("Coffee $5.00")
  expect left_today(first) == "$11.00" and left_today(second) == "$11.00"
}

test "four usuals with long names fit a small phone" {
  set_time_limit(120s)
  tab = start()
  tab.resize(340, 700)
  for letter in ["W", "M", "Q", "O"] {
    for _ in 0..2 { jot(tab, "{letter.repeat(40)} 1234.56 over a week") }
  }

  expect tab.count(css("#usuals button")) == 4 and not tab.overflows_horizontally(css("html"))
  tab.click("{"W".repeat(40)} $1,234.56 over 7 days")
  undo = tab.bounding_box("Undo")
  expect undo.x + undo.width <= 340.0
}

test "a tap that shortens the sentence above doesn't move the buttons on a phone" {
  set_time_limit(120s)
  tab = after(two_coffees, start_with_rent())
  tab.resize(390, 800)
  before = tab.bounding_box(coffee)
  tab.click(coffee)
  expect left_today(tab) == "$25.50" and tab.bounding_box(coffee) == before
}

// The $500 of rent is reserved, and "Landlord" was twice bought for just that.
fn with_landlord_tapped() -> BrowserTab {
  tab = after(two_coffees, start_with_rent())
  for day in ["jan 5", "feb 5"] {
    jot(tab, "landlord 500 {day}")
    tab.click("All on that day (a purchase, leaving the bill unpaid)")
    tab.click("Add")
  }

  tab.double_click("Landlord $500.00")
  tab
}

test "a usual that may be a reserved bill is asked about, and then pays it once" {
  tab = with_landlord_tapped()
  expect shown(tab, "#waiting") == "Landlord $500.00 isn't added yet. Never mind"
  expect tab.is_visible("This looks like Rent. Choose how to count it.")
  tab.click("Add")
  expect receipt(tab) == "$30.00 | $270.00 | $500.00 | $800.00"
  tab.click("Settles Rent due Fri, Mar 5")
  expect not tab.is_focused(line)
  tab.double_click("Add")
  expect receipt(tab) == "$30.00 | $270.00 | $0.00 | $300.00"
  expect shown(tab, "#waiting") == "" and not tab.is_focused(line)
  tab.click("Undo")
  expect receipt(tab) == "$30.00 | $270.00 | $500.00 | $800.00"
}

test "a usual that may be a bill is a purchase once that's chosen, and the next tap asks again" {
  tab = with_landlord_tapped()
  tab.click("All on that day (a purchase, leaving the bill unpaid)")
  tab.click("Add")
  tab.click("Landlord $500.00")
  tab.click("Add")
  expect receipt(tab) == "$0.00 | $0.00 | $500.00 | -$200.00 | $300.00"
}

test "the question about a tap can be dropped, and its choice goes with it" {
  tab = with_landlord_tapped()
  tab.click("Settles Rent due Fri, Mar 5")
  match each("button", "line", "tap") {
    "button" => for button in ["Never mind", coffee] { tab.click(button) }
    "line" => jot(tab, "coffee 4.50")
    else => tab.click(coffee)
  }

  tab.click("Add")
  expect shown(tab, "#waiting") == "" and receipt(tab) == "$25.50 | $270.00 | $500.00 | $795.50"
}

test "a usual that has been made a bill is asked about" {
  tab = open_tab("/")
  for button in ["Look around a sample diary", "Make it a bill: Climbing gym"] { tab.click(button) }
  before = receipt(tab)
  tab.click("Climbing gym $14.00")
  expect tab.is_visible("Settles Climbing gym due Thu, Mar 4") and receipt(tab) == before
}

test "a tap that's waiting adds nothing once its bill is marked paid, and the next tap asks" {
  tab = after(["rent 500 jan 5", "rent 500 feb 5"], start(balance: "800"))
  for button in ["Make it a bill: Rent", "Rent $500.00"] { tab.click(button) }
  if each(true, false) { tab.click("Settles Rent due Fri, Mar 5") }
  for button in ["Mark paid: Rent due Fri, Mar 5", "Save", "Add"] { tab.click(button) }
  expect receipt(tab) == "$30.00 | $270.00 | $0.00 | $300.00"
  tab.click("Rent $500.00")
  expect shown(tab, ".question") == "Rent was last paid today. Choose how to count this one."
  expect receipt(tab) == "$30.00 | $270.00 | $0.00 | $300.00"
  tab.click("Diary")
  expect shown(tab, "tbody time") == "Mon, Mar 1 | Fri, Feb 5 | Tue, Jan 5"
}

test "a tap asks about a bill that has nothing set aside yet" {
  tab = after(
    ["rent 950 jan 12", "rent 950 feb 12", "coffee 4.50 feb 26", "coffee 4.50 yesterday"],
    start(balance: "1300"),
  )
  add_bill(tab, "Rent", "950", "2027-03-12")
  tab.click("Rent $950.00")
  expect shown(tab, ".question") == "This looks like Rent. Choose how to count it."
  expect left_today(tab) == "$130.00"
  for button in ["Settles Rent due Fri, Mar 12", "Add"] { tab.click(button) }
  expect left_today(tab) == "$35.00"
  tab.click(coffee)
  expect left_today(tab) == "$30.50"
  expect receipt(days_later(tab, 10)) == "$24.68 | $320.82 | $0.00 | $345.50"
}

// Each of these leaves no bill that "Landlord" for $500 looks like.
type RentGone = marked_paid | skipped | deleted | paid_in_another_tab

fn take_the_rent_away(tab: BrowserTab, way: RentGone) {
  match way {
    :marked_paid => for it in ["Mark paid: Rent due Fri, Mar 5", "Save"] { tab.click(it) }
    :skipped => for it in ["Mark paid: Rent due Fri, Mar 5", "Skip this one"] { tab.click(it) }
    :deleted => for it in ["Bills & pay", "Edit Rent", "Delete", "Today"] { tab.click(it) }
    :paid_in_another_tab => jot(open_tab("/"), "paid rent")
  }
}

test "a tap or a line that's waiting adds nothing until a choice is made, whatever changes" {
  set_time_limit(120s)
  var diary = simple_diary()
  for day in [-54, -23] {
    diary.apply(:record(purchase("Landlord", 500_00, march(day))))
  }

  diary.apply(:recount(800_00, march(1)))
  tab = open_with(diary)
  if each(false, true) { jot(tab, "landlord 500") } else { tab.click("Landlord $500.00") }
  if each(false, true) { tab.click("Settles Rent due Fri, Mar 5") }
  take_the_rent_away(
    tab,
    each(RentGone.marked_paid, RentGone.skipped, RentGone.deleted, RentGone.paid_in_another_tab),
  )
  before = tab.stored(:unsent, "diary")
  tab.click("Add")
  expect tab.stored(:unsent, "diary") == before
  expect shown(tab, ".question") == "Choose how to count it."
  tab.click(css("#reading [aria-pressed]", showing: "All on that day"))
  tab.click("Add")
  expect shown(tab, "#used-today :is(strong, .money)") == "Landlord | $500.00"
}
