// Whether the last balance already has an entry, however that's added or corrected.
import test_tabs { BrowserTab, css }
import time { Date }
import ../rules/diary { Diary, Side }
import ../rules/helpers { march, purchase, terms }
import ../steps {
  days_later, has_it, jot, lacks_it, left_today, match_bank, money_left, open_with, receipt, shown,
  start, start_with_rent,
}

with test_tabs

const already_reflected = "The balance I gave today already reflects this"

// The balance includes the pay, but its tick was missed.
fn matched_on_payday() -> BrowserTab {
  tab = days_later(start(), 10)
  match_bank(tab, "1100")
  tab
}

// First come the new entries that aren't asked about.

test "a purchase from before the balance was given only counts if it's said to" {
  tab = start()
  jot(tab, "lunch 10 yesterday")
  expect left_today(tab) == "$30.00"
  tab.type("What did you spend?", "taxi 20 yesterday")
  tab.click("The balance I gave today already reflects this")
  tab.click("Add")
  expect left_today(tab) == "$28.00"
}

test "a bill that was paid before the balance was given doesn't come out of it again" {
  tab = start_with_rent()
  tab.click("Mark paid: Rent due Fri, Mar 5")
  tab.type("Paid on", "2027-03-02")
  tab.click("Save")
  expect tab.is_visible("Choose today or an earlier day.")
  tab.type("Paid on", "2027-02-28")
  tab.click("Save")
  expect receipt(tab) == "$80.00 | $720.00 | $0.00 | $800.00"
}

test "a bill that went early, on the balance's own day, can be ticked as in it" {
  tab = days_later(start_with_rent(), 3)
  match_bank(tab, "300")
  tab.type("What did you spend?", "paid rent")
  expect not tab.is_checked(already_reflected)
  tab.click(already_reflected)
  tab.click("Add")
  expect receipt(tab) == "$42.86 | $257.14 | $0.00 | $300.00"
}

test "pay or a bill that was due after the balance is added at once" {
  tab = start_with_rent()
  jot(tab, "paid rent")
  expect receipt(tab) == "$30.00 | $270.00 | $0.00 | $300.00"
  later = days_later(tab, 10)
  jot(later, "got paid")
  expect money_left(later) == "$1,300.00"
}

// Next are those that were due by the balance, and so are asked about.

test "pay that was due by the balance isn't added until it's said whether the balance has it" {
  tab = matched_on_payday()
  is_jotted = each(true, false)
  if is_jotted {
    jot(tab, "got paid")
  } else {
    for button in ["Got it: Paycheck due today", "Save"] { tab.click(button) }
  }

  expect money_left(tab) == "$1,100.00" and tab.count(css("#awaited li")) == 1
  expect tab.is_visible("Does the balance you gave today already have this?")
  expect not tab.is_checked(has_it) and not tab.is_checked(lacks_it)
  (answer, expected) = each(
    (has_it, "$78.58 | $1,021.42 | $0.00 | $1,100.00"),
    (lacks_it, "$150.00 | $1,950.00 | $0.00 | $2,100.00"),
  )
  tab.click(answer)
  tab.click(if is_jotted { "Add" } else { "Save" })
  expect receipt(tab) == expected and not tab.is_visible("Has your pay come in?")
}

test "a bill that was due by the balance is asked about, and a yes leaves the money alone" {
  tab = days_later(start_with_rent(), 4)
  match_bank(tab, "300")
  jot(tab, "paid rent")
  expect money_left(tab) == "$300.00" and tab.count(css("#set-aside li")) == 1
  for button in [has_it, "Add"] { tab.click(button) }
  expect receipt(tab) == "$50.00 | $250.00 | $0.00 | $300.00"
}

test "a bill that wasn't ticked when the bank was matched can be jotted without coming out again" {
  tab = days_later(start_with_rent(), 5)
  tab.click("My bank says otherwise")
  tab.type("Money you have now", "300")
  tab.click("Save")
  tab.type("What did you spend?", "rent")
  tab.click(has_it)
  tab.click("Add")
  expect receipt(tab) == "$60.00 | $240.00 | $0.00 | $300.00"
}

test "a line shows what it will leave only once the question about the balance is answered" {
  tab = matched_on_payday()
  tab.type("What did you spend?", "got paid")
  expect shown(tab, "#understood") == "Paycheck, $1,000.00, today" and shown(tab, "#effect") == ""
  tab.click(has_it)
  expect shown(tab, "#effect") == "Leaves $78.58 today, $78.58 tomorrow"
}

test "a skip isn't asked whether the balance has it" {
  tab = matched_on_payday()
  for button in ["Got it: Paycheck due today", "Skip this one"] { tab.click(button) }
  expect money_left(tab) == "$1,100.00" and not tab.is_visible("Has your pay come in?")
}

test "the reminder says that pay is left out only if it was due after the balance" {
  tab = days_later(start(), 10)
  expect shown(tab, ".nudge > p") == "Your number leaves it out until you say so."
  match_bank(tab, "1100")
  expect shown(tab, ".nudge > p")
    == "The balance you gave today may already have it. Press “Got it” to say whether it does."
  expect shown(days_later(tab, 14), ".nudge > p")
    == "The balance you gave on Thu, Mar 11 may already have the pay that was due by then. "
      + "Later pay counts once you say so."
}

test "an answer outlasts a look at another screen, but not a change to the line" {
  tab = matched_on_payday()
  tab.type("What did you spend?", "got paid")
  for button in [has_it, "Diary", "Today"] { tab.click(button) }
  expect tab.is_checked(has_it)
  jot(tab, "got paid 990")
  expect not tab.is_checked(has_it) and not tab.is_checked(lacks_it)
  expect money_left(tab) == "$1,100.00"
  for button in [lacks_it, "Add"] { tab.click(button) }
  expect receipt(tab) == "$149.29 | $1,940.71 | $0.00 | $2,090.00"
}

test "an answer about one balance isn't taken for the next" {
  tab = days_later(start(), 10)
  match_bank(tab, "100")
  jot(tab, "got paid")
  tab.click(lacks_it)
  match_bank(tab, "1100")
  tab.click("Add")
  expect money_left(tab) == "$1,100.00" and not tab.is_checked(lacks_it)
}

test "a tick that was made for a bill doesn't hide a purchase" {
  tab = days_later(start_with_rent(), 5)
  match_bank(tab, "800")
  tab.type("What did you spend?", "rent bike 12")
  tab.click("Part of Rent due yesterday")
  tab.click(has_it)
  tab.click("All on that day (a purchase, leaving the bill unpaid)")
  expect not tab.is_visible(already_reflected) and not tab.is_visible(has_it)
  tab.click("Add")
  expect receipt(tab) == "$48.00 | $240.00 | $500.00 | $788.00"
}

test "a line leaves the money alone just when a tick or a yes shows, whatever was chosen before" {
  set_time_limit(120s)
  (days, due) = each((3, "tomorrow"), (4, "today"))
  tab = days_later(start_with_rent(), days)
  match_bank(tab, "800")
  line = each("rent bike 12", "rent bike 12 yesterday")
  choices = ["Part of Rent due {due}", "All on that day (a purchase, leaving the bill unpaid)"]
  boxes = [already_reflected, has_it]
  for first in choices {
    for second in choices {
      tab.type("What did you spend?", line)
      tab.click(first)
      for box in boxes.filter(it => tab.is_visible(it)) { tab.click(box) }
      tab.click(second)
      is_ticked = boxes.any(box => tab.is_visible(box) and tab.is_checked(box))
      if tab.is_visible(lacks_it) and not is_ticked { tab.click(lacks_it) }
      tab.click("Add")
      expect money_left(tab) == if is_ticked { "$800.00" } else { "$788.00" }
      tab.click("Undo the last change")
    }
  }
}

// These are all the ways to record pay or a bill. `counted` is the money once it has moved.
table Way        | is_pay: Bool | amount: Str | counted: Str {
  pay_line       | true         | "100"       | "$900.00"
  got_it         | true         | "100"       | "$900.00"
  bill_line      | false        | "100"       | "$700.00"
  part_line      | false        | "40"        | "$760.00"
  carried_line   | false        | "200"       | "$600.00"
  tap            | false        | "100"       | "$700.00"
  mark_paid      | false        | "100"       | "$700.00"
  marked_carried | false        | "200"       | "$600.00"
}

// The balance of $800 was given yesterday, and "Club" is $100 a week.
fn with_club(way: Way, due: Date) -> BrowserTab {
  var diary = Diary(0, march(0))
  for day in [-30, -29] { diary.apply(:record(purchase("Club", 100_00, march(day)))) }
  diary.apply(:recount(800_00, march(0)))
  side = if way.is_pay { Side.payday } else { Side.bill }
  diary.apply(:add(side, terms("Club", 100_00, due, rhythm: :weekly)))
  open_with(diary)
}

// Does all but the last press, and returns the button for that.
fn fill_in(tab: BrowserTab, way: Way, day: Date) -> Text {
  if way is :got_it | :mark_paid | :marked_carried {
    tab.click(css(":is(#awaited, #set-aside) li:first-child > button"))
    tab.type("Amount", way.amount)
    tab.type("Paid on", "{day}")
    if way == :marked_carried { tab.click(css("label", showing: "Carry the other")) }
    return "Save"
  }

  if way == :tap {
    tab.click("Club $100.00")
  } else {
    tab.type("What did you spend?", "club {way.amount} {day}")
  }

  if way == :tap { tab.click(css("#reading .chip", showing: "Settles")) }
  if way == :part_line { tab.click(css("#reading .chip", showing: "Part of")) }
  if way == :carried_line {
    tab.click(css("#reading .chip", showing: "carries the rest"))
  }

  "Add"
}

test "however it's recorded, what the balance may have moves the money only as it's told to" {
  set_time_limit(5m)
  way = Way.all[each(0..Way.all.size)]
  due = march(each(-1, 0, 1))
  tab = with_club(way, due)
  for day in [march(-1), march(0), march(1)] {
    if way == :tap and day != march(1) { continue }
    if not (due <= march(0) <= day) {
      tab.click(fill_in(tab, way, day))
      expect money_left(tab) == if day < march(0) { "$800.00" } else { way.counted }
      tab.click("Undo the last change")
      continue
    }

    for answer in [has_it, lacks_it] {
      before = tab.stored(:unsent, "diary")
      last_press = fill_in(tab, way, day)
      tab.click(last_press)
      expect tab.stored(:unsent, "diary") == before
      for button in [answer, last_press] { tab.click(button) }
      expect money_left(tab) == if answer == has_it { "$800.00" } else { way.counted }
      change_each_answer(tab)
      expect money_left(tab) == if answer == has_it { way.counted } else { "$800.00" }
      while tab.is_visible("Undo the last change") { tab.click("Undo the last change") }
    }
  }
}

// A payment that was carried on has an entry for each turn. They come before the two purchases.
fn change_each_answer(tab: BrowserTab) {
  tab.click("Diary")
  for row in 1..=tab.count(css("tbody tr")) - 2 {
    tab.click(css("tbody tr:nth-child({row}) button"))
    tab.click("The balance I gave yesterday already reflects this")
    tab.click("Save")
  }

  tab.click("Today")
}

// The rest are about correcting an entry.

test "only its Edit form can put a purchase on the balance's own day in the balance" {
  tab = start()
  tab.type("What did you spend?", "tea 2")
  expect not tab.is_visible(already_reflected)
  tab.click("Add")
  expect receipt(tab) == "$28.00 | $270.00 | $0.00 | $298.00"
  tab.click("Edit Tea, today")
  expect not tab.is_checked(already_reflected)
  for button in [already_reflected, "Save"] { tab.click(button) }
  expect receipt(tab) == "$28.20 | $271.80 | $0.00 | $300.00"
  for button in ["Edit Tea, today", "Delete"] { tab.click(button) }
  expect receipt(tab) == "$30.00 | $270.00 | $0.00 | $300.00"
}

test "the answer about the balance can be changed in the Edit form of pay that's dated later" {
  tab = days_later(matched_on_payday(), 1)
  jot(tab, "got paid")
  expect money_left(tab) == "$1,100.00"
  for button in [lacks_it, "Add"] { tab.click(button) }
  expect money_left(tab) == "$2,100.00"
  for expected in ["$1,100.00", "$2,100.00"] {
    for button in ["Diary", "Edit Paycheck, today"] { tab.click(button) }
    tab.click("The balance I gave yesterday already reflects this")
    for button in ["Save", "Today"] { tab.click(button) }
    expect money_left(tab) == expected
  }
}

test "the answer about the balance can still be changed once the payday is moved or deleted" {
  tab = days_later(matched_on_payday(), 1)
  jot(tab, "got paid")
  for button in [lacks_it, "Add", "Bills & pay", "Edit Paycheck"] { tab.click(button) }
  tab.type("Next due", "2027-03-26")
  for button in [each("Save", "Delete"), "Diary", "Edit Paycheck, today"] { tab.click(button) }
  tab.click("The balance I gave yesterday already reflects this")
  for button in ["Save", "Today"] { tab.click(button) }
  expect money_left(tab) == "$1,100.00"
}

test "pay that was due and came after the balance has no checkbox in its Edit form" {
  tab = days_later(start(), 10)
  jot(tab, "got paid")
  for button in ["Diary", "Edit Paycheck, today"] { tab.click(button) }
  expect tab.count(css("dialog [type=checkbox]")) == 0
}

test "correcting the date to a later one keeps the answer about the balance" {
  tab = days_later(matched_on_payday(), 1)
  jot(tab, "got paid yesterday")
  for button in [has_it, "Add", "Diary", "Edit Paycheck, yesterday"] { tab.click(button) }
  tab.type("Date", "2027-03-12")
  for button in ["Save", "Today"] { tab.click(button) }
  expect money_left(tab) == "$1,100.00"
}

test "correcting an entry that the balance reflects doesn't charge it again" {
  tab = start()
  jot(tab, "taxi 20 yesterday")
  tab.click("Diary")
  tab.click("Edit Taxi, yesterday")
  tab.type("Name", "Cab")
  tab.click("Save")
  expect shown(tab, "tbody strong") == "Cab"
  tab.click("Today")
  expect left_today(tab) == "$30.00"
}

test "a purchase whose date is corrected to after the balance comes out of the money" {
  tab = days_later(start(), 3)
  jot(tab, "hat 20 sunday")
  tab.click("Diary")
  tab.click("Edit Hat, Sun, Feb 28")
  tab.type("Date", "2027-03-04")
  tab.click("Save")
  tab.click("Today")
  expect receipt(tab) == "$22.86 | $257.14 | $0.00 | $280.00"
}

// The balance is from March 1.
test "a corrected date leaves the money that jotting that date would have" {
  set_time_limit(120s)
  tab = days_later(start_with_rent(), 4)
  (line, once_counted) = each(("hat 20", "$780.00"), ("+20 gift", "$820.00"), ("rent", "$300.00"))
  for jotted in ["2027-02-28", "2027-03-01", "2027-03-02"] {
    for corrected in ["2027-02-28", "2027-03-02"] {
      jot(tab, "{line} {jotted}")
      tab.click("Diary")
      tab.click(css("tbody button"))
      tab.type("Date", corrected)
      tab.click("Save")
      tab.click("Today")
      expect money_left(tab) == if corrected < "2027-03-01" { "$800.00" } else { once_counted }
      for _ in 0..2 { tab.click("Undo the last change") }
    }
  }
}

test "a move that stays before the balance, or stops on its day, keeps what was chosen" {
  tab = start()
  tab.type("What did you spend?", "taxi 20 yesterday")
  is_unticked = each(true, false)
  if is_unticked { tab.click("The balance I gave today already reflects this") }
  tab.click("Add")
  tab.click("Diary")
  tab.click("Edit Taxi, yesterday")
  tab.type("Date", each("2027-02-27", "2027-03-01"))
  tab.click("Save")
  tab.click("Today")
  expect money_left(tab) == if is_unticked { "$280.00" } else { "$300.00" }
}
