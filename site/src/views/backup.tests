import test_tabs { BrowserTab, css, open_tab }
import ../rules/helpers { rent_settled_twice }
import ../steps { jot, left_today, receipt, shown, start, start_evened, start_with_rent }

with test_tabs

fn pick(tab: BrowserTab, item: Str) {
  tab.click("More")
  tab.click(item)
}

fn restore_from(tab: BrowserTab, contents: [u8]) {
  tab.add_file("backup.json", "application/json", contents)
  tab.type(css("input[type=file]"), "backup.json")
}

test "a backup brings back a diary that was erased" {
  tab = start_with_rent()
  jot(tab, "food 70 over a week")
  tab.click("Diary")
  pick(tab, "Download a backup")
  pick(tab, "Start over or restore…")
  tab.click("Erase")
  expect tab.is_visible("Find your number")
  restore_from(tab, tab.downloads()[0].body)
  expect receipt(tab) == "$20.00 | $210.00 | $500.00 | $730.00"
}

test "a backup keeps evening on" {
  tab = start_evened()
  pick(tab, "Download a backup")
  pick(tab, "Start over or restore…")
  tab.click("Erase")
  restore_from(tab, tab.downloads()[0].body)
  expect tab.is_checked("Even out my paychecks") and left_today(tab) == "$35.41"
}

test "a diary that settled its rent twice still opens, from a backup or from storage" {
  tab = open_tab("/")
  if each(true, false) {
    restore_from(tab, rent_settled_twice)
  } else {
    tab.store(:unsent, "diary", `{"diary":` + rent_settled_twice + `,"is_sample":false}`)
    tab.reload()
  }

  expect receipt(tab) == "$30.00 | $270.00 | $0.00 | $300.00"
  tab.click("Diary")
  expect shown(tab, "tbody .muted") == "Bill | Part of a bill"
}

test "a diary with a date that its rhythm doesn't have gives the same numbers, and can be edited" {
  tab = open_tab("/")
  restore_from(tab, rent_settled_twice.replace(`"monthly"`, `"first_and_15th"`))
  expect receipt(tab) == "$30.00 | $270.00 | $0.00 | $300.00"
  for button in ["Bills & pay", "Edit Rent"] { tab.click(button) }
  tab.type("Amount", "450")
  tab.click("Save")
  expect shown(tab, "#all-bills :is(small, .money)")
    == "The 1st and the 15th | Due Thu, Apr 1 | $450.00"
}

test "nothing is erased without a yes" {
  tab = start()
  pick(tab, "Start over or restore…")
  tab.press("escape")
  expect left_today(tab) == "$30.00"
}

test "a file that isn't a backup is refused" {
  tab = open_tab("/")
  restore_from(tab, `{"birds":[]}`)
  expect tab.is_visible("That file isn't a backup from this page.")
}

test "a saved diary that can't be read is reported" {
  tab = start()
  tab.store(:unsent, "diary", "damaged")
  tab.reload()
  expect tab.is_visible(
    "The diary that's saved here can't be read. Restore a backup, or begin again."
  )
}

fn rescued(saved: Str) -> List<u8> {
  tab = open_tab("/")
  expect not tab.is_visible("Download it as it is")
  tab.store(:unsent, "diary", saved)
  tab.reload()
  tab.click("Download it as it is")
  expect tab.stored(:unsent, "diary") == saved
  tab.downloads()[0].body
}

test "the text of a saved diary that can't be read can be downloaded" {
  expect rescued("damaged") == "damaged".bytes
}

test "a saved diary is downloaded byte for byte, however it was damaged" {
  whole = `{"diary":` + rent_settled_twice + `}`
  saved = each(
    whole[..200],
    whole.replace("[3,", "[4,"),
    whole.replace("80000", "-1e99"),
    " Café “€4”\r\n\t🏠\n",
  )
  expect rescued(saved) == saved.bytes
}

test "the currency can be changed" {
  tab = start()
  pick(tab, "Currency")
  tab.click("British pound")
  expect left_today(tab) == "£30.00"
}
