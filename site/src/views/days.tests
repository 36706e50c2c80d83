import test_tabs { BrowserTab, css }
import ../steps { jot, shown, start_with_rent }

with test_tabs

fn fill(tab: BrowserTab, day: Int, part: Str) -> Text? {
  tab.attribute(css("#days li:nth-child({day}) .{part}"), "style")
}

test "each day shows its own allowance, and a bill shows on its day" {
  tab = start_with_rent()
  jot(tab, "groceries 45 over 3 days")
  jot(tab, "coffee 3")
  expect tab.texts(css("#days .money"))
    == ["$12.00", "$15.00", "$15.00"] + List<Text>.filled(7, "$30.00")
  expect shown(tab, "#days li:nth-child(5) :is(.day, small)") == "Fri 5 | Rent"
  expect shown(tab, "#days li:last-child :is(.day, strong)") == "Thu 11 | Payday"
  expect fill(tab, 1, "free") == "height: 32%;" and fill(tab, 1, "used") == "height: 48%;"
  expect fill(tab, 3, "free") == "height: 40%;" and fill(tab, 3, "used") == "height: 40%;"
  expect fill(tab, 4, "free") == "height: 80%;" and fill(tab, 4, "used") == "height: 0%;"
}

test "a day that has gone far over fills its jar, and doesn't flatten the rest" {
  tab = start_with_rent()
  jot(tab, "bike 210")
  expect fill(tab, 1, "used") == "height: 100%;" and fill(tab, 2, "free") == "height: 80%;"
}

test "what a day has used can be read without a mouse" {
  tab = start_with_rent()
  jot(tab, "groceries 36 over 3 days")
  expect shown(tab, "#days li:nth-child(3)") == "Wed 3 $18.00 $12.00 used"
  expect shown(tab, "#days li:nth-child(4)") == "Thu 4 $30.00"
}
