// Whether the entries that a line or a tap records are in the last balance.
import ./helpers { march, simple_diary }
import ./readings { Days, readings_of, recorded, tapping }

test "a purchase from before the balance was given is taken to be in it" {
  (today, is_in_balance) = each((march(1), true), (march(2), false))
  tea = readings_of("tea 2 yesterday", simple_diary(), today).options[0]
  expect tea.entries(simple_diary(), none)?.map(it => it.is_in_balance) == [is_in_balance]
}

test "a bill or pay that the bank had counted can be jotted without counting again" (
  went: Days,
  until_matched: Days,
  until_jotted: Days,
) {
  balance_day = 1 + went + until_matched
  var diary = simple_diary()
  diary.apply(:recount(300_00, march(balance_day)))
  for line in ["paid rent", "half of rent 250", "got paid", "paycheck 980"] {
    readings = readings_of("{line} {march(1 + went)}", diary, march(balance_day + until_jotted))
    expect readings.options[0].due is not none
    for option in readings.options.filter(it => it.due is not none) {
      is_due = option.due is some(due) and due.day <= diary.balance_day
      is_asked = is_due and until_matched == 0
      expect diary.prompt_for_new(option.entry) == if is_asked { :question } else { :checkbox }
      expect (option.entries(diary, none) is none) == is_asked
      expect recorded(option, diary).all(it => it.is_in_balance == (until_matched > 0))
      expect option.entries(diary, diary.answer(true))?.all(it => it.is_in_balance) == true
    }
  }
}

test "a tap is in the balance only if that was given on a later day, as after flying west" {
  (day, is_in_balance) = each((0, true), (1, false))
  entries = tapping("Tea", 2_00, day: day).options.flat_map(it => recorded(it, simple_diary()))
  expect entries.map(it => it.is_in_balance) == [is_in_balance]
}
