import ./helpers { date, march, purchase, simple_diary, terms }
import ./money { Amount }
import ./plan { Plan }
import ./schedule { shifted }

// Each payment is a day of March and an amount. Day 0 is February 28.
fn with_gym(payments: [(Int, Amount)]) -> Diary {
  var diary = simple_diary()
  for payment in payments {
    diary.apply(:record(purchase("Gym", payment.1, march(payment.0))))
  }

  diary
}

fn found(diary: Diary, today: Date = march(1)) -> Text {
  all = find_patterns(diary, today).map(pattern => pattern.terms)
  all.map(it => "{it.amount} {it.schedule.rhythm.name} {it.schedule.start}").join(", ")
}

test "three steady payments are a pattern, in whatever order they were jotted" {
  expect found(with_gym([(-3, 1000), (-17, 1000), (-11, 1100)])) == "1000 weekly 2027-03-04"
  expect found(with_gym([(-28, 900), (-14, 900), (0, 1000)])) == "1000 fortnightly 2027-03-14"
  expect found(with_gym([(-85, 900), (-53, 950), (-23, 1000)])) == "1000 monthly 2027-03-05"
}

test "two payments are a pattern if they're equal and a month apart" {
  expect found(with_gym([(-54, 999), (-23, 999)])) == "999 monthly 2027-03-05"
  expect found(with_gym([(-54, 998), (-23, 999)])) == ""
  expect found(with_gym([(-7, 999), (0, 999)])) == ""
}

test "habits, uneven gaps and uneven amounts aren't patterns" {
  expect found(with_gym([(-2, 400), (-1, 400), (0, 400)])) == ""
  expect found(with_gym([(0, 400), (0, 400), (0, 400)])) == ""
  expect found(with_gym([(-16, 400), (-7, 400), (0, 400)])) == ""
  expect found(with_gym([(-14, 481), (-7, 400), (0, 400)])) == ""
}

test "each rhythm allows a payment just so many days early or late" {
  // Each pair of days leads to a third payment on February 28.
  (first, second, slack) = each((-14, -7, 1), (-28, -14, 2), (-62, -31, 3), (-184, -92, 5))
  for third in -6..=6 {
    diary = with_gym([(first, 900), (second, 900), (third, 900)])
    expect (found(diary, today: march(6)) != "") == (third.abs() <= slack)
  }
}

test "a pattern that has lapsed isn't offered" {
  diary = with_gym([(-54, 999), (-23, 999)])
  expect found(diary, today: march(12)) != "" and found(diary, today: march(13)) == ""
}

test "a pattern that's a bill already isn't offered" {
  var diary = with_gym([(-54, 999), (-23, 999)])
  diary.apply(:add(:bill, terms("The GYM", 999, march(5))))
  expect found(diary) == ""
}

test "a pattern that's a bill already isn't offered, whatever marks the bill's name has" {
  var diary = with_gym([(-54, 999), (-23, 999)])
  diary.apply(:add(:bill, terms(each("“Gym”", "(gym)", "Gym'"), 999, march(5))))
  expect found(diary) == ""
}

test "a pattern that an earlier version saved as declined stays declined" {
  (note, saved_key) = each(("Mom’s gym", "mom’s gym"), ("The (Gym)", "(gym)"))
  var diary = simple_diary()
  for day in [-54, -23] { diary.apply(:record(purchase(note, 999, march(day)))) }
  expect found(diary) != ""
  diary.apply(:stop_suggesting(saved_key))
  expect found(diary) == ""
}

test "a pattern stays declined even if its name had a semicolon, which a line now drops" {
  var diary = with_gym([(-54, 999), (-23, 999)])
  diary.apply(:stop_suggesting("gym;"))
  expect found(diary) == ""
}

test "a pattern is reserved only once it's accepted, and only from its next payment" {
  var diary = with_gym([(-54, 999), (-23, 999)])
  expect Plan(diary, march(1)).reserved() == 500_00
  pattern = find_patterns(diary, march(1))[0]
  accepts = each(true, false)
  for change in (if accepts { pattern.accept() } else { pattern.decline() }) { diary.apply(change) }
  expect Plan(diary, march(1)).reserved() == (if accepts { 509_99 } else { 500_00 })
  expect found(diary) == ""
}

test "a monthly pattern is for the month's last day just if each of its payments fell on one" {
  count = each(2, 3)
  for months in 0..26 {
    ends = List.filled_by(
      count + 1,
      at => date("2027-01-31").plus_months(months + at) else panic("too far"),
    )

    // Each payment in turn is a day early, and then none is.
    for early in 0..=count {
      var diary = simple_diary()
      for at in 0..count {
        diary.apply(
          :record(purchase("Gym", 999, shifted(ends[at], if at == early { -1 } else { 0 })))
        )
      }

      offered = find_patterns(diary, ends[count - 1]).first()?.terms.schedule
      if early == count {
        expect offered == Schedule { start: ends[count], rhythm: :month_end }
      } else {
        expect offered?.rhythm != :month_end
      }
    }
  }
}

test "a quarterly pattern on months' last days stays quarterly" {
  expect found(with_gym([(-181, 999), (-90, 999), (0, 999)])) == "999 quarterly 2027-05-28"
}
