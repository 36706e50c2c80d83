import ./helpers { date, falls_on }

fn first_four(start: Str, rhythm: Rhythm) -> Text {
  schedule = Schedule { start: date(start), rhythm }
  [0, 1, 2, 3].filter_map(index => schedule.date(index)).map(day => "{day}").join(" ")
}

test "weeks keep their weekday" {
  expect first_four("2027-02-19", :weekly) == "2027-02-19 2027-02-26 2027-03-05 2027-03-12"
  expect first_four("2027-02-19", :fortnightly) == "2027-02-19 2027-03-05 2027-03-19 2027-04-02"
  expect first_four("2027-02-19", :four_weekly) == "2027-02-19 2027-03-19 2027-04-16 2027-05-14"
}

test "a short month doesn't move the dates after it" {
  expect first_four("2027-01-31", :monthly) == "2027-01-31 2027-02-28 2027-03-31 2027-04-30"
  expect first_four("2027-02-28", :month_end) == "2027-02-28 2027-03-31 2027-04-30 2027-05-31"
  expect first_four("2026-11-30", :quarterly) == "2026-11-30 2027-02-28 2027-05-30 2027-08-30"
  expect first_four("2028-02-29", :yearly) == "2028-02-29 2029-02-28 2030-02-28 2031-02-28"
}

test "twice a month begins with the first such day that isn't before the start" {
  expect first_four("2027-02-01", :first_and_15th) == "2027-02-01 2027-02-15 2027-03-01 2027-03-15"
  expect first_four("2027-02-16", :first_and_15th) == "2027-03-01 2027-03-15 2027-04-01 2027-04-15"
  expect first_four("2027-02-28", :mid_and_last) == "2027-02-28 2027-03-15 2027-03-31 2027-04-15"
}

test "a schedule can end" {
  expect first_four("2027-02-01", :once) == "2027-02-01"
  expect first_four("9999-12-20", :weekly) == "9999-12-20 9999-12-27"
}

test "every rhythm agrees with a wall calendar, from each day of a year and a leap day" {
  rhythm = Rhythm.all[each(0..Rhythm.all.size)]
  for start in date("2027-02-01").through(date("2028-03-01")) {
    schedule = Schedule { start, rhythm }
    last = shifted(start, 400)
    days = start.through(last).filter(day => falls_on(schedule, day))
    expect schedule.has_its_start() == falls_on(schedule, start)
    for index, day in days { expect schedule.date(index) == day }
    expect (schedule.date(days.size) else shifted(last, 1)) > last
  }
}
