import time { Date }

// The tests are set in March 2027, which begins on a Monday.
pub fn march(day: Int) -> Date { date("2027-03-01").plus_days(day - 1) else panic("too far") }

pub fn date(text: Str) -> Date { Date.parse(text) else panic("that isn't a date") }
