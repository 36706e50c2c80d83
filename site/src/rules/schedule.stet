// Says on which days a bill or a payday comes round.
import json { Json }
import time { Date }

// `days` is the usual gap, which is only for judging what's near. Dates come from Schedule.date.
pub table Rhythm | label: Str                  | days: Int {
  weekly         | "Every week"                | 7
  fortnightly    | "Every two weeks"           | 14
  four_weekly    | "Every four weeks"          | 28
  first_and_15th | "The 1st and the 15th"      | 15
  mid_and_last   | "The 15th and the last day" | 15
  monthly        | "Every month"               | 30
  month_end      | "The last day of the month" | 30
  quarterly      | "Every three months"        | 91
  yearly         | "Every year"                | 365
  once           | "Just once"                 | 30
}

pub Rhythm is Json

pub data Schedule { start: Date, rhythm: Rhythm }
Schedule is Json

// Returns the schedule's date at `index`, counting from 0, or none if it has ended by then. Months
// are always counted from the start, so a bill on the 31st goes back to the 31st after February.
pub fn Schedule.date(self, index: Int) -> Date? {
  match @rhythm {
    :weekly => @start.plus_days(7 * index)
    :fortnightly => @start.plus_days(14 * index)
    :four_weekly => @start.plus_days(28 * index)
    :first_and_15th => twice_a_month(@start, [1, 15], index)
    :mid_and_last => twice_a_month(@start, [15, 31], index)
    :monthly => @start.plus_months(index)
    :month_end => @start.plus_months(index)?.with_day(31)
    :quarterly => @start.plus_months(3 * index)
    :yearly => @start.plus_months(12 * index)
    :once => if index == 0 { @start } else { none }
  }
}

// Whether the rhythm falls on the start. In an older diary it may not, and then begins after it.
pub fn Schedule.has_its_start(self) -> Bool { @date(0) == @start }

// A schedule's dates go forward with no gaps, so a search can stop at the first that's too late.
pub proof fn dates_go_forward(schedule: Schedule, earlier: Int, later: Int) {
  require 0 <= earlier < later
  claim if schedule.date(later) returns some(last) {
    schedule.date(earlier) is some(first) and first < last
  }
}

// This is for days near today, which can't run off the end of the calendar.
pub fn shifted(day: Date, days: Int) -> Date {
  day.plus_days(days) else panic("the calendar ends in the year 9999")
}

fn twice_a_month(start: Date, days: [Int; 2], index: Int) -> Date? {
  position = index + days.count(day => day < start.day)
  start.plus_months(position.floor_div(2))?.with_day(days[position.floor_mod(2)])
}
