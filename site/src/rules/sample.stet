// A made-up diary, for looking around before starting one's own.
import time { Date }
import ./diary { Diary, Terms }
import ./money { Amount }
import ./plan { Plan }
import ./readings { Readings }
import ./schedule { Rhythm, Schedule, shifted }

const lines: List<Text> = [
  "climbing gym 14 18 days ago",
  "groceries 71.35 12 days ago over a week",
  "climbing gym 14 11 days ago",
  "haircut 24 9 days ago",
  "got paid 4 days ago",
  "climbing gym 14 4 days ago",
  "pizza with Sam 18.60 4 days ago",
  "rent 3 days ago",
  "coffee 4.25 3 days ago",
  "groceries 76.30 2 days ago over a week",
  "laundry 6.50 2 days ago",
  "sold old headphones 25 yesterday",
  "lunch 11.80 yesterday",
  "coffee 4.25",
]

pub fn sample_diary(today: Date) -> Diary {
  write_sample(today) catch _ { panic("every line of the sample can be read and recorded") }
}

fn write_sample(today: Date) -> Diary {
  var diary = Diary(212_40, shifted(today, -20))
  diary.apply(:add(:payday, terms("Paycheck", 1180_00, shifted(today, -4), :fortnightly)))
  diary.apply(:add(:bill, terms("Rent", 650_00, shifted(today, -3), :monthly)))
  diary.apply(:add(:bill, terms("Phone", 38_00, shifted(today, 2), :monthly)))
  diary.apply(:add(:bill, terms("Electric", 64_20, shifted(today, 7), :monthly)))
  diary.apply(:add(:bill, terms("Student loan", 145_00, shifted(today, 15), :monthly)))
  for line in lines {
    reading = Readings(line, diary, Plan(diary, today)).options[0]
    entries = reading.entries(diary, none) else panic("nothing was due by the sample's balance")
    for entry in entries { diary.apply(:record(entry)) }
  }

  diary
}

fn terms(name: Str, amount: Amount, start: Date, rhythm: Rhythm) -> Terms {
  Terms { name, amount, schedule: Schedule { start, rhythm } }
}
