// Spots payments that keep recurring. This only reads the diary, so all that it can do is suggest.
import time { Date, days_between }
import ./diary { Change, Diary, Terms }
import ./entry { Entry }
import ./names
import ./schedule { Rhythm, Schedule }

// Each rhythm comes with the number of days by which a payment may miss it.
const rhythms: List<(Rhythm, Int)> = [
  (:weekly, 1), (:fortnightly, 2), (:monthly, 3), (:quarterly, 5),
]

// A payment that's this late has probably been canceled.
const days_until_lapsed = 7

pub data Pattern { key name_key: Text, terms: Terms, seen_on: List<Date> }

pub fn Pattern.accept(self) -> List<Change> { [:add(:bill, @terms), :stop_suggesting(@name_key)] }

pub fn Pattern.decline(self) -> List<Change> { [:stop_suggesting(@name_key)] }

pub fn find_patterns(diary: Diary, today: Date) -> List<Pattern> {
  billed = diary.next_dues(:bill).map(due => names.unmarked_key(due.name))
  not_to_suggest = billed + diary.not_to_suggest.map(name => names.unmarked_key(name))
  var patterns = List<Pattern>()
  for name_key, purchases in purchases_by_name(diary) {
    if not_to_suggest.has(names.unmarked_key(name_key)) { continue }
    pattern = pattern_in(name_key, purchases[max(0, purchases.size - 3)..]) else continue
    if days_between(pattern.terms.schedule.start, today) <= days_until_lapsed {
      patterns.push(pattern)
    }
  }

  patterns
}

// Purchases that were spread are left out, since their owner has said how he wants them counted.
fn purchases_by_name(diary: Diary) -> Map<Text, List<Entry>> {
  var groups = Map<Text, List<Entry>>()
  for entry in diary.entries.values().sorted_by(entry => entry.day) {
    if entry.kind is :purchase(1) { groups.get_or_insert(names.key(entry.note), []).push(entry) }
  }

  groups
}

fn pattern_in(name_key: Str, latest: [Entry]) -> Pattern? {
  if latest.size < 2 { return none }
  last = latest[latest.size - 1]
  seen_on = latest.map(entry => entry.day)
  (rhythm, _) = try rhythms.first_where(((rhythm, slack)) => keeps_to(seen_on, rhythm, slack))

  // Three payments may differ by a fifth. Two are enough only if they're equal and far apart.
  is_steady = if latest.size == 2 {
    latest[0].amount == last.amount and rhythm.days >= 30
  } else {
    latest.all(entry => (Int(entry.amount) - last.amount).abs() * 5 <= last.amount)
  }

  if not is_steady { return none }
  is_month_end = rhythm == :monthly and seen_on.all(day => day == day.with_day(31))
  offered = if is_month_end { Rhythm.month_end } else { rhythm }
  schedule = Schedule { start: try next_after(last.day, offered), rhythm: offered }
  Pattern { name_key, terms: Terms { name: last.note, amount: last.amount, schedule }, seen_on }
}

fn keeps_to(days: [Date], rhythm: Rhythm, slack: Int) -> Bool {
  for i in 1..days.size {
    expected = next_after(days[i - 1], rhythm) else return false
    if days_between(expected, days[i]).abs() > slack { return false }
  }

  true
}

fn next_after(day: Date, rhythm: Rhythm) -> Date? { Schedule { start: day, rhythm }.date(1) }
