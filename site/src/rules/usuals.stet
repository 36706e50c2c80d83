// Finds the things that are bought over and over. This only reads the diary.
import time { Date, days_between }
import ./diary { Diary }
import ./entry { Entry, Spread, unnamed_purchase }
import ./money { Amount }
import ./names

const recent_days = 60
const fewest_purchases = 2
const most_offered = 4

// The name, the price and the spread are those of its latest purchase.
pub data Usual { key name_key: Text, name: Text, price: Amount, spread: Spread }

// A name's recent purchases. `day` and `position` are the latest one's date and place in the diary.
data Tally { usual: Usual, count: Int, day: Date, position: Int }

// Lists the most often bought first.
pub fn find_usuals(diary: Diary, today: Date) -> List<Usual> {
  var ranked = tally_by_name(diary.entries.values(), today)
    .values()
    .filter(it => it.count >= fewest_purchases)
    .sorted_by(it => (0 - it.count, days_between(it.day, today), 0 - it.position))
  ranked.truncate(most_offered)
  ranked.map(it => it.usual)
}

fn tally_by_name(entries: [Entry], today: Date) -> Map<Text, Tally> {
  var tallies = Map<Text, Tally>()
  for position, entry in entries {
    usual = as_usual(entry, today) else continue
    var tally = Tally { usual, count: 1, day: entry.day, position }
    if tallies.get(usual.name_key) is some(before) {
      if before.day > entry.day { tally = before }
      tally.count = before.count + 1
    }

    tallies[usual.name_key] = tally
  }

  tallies
}

// Returns none for an entry that doesn't count toward a usual.
fn as_usual(entry: Entry, today: Date) -> Usual? {
  :purchase(spread) = entry.kind else return none
  if not (0 <= days_between(entry.day, today) < recent_days) { return none }
  name_key = names.key(entry.note)
  if entry.note == unnamed_purchase or name_key == "" { return none }
  Usual { name_key, name: entry.note, price: entry.amount, spread }
}
