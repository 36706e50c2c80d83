// Finds the things that are bought over and over. This only reads the diary.
import time { Date, days_between }
import ./diary { Diary }
import ./entry { Entry, Spread, unnamed_purchase }
import ./money { Amount }
import ./names

const recent_days = 60
const fewest_purchases = 2
const most_offered = 4

// The name, the price and the spread are those of its latest purchase.
pub data Usual { key name_key: Text, name: Text, price: Amount, spread: Spread }

// A name's recent purchases. `day` and `position` are the latest one's date and place in the diary.
data Tally { usual: Usual, count: Int, day: Date, position: Int }

// Lists the most often bought first.
pub fn find_usuals(diary: Diary, today: Date) -> List<Usual> {
  spec entries = diary.entries.values()

  // Four at most are offered, and no name twice.
  claim result.size <= 4 and every i in 0..result.size {
    every j in 0..i { result[i].name_key != result[j].name_key }
  }

  // Each has two recent purchases, and the name, price and spread of the latest.
  claim every usual in result {
    times_bought(usual.name_key, entries, today) >= 2
      and any at in 0..entries.size { is_from_latest(usual, at, entries, today) }
  }

  // Another name with two is left out only for four that rank above it.
  claim every other: Text {
    if times_bought(other, entries, today) >= 2 and result.all(usual => usual.name_key != other) {
      result.size == 4 and every usual in result { outranks(usual.name_key, other, entries, today) }
    }
  }

  tallies = tally_by_name(diary.entries.values(), today)
  top = top_ranked(tallies, today)

  // Each tally is true to the diary, so ranking the tallies ranks their names.
  prove every it in top { is_tally_of(it.usual.name_key, it, entries, today) }
  prove every it in top {
    every other, tally in tallies {
      if is_no_lower(it, tally) { outranks(it.usual.name_key, other, entries, today) }
    }
  }

  top.map(it => it.usual)
}

fn top_ranked(tallies: Map<Text, Tally>, today: Date) -> List<Tally> {
  proved require every name_key, it in tallies { it.usual.name_key == name_key }
  claim result.size <= 4 and every i in 0..result.size {
    every j in 0..i { result[i].usual.name_key != result[j].usual.name_key }
  }

  claim every it in result { it.count >= 2 and tallies.get(it.usual.name_key) == it }
  claim every _, other in tallies {
    other.count < 2
      or result.has(other)
      or (result.size == 4 and every it in result { is_no_lower(it, other) })
  }

  var ranked = tallies.values()
    .filter(it => it.count >= fewest_purchases)
    .sorted_by(it => (0 - it.count, days_between(it.day, today), 0 - it.position))
  ranked.truncate(most_offered)
  ranked
}

fn tally_by_name(entries: [Entry], today: Date) -> Map<Text, Tally> {
  claim every name_key, tally in result { is_tally_of(name_key, tally, entries, today) }
  claim every name_key: Text {
    result.has(name_key) or times_bought(name_key, entries, today) == 0
  }

  var tallies = Map<Text, Tally>()
  for position, entry in entries {
    usual = as_usual(entry, today) else continue
    var tally = Tally { usual, count: 1, day: entry.day, position }
    if tallies.get(usual.name_key) is some(before) {
      if before.day > entry.day { tally = before }
      tally.count = before.count + 1
    }

    tallies[usual.name_key] = tally
  }

  tallies
}

// Returns none for an entry that doesn't count toward a usual.
fn as_usual(entry: Entry, today: Date) -> Usual? {
  :purchase(spread) = entry.kind else return none
  if not (0 <= days_between(entry.day, today) < recent_days) { return none }
  name_key = names.key(entry.note)
  if entry.note == unnamed_purchase or name_key == "" { return none }
  Usual { name_key, name: entry.note, price: entry.amount, spread }
}

spec fn counts_for(name_key: Text, entry: Entry, today: Date) -> Bool {
  entry.kind is :purchase(_)
    and 0 <= days_between(entry.day, today) <= 59
    and entry.note != "Purchase"
    and name_key != ""
    and names.key(entry.note) == name_key
}

spec fn times_bought(name_key: Text, entries: [Entry], today: Date) -> Int {
  entries.count(entry => counts_for(name_key, entry, today))
}

// No recent purchase of this name is later than the entry at `at`.
spec fn is_after_all(at: Int, name_key: Text, entries: [Entry], today: Date) -> Bool {
  0 <= at < entries.size and every i in 0..entries.size {
    if counts_for(name_key, entries[i], today) {
      entries[i].day < entries[at].day or (entries[i].day == entries[at].day and i <= at)
    }
  }
}

spec fn is_from_latest(usual: Usual, at: Int, entries: [Entry], today: Date) -> Bool {
  is_after_all(at, usual.name_key, entries, today)
    and counts_for(usual.name_key, entries[at], today)
    and entries[at].note == usual.name
    and entries[at].amount == usual.price
    and entries[at].kind == :purchase(usual.spread)
}

spec fn outranks(name_key: Text, other: Text, entries: [Entry], today: Date) -> Bool {
  lead = times_bought(name_key, entries, today) - times_bought(other, entries, today)
  lead > 0
    or (lead == 0 and any at in 0..entries.size {
      counts_for(name_key, entries[at], today) and is_after_all(at, other, entries, today)
    })
}

spec fn is_tally_of(name_key: Text, tally: Tally, entries: [Entry], today: Date) -> Bool {
  tally.usual.name_key == name_key
    and tally.count == times_bought(name_key, entries, today)
    and is_from_latest(tally.usual, tally.position, entries, today)
    and tally.day == entries[tally.position].day
}

spec fn is_no_lower(it: Tally, other: Tally) -> Bool {
  it.count > other.count
    or (it.count == other.count
      and (it.day > other.day or (it.day == other.day and it.position >= other.position)))
}
