// All that the page keeps. Diary.apply is the only way to change one.
import time { Date, days_between }
import ./entry { Entry, Payment, Turn }
import ./money { Amount, Balance, Currency }
import ./regular { Due, Regular }
import ./schedule { Schedule }

part corrections
part in_balance
part skips
part stored

pub type Side = bill | payday

// What a person says about a bill or a payday. Its schedule starts on the day that it's next due.
pub data Terms { name: Text, amount: Amount, schedule: Schedule } where schedule.has_its_start()

pub type Change =
  | record(Entry)
  | correct(id: Int, entry: Entry)
  | erase(id: Int)
  | add(side: Side, terms: Terms)
  | revise(side: Side, id: Int, terms: Terms)
  | remove(side: Side, id: Int)
  | recount(balance: Balance, day: Date)
  | stop_suggesting(name_key: Text)
  | set_currency(Currency)
  | set_evened(Bool)

pub table Refusal | message: Str {
  already_settled | "That one is already in your diary, so it wasn't counted again."
  gone            | "That's no longer in your diary."
  paid_ahead      | "A later one is already paid, so settle or skip this one first."
}

pub type Diary {
  // The balance that was last given, and when.
  pub readonly balance: Balance,
  pub readonly balance_day: Date,
  pub readonly currency: Currency,
  pub readonly entries: Map<Int, Entry> = Map(),
  pub readonly bills: Map<Int, Regular> = Map(),
  pub readonly paydays: Map<Int, Regular> = Map(),
  pub readonly not_to_suggest: List<Text> = [],
  // This is the switch "Even out my paychecks".
  pub readonly is_evened: Bool = false,
  next_id: Int = 0,
}
  claim every id, _ in @entries { id < @next_id }
  claim every id, _ in @bills { id < @next_id }
  claim every id, _ in @paydays { id < @next_id and not @bills.has(id) }
  // No turn is settled twice, in any diary, even one that was read from a backup.
  claim settles_once(@entries)

pub fn Diary.new(balance: Balance, day: Date, currency: Currency = :usd) -> Diary {
  claim result.bills.is_empty() and not result.is_evened
  claim money_in(result) == balance

  Diary { balance, balance_day: day, currency }
}

pub fn Diary.money_left(self) -> Int {
  claim result == money_in(self)

  @balance + @entries.values().sum(entry => entry.effect_on_balance())
}

pub fn Diary.regulars(self, side: Side) -> read Map<Int, Regular> {
  if side == :bill { @bills } else { @paydays }
}

// Lists the oldest open turn of each bill or each payday, soonest first.
pub fn Diary.next_dues(self, side: Side) -> List<Due> {
  entries = @entries.values()
  var dues = List<Due>()
  for id, regular in @regulars(side) { dues.push(regular.next_due(id, entries) else continue) }
  dues.sorted_by(due => due.day)
}

pub fn Diary.apply(edit self, change: Change) fails Refusal {
  claim if fails { identical(self, old self) }

  // A bill appears only when it's added by name. No run of purchases can make one.
  claim change is :add(:bill, _) or every id, _ in @bills { (old @bills).has(id) }

  // Adding gives just the one that was asked for, and only a change to a bill alters the others.
  claim if change is :add(:bill, terms) {
    added = Regular { name: terms.name, amount: terms.amount, schedule: terms.schedule }
    succeeds and @bills.values() == (old @bills).values() + [added]
  }

  claim change is :add(:bill, _) | :revise(:bill, _, _) | :remove(:bill, _)
    or identical(@bills, old @bills)

  // A change loses no bill, payday or entry but the one that it names. It alters no other, except
  // that a payment becomes a part if the change leaves its turn short.
  claim every id, bill in old @bills { is_about(change, id) or @bills.get(id) == bill }
  claim every id, payday in old @paydays { is_about(change, id) or @paydays.get(id) == payday }
  claim if fails or change is not :erase(_) | :correct(_, _) {
    every id, entry in old @entries {
      is_in_balance = entry.is_in_balance or change is :recount(_, _)
      @entries.get(id) == Entry { ..entry, is_in_balance }
    }
  } else {
    keeps_the_others(old self, self, change)
  }

  // Deleting or lowering a part payment never frees money that's still owed.
  claim if succeeds and change is :erase(_) | :correct(_, _) {
    frees_nothing_owed(old self, self, change)
  }

  // After an edit, what's next due is on the very day that was given.
  claim if succeeds and change is :revise(side, id, terms) {
    @regulars(side)[id].next_due(id, @entries.values())?.day == terms.schedule.start
  }

  // A new schedule can put the next turn on any day, but can't pass off a later one as paid.
  claim if succeeds and change is :revise(side, id, _) {
    (before, after) = ((old self).regulars(side)[id], @regulars(side)[id])
    every _, entry in @entries {
      if entry.turn() is some(turn) and turn.id == id and turn.number > after.first_turn {
        stays_near(turn, before, after)
      }
    }
  }

  // An entry is refused just when it's for a turn that has been settled.
  claim if change is :record(entry) {
    fails == (entry.turn() is some(turn) and any _, other in old @entries { other.settles(turn) })
  }

  // One that's accepted goes after the others, and leaves the bills and the paydays as they were.
  claim if succeeds and change is :record(entry) {
    @entries.values() == (old @entries).values() + [entry]
      and identical(@bills, old @bills)
      and identical(@paydays, old @paydays)
  }

  // No other entry can be corrected into a payment for a settled turn.
  claim if succeeds and change is :correct(id, entry) and entry.turn() is some(turn) {
    (old @entries).get(id)?.turn() == turn
      or every _, other in old @entries { not other.settles(turn) }
  }

  // Within its own turn, a correction is refused just when it would settle that a second time.
  claim if change is :correct(id, entry)
      and (old @entries).get(id) is some(before)
      and before.turn() == entry.turn() {
    fails
      == (entry.turn() is some(turn)
        and entry.settles(turn)
        and not before.settles(turn)
        and any _, other in old @entries { other.settles(turn) })
  }

  // An entry moves the money left once, by its own amount, and a recount replaces it. Nothing else
  // moves it, so listing a bill or a payday neither spends money nor brings any.
  claim if succeeds {
    before = money_in(old self)
    money_in(self) == match change {
      :record(entry) => before + moved_by(entry)
      :correct(id, entry) => before - moved_by((old @entries)[id]) + moved_by(entry)
      :erase(id) if (old @entries).get(id) is some(entry) => before - moved_by(entry)
      :recount(balance, _) => balance
      else => before
    }
  }

  // A recount takes in every entry so far, so deleting one of those later moves nothing.
  claim if change is :recount(_, day) {
    succeeds and @balance_day == day and every _, entry in @entries { entry.is_in_balance }
  }

  // Evening is switched only when that's asked for.
  claim @is_evened == if change is :set_evened(is_on) { is_on } else { old @is_evened }

  match change {
    :record(entry) => {
      if @is_repeat(entry) { fail Refusal.already_settled }
      @entries[@next_id] = entry
      @next_id += 1
    }
    :correct(id, entry) => {
      before = @entries.get(id) else fail Refusal.gone
      starts_to_settle = entry.settled_turn() is some(turn) and not before.settles(turn)
      is_new_payment = entry.turn() != before.turn() or starts_to_settle
      if is_new_payment and @is_repeat(entry) { fail Refusal.already_settled }
      @correct(id, entry)
    }
    :erase(id) => @erase(id)
    :add(side, terms) => @add(side, terms)
    :revise(side, id, terms) => @revise(side, id, terms)
    :remove(:bill, id) => @bills.retain((other, _) => other != id)
    :remove(:payday, id) => @paydays.retain((other, _) => other != id)
    :recount(balance, day) => @recount(balance, day)
    :stop_suggesting(name_key) => @not_to_suggest.push(name_key)
    :set_currency(currency) => @currency = currency
    :set_evened(is_on) => @is_evened = is_on
  }
}

fn Diary.is_repeat(self, entry: Entry) -> Bool {
  turn = entry.turn() else return false
  @entries.any((_, other) => other.settles(turn))
}

fn Diary.add(edit self, side: Side, terms: Terms) {
  regular = Regular { name: terms.name, amount: terms.amount, schedule: terms.schedule }
  if side == :bill { @bills[@next_id] = regular } else { @paydays[@next_id] = regular }
  @next_id += 1
}

// A new schedule takes over from the first open turn, so it can't bring back one that was settled.
fn Diary.revise(edit self, side: Side, id: Int, terms: Terms) {
  before = @regulars(side).get(id) else fail Refusal.gone
  next = before.first_open_turn(id, @entries.values())
  var after = Regular { ..before, name: terms.name, amount: terms.amount }

  // An untouched schedule keeps its start, or a bill on the 31st would stick on February's 28th.
  is_untouched = terms.schedule.rhythm == before.schedule.rhythm
    and before.due(next)?.day == terms.schedule.start
  if not is_untouched {
    (after.schedule, after.first_turn) = (terms.schedule, u32(next.number))
    if @entries.any(
      (_, entry) => entry.turn() is some(turn)
        and turn.id == id
        and is_displaced(turn, before, after)
    ) {
      fail Refusal.paid_ahead
    }
  }

  if side == :bill { @bills[id] = after } else { @paydays[id] = after }
}

// A payment follows its turn's number. That suits a move from Tuesdays to Wednesdays, but a week
// that was paid ahead mustn't turn into next month.
fn is_displaced(turn: Turn, before: Regular, after: Regular) -> Bool {
  if turn.number <= after.first_turn { return false }
  now = after.due(turn) else return false
  was = before.due(turn) else return true
  days_between(was.day, now.day).abs() * 2 >= before.schedule.rhythm.days
}

fn Diary.recount(edit self, balance: Balance, day: Date) {
  (@balance, @balance_day) = (balance, day)
  for _, edit entry in @entries { entry.is_in_balance = true }
}

pub spec fn money_in(diary: Diary) -> Int {
  diary.balance + diary.entries.values().sum(entry => moved_by(entry))
}

// A purchase leaves all at once, however many days it counts across.
spec fn moved_by(entry: Entry) -> Int {
  if entry.is_in_balance { return 0 }
  if entry.kind is :pay(_) | :income { entry.amount } else { 0 - entry.amount }
}

spec fn is_about(change: Change, id: Int) -> Bool {
  match change {
    :correct(named, _) | :erase(named) | :revise(_, named, _) | :remove(_, named) => named == id
    else => false
  }
}

// If the turn still comes round, it has moved by less than half of the gap that it had.
spec fn stays_near(turn: Turn, before: Regular, after: Regular) -> Bool {
  now = after.due(turn) else return true
  gap = before.schedule.rhythm.days
  before.due(turn) is some(was) and 0 - gap < 2 * days_between(was.day, now.day) < gap
}

spec fn settles_once(entries: Map<Int, Entry>) -> Bool {
  every i, a in entries {
    every j, b in entries {
      i == j or a.settled_turn() is none or a.settled_turn() != b.settled_turn()
    }
  }
}
