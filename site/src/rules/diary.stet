// All that the page keeps. Diary.apply is the only way to change one.
import time { Date, days_between }
import ./entry { Entry, Payment, Turn }
import ./money { Amount, Balance, Currency }
import ./regular { Due, Regular }
import ./schedule { Schedule }

part corrections
part in_balance
part promises
part skips
part stored

pub type Side = bill | payday

// What a person says about a bill or a payday. Its schedule starts on the day that it's next due.
pub data Terms { name: Text, amount: Amount, schedule: Schedule } where schedule.has_its_start()

pub type Change =
  | record(Entry)
  | correct(id: Int, entry: Entry)
  | erase(id: Int)
  | add(side: Side, terms: Terms)
  | revise(side: Side, id: Int, terms: Terms)
  | remove(side: Side, id: Int)
  | recount(balance: Balance, day: Date)
  | stop_suggesting(name_key: Text)
  | set_currency(Currency)
  | set_evened(Bool)

pub table Refusal | message: Str {
  already_settled | "That one is already in your diary, so it wasn't counted again."
  gone            | "That's no longer in your diary."
  paid_ahead      | "A later one is already paid, so settle or skip this one first."
}

pub type Diary {
  // The balance that was last given, and when.
  pub readonly balance: Balance,
  pub readonly balance_day: Date,
  pub readonly currency: Currency,
  pub readonly entries: Map<Int, Entry> = Map(),
  pub readonly bills: Map<Int, Regular> = Map(),
  pub readonly paydays: Map<Int, Regular> = Map(),
  pub readonly not_to_suggest: List<Text> = [],
  // This is the switch "Even out my paychecks".
  pub readonly is_evened: Bool = false,
  next_id: Int = 0,
}
  claim every id, _ in @entries { id < @next_id }
  claim every id, _ in @bills { id < @next_id }
  claim every id, _ in @paydays { id < @next_id and not @bills.has(id) }
  // No turn is settled twice, in any diary, even one that was read from a backup.
  claim settles_once(@entries)

pub fn Diary.new(balance: Balance, day: Date, currency: Currency = :usd) -> Diary {
  claim result.bills.is_empty() and not result.is_evened
  claim money_in(result) == balance

  Diary { balance, balance_day: day, currency }
}

pub fn Diary.money_left(self) -> Int {
  claim result == money_in(self)

  @balance + @entries.values().sum(entry => entry.effect_on_balance())
}

pub fn Diary.regulars(self, side: Side) -> read Map<Int, Regular> {
  if side == :bill { @bills } else { @paydays }
}

// Lists the oldest open turn of each bill or each payday, soonest first.
pub fn Diary.next_dues(self, side: Side) -> List<Due> {
  entries = @entries.values()
  var dues = List<Due>()
  for id, regular in @regulars(side) { dues.push(regular.next_due(id, entries) else continue) }
  dues.sorted_by(due => due.day)
}

// promises.stet spells out the words that these claims use.
pub fn Diary.apply(edit self, change: Change) fails Refusal {
  // A change is refused just when it should be, and then does nothing.
  claim change is :revise(_, _, _) or fails == is_refused(old self, change)
  claim if fails { identical(self, old self) }

  // Otherwise it does just what was asked. So no run of purchases can make a bill.
  claim if succeeds { money_in(self) == money_after(old self, change) }
  claim if succeeds { changes_entries_as_asked(old self, self, change) }
  claim if succeeds { changes_regulars_as_asked(:bill, old @bills, @bills, change) }
  claim if succeeds {
    changes_regulars_as_asked(:payday, old @paydays, @paydays, change)
  }

  claim @is_evened == if change is :set_evened(is_on) { is_on } else { old @is_evened }

  // After an edit, what's next due is on the very day given, and no later turn passes for paid.
  claim if succeeds and change is :revise(side, id, terms) {
    @regulars(side)[id].next_due(id, @entries.values())?.day == terms.schedule.start
  }

  claim if succeeds and change is :revise(side, id, _) {
    keeps_paid_turns_near(id, (old self).regulars(side)[id], @regulars(side)[id], @entries)
  }

  match change {
    :record(entry) => @record(entry)
    :correct(id, entry) => @correct(id, entry)
    :erase(id) => @erase(id)
    :add(side, terms) => @add(side, terms)
    :revise(side, id, terms) => @revise(side, id, terms)
    :remove(:bill, id) => @bills.retain((other, _) => other != id)
    :remove(:payday, id) => @paydays.retain((other, _) => other != id)
    :recount(balance, day) => @recount(balance, day)
    :stop_suggesting(name_key) => @not_to_suggest.push(name_key)
    :set_currency(currency) => @currency = currency
    :set_evened(is_on) => @is_evened = is_on
  }
}

fn Diary.record(edit self, entry: Entry) {
  if @is_repeat(entry) { fail Refusal.already_settled }
  @entries[@next_id] = entry
  @next_id += 1
}

fn Diary.is_repeat(self, entry: Entry) -> Bool {
  turn = entry.turn() else return false
  @entries.any((_, other) => other.settles(turn))
}

fn Diary.add(edit self, side: Side, terms: Terms) {
  regular = Regular { name: terms.name, amount: terms.amount, schedule: terms.schedule }
  if side == :bill { @bills[@next_id] = regular } else { @paydays[@next_id] = regular }
  @next_id += 1
}

// A new schedule takes over from the first open turn, so it can't bring back one that was settled.
fn Diary.revise(edit self, side: Side, id: Int, terms: Terms) {
  before = @regulars(side).get(id) else fail Refusal.gone
  next = before.first_open_turn(id, @entries.values())
  var after = Regular { ..before, name: terms.name, amount: terms.amount }

  // An untouched schedule keeps its start, or a bill on the 31st would stick on February's 28th.
  is_untouched = terms.schedule.rhythm == before.schedule.rhythm
    and before.due(next)?.day == terms.schedule.start
  if not is_untouched {
    (after.schedule, after.first_turn) = (terms.schedule, u32(next.number))
    if @entries.any(
      (_, entry) => entry.turn() is some(turn)
        and turn.id == id
        and is_displaced(turn, before, after)
    ) {
      fail Refusal.paid_ahead
    }
  }

  if side == :bill { @bills[id] = after } else { @paydays[id] = after }
}

// A payment follows its turn's number. That suits a move from Tuesdays to Wednesdays, but a week
// that was paid ahead mustn't turn into next month.
fn is_displaced(turn: Turn, before: Regular, after: Regular) -> Bool {
  if turn.number <= after.first_turn { return false }
  now = after.due(turn) else return false
  was = before.due(turn) else return true
  days_between(was.day, now.day).abs() * 2 >= before.schedule.rhythm.days
}

fn Diary.recount(edit self, balance: Balance, day: Date) {
  (@balance, @balance_day) = (balance, day)
  for _, edit entry in @entries { entry.is_in_balance = true }
}

spec fn settles_once(entries: Map<Int, Entry>) -> Bool {
  every i, a in entries {
    every j, b in entries {
      i == j or a.settled_turn() is none or a.settled_turn() != b.settled_turn()
    }
  }
}
