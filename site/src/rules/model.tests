// Lives through drawn runs of changes in both a diary and a slow model of it. The model follows
// README.md a day at a time, and shares no code with the diary or the plan.
import json
import time { Date, days_between }
import ./diary { Change, Diary, Side, Terms }
import ./entry { Entry, Kind, Payment, Turn }
import ./helpers { date, falls_on, terms }
import ./plan { Plan, awaited_pay }
import ./regular { Due }
import ./schedule { Rhythm }

type Cents = Int where 0 <= it <= 900_00
type Offset = Int where -40 <= it <= 70
type Days = Int where 1 <= it <= 40

// A pick counts round whatever there is to choose from, so that few steps are wasted.
type Pick = u8

data Draft { cents: Cents, starts_in: Offset, rhythm: Rhythm }

type Step =
  | wait(days: Days)
  | buy(cents: Cents, days_ago: Pick, across: Days, is_in_balance: Bool)
  | receive(cents: Cents)
  | pay_in_full(item: Pick, turn: Pick)
  | pay(item: Pick, turn: Pick, cents: Cents, settles: Bool, is_in_balance: Bool)
  | correct(entry: Pick, cents: Cents, settles: Bool)
  | erase(entry: Pick)
  | recount(cents: Cents)
  | add(side: Side, draft: Draft)
  | reprice(item: Pick, cents: Cents)
  | set_back(item: Pick)
  | reschedule(item: Pick, draft: Draft)
  | remove(item: Pick)
  | restore
  | set_evened(Bool)

type Drafts = List<Draft> where it.size <= 3
type Steps = List<Step> where it.size <= 24

data Item { id: Int, side: Side, terms: Terms, first_turn: Int = 0 }
data Noted { id: Int, entry: Entry }

// The money is a running total, as a bank keeps it.
data Model {
  today: Date,
  money: Int,
  items: List<Item> = [],
  notes: List<Noted> = [],
  next_id: Int = 0,
  is_evened: Bool = false,
}

test "after every change, the plan agrees with a day-by-day model" (
  balance: Cents,
  bills: Drafts,
  paydays: Drafts,
  steps: Steps,
) {
  set_time_limit(120s)
  listing = bills.map(it => Step.add(:bill, it)) + paydays.map(it => Step.add(:payday, it))
  live_through(balance, listing + steps)
}

// Drawn bills soon outrun drawn pay, so this starts from a wage that leaves something to even out.
test "the plan agrees with the model with evening on, and a steady wage" (
  balance: Cents,
  wage: Cents,
  bills: Drafts,
  steps: Steps,
) {
  set_time_limit(120s)
  pay = Step.add(:payday, Draft { cents: wage, starts_in: 4, rhythm: :fortnightly })
  live_through(balance, [:set_evened(true), pay] + bills.map(it => Step.add(:bill, it)) + steps)
}

// Drawn steps seldom work on one turn for long, so this tries every short run that does. The bill
// is reserved in full if it's due before payday, and otherwise in part.
test "the plan agrees with the model after any four steps on one turn of a bill" {
  set_time_limit(120s)
  choices: List<Step> = [
    :pay(0, 0, 120_00, false, false), :pay_in_full(0, 0), :correct(0, 90_00, true),
    :correct(1, 700_00, false), :erase(1),
  ]
  var steps: List<Step> = [
    :add(:bill, Draft { cents: 500_00, starts_in: each(2, 9), rhythm: :monthly }),
    :add(:payday, Draft { cents: 300_00, starts_in: 5, rhythm: :fortnightly }),
  ]
  for _ in 0..4 { steps.push(choices[each(0..choices.size)]) }
  live_through(800_00, steps)
}

// The turn is settled in full, for less or by a skip, or is closed after its parts have paid it.
test "the plan agrees with the model after any two changes to a turn that was paid in parts" {
  set_time_limit(120s)
  choices: List<Step> = [
    :erase(0),
    :erase(2),
    :correct(0, 20_00, false),
    :correct(0, 200_00, false),
    :correct(1, 700_00, false),
    :correct(2, 50_00, true),
    :reprice(0, 400_00),
    :reschedule(0, Draft { cents: 500_00, starts_in: 20, rhythm: :monthly }),
  ]
  (second, last) =
    each((100_00, 200_00), (100_00, 150_00), (100_00, 0), (300_00, 0), (400_00, 100_00))
  var steps: List<Step> = [
    :add(:bill, Draft { cents: 500_00, starts_in: 2, rhythm: :monthly }),
    :pay(0, 0, 200_00, false, false),
    :pay(0, 0, second, false, false),
    :pay(0, 0, last, true, false),
  ]
  for _ in 0..2 { steps.push(choices[each(0..choices.size)]) }
  live_through(800_00, steps)
}

fn live_through(balance: Cents, steps: [Step]) {
  // Even short waits from here reach the end of a month, and a leap day.
  var model = Model { today: date("2028-01-27"), money: balance }
  var diary = Diary(balance, model.today)
  expect_same(diary, model)
  for step in steps {
    if step is :wait(days) { model.today = model.day(days) }
    if step is :restore { diary = json.decode<Diary>(json.encode(diary)) }
    if model.change_for(step) is some(change) {
      expect is_accepted(edit diary, change) == model.allows(change)
      if model.allows(change) { model.follow(change) }
    }

    expect_same(diary, model)
  }
}

fn is_accepted(edit diary: Diary, change: Change) -> Bool {
  diary.apply(change) catch _ { return false }
  true
}

fn expect_same(diary: Diary, model: Model) {
  plan = Plan(diary, model.today)
  bills = model.open(:bill)
  pay = model.open(:payday)
  coming = pay.filter(due => model.today < due.day < model.day(400))
  payday = coming.map(due => due.day).min()
  days = days_between(model.today, payday else model.day(30))

  expect diary.entries.values() == model.notes.map(it => it.entry)
  expect plan.money_left == model.money
  expect plan.payday == payday and plan.days() == days
  expect plan.bills == bills.filter(due => due.day < model.day(days))
  expect plan.used == List.filled_by(days, day => model.used_on(model.day(day)))
  expect awaited_pay(diary, model.today)
    == pay.filter(due => due.day <= model.today).sorted_by(due => due.day)

  var balance = model.money - bills.filter(due => due.day < model.today).sum(due => due.amount)
  var lowest = balance
  for day in model.today.through(model.day(days + 30)) {
    balance += total_on(day, coming) - total_on(day, bills)

    // A later bill has money set aside just when it would take the balance to a new low.
    new_low = if day >= model.day(days) { max(0, lowest - balance) } else { 0 }
    expect total_on(day, plan.later_bills) == new_low
    lowest = min(lowest, balance)
  }

  expect plan.allowances.sum() + plan.kept == max(0, lowest)
  expect plan.shortfall == max(0, 0 - lowest)
  if model.is_evened and coming.any(due => due.day != payday) {
    expect_evened(diary, model, coming, bills)
  } else {
    expect plan.kept == 0 and plan.evening is none
  }
}

fn expect_evened(diary: Diary, model: Model, pay: [Due], bills: [Due]) {
  var switched_off = copy diary
  switched_off.apply(:set_evened(false))
  (on, off) = (Plan(diary, model.today), Plan(switched_off, model.today))
  level = on.evening?.level else panic("there's a later payday")

  // Gives the first later payday that isn't reached on so much a day, and what's lacking by then.
  misses = [0, level.cents, level.cents + 1].map(cents => {
    var purse =
      off.allowances.sum() - bills.filter(due => due.day < model.today).sum(it => it.amount)
    purse += off.bills.sum(due => due.amount)
    for offset in 0..400 {
      day = model.day(offset)
      if offset > off.days() and purse < 0 and pay.any(due => due.day == day) {
        return some((day, 0 - purse))
      }

      purse += total_on(day, pay) + total_on(day, off.later_bills) - total_on(day, bills)
      purse -= max(0, cents - model.used_on(day))
    }

    none
  })

  if misses[0] is some((day, lacking)) {
    expect level.cents == 0 and level.until == day and level.lacking == lacking
  } else {
    expect misses[1] is none and misses[2]?.0 == level.until and level.lacking == 0
  }

  topped_up = off.used.map(used => max(0, level.cents - used))
  is_cheaper = topped_up.sum() < off.allowances.sum()
  expect on.allowances == if is_cheaper { topped_up } else { off.allowances }
  for day, allowance in on.allowances { expect allowance <= off.allowances[day] }
  expect on.overspent() >= off.overspent()
}

fn total_on(day: Date, dues: [Due]) -> Int {
  dues.filter(due => due.day == day).sum(due => due.amount)
}

fn Model.day(self, offset: Int) -> Date { @today.plus_days(offset) else panic("too far") }

fn Model.open(self, side: Side) -> List<Due> {
  var dues = List<Due>()
  for item in @items.filter(item => item.side == side) {
    schedule = item.terms.schedule
    for index, day in schedule.start.through(@day(430)).filter(day => falls_on(schedule, day)) {
      turn = Turn { id: item.id, number: item.first_turn + index }
      if @is_settled(turn) { continue }
      part = Kind.bill(Payment { turn, settles: false })
      paid = @notes.filter(it => it.entry.kind == part).sum(it => it.entry.amount)
      dues.push(Due { turn, name: item.terms.name, day, amount: max(0, item.terms.amount - paid) })
    }
  }

  dues
}

fn Model.is_settled(self, turn: Turn) -> Bool {
  @notes.any(it => it.entry.kind == :pay(turn) or it.entry.kind == :bill(Payment { turn }))
}

// Each day of a spread takes its share of what's left, rounded up.
fn Model.used_on(self, day: Date) -> Int {
  var used = 0
  for noted in @notes {
    :purchase(days) = noted.entry.kind else continue
    var rest: Int = noted.entry.amount
    wanted = days_between(noted.entry.day, day)
    for index in 0..days {
      share = rest.ceil_div(days - index)
      if index == wanted { used += share }
      rest -= share
    }
  }

  used
}

fn Model.allows(self, change: Change) -> Bool {
  match change {
    :record(Entry { kind: :pay(turn), .. }) => not @is_settled(turn)
    :record(Entry { kind: :bill(payment), .. }) => not @is_settled(payment.turn)
    :correct(id, Entry { kind: :bill(payment), .. }) if payment.settles =>
      @notes.all(it => it.id == id or it.entry.kind != :bill(payment))
    :revise(_, id, agreed) =>
      @items.all(it => it.id != id or @keeps_payments_ahead(it, @revised(it, agreed)))
    else => true
  }
}

fn Model.keeps_payments_ahead(self, before: Item, after: Item) -> Bool {
  for noted in @notes {
    turn = noted.entry.turn() else continue
    if turn.id != after.id or turn.number <= after.first_turn { continue }
    now = after.day_of(turn) else continue
    was = before.day_of(turn) else return false
    if days_between(was, now).abs() >= before.terms.schedule.rhythm.days.ceil_div(2) {
      return false
    }
  }

  true
}

fn Item.day_of(self, turn: Turn) -> Date? {
  (schedule, index) = (@terms.schedule, turn.number - @first_turn)
  days = schedule.start.through(try schedule.start.plus_days(366 * index))
  days.filter(day => falls_on(schedule, day)).get(index)
}

fn Model.follow(edit self, change: Change) {
  match change {
    :record(entry) => {
      @money += gain(entry)
      @notes.push(Noted { id: @next_id, entry })
      @next_id += 1
    }
    :correct(id, entry) => {
      if @notes.any(it => it.id == id and entry.amount < it.entry.amount) {
        @owe_again(id, entry.amount)
      }

      for edit noted in @notes {
        if noted.id != id { continue }
        @money += gain(entry) - gain(noted.entry)
        noted.entry = entry
      }
    }
    :erase(id) => {
      @owe_again(id, 0)
      @money -= @notes.filter(it => it.id == id).sum(it => gain(it.entry))
      @notes.retain(it => it.id != id)
    }
    :recount(balance, _) => {
      @money = balance
      for edit noted in @notes { noted.entry.is_in_balance = true }
    }
    :add(side, agreed) => {
      @items.push(Item { id: @next_id, side, terms: agreed })
      @next_id += 1
    }
    :revise(_, id, agreed) =>
      @items = @items.map(it => if it.id == id { @revised(it, agreed) } else { it })
    :remove(_, id) => @items.retain(it => it.id != id)
    :set_evened(is_on) => @is_evened = is_on
    :stop_suggesting(_) | :set_currency(_) => {}
  }
}

// An entry is about to be cut down to `cents`.
fn Model.owe_again(edit self, id: Int, cents: Int) {
  cut = @notes.first_where(it => it.id == id)?.entry else return
  :bill(Payment { turn, settles: false }) = cut.kind else return
  bill =
    @items.first_where(it => it.id == turn.id and it.first_turn <= turn.number)?.terms else return
  (part, paid) = (cut.kind, @notes.filter(it => it.entry.turn() == turn).sum(it => it.entry.amount))
  if paid - cut.amount + cents >= bill.amount { return }
  for edit noted in @notes {
    is_skip = noted.entry.amount == 0 and paid < bill.amount
    if noted.entry.turn() == turn and not is_skip { noted.entry.kind = part }
  }
}

fn Model.revised(self, item: Item, agreed: Terms) -> Item {
  next = @next_turn(item)
  schedule = item.terms.schedule
  if item.day_of(next) == agreed.schedule.start and schedule.rhythm == agreed.schedule.rhythm {
    return Item { ..item, terms: Terms { ..agreed, schedule } }
  }

  Item { ..item, terms: agreed, first_turn: next.number }
}

fn Model.next_turn(self, item: Item) -> Turn {
  var turn = Turn { id: item.id, number: item.first_turn }
  while @is_settled(turn) { turn.number += 1 }
  turn
}

fn gain(entry: Entry) -> Int {
  match entry.kind {
    _ if entry.is_in_balance => 0
    :pay(_) | :income => entry.amount
    :purchase(_) | :bill(_) => 0 - entry.amount
  }
}

fn Model.change_for(self, step: Step) -> Change? {
  match step {
    :wait(_) | :restore => none
    :set_evened(is_on) => :set_evened(is_on)
    :buy(cents, days_ago, across, is_in_balance) => :record(Entry {
      ..@entry(cents, :purchase(across)),
      day: @day(0 - Int(days_ago % 10)),
      is_in_balance,
    })
    :receive(cents) => :record(@entry(cents, :income))
    :pay_in_full(which, turn) => {
      item = try pick(@items, which)
      :record(@entry(item.terms.amount, item.payment(turn, true)))
    }
    :pay(which, turn, cents, settles, is_in_balance) => {
      item = try pick(@items, which)
      :record(Entry { ..@entry(cents, item.payment(turn, settles)), is_in_balance })
    }
    :correct(which, amount, settles) => {
      Noted { id, entry } = try pick(@notes, which)
      kind: Kind = if entry.kind is :bill(it) {
        :bill(Payment { ..it, settles })
      } else {
        entry.kind
      }

      :correct(id, Entry { ..entry, amount, kind })
    }
    :erase(which) => :erase(try pick(@notes, which)?.id)
    :recount(cents) => :recount(cents, @today)
    :add(side, draft) => :add(side, @terms_for(draft))
    :reprice(which, amount) => {
      item = try pick(@items, which)
      var agreed = Terms { ..item.terms, amount }
      if item.day_of(@next_turn(item)) is some(day) { agreed.schedule.start = day }
      :revise(item.side, item.id, agreed)
    }
    :set_back(which) =>
      pick(@items, which).map(item => Change.revise(item.side, item.id, item.terms))
    :reschedule(which, draft) => {
      item = try pick(@items, which)
      :revise(item.side, item.id, @terms_for(draft))
    }
    :remove(which) => pick(@items, which).map(item => Change.remove(item.side, item.id))
  }
}

fn pick<T: Copy>(items: [T], which: Pick) -> T? {
  if items.is_empty() { none } else { items[which % items.size] }
}

fn Model.entry(self, amount: Int, kind: Kind) -> Entry {
  Entry { day: @today, note: "Entry", amount, kind }
}

fn Model.terms_for(self, draft: Draft) -> Terms {
  terms("Item", draft.cents, @day(draft.starts_in), rhythm: draft.rhythm)
}

// With only three turns to pick from, two payments often meet on one.
fn Item.payment(self, which: Pick, settles: Bool) -> Kind {
  turn = Turn { id: @id, number: @first_turn + which % 3 }
  if @side == :bill { :bill(Payment { turn, settles }) } else { :pay(turn) }
}
