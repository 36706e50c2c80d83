// Turns a jotted line, or a tap on a usual, into the entries that it could stand for.
import time { Date }
import ./carry { Carry }
import ./diary { Answer, Diary }
import ./entry { Entry, Kind, unnamed_purchase }
import ./line { Line, Problem, read_line }
import ./matching { Match, bills_at_risk, matches, plainly_pays }
import ./money { Amount, plain }
import ./names
import ./plan { Plan }
import ./regular { Due }
import ./usuals { Usual }

// One way to count something that's new. Its entry isn't ready to record, so use `entries`. With a
// carry it's the whole payment, and it says nothing about the balance.
pub data Reading { entry: Entry, due: Due? = none, carry: Carry? = none }

// This tells a reading from the others for its line.
pub data Choice { kind: Kind, is_carried: Bool = false }

pub fn Reading.choice(self) -> Choice {
  Choice { kind: @entry.kind, is_carried: @carry is not none }
}

// Gives what to record for a line, a tap, "Got it" or Mark paid. It's none while the question about
// the balance is unanswered. A payment that's carried on has one answer for all of its turns.
pub fn Reading.entries(self, diary: Diary, answer: Answer?) -> List<Entry>? {
  claim (result is none) == (diary.reflects_new(@entry, answer) is none)
  claim if result is some(entries) and diary.reflects_new(@entry, answer) is some(is_in_balance) {
    (every entry in entries { entry.is_in_balance == is_in_balance })
      and (@carry is not none or entries == [Entry { ..@entry, is_in_balance }])
  }

  is_in_balance = try diary.reflects_new(@entry, answer)
  @carry?.payments(@entry.day, is_in_balance) else [Entry { ..@entry, is_in_balance }]
}

// With no doubt, the first reading is the one that was meant. Otherwise the person has to choose.
// `rivals` are the other bills that fit at least as well as the one in doubt.
pub data Readings { options: List<Reading>, doubt: Match?, rivals: List<Match> }

pub fn Readings.new(text: Str, diary: Diary, plan: Plan) -> Readings fails Problem {
  // If money is set aside or kept for a bill, a line with its whole name, or just what's owed on
  // it, is never a purchase unless that's chosen.
  claim if succeeds and result.chosen(none)?.entry is some(entry) and entry.kind is :purchase(_) {
    every bill in plan.bills_held_for() {
      not names.has_every_word(text, bill.name) and entry.amount != bill.amount
    }
  }

  // Unless it's chosen, a line pays only the one bill that it plainly means, and settles that with
  // the amount that it gives, or else what's owed. It has no other words, and nothing is carried
  // on.
  claim if succeeds and read_line(text, plan.today) returns line {
    pays_only_plainly(result, line, diary)
  }

  // A choice that's labeled with a bill or a payday is for that very turn, and no other choice is.
  claim if succeeds {
    every option in result.options { option.entry.turn() == option.due?.turn }
  }

  line = read_line(text, plan.today)
  found = matches(line, diary)
  strong = found.filter(it => it.likeness != :faint)
  price = if line.amount is none and strong.is_empty() {
    last_price(line, diary, plan.today)
  } else {
    line.amount
  }

  at_risk: List<Match> = match price {
    some(cents) if not line.is_income => bills_at_risk(text, cents, diary, plan)
    else => []
  }

  faint = apart_from(found.filter(it => it.likeness == :faint), at_risk)
  var readings = rank(line, price, strong, at_risk, diary)
  readings.options += as_written(line, price) + as_regulars(line, price, faint, diary)
  if readings.options.is_empty() { fail Problem.no_amount }

  // With no doubt, the first reading is the one that's used, so that's the one that must be plain.
  spec first = readings.options[0]
  prove if readings.doubt is none and strong.first() is some(it) {
    found.has(it) and it.likeness == :sure and is_whole_of(first, it, line.amount)
  }

  prove if readings.doubt is none and strong.is_empty() { first.entry.kind is not :bill(_) }
  prove if readings.doubt is none and first.entry.kind is :bill(_) {
    first.due is some(due) and plainly_pays(line, due, diary)
  }

  readings
}

// A tap's entry isn't read from a line, which could find an amount or a day in the usual's name.
pub fn Readings.of_usual(usual: Usual, diary: Diary, plan: Plan) -> Readings {
  // However it's counted, a tap is one entry, dated today, for the amount on its button.
  claim every option in result.options {
    option.carry is none and option.entry.amount == usual.price and option.entry.day == plan.today
  }

  // It's added unasked just when no bill that money is held for has its name or its amount, and a
  // line would mean no other.
  claim if bills_meant_by(usual, diary, plan.today) returns meant {
    (result.chosen(none) is not none)
      == (meant.is_empty() and every bill in plan.bills_held_for() {
        not names.has_every_word(usual.name, bill.name) and usual.price != bill.amount
      })
  }

  // Then it's that purchase, and leaves the money unless the balance was given on a later day.
  claim if result.chosen(none) is some(option) {
    option.entries(diary, none) is some([entry])
      and entry.note == usual.name
      and entry.kind == :purchase(usual.spread)
      and entry.is_in_balance == (plan.today < diary.balance_day)
  }

  // A choice that's labeled with a bill is for that very turn.
  claim every option in result.options { option.entry.turn() == option.due?.turn }

  Usual { name, price, spread, .. } = usual
  line = as_line(usual, plan.today)

  // A tap never settles a bill unasked, so no match is sure.
  likely = bills_meant_by(usual, diary, plan.today).map(it => Match { ..it, likeness: :likely })
  var readings = rank(line, price, likely, bills_at_risk(name, price, diary, plan), diary)

  // Carrying a payment on would make several entries of one tap.
  readings.options.retain(option => option.carry is none)
  purchase = Entry { day: line.day, note: name, amount: price, kind: :purchase(spread) }
  readings.options.push(Reading { entry: purchase })
  readings
}

// Once a question `was_asked`, it needs an answer, even if the bill that raised it has since gone.
pub fn Readings.chosen(self, choice: Choice?, was_asked: Bool = false) -> Reading? {
  claim if result is some(option) { @options.has(option) }

  // What was chosen is never swapped for something else, even once it's no longer offered.
  claim if result is some(option) and choice is some(picked) { option.choice() == picked }

  // With no choice, it's the first, and only if there has been no question.
  claim if choice is none {
    result == if @doubt is none and not was_asked { @options.first() } else { none }
  }

  if choice is some(picked) {
    return @options.first_where(option => option.choice() == picked)
  }

  if @doubt is none and not was_asked { @options.first() } else { none }
}

// Offers the bills and paydays that are `meant`, and then the other bills that are at risk. The
// first of them all is the doubt, unless it's sure.
fn rank(line: Line, price: Amount?, meant: [Match], at_risk: [Match], diary: Diary) -> Readings {
  leading = meant + apart_from(at_risk, meant)
  options = as_regulars(line, price, leading, diary)
  if leading.first() is some(best) and best.likeness != :sure {
    rivals =
      leading.filter(it => it.side == :bill and it.id != best.id and Int(it.fit) <= Int(best.fit))
    return Readings { options, doubt: best, rivals }
  }

  Readings { options, doubt: none, rivals: [] }
}

fn apart_from(found: [Match], others: [Match]) -> List<Match> {
  found.filter(it => others.all(other => other.due != it.due))
}

// Lists the bills that a line with this name and price would settle, or ask about for its likeness
// to them. If that line would be refused, the name is compared as it stands.
fn bills_meant_by(usual: Usual, diary: Diary, today: Date) -> List<Match> {
  line = read_line("{usual.name} {plain(usual.price)}", today) catch _ { as_line(usual, today) }
  matches(line, diary).filter(it => it.side == :bill and it.likeness != :faint)
}

fn as_line(usual: Usual, day: Date) -> Line {
  Line { note: usual.name, amount: usual.price, day, spread: usual.spread, is_income: false }
}

// "A coffee yesterday" needs no amount if there has been a coffee before. The latest has the last
// date, and was entered last on it. Usuals pass over one that's dated after today, so here that's
// only a last resort.
fn last_price(line: Line, diary: Diary, today: Date) -> Amount? {
  name = names.key(line.note)
  if line.is_income or name == "" { return none }
  diary.entries.values()
    .filter(entry => entry.kind is :purchase(_) and names.key(entry.note) == name)
    .sorted_by(entry => (entry.day <= today, entry.day))
    .last()?.amount
}

fn as_written(line: Line, price: Amount?) -> List<Reading> {
  claim result.is_empty() == (price is none)
  claim every option in result { option.entry.amount == price }
  claim every option in result { option.entry.turn() is none and option.due is none }
  claim if line.is_income {
    every option in result { option.entry.kind == :income }
  }

  amount = price else return []
  kinds: List<Kind> = match line.spread {
    _ if line.is_income => [:income]
    some(days) => [:purchase(days)]
    none => [:purchase(1), :purchase(7)]
  }

  unnamed = if line.is_income { "Money in" } else { unnamed_purchase }
  note: Text = if line.note.is_empty() { unnamed } else { line.note }
  kinds.map(kind => Reading { entry: Entry { day: line.day, note, amount, kind } })
}

fn as_regulars(line: Line, price: Amount?, found: [Match], diary: Diary) -> List<Reading> {
  claim if found.is_empty() { result.is_empty() }
  claim if found.first()?.due is not none { not result.is_empty() }
  claim if found.first() is some(best) and best.due is not none {
    is_whole_of(result[0], best, price)
  }

  claim every option in result { option.entry.kind is not :purchase(_) }
  claim every option in result { option.entry.turn() == option.due?.turn }
  claim every option in result {
    option.entry.day == line.day and (price is none or option.entry.amount == price)
  }

  var options = List<Reading>()
  for it in found { options.append(as_regular(line, price, it, diary)) }
  options
}

fn as_regular(line: Line, price: Amount?, found: Match, diary: Diary) -> List<Reading> {
  claim if found.due is not none {
    not result.is_empty() and is_whole_of(result[0], found, price)
  }

  claim every option in result { option.entry.kind is not :purchase(_) }
  claim every option in result { option.entry.turn() == option.due?.turn }
  claim every option in result {
    option.entry.day == line.day and (price is none or option.entry.amount == price)
  }

  due = found.due else return []
  amount = price else due.amount
  if found.side == :payday {
    return [Reading { entry: due.arrival(line.day, amount: amount), due }]
  }

  whole = Reading { entry: due.payment(line.day, amount: amount, is_all: true), due }
  if amount < due.amount {
    return [whole, Reading { entry: due.payment(line.day, amount: amount), due }]
  }

  carry = Carry.of(due, amount, diary) else return [whole]
  [whole, Reading { ..whole, carry }]
}

spec fn pays_only_plainly(readings: Readings, line: Line, diary: Diary) -> Bool {
  opaque
  option = readings.chosen(none) else return true
  if option.entry.kind is not :bill(_) { return true }
  option.due is some(due)
    and plainly_pays(line, due, diary)
    and option.entry.settles(due.turn)
    and option.entry.amount == (line.amount else due.amount)
    and option.carry is none
}

spec fn is_whole_of(option: Reading, found: Match, price: Amount?) -> Bool {
  found.due is some(due)
    and option.due == due
    and option.carry is none
    and option.entry.settles(due.turn)
    and option.entry.amount == (price else due.amount)
    and (option.entry.kind is :bill(_)) == (found.side == :bill)
}
