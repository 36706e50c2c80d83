// Bills and paydays, and which of their turns are still open. Nothing stores that a turn is paid.
// It's read from the diary's entries, so deleting a payment brings its bill back.
import json { Json }
import time { Date }
import ./entry { Entry, Payment, Turn }
import ./money { Amount }
import ./schedule { Schedule, dates_go_forward }

// A bill or a payday. `first_turn` is the number of the turn that the schedule starts with.
pub data Regular { name: Text, amount: Amount, schedule: Schedule, first_turn: u32 = 0 }
Regular is Json

pub data Due { key turn: Turn, name: Text, day: Date, amount: Amount }

pub fn Due.is_before(self, day: Date) -> Bool { @day < day }

// Returns the entry that pays this bill, in full if there's no amount. Less than what's owed leaves
// the rest owing, unless that `is_all` of it.
pub fn Due.payment(self, day: Date, amount: Amount? = none, is_all: Bool = false) -> Entry {
  claim result.amount == (amount else @amount) and result.day == day and not result.is_in_balance
  claim result.kind is :bill(_) and result.turn() == @turn
  claim result.settles(@turn) == (is_all or result.amount >= @amount)

  paid = amount else @amount
  payment = Payment { turn: @turn, settles: is_all or paid >= @amount }
  Entry { day, note: @name, amount: paid, kind: :bill(payment) }
}

// Returns the entry that receives this pay, in full if there's no amount.
pub fn Due.arrival(self, day: Date, amount: Amount? = none) -> Entry {
  Entry { day, note: @name, amount: amount else @amount, kind: :pay(@turn) }
}

pub fn Regular.due(self, turn: Turn) -> Due? {
  claim if result is some(due) { due.turn == turn }

  day = try @schedule.date(turn.number - @first_turn)
  Due { turn, name: @name, day, amount: @amount }
}

pub fn Regular.first_open_turn(self, id: Int, entries: [Entry]) -> Turn {
  claim result.id == id and result.number >= @first_turn
  claim every entry in entries { not entry.settles(result) }
  claim every number in Int(@first_turn)..result.number {
    any entry in entries { entry.settles(Turn { id, number }) }
  }

  own = entries.filter(entry => entry.turn()?.id == id)
  var turn = Turn { id, number: @first_turn }
  while own.any(entry => entry.settles(turn)) { turn.number += 1 }
  turn
}

// Returns the oldest turn that isn't settled, with what's left of its amount.
pub fn Regular.next_due(self, id: Int, entries: [Entry]) -> Due? {
  claim if result is some(due) {
    due.turn == @first_open_turn(id, entries) and due.turn.id == id
  }

  claim if result is some(due) {
    @due(due.turn) is some(in_full) and due == reduced(in_full, entries)
  }

  rest_of(try @due(@first_open_turn(id, entries)), entries)
}

// Lists every turn before `end` that isn't settled, with what's left of its amount.
pub fn open_turns(regulars: Map<Int, Regular>, entries: [Entry], end: Date) -> List<Due> {
  claim result == open_part(calendar(regulars, end), entries)
  claim every due in result { is_owed(due, regulars, entries) and due.day < end }
  claim every due: Due {
    if is_owed(due, regulars, entries) and due.day < end { result.has(due) }
  }

  still_open(calendar(regulars, end), entries)
}

// Lists every turn before `end`, whether it's settled or not.
pub fn calendar(regulars: Map<Int, Regular>, end: Date) -> List<Due> {
  claim has_no_repeats(result)
  claim every due in result { regulars.has(due.turn.id) }
  claim every due in result { is_scheduled(due, regulars) and due.day < end }
  claim every due: Due {
    if is_scheduled(due, regulars) and due.day < end { result.has(due) }
  }

  var dues = List<Due>()
  for id, regular in regulars {
    invariant every it: Due {
      if is_scheduled(it, regulars) and it.day < end and not _rest.has(it.turn.id) { dues.has(it) }
    }

    var number: Int = regular.first_turn
    while regular.due(Turn { id, number }) is some(due) and due.day < end {
      invariant every listed in dues {
        if listed.turn.id == id {
          listed.turn.number < number
        } else {
          not _rest.has(listed.turn.id)
        }
      }

      invariant number >= regular.first_turn
      invariant every listed in dues { is_scheduled(listed, regulars) and listed.day < end }
      invariant every it: Due {
        is_passed = if it.turn.id == id {
          it.turn.number < number
        } else {
          not _rest.has(it.turn.id)
        }

        if is_scheduled(it, regulars) and it.day < end and is_passed { dues.has(it) }
      }

      dues.push(due)
      number += 1
    }

    prove every it: Due {
      if is_scheduled(it, regulars) and it.turn.id == id and it.turn.number > number {
        it.day >= end
      }
    } by {
      dates_go_forward(
        regular.schedule,
        number - regular.first_turn,
        it.turn.number - regular.first_turn,
      )
    }
  }

  dues
}

// Leaves out the turns that are settled, and takes part payments off the others.
fn still_open(dues: [Due], entries: [Entry]) -> List<Due> {
  claim result == open_part(dues, entries)

  // Going through all of the entries for every turn of a year is slow in an old diary.
  var payments = Map<Turn, List<Entry>>()
  for at, entry in entries {
    invariant every turn: Turn {
      (payments.get(turn) else []) == payments_for(turn, entries[..at])
    }

    if entry.turn() is some(turn) { payments.get_or_insert(turn, []).push(entry) }
  }

  var open = List<Due>()
  for at, due in dues {
    invariant open == open_part(dues[..at], entries)

    spec own = payments_for(due.turn, entries)
    prove is_open(due, own) == is_open(due, entries)
    prove reduced(due, own) == reduced(due, entries)
    open.push(rest_of(due, payments.get(due.turn) else []) else continue)
  }

  open
}

pub fn total(dues: [Due]) -> Int { dues.sum(due => due.amount) }

// Gives none if the turn is settled, and otherwise takes its part payments off.
pub fn rest_of(due: Due, entries: [Entry]) -> Due? {
  claim result == if is_open(due, entries) { some(reduced(due, entries)) } else { none }

  if entries.any(entry => entry.settles(due.turn)) { return none }
  paid = entries.sum(entry => entry.paid_toward(due.turn))
  Due { ..due, amount: max(0, due.amount - paid) }
}

// Whether this is a turn of one of them that no entry settles, with just what's still owed on it.
pub spec fn is_owed(due: Due, regulars: Map<Int, Regular>, entries: [Entry]) -> Bool {
  regular = regulars.get(due.turn.id) else return false
  in_full = Due { ..due, amount: regular.amount }
  is_scheduled(in_full, regulars) and is_open(due, entries) and due == reduced(in_full, entries)
}

spec fn is_scheduled(due: Due, regulars: Map<Int, Regular>) -> Bool {
  regulars.get(due.turn.id) is some(regular)
    and due.name == regular.name
    and due.amount == regular.amount
    and due.turn.number >= regular.first_turn
    and regular.schedule.date(due.turn.number - regular.first_turn) == due.day
}

pub spec fn has_no_repeats(dues: [Due]) -> Bool {
  every later in 0..dues.size {
    every earlier in 0..later { dues[earlier].turn != dues[later].turn }
  }
}

pub spec fn open_part(dues: [Due], entries: [Entry]) -> [Due] {
  opaque
  dues.filter(due => is_open(due, entries)).map(due => reduced(due, entries))
}

// Leaving out the settled turns adds no turn, and repeats none.
pub proof fn open_turns_are_listed(dues: [Due], entries: [Entry]) {
  require has_no_repeats(dues)
  claim every open in open_part(dues, entries) {
    any due in dues { due.turn == open.turn }
  }

  claim every open in open_part(dues, entries) {
    every entry in entries { not entry.settles(open.turn) }
  }

  claim has_no_repeats(open_part(dues, entries))

  if dues.size > 0 { open_turns_are_listed(dues[..dues.size - 1], entries) }
}

spec fn is_open(due: Due, entries: [Entry]) -> Bool {
  every entry in entries { not entry.settles(due.turn) }
}

spec fn reduced(due: Due, entries: [Entry]) -> Due {
  Due { ..due, amount: max(0, due.amount - entries.sum(entry => entry.paid_toward(due.turn))) }
}

spec fn payments_for(turn: Turn, entries: [Entry]) -> [Entry] {
  entries.filter(entry => entry.turn() == turn)
}
