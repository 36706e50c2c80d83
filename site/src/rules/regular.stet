// Bills and paydays, and which of their turns are still open. Nothing stores that a turn is paid.
// It's read from the diary's entries, so deleting a payment brings its bill back.
import json { Json }
import time { Date }
import ./entry { Entry, Payment, Turn }
import ./money { Amount }
import ./schedule { Schedule }

// A bill or a payday. `first_turn` is the number of the turn that the schedule starts with.
pub data Regular { name: Text, amount: Amount, schedule: Schedule, first_turn: u32 = 0 }
Regular is Json

pub data Due { key turn: Turn, name: Text, day: Date, amount: Amount }

pub fn Due.is_before(self, day: Date) -> Bool { @day < day }

// Returns the entry that pays this bill in full.
pub fn Due.payment(self, day: Date) -> Entry {
  Entry { day, note: @name, amount: @amount, kind: :bill(Payment { turn: @turn }) }
}

// Returns the entry that receives this pay in full.
pub fn Due.arrival(self, day: Date) -> Entry {
  Entry { day, note: @name, amount: @amount, kind: :pay(@turn) }
}

pub fn Regular.due(self, turn: Turn) -> Due? {
  claim if result is some(due) { due.turn == turn }

  day = try @schedule.date(turn.number - @first_turn)
  Due { turn, name: @name, day, amount: @amount }
}

pub fn Regular.first_open_turn(self, id: Int, entries: [Entry]) -> Turn {
  own = entries.filter(entry => entry.turn()?.id == id)
  var turn = Turn { id, number: @first_turn }
  while own.any(entry => entry.settles(turn)) { turn.number += 1 }
  turn
}

// Returns the oldest turn that isn't settled, with what's left of its amount.
pub fn Regular.next_due(self, id: Int, entries: [Entry]) -> Due? {
  rest_of(try @due(@first_open_turn(id, entries)), entries)
}

// Lists every turn before `end`, whether it's settled or not.
pub fn calendar(regulars: Map<Int, Regular>, end: Date) -> List<Due> {
  claim has_no_repeats(result)
  claim every due in result { regulars.has(due.turn.id) }

  var dues = List<Due>()
  for id, regular in regulars {
    invariant every listed in dues {
      regulars.has(listed.turn.id) and not _rest.has(listed.turn.id)
    }

    var number: Int = regular.first_turn
    while regular.due(Turn { id, number }) is some(due) and due.day < end {
      invariant has_no_repeats(dues)
      invariant every listed in dues {
        if listed.turn.id == id {
          listed.turn.number < number
        } else {
          not _rest.has(listed.turn.id)
        }
      }

      dues.push(due)
      number += 1
    }
  }

  dues
}

// Leaves out the turns that are settled, and takes part payments off the others.
pub fn still_open(dues: [Due], entries: [Entry]) -> List<Due> {
  claim result == open_part(dues, entries)

  // Most entries are purchases, and going through them for every turn is slow in an old diary.
  payments = entries.filter(entry => entry.turn() is not none)
  proof only_payments_matter(dues, entries)
  dues.filter_map(due => rest_of(due, payments))
}

pub fn total(dues: [Due]) -> Int { dues.sum(due => due.amount) }

fn rest_of(due: Due, entries: [Entry]) -> Due? {
  claim result == if is_open(due, entries) { some(reduced(due, entries)) } else { none }

  if entries.any(entry => entry.settles(due.turn)) { return none }
  paid = entries.sum(entry => entry.paid_toward(due.turn))
  Due { ..due, amount: max(0, due.amount - paid) }
}

pub spec fn has_no_repeats(dues: [Due]) -> Bool {
  every later in 0..dues.size {
    every earlier in 0..later { dues[earlier].turn != dues[later].turn }
  }
}

pub spec fn open_part(dues: [Due], entries: [Entry]) -> [Due] {
  opaque
  dues.filter(due => is_open(due, entries)).map(due => reduced(due, entries))
}

spec fn is_open(due: Due, entries: [Entry]) -> Bool {
  every entry in entries { not entry.settles(due.turn) }
}

spec fn reduced(due: Due, entries: [Entry]) -> Due {
  Due { ..due, amount: max(0, due.amount - entries.sum(entry => entry.paid_toward(due.turn))) }
}

proof fn only_payments_matter(dues: [Due], entries: [Entry]) {
  spec payments = entries.filter(entry => entry.turn() is not none)
  claim open_part(dues, payments) == open_part(dues, entries)

  if dues.last() is some(last) {
    only_payments_matter(dues[..dues.size - 1], entries)
    prove is_open(last, payments) == is_open(last, entries)
    prove reduced(last, payments) == reduced(last, entries)
  }
}
