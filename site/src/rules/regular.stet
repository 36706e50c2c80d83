// Bills and paydays, and which of their turns are still open. Nothing stores that a turn is paid.
// It's read from the diary's entries, so deleting a payment brings its bill back.
import json { Json }
import time { Date }
import ./entry { Entry, Turn }
import ./money { Amount }
import ./schedule { Schedule }

// A bill or a payday. `first_turn` is the number of the turn that the schedule starts with.
pub data Regular { name: Text, amount: Amount, schedule: Schedule, first_turn: u32 = 0 }
Regular is Json

pub data Due { key turn: Turn, name: Text, day: Date, amount: Amount }

pub fn Regular.due(self, turn: Turn) -> Due? {
  day = try @schedule.date(turn.number - @first_turn)
  Due { turn, name: @name, day, amount: @amount }
}

pub fn Regular.first_open_turn(self, id: Int, entries: [Entry]) -> Turn {
  own = entries.filter(entry => entry.turn()?.id == id)
  var turn = Turn { id, number: @first_turn }
  while own.any(entry => entry.settles(turn)) { turn.number += 1 }
  turn
}

// Returns the oldest turn that isn't settled, with what's left of its amount.
pub fn Regular.next_due(self, id: Int, entries: [Entry]) -> Due? {
  rest_of(try @due(@first_open_turn(id, entries)), entries)
}

// Lists every turn before `end`, whether it's settled or not.
pub fn calendar(regulars: Map<Int, Regular>, end: Date) -> List<Due> {
  var dues = List<Due>()
  for id, regular in regulars {
    var number: Int = regular.first_turn
    while regular.due(Turn { id, number }) is some(due) and due.day < end {
      dues.push(due)
      number += 1
    }
  }

  dues
}

// Leaves out the turns that are settled, and takes part payments off the others.
pub fn still_open(dues: [Due], entries: [Entry]) -> List<Due> {
  dues.filter_map(due => rest_of(due, entries))
}

pub fn total(dues: [Due]) -> Int { dues.sum(due => due.amount) }

fn rest_of(due: Due, entries: [Entry]) -> Due? {
  if entries.any(entry => entry.settles(due.turn)) { return none }
  paid = entries.sum(entry => entry.paid_toward(due.turn))
  Due { ..due, amount: max(0, due.amount - paid) }
}
