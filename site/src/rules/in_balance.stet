// Works out whether the balance that was last given already reflects an entry.
part of diary

// What a person said about one balance. It says nothing about the next.
pub data Answer { balance: Balance, balance_day: Date, has_it: Bool }

pub fn Diary.answer(self, has_it: Bool) -> Answer {
  Answer { balance: @balance, balance_day: @balance_day, has_it }
}

// Whether the last balance reflects a new entry. It's none until that's answered, if it has to be.
pub fn Diary.reflects(self, entry: Entry, answer: Answer?) -> Bool? {
  spec is_asked =
    entry.amount > 0 and @due_day(entry) is some(due) and due <= @balance_day <= entry.day
  spec is_answered = answer?.balance == @balance and answer?.balance_day == @balance_day

  // For pay or a bill that was due by the balance, and is dated then or later, nothing is guessed.
  claim if is_asked {
    result == if is_answered { answer?.has_it } else { none }
  }

  // Nothing else waits for an answer. With none, it's in the balance just if it's older.
  claim if not is_asked { result is not none }
  claim if not is_asked and not is_answered { result == (entry.day < @balance_day) }

  if answer is some(said) and said == @answer(said.has_it) and @may_reflect(entry) {
    return said.has_it
  }

  if @must_ask_about(entry) { none } else { entry.day < @balance_day }
}

// The last balance may reflect an older entry, or a bill or pay that was paid or due by its day.
pub fn Diary.may_reflect(self, entry: Entry) -> Bool {
  if entry.day < @balance_day { return true }
  @due_day(entry) is some(due) and (entry.day == @balance_day or due <= @balance_day)
}

// A skip moves no money, so it can't be counted twice.
pub fn Diary.must_ask_about(self, entry: Entry) -> Bool {
  entry.amount > 0 and @due_day(entry) is some(due) and due <= @balance_day <= entry.day
}

// Whether a recorded entry may be for something that was due by the last balance. A payment that
// was carried on had one answer for all its turns, and an old schedule's dates aren't kept.
pub fn Diary.may_have_been_due(self, entry: Entry) -> Bool {
  id = entry.turn()?.id else return false
  regular = @bills.get(id) else @paydays.get(id) else return true
  @entries.any((_, share) => {
    turn = share.turn() else return false
    if turn.id != id or share.day != entry.day { return false }
    turn.number < regular.first_turn or (regular.due(turn) is some(due) and due.day <= @balance_day)
  })
}

// An entry that's moved to before the last balance is taken to be in it, and one that's moved to
// after it isn't. The balance's own day could be either, so a move to that changes nothing. Nor
// does a move from it, if that would overrule an answer.
pub fn Diary.reflects_if_moved(self, entry: Entry, day: Date) -> Bool {
  if day < @balance_day <= entry.day { return true }
  is_answered = entry.day == @balance_day and @may_have_been_due(entry)
  if entry.day <= @balance_day < day and not is_answered { return false }
  entry.is_in_balance
}

fn Diary.due_day(self, entry: Entry) -> Date? {
  turn = try entry.turn()
  regular = @bills.get(turn.id) else try @paydays.get(turn.id)
  regular.due(turn)?.day
}
