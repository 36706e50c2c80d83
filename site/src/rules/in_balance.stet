// Decides whether the balance that was last given already reflects an entry: first for a new entry,
// and then for one that's being corrected. Only Diary.recount, which takes in them all, sets that
// in any other way.
part of diary

// What the page puts beside a new entry. A question has to be answered, and a checkbox needn't be.
pub type Prompt = question | checkbox | nothing

// What a person said about one balance. It says nothing about the next.
pub data Answer { balance: Balance, balance_day: Date, has_it: Bool }

pub fn Diary.answer(self, has_it: Bool) -> Answer {
  Answer { balance: @balance, balance_day: @balance_day, has_it }
}

// The last balance may reflect an older entry, or a bill or pay that was paid or due by its day.
pub fn Diary.prompt_for_new(self, entry: Entry) -> Prompt {
  if entry.day < @balance_day { return :checkbox }
  due = @due_day(entry) else return :nothing

  // A skip moves no money, so it can't be counted twice.
  if due <= @balance_day and entry.amount > 0 { return :question }
  if due <= @balance_day or entry.day == @balance_day { :checkbox } else { :nothing }
}

// Whether the last balance reflects a new entry. It's none until that's answered, if it has to be.
pub fn Diary.reflects_new(self, entry: Entry, answer: Answer?) -> Bool? {
  spec is_asked =
    entry.amount > 0 and @due_day(entry) is some(due) and due <= @balance_day <= entry.day
  spec is_answered = answer?.balance == @balance and answer?.balance_day == @balance_day

  // For pay or a bill that was due by the balance, and is dated then or later, nothing is guessed.
  claim if is_asked {
    result == if is_answered { answer?.has_it } else { none }
  }

  // Nothing else waits for an answer. With none, it's in the balance just if it's older.
  claim if not is_asked { result is not none }
  claim if not is_asked and not is_answered { result == (entry.day < @balance_day) }

  prompt = @prompt_for_new(entry)
  if prompt != :nothing and answer is some(said) and said == @answer(said.has_it) {
    return said.has_it
  }

  if prompt == :question { none } else { entry.day < @balance_day }
}

// Gives the Edit form's checkbox for an entry that's now to be dated `day`. `chosen` is what the
// person has set it to. It's none if the balance can't reflect the entry, and then there's no box.
pub fn Diary.checkbox_for_correction(self, entry: Entry, day: Date, chosen: Bool?) -> Bool? {
  has_box = entry.is_in_balance or day <= @balance_day or @recorded_may_have_been_due(entry)
  if has_box { chosen else @reflects_once_moved(entry, day) } else { none }
}

// An entry that's moved to before the last balance is taken to be in it, and one that's moved to
// after it isn't. The balance's own day could be either, so a move to that changes nothing. Nor
// does a move from it, if that would overrule an answer.
fn Diary.reflects_once_moved(self, entry: Entry, day: Date) -> Bool {
  if day < @balance_day <= entry.day { return true }
  is_answered = entry.day == @balance_day and @recorded_may_have_been_due(entry)
  if entry.day <= @balance_day < day and not is_answered { return false }
  entry.is_in_balance
}

// Whether a recorded entry may be for something that was due by the last balance. A payment that
// was carried on had one answer for all its turns, and an old schedule's dates aren't kept.
fn Diary.recorded_may_have_been_due(self, entry: Entry) -> Bool {
  id = entry.turn()?.id else return false
  regular = @bills.get(id) else @paydays.get(id) else return true
  @entries.any((_, share) => {
    turn = share.turn() else return false
    if turn.id != id or share.day != entry.day { return false }
    turn.number < regular.first_turn or (regular.due(turn) is some(due) and due.day <= @balance_day)
  })
}

fn Diary.due_day(self, entry: Entry) -> Date? {
  turn = try entry.turn()
  regular = @bills.get(turn.id) else try @paydays.get(turn.id)
  regular.due(turn)?.day
}
