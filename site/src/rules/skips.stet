// Judges what was skipped. A skip isn't saved as such. It's an entry of $0 that settles its turn,
// and so is the entry that closes a bill once its parts have paid it.
part of diary

// This is all that one entry can show. The Diary screen's "Skipped" goes by it, since a row there
// describes just its own entry, whose bill may since have been changed or deleted. So a turn that
// its parts paid has a row that says "Skipped", though the turn wasn't.
pub fn looks_like_skip(entry: Entry) -> Bool {
  entry.amount == 0 and entry.settled_turn() is not none
}

// Judges the turn of a bill or a payday that was settled last on `day`, for a line's question.
pub fn Diary.was_skipped_on(self, side: Side, id: Int, day: Date) -> Bool {
  entries = @entries.values()
  last = entries.last_where(entry => entry.day == day and entry.settled_turn()?.id == id)
  last?.turn() is some(turn) and @was_skipped(turn, @regulars(side)[id])
}

// A turn that was closed with $0 was skipped, unless its parts come to the bill's present amount.
fn Diary.was_skipped(self, turn: Turn, regular: Regular) -> Bool {
  paid = @paid_toward(turn)
  (paid == 0 or paid < regular.amount)
    and @entries.any((_, entry) => entry.settles(turn) and looks_like_skip(entry))
}
