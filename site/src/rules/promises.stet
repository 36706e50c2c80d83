// Spells out what Diary.apply claims, in the order of its claims. None of this is ever run.
part of diary

// Says when a change is refused, unless it's a new schedule.
spec fn is_refused(diary: Diary, change: Change) -> Bool {
  match change {
    :record(entry) => is_for_settled_turn(diary, entry)

    // Within its own turn, a correction is refused just when it would settle that a second time.
    :correct(id, entry) => {
      before = diary.entries.get(id) else return true
      is_for_settled_turn(diary, entry)
        and (before.turn() != entry.turn()
          or (entry.turn() is some(turn) and entry.settles(turn) and not before.settles(turn)))
    }
    else => false
  }
}

spec fn is_for_settled_turn(diary: Diary, entry: Entry) -> Bool {
  entry.turn() is some(turn) and any _, other in diary.entries { other.settles(turn) }
}

// An entry moves the money left once, by its own amount, and a recount replaces it. Nothing else
// moves it, so listing a bill or a payday neither spends money nor brings any.
spec fn money_after(diary: Diary, change: Change) -> Int {
  match change {
    :record(entry) => money_in(diary) + moved_by(entry)
    :correct(id, entry) => money_in(diary) - moved_at(diary, id) + moved_by(entry)
    :erase(id) => money_in(diary) - moved_at(diary, id)
    :recount(balance, _) => balance
    else => money_in(diary)
  }
}

pub spec fn money_in(diary: Diary) -> Int {
  diary.balance + diary.entries.values().sum(entry => moved_by(entry))
}

// A purchase leaves all at once, however many days it counts across.
spec fn moved_by(entry: Entry) -> Int {
  if entry.is_in_balance { return 0 }
  if entry.kind is :pay(_) | :income { entry.amount } else { 0 - entry.amount }
}

spec fn moved_at(diary: Diary, id: Int) -> Int {
  if diary.entries.get(id) is some(entry) { moved_by(entry) } else { 0 }
}

// A change loses no entry but the one that it names.
spec fn changes_entries_as_asked(before: Diary, after: Diary, change: Change) -> Bool {
  match change {
    :record(added) => after.entries.values() == before.entries.values() + [added]
      and every id, entry in before.entries { after.entries.get(id) == entry }

    // These may reopen a turn, as corrections.stet has it.
    :correct(_, _) | :erase(_) =>
      keeps_the_others(before, after, change) and frees_nothing_owed(before, after, change)

    // A recount takes in every entry so far, so deleting one of those later moves nothing.
    :recount(_, day) => after.balance_day == day
      and (every _, entry in after.entries { entry.is_in_balance })
      and every id, entry in before.entries {
        after.entries.get(id) == Entry { ..entry, is_in_balance: true }
      }
    else => identical(after.entries, before.entries)
  }
}

// Adding gives just the bill or the payday that was asked for, and nothing else gives one. Editing
// or deleting one leaves the others alone.
spec fn changes_regulars_as_asked(
  side: Side,
  before: Map<Int, Regular>,
  after: Map<Int, Regular>,
  change: Change,
) -> Bool {
  match change {
    :add(named, terms) if named == side => {
      added = Regular { name: terms.name, amount: terms.amount, schedule: terms.schedule }
      after.values() == before.values() + [added]
        and every id, regular in before { after.get(id) == regular }
    }
    :revise(named, id, _) | :remove(named, id) if named == side => (every other, _ in after {
      before.has(other)
    }) and every other, regular in before { other == id or after.get(other) == regular }
    else => identical(after, before)
  }
}

// A new schedule can put the next turn on any day, but can't pass off a later one as paid.
spec fn keeps_paid_turns_near(
  id: Int,
  before: Regular,
  after: Regular,
  entries: Map<Int, Entry>,
) -> Bool {
  every _, entry in entries {
    if entry.turn() is some(turn) and turn.id == id and turn.number > after.first_turn {
      stays_near(turn, before, after)
    }
  }
}

// If the turn still comes round, it has moved by less than half of the gap that it had.
spec fn stays_near(turn: Turn, before: Regular, after: Regular) -> Bool {
  now = after.due(turn) else return true
  gap = before.schedule.rhythm.days
  before.due(turn) is some(was) and 0 - gap < 2 * days_between(was.day, now.day) < gap
}
