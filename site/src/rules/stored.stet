// Reads a diary back from the browser's storage or from a backup.
part of diary

import json { Json }

// These are a diary's fields, before they're known to keep its rules.
data Stored {
  balance: Balance,
  balance_day: Date,
  currency: Currency,
  entries: Map<Int, Entry> = Map(),
  bills: Map<Int, Regular> = Map(),
  paydays: Map<Int, Regular> = Map(),
  not_to_suggest: List<Text> = [],
  is_evened: Bool = false,
  next_id: Int = 0,
}

pub Stored is Json

pub Diary is StandIn {
  fn stand_in(self) -> Stored { store(self) }

  fn from_stand_in(take stored: Stored) -> Diary? { restore(stored) }
}

// Every diary is accepted back, just as it was.
pub proof fn reads_back(diary: Diary) {
  claim if restore(store(diary)) returns restored { restored == diary }
}

fn store(diary: Diary) -> Stored {
  Diary {
    balance,
    balance_day,
    currency,
    entries,
    bills,
    paydays,
    not_to_suggest,
    is_evened,
    next_id,
  } = diary

  Stored {
    balance,
    balance_day,
    currency,
    entries,
    bills,
    paydays,
    not_to_suggest,
    is_evened,
    next_id,
  }
}

fn restore(take stored: Stored) -> Diary? {
  settle_once(edit stored.entries)
  Stored {
    balance,
    balance_day,
    currency,
    entries,
    bills,
    paydays,
    not_to_suggest,
    is_evened,
    next_id,
  } = take stored

  has_sound_ids = entries.all((id, _) => id < next_id)
    and bills.all((id, _) => id < next_id)
    and paydays.all((id, _) => id < next_id and not bills.has(id))
  if not has_sound_ids { return none }
  Diary {
    balance,
    balance_day,
    currency,
    entries,
    bills,
    paydays,
    not_to_suggest,
    is_evened,
    next_id,
  }
}

// The page once let a part payment be marked as settling a bill that a later one had settled. Such
// a diary mustn't be lost, so the earlier payment becomes a part again. Pay that's repeated, as in
// an edited backup, becomes other money in.
fn settle_once(edit entries: Map<Int, Entry>) {
  claim settles_once(entries)
  claim if settles_once(old entries) { entries.entry_list() == (old entries).entry_list() }
  claim entries.values().sum(entry => moved_by(entry))
    == (old entries).values().sum(entry => moved_by(entry))

  var settled_by = Map<Turn, Int>()
  for id, entry in entries {
    invariant every turn, last in settled_by { entries.get(last)?.settled_turn() == turn }
    invariant every seen, it in entries {
      if not _rest.has(seen) and it.settled_turn() is some(turn) { settled_by.has(turn) }
    }

    if entry.settled_turn() is some(turn) { settled_by[turn] = id }
  }

  for id, edit entry in entries {
    invariant if settles_once(old entries) { entries.entry_list() == (old entries).entry_list() }

    turn = entry.settled_turn() else continue
    if settled_by.get(turn) == id { continue }
    entry.kind = if entry.kind is :pay(_) {
      :income
    } else {
      :bill(Payment { turn, settles: false })
    }
  }
}
