// Corrects or deletes an entry. Cutting a part payment may leave a settled bill owing again.
part of diary

fn Diary.correct(edit self, id: Int, entry: Entry) {
  before = @entries.get(id) else fail Refusal.gone
  starts_to_settle = entry.settled_turn() is some(turn) and not before.settles(turn)
  is_new_payment = entry.turn() != before.turn() or starts_to_settle
  if is_new_payment and @is_repeat(entry) { fail Refusal.already_settled }
  @replace_entry(id, entry)
}

fn Diary.replace_entry(edit self, id: Int, entry: Entry) {
  proved require @entries.has(id)
  proved require every other, it in @entries {
    other == id or entry.settled_turn() is none or it.settled_turn() != entry.settled_turn()
  }

  claim identical(self, Diary { ..old self, entries: @entries })
  claim money_in(self) == money_in(old self) - moved_by((old @entries)[id]) + moved_by(entry)
  claim keeps_the_others(old self, self, :correct(id, entry))
  claim frees_nothing_owed(old self, self, :correct(id, entry))

  if @entries[id].turn() is some(turn) and entry.paid_toward(turn) < @entries[id].amount {
    @reopen_if_short(id, entry.paid_toward(turn))
  }

  @entries[id] = entry
}

fn Diary.erase(edit self, id: Int) {
  claim identical(self, Diary { ..old self, entries: @entries })
  claim money_in(self) == money_in(old self) - moved_at(old self, id)
  claim keeps_the_others(old self, self, :erase(id))
  claim frees_nothing_owed(old self, self, :erase(id))

  @reopen_if_short(id, 0)
  @drop(id)
}

// This has claims of its own, since the proof needs to know what removing one entry does to a sum.
fn Diary.drop(edit self, id: Int) {
  spec gone = old @entries.get(id)
  claim identical(self, Diary { ..old self, entries: @entries })
  claim every other: Int {
    @entries.get(other) == if other == id { none } else { old @entries.get(other) }
  }

  claim money_in(self) == money_in(old self) - moved_at(old self, id)
  claim every turn: Turn {
    paid_for(self, turn) == paid_for(old self, turn) - (gone?.paid_toward(turn) else 0)
  }

  @entries.retain((other, _) => other != id)
}

// An entry is about to be cut down to `cents`. If it's a part payment, and that leaves its bill
// short, the payment that settled the turn becomes a part too. A turn from before a new schedule
// can't come back.
fn Diary.reopen_if_short(edit self, id: Int, cents: Amount) {
  claim identical(self, Diary { ..old self, entries: @entries })
  claim @entries.keys() == (old @entries).keys() and @entries.get(id) == (old @entries).get(id)
  claim money_in(self) == money_in(old self)
  claim if (old @entries).get(id)?.turn() is some(turn) {
    paid_for(self, turn) == paid_for(old self, turn)
  }

  claim every other, entry in old @entries {
    if cut_part(old self, :erase(id)) is some(turn)
        and entry.kind == :bill(Payment { turn })
        and bill_for(old self, turn) is some(bill)
        and paid_for(old self, turn) - (old @entries)[id].amount + cents < bill.amount
        and (entry.amount > 0 or paid_for(old self, turn) >= bill.amount) {
      @entries.get(other) == Entry { ..entry, kind: :bill(Payment { turn, settles: false }) }
    } else {
      @entries.get(other) == entry
    }
  }

  part = copy @entries.get(id) else return
  :bill(Payment { turn, settles: false }) = part.kind else return
  bill = @bills.get(turn.id) else return
  if turn.number < bill.first_turn or @was_skipped(turn, bill) { return }
  if @paid_toward(turn) - part.amount + cents >= bill.amount { return }
  settling =
    @entries.keys().first_where(it => @entries[it].kind == :bill(Payment { turn })) else return
  @entries[settling].kind = part.kind
}

fn Diary.paid_toward(self, turn: Turn) -> Int {
  @entries.values().sum(entry => entry.paid_toward(turn))
}

// If another payment still settles the turn of a part that was cut, then the bill is paid in full,
// or that payment was a skip.
spec fn frees_nothing_owed(before: Diary, after: Diary, change: Change) -> Bool {
  opaque
  turn = cut_part(before, change) else return true
  bill = bill_for(after, turn) else return true
  every id, entry in after.entries {
    if entry.kind == :bill(Payment { turn }) and not is_about(change, id) {
      paid_for(after, turn) >= bill.amount
        or (entry.amount == 0 and paid_for(before, turn) < bill.amount)
    }
  }
}

// No other entry changes, except that a payment which was no skip becomes a part if its turn is
// left short.
spec fn keeps_the_others(before: Diary, after: Diary, change: Change) -> Bool {
  opaque
  every id, entry in before.entries {
    is_about(change, id)
      or after.entries.get(id) == entry
      or (cut_part(before, change) is some(turn)
        and entry.kind == :bill(Payment { turn })
        and bill_for(before, turn) is some(bill)
        and paid_for(after, turn) < bill.amount
        and (entry.amount > 0 or paid_for(before, turn) >= bill.amount)
        and after.entries.get(id)
          == Entry { ..entry, kind: :bill(Payment { turn, settles: false }) })
  }
}

spec fn is_about(change: Change, id: Int) -> Bool {
  change is :correct(named, _) | :erase(named) and named == id
}

// Gives the turn of the part payment that a change deletes or lowers.
spec fn cut_part(diary: Diary, change: Change) -> Turn? {
  (:erase(id) | :correct(id, _)) = change else return none
  entry = try diary.entries.get(id)
  :bill(Payment { turn, settles: false }) = entry.kind else return none
  if change is :correct(_, now) and now.paid_toward(turn) >= entry.amount { none } else { turn }
}

// Gives none if the bill has been deleted, or a new schedule has left the turn behind.
spec fn bill_for(diary: Diary, turn: Turn) -> Regular? {
  bill = try diary.bills.get(turn.id)
  if turn.number >= bill.first_turn { bill } else { none }
}

spec fn paid_for(diary: Diary, turn: Turn) -> Int {
  diary.entries.values().sum(entry => entry.paid_toward(turn))
}
