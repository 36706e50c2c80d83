// Recognizes a bill or a payday in what's jotted. If "rent 500" were taken for an ordinary purchase
// while the rent stayed reserved, it would be charged twice.
import time { Date, days_between }
import ./diary { Diary, Side }
import ./entry { Entry }
import ./line { Line }
import ./money { Amount }
import ./names { Fit }
import ./plan { Plan }
import ./regular { Due, Regular }

// A sure match is used without asking, a likely one is asked about, and a faint one is only
// offered.
pub type Likeness = sure | likely | faint

pub data Match {
  side: Side,
  id: Int,
  name: Text,
  due: Due?,
  last_settled: Date?,
  fit: Fit,
  likeness: Likeness,
} where likeness != :sure or due is not none

// Lists the best match first.
pub fn matches(line: Line, diary: Diary) -> List<Match> {
  claim every it in result { it.likeness != :faint or line.amount is not none }
  claim every it in result {
    if it.likeness == :sure and it.side == :bill and it.due is some(due) {
      plainly_pays(line, due, diary)
    }
  }

  entries = diary.entries.values()
  found = candidates(line, :bill, diary.bills, entries)
    + candidates(line, :payday, diary.paydays, entries)
  found
    .map(it => it.reconsidered(line, found))
    .sorted_by(it => (Int(it.likeness), Int(it.fit), it.due?.day else line.day))
}

// The line could settle this bill's oldest open turn, and has no word beyond its name. No other
// bill that's still to pay has a name that fits better, and none that fits as well could be settled
// too.
pub spec fn plainly_pays(line: Line, due: Due, diary: Diary) -> Bool {
  entries = diary.entries.values()
  diary.bills.get(due.turn.id) is some(bill)
    and bill.next_due(due.turn.id, entries) == due
    and could_settle(line, due, bill, entries)
    and not names.has_other_words(line.note, bill.name)
    and every id, other in diary.bills {
      if id != due.turn.id and other.next_due(id, entries) is some(next) {
        lead = Int(names.fit(line.note, other.name)) - Int(names.fit(line.note, bill.name))
        lead > 0 or (lead == 0 and not could_settle(line, next, other, entries))
      }
    }
}

// Something has to be owed. With just the bill's name, the amount may be left out or be up to a
// quarter more. Otherwise it's exact.
spec fn could_settle(line: Line, due: Due, bill: Regular, entries: [Entry]) -> Bool {
  is_right_amount = match names.fit(line.note, bill.name) {
    :exact => if line.amount is some(paid) {
      due.amount <= paid and paid * 4 <= due.amount * 5
    } else {
      true
    }
    :whole | :partial => line.amount == due.amount
    :unrelated => false
  }

  due.amount > 0
    and is_right_amount
    and not line.is_income
    and line.spread is none
    and is_timely_for(line.day, due, bill, last_settled_on(due.turn.id, entries))
}

// Lists the bills that money is held for, and that would be charged twice if this line paid them as
// a purchase. Each comes with the oldest turn that the line fits.
pub fn bills_at_risk(text: Str, price: Amount, diary: Diary, plan: Plan) -> List<Match> {
  claim result.is_empty() == every due in plan.bills_held_for() {
    due.amount != price and not names.has_every_word(text, due.name)
  }

  claim every it in result { it.likeness == :likely }

  // A bill may have a year of turns here, so its name is compared just once.
  held = plan.bills_held_for()
  named = Set.of(held.map(due => due.name)).keys().filter(name => names.has_every_word(text, name))
  prove every due in held { named.has(due.name) == names.has_every_word(text, due.name) }

  var found = List<Match>()
  for due in held {
    if due.amount != price and not named.has(due.name) { continue }
    if found.any(it => it.due?.turn.id == due.turn.id) { continue }
    last_settled = last_settled_on(due.turn.id, diary.entries.values())
    found.push(Match {
      side: :bill,
      id: due.turn.id,
      name: due.name,
      due,
      last_settled,
      fit: names.fit(text, due.name),
      likeness: :likely,
    })
  }

  found
}

// Lists the entries that may really have paid this bill, as when it was listed only afterward, or
// was deleted and listed again.
pub fn possible_payments(bill: Due, diary: Diary) -> List<(Int, Entry)> {
  rhythm = diary.bills.get(bill.turn.id)?.schedule.rhythm else return []
  var found = List<(Int, Entry)>()
  for id, entry in diary.entries {
    is_nearest_turn = days_between(entry.day, bill.day).abs() * 2 < rhythm.days
    is_orphan = entry.kind is :bill(payment) and not diary.bills.has(payment.turn.id)
    if not (is_nearest_turn and (entry.kind is :purchase(_) or is_orphan)) { continue }
    if entry.amount == bill.amount
        or names.unmarked_key(entry.note) == names.unmarked_key(bill.name) {
      found.push((id, entry))
    }
  }

  found
}

fn candidates(
  line: Line,
  side: Side,
  regulars: Map<Int, Regular>,
  entries: [Entry],
) -> List<Match> {
  claim every it in result {
    it.side == side and (it.likeness != :faint or line.amount is not none)
  }

  claim side == :payday or every it in result {
    regulars.get(it.id) is some(bill) and is_judged(it, line, it.id, bill, entries)
  }

  claim side == :payday or every id, bill in regulars {
    is_judged(none, line, id, bill, entries) or any it in result { it.id == id }
  }

  var found = List<Match>()
  for id, regular in regulars {
    found.push(candidate(line, side, id, regular, entries) else continue)
  }

  found
}

// Compares a line with one bill or payday, as if there were no others.
fn candidate(line: Line, side: Side, id: Int, regular: Regular, entries: [Entry]) -> Match? {
  claim if result is some(it) { it.id == id and it.side == side }
  claim result?.likeness != :faint or line.amount is not none
  claim side == :payday or is_judged(result, line, id, regular, entries)

  if side == :bill and line.is_income { return none }
  due = regular.next_due(id, entries)
  last_settled = last_settled_on(id, entries)

  // A one-off that was settled long ago no longer raises a question.
  if due is none and not is_near(try last_settled, line.day) { return none }

  by_name = match side {
    :bill => names.fit(line.note, regular.name)
    :payday => names.fit_as_written(line.note, regular.name)
  }

  // A word such as "wages" names every payday, though not as well as its own name does.
  is_any_pay = side == :payday and means_pay(line.note)
  fit: Fit = if is_any_pay and by_name != :exact { :whole } else { by_name }

  is_timely = due is some(next) and is_timely_for(line.day, next, regular, last_settled)
  likeness = try judge(line, side, fit, due?.amount else regular.amount, is_timely)
  Match { side, id, name: regular.name, due, last_settled, fit, likeness }
}

// Settling the wrong bill would leave the one that was paid reserved, and so charge it twice. A
// bill that's in doubt for the line's other words is still a rival, so those never make a line
// surer.
fn Match.reconsidered(self, line: Line, others: [Match]) -> Match {
  may_be_purchase = @side == :bill and names.has_other_words(line.note, @name)
  is_in_doubt = @likeness == :sure and (may_be_purchase or others.any(other => other.rivals(self)))
  if is_in_doubt { Match { ..self, likeness: :likely } } else { self }
}

// Of two paydays that fit equally well, as both do "got paid", the earlier is taken.
fn Match.rivals(self, other: Match) -> Bool {
  if @id == other.id { return false }
  if @fit != other.fit { return Int(@fit) < Int(other.fit) }
  @likeness == :sure and (@side == :bill or other.side == :bill)
}

fn judge(line: Line, side: Side, fit: Fit, expected: Int, is_timely: Bool) -> Likeness? {
  is_named = fit == :exact or (side == :payday and means_pay(line.note))
  is_alike = fit != :unrelated
  amount = line.amount else expected
  is_exact = line.amount == expected and (side == :bill or line.is_income)
  is_close = (amount - expected).abs() * 4 <= expected

  // Less than a bill's amount could be all of it or only a part, so that's always asked about.
  is_whole = is_close and line.spread is none and (side == :payday or amount >= expected)

  // Someone may shop where he works, or pay back the person who pays him.
  is_wrong_way = side == :payday and line.is_spending

  // If part payments have left nothing owing, the line may be about the next turn.
  is_paid_up = side == :bill and expected == 0

  if is_named or (is_alike and is_exact) {
    return if is_whole and is_timely and not (is_wrong_way or is_paid_up) { :sure } else { :likely }
  }

  if line.amount is none { return none }
  if is_timely and (is_exact or (is_close and (is_alike or line.is_income))) { return :likely }
  if is_alike or is_exact { :faint } else { none }
}

fn means_pay(note: Str) -> Bool {
  names.key(note) is "got" | "pay" | "payday" | "paycheck" | "salary" | "wages"
}

// A day is too soon if it's long before the turn, or closer to the last payment than to the turn.
fn is_timely_for(day: Date, due: Due, regular: Regular, last_settled: Date?) -> Bool {
  days_early = days_between(day, due.day)
  if last_settled is some(last) and days_between(last, day) <= max(0, days_early) { return false }
  days_early * 2 <= regular.schedule.rhythm.days
}

fn is_near(a: Date, b: Date) -> Bool { days_between(a, b).abs() <= 14 }

fn last_settled_on(id: Int, entries: [Entry]) -> Date? {
  settled =
    entries.filter(entry => entry.turn() is some(turn) and turn.id == id and entry.settles(turn))
  settled.map(entry => entry.day).max()
}

// A bill is sure just when the line could settle it, and is left out only if it can't be a rival.
spec fn is_judged(found: Match?, line: Line, id: Int, bill: Regular, entries: [Entry]) -> Bool {
  opaque
  (due, fit) = (bill.next_due(id, entries), names.fit(line.note, bill.name))
  match found {
    some(it) => it.due == due
      and it.name == bill.name
      and it.fit == fit
      and (it.likeness == :sure) == (due is some(next) and could_settle(line, next, bill, entries))
    none =>
      due is none or line.is_income or fit == :unrelated or (line.amount is none and fit != :exact)
  }
}
